// pookkalam [FILE]
//
// Plans a flower carpet on the terminal, and saves it in FILE as it changes.
import cli
import io
import json
import screen_io { ScreenIo }
import system { Setting }
import tasks
import terminal
import extra/term_ui as ui
import ./app { App }
import ./pages/common
import ./rescue
import ./sample
import ./storage { Storage }
import ./view

// Plans a flower carpet, and keeps it in FILE, or else in pookkalam.json.
data Options { file: cli.File? }

Options is cli.Cli { file as "FILE" }

// Nothing writes a file except the saves, which first look for someone else's changes, and the
// rescue, which makes a new one.
claim never uses files except [Storage.open, Storage.save, Storage.ensure_saved, rescue.save_copy]

// How long the program has to finish after a signal such as SIGTERM.
const time_to_stop = 5s
const save_interval = 1s

type State { app: App, storage: Storage, save_problem: Text? = none, rescued_to: Path? = none }

fn State.save(edit self, path: Path) {
  @save_problem = none
  @storage.save(path, @app.project.design.value) catch e { @save_problem = "{e}" }
}

// The work goes on after a failed save, which is tried again.
fn State.show(edit self, path: Path) {
  // A signal only arrives at a wait, and there's none between keys that are already waiting. Those
  // are dropped after a signal, since they could use up the time that's left for a rescue.
  if not tasks.yield_now() { return ui.quit() }
  if ui.every("save", save_interval) { @save(path) }
  if @save_problem is some(problem) { ui.label("Not saved: {problem}", style: common.warning) }
  view.show(edit @app)
}

// The last chance to keep the design.
fn State.finish(edit self, file: Setting) {
  if not @app.project.was_edited() { return }
  design = @app.project.design.value
  @save_problem = none

  // Half of the time is left for a rescue.
  @storage.ensure_saved("{file}", design, wait: time_to_stop / 2) catch e {
    @save_problem = "{e}"
    @rescued_to = rescue.save_copy(file, design) catch _ { return }
  }
}

// Takes over the terminal, runs the view until it ends, and then puts the terminal back.
fn run_on_screen(edit state: State, file: Setting) -> ui.Ending {
  path: Path = "{file}"
  (ending, received) = terminal.full_screen(time_to_stop, screen => with ScreenIo = screen.io() {
    ended = ui.run(edit state, (edit draft, edit provider) => with ui.View = edit provider {
      draft.show(path)
    })

    // Signals are still caught here, and it doesn't depend on a terminal that may be gone.
    as_cleanup(() => state.finish(file))
    ended
  })

  // If a signal stopped the program, it exits by that signal once main has returned.
  if received is some(signal) { Signals.exit_with_signal(signal) }
  ending
}

pub fn main() -> u8 {
  options = cli.read<Options>("pookkalam") catch e { return cli.report(e) }
  file: Setting = if options.file is some(given) { given.setting() } else { "pookkalam.json" }
  opened = Storage.open("{file}", sample.design()) catch e {
    return io.report(1, "pookkalam: can't read the design: {e}")
  }

  var state = State { app: App.new(opened.design()), storage: opened }
  ending = run_on_screen(edit state, file) catch e {
    return io.report(1, "pookkalam: can't use the terminal: {e}")
  }

  if state.save_problem is some(problem) {
    reason = system.unquoted_line(problem)
    if state.rescued_to is some(path) {
      return io.report(1, "pookkalam: can't save the design, so it's in {path}: {reason}")
    }

    Console.print(json.encode(state.app.project.design.value))
    return io.report(1, "pookkalam: can't save the design, so it's printed above: {reason}")
  }

  match ending {
    :quit => 0
    :interrupted => 130  // as a shell reports Ctrl-C
  }
}
