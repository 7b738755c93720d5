// These tests run the whole program on a simulated machine, whose files can change or fail under
// it.
import json
import extra/tui
import server/scenarios { HostProcess, power_loss, read_file, start_command, wait, write_file }
import ./design { Design }
import ./main
import ./screens { right }

test "a file that's changed while the program runs isn't overwritten" with scenarios {
  scenarios.run(main.main, autostart: false, () => {
    if each(true, false) { write_file("pookkalam.json", `{"width_cm":300}`) }
    app = start_command("", has_terminal: true)
    wait(1s)
    write_file("pookkalam.json", `{"width_cm":400}`)
    app.type_text("Nr")
    wait(3s)
    expect app.terminal_output().contains("Not saved")
    app.type_text("q")
    expect app.wait_for_exit(1s) == 1 and read_file("pookkalam.json") == `{"width_cm":400}`
  })
}

test "a kill, a power cut or a bad disk leaves the old design or the new one" with scenarios {
  scenarios.run(
    main.main,
    autostart: false,
    files: [("pookkalam.json", `{"width_cm":300}`)],
    () => {
      var is_saved = false
      simulate(() => {
        app = start_command("", has_terminal: true)
        app.type_text("r")
        wait(2s)
        app.type_text("q")
        is_saved = app.wait_for_exit(1m) == 0
      })

      power_loss()
      design = json.decode<Design>(read_file("pookkalam.json") else panic("the file is gone"))
      expect design.width_cm == 300
      expect design.layers.size == 1 or (design.layers.is_empty() and not is_saved)
    },
  )
}

fn open_window(file: Str = "school.json") -> HostProcess {
  app = start_command(file, has_terminal: true)
  wait(100ms)
  app
}

// Types the keys, and waits until they'd be saved.
fn press(app: HostProcess, keys: Str) {
  app.type_text(keys)
  wait(2s)
}

fn screen(app: HostProcess) -> Text {
  var pane = tui.Pane.new(80, 24, 0)
  _ = pane.push(app.terminal_output().bytes)
  pane.frame(0).text()
}

type Exit = q | ctrl_c | hangup | terminate

// Returns the exit code.
fn end_by(app: HostProcess, exit: Exit) -> Int? {
  match exit {
    :q => app.type_text("q")
    :ctrl_c => app.type_text("\x03")
    :hangup => app.signal(:hup)
    :terminate => app.signal(:term)
  }

  app.wait_for_exit(1m)
}

fn design_in(path: Str) -> Design? {
  json.decode_saved<Design>(try read_file(path)) catch _ { none }
}

fn shapes_and_width(path: Str) -> (Int, Int)? {
  design_in(path).map(design => (design.layers.size, design.width_cm))
}

test "a window that's closed after another has saved leaves a rescue copy" with scenarios {
  scenarios.run(main.main, autostart: false, () => {
    first = open_window()
    press(first, right)
    second = open_window()
    press(second, right)
    expect end_by(second, :q) == 0
    theirs = read_file("school.json")

    press(first, "pra")
    expect screen(first).contains("Not saved")
    expect end_by(first, :hangup) == 129
    expect read_file("school.json") == theirs and shapes_and_width("school.json") == (7, 220)
    expect shapes_and_width("school-rescued-1.json") == (10, 210)
    expect screen(open_window("school-rescued-1.json")).contains("◂ 210 cm ▸")
  })
}
