// These tests run the whole program on a simulated machine, whose files can change or fail under
// it.
import file_details
import io
import json
import extra/tui
import server/scenarios {
  HostProcess, main_host, power_loss, read_file, remove_file, set_disk_fault, start_command, wait,
  write_file,
}
import ./design { Design }
import ./fixtures { disc }
import ./main
import ./sample
import ./screens { down, right }

test "a file that's changed while the program runs isn't overwritten" with scenarios {
  scenarios.run(main.main, autostart: false, () => {
    if each(true, false) { write_file("pookkalam.json", `{"width_cm":300}`) }
    app = start_command("", has_terminal: true)
    wait(1s)
    write_file("pookkalam.json", `{"width_cm":400}`)
    app.type_text("Nyr")
    wait(3s)
    expect app.terminal_output().contains("Not saved")
    app.type_text("q")
    expect app.wait_for_exit(1s) == 1 and read_file("pookkalam.json") == `{"width_cm":400}`
  })
}

test "a kill, a power cut or a bad disk leaves the old design or the new one" with scenarios {
  scenarios.run(
    main.main,
    autostart: false,
    files: [("pookkalam.json", `{"width_cm":300}`)],
    () => {
      var is_saved = false
      simulate(() => {
        app = start_command("", has_terminal: true)
        app.type_text("r")
        wait(2s)
        app.type_text("q")
        is_saved = app.wait_for_exit(1m) == 0
      })

      power_loss()
      design = json.decode<Design>(read_file("pookkalam.json") else panic("the file is gone"))
      expect design.width_cm == 300
      expect design.layers.size == 1 or (design.layers.is_empty() and not is_saved)
    },
  )
}

fn open_window(file: Str = "school.json") -> HostProcess {
  app = start_command(file, has_terminal: true)
  wait(100ms)
  app
}

// Types the keys, and waits until they'd be saved.
fn press(app: HostProcess, keys: Str) {
  app.type_text(keys)
  wait(2s)
}

fn screen(app: HostProcess) -> Text {
  var pane = tui.Pane.new(80, 24, 0)
  _ = pane.push(app.terminal_output().bytes)
  pane.frame(0).text()
}

// Returns what the program said as it ended.
fn message(app: HostProcess) -> Text { app.terminal_output().cut_text("pookkalam: ").1 else "" }

// A program that gets a signal ends by it, whether or not it could save.
table Exit  | signal_code: Int? {
  q         | none
  ctrl_c    | none
  hangup    | 129
  terminate | 143
}

// Returns the exit code.
fn end_by(app: HostProcess, exit: Exit) -> Int? {
  match exit {
    :q => app.type_text("q")
    :ctrl_c => app.type_text("\x03")
    :hangup => app.signal(:hup)
    :terminate => app.signal(:term)
  }

  app.wait_for_exit(1m)
}

fn design_in(path: Str) -> Design? {
  json.decode_saved<Design>(try read_file(path)) catch _ { none }
}

fn shapes_and_width(path: Str) -> (Int, Int)? {
  design_in(path).map(design => (design.layers.size, design.width_cm))
}

test "a window that's closed after another has saved leaves a rescue copy" with scenarios {
  scenarios.run(main.main, autostart: false, () => {
    first = open_window()
    press(first, right)
    second = open_window()
    press(second, right)
    expect end_by(second, :q) == 0
    theirs = read_file("school.json")

    press(first, "pra")
    expect screen(first).contains("Not saved")
    expect end_by(first, :hangup) == 129
    expect read_file("school.json") == theirs and shapes_and_width("school.json") == (7, 220)
    expect shapes_and_width("school-rescued-1.json") == (10, 210)
    expect screen(open_window("school-rescued-1.json")).contains("◂ 210 cm ▸")
  })
}

test "Ctrl-C ends the program while N asks, and the shapes are kept" with scenarios {
  scenarios.run(main.main, autostart: false, () => {
    app = open_window()
    press(app, "pN")
    expect screen(app).contains("Delete all 8 shapes? y/n")
    expect end_by(app, :ctrl_c) == 130 and shapes_and_width("school.json") == (8, 200)
  })
}

test "a design that's laid in parts still is at the next start, with the same rounds"
    with scenarios {
  scenarios.run(main.main, autostart: false, () => {
    write_file("school.json", json.encode(disc(:red_rose, 120)))
    first = open_window()
    press(first, "4su")
    expect screen(first).contains("× 1 too far") and screen(first).contains("Wide regions: whole")
    press(first, "U")
    shown = screen(first)
    expect shown.contains("Wide regions: 1 in parts") and end_by(first, :q) == 0

    second = open_window()
    press(second, "4")
    expect screen(second) == shown
  })
}

test "an older file, which doesn't say how wide regions are laid, lays them whole" with scenarios {
  scenarios.run(main.main, autostart: false, () => {
    saved = json.encode(Design { ..sample.design(), width_cm: 350 })
      .replace(`,"lays_in_parts":false,"sold_out":[]`, "")
    expect saved.ends_with(`"team":6,"prices":{"changed":[]}}`)
    write_file("school.json", saved)
    app = open_window()
    press(app, "4")
    expect ["× 2 too far", "Wide regions: whole", "Round 1 of 13"].all(
      text => screen(app).contains(text)
    )
    press(app, "s")
    expect screen(app).contains(" ₹3,286 ") and screen(app).contains("Wide regions: 2 in parts")
  })
}

test "an older file has nothing sold out, and what's then marked is kept for the next start"
    with scenarios {
  scenarios.run(main.main, autostart: false, () => {
    saved = json.encode(sample.design()).replace(`,"sold_out":[]`, "")
    expect saved.ends_with(`"lays_in_parts":false}`)
    write_file("school.json", saved)
    first = open_window()
    press(first, "2")
    expect screen(first).count("/kg") == 16
    press(first, "4")
    rounds = screen(first)
    press(first, "2psjs4")
    expect screen(first) == rounds and rounds.contains("Round 1 of 3")
    press(first, "3")
    list = screen(first)
    expect [" ₹1,075 ", "↳ Tulsi adds ₹25", "↳ Aster adds ₹65", "↳ White jamanthi saves ₹360"].all(
      line => list.contains(line)
    )
    expect end_by(first, :q) == 0

    second = open_window()
    press(second, "2")
    text = screen(second)
    expect text.contains("Fern leaves       sold out")
      and text.contains("Vadamalli         sold out")
    expect text.count("/kg") == 14
    press(second, "4")
    expect screen(second) == rounds
    press(second, "3")
    expect screen(second) == list

    // Vadamalli is the fourth flower. Its aster is then the second, and the ferns are the sixth.
    press(second, "{down.repeat(4)}\r{down.repeat(4)}\r")
    expect screen(second).contains(" ₹1,165 ")
  })
}

test "a price that's set to the rupee is still there at the next start" with scenarios {
  scenarios.run(main.main, autostart: false, () => {
    first = open_window()
    first.type_text("2a>>>>>")
    expect end_by(first, :q) == 0
    second = open_window()
    press(second, "2")
    expect screen(second).contains("Yellow marigold    ₹125/kg")
  })
}

// Returns every file on the machine, with what it holds.
fn all_files() -> Map<Text, List<u8>> { main_host().edit_disk(disk => disk.files) }

fn new_files(before: Map<Text, List<u8>>) -> List<Text> {
  all_files().keys().filter(name => not before.has(name))
}

fn are_unchanged(before: Map<Text, List<u8>>) -> Bool {
  after = all_files()
  before.all((name, contents) => after.get(name) == contents)
}

fn make_read_only(path: Path) {
  main_host().run_function(() => file_details.chmod(path, 0o555) catch e { panic("{e}") })
}

fn make_link(path: Path, to: Path) {
  main_host().run_function(() => file_details.make_symlink(to, path) catch e { panic("{e}") })
}

// What stops team/school.json from being saved, and where the design then has to go.
table Obstacle           | rescued_to: Str?             | reason: Str {
  changed                | "team/school-rescued-1.json" | "something else has changed the file"
  made_a_folder          | "team/school-rescued-1.json" | "folder"
  read_only              | "team/school-rescued-1.json" | "denied"
  folder_read_only       | "school-rescued-1.json"      | "denied"
  folder_gone            | "school-rescued-1.json"      | "no such file or folder"
  both_folders_read_only | none                         | "denied"
}

fn Obstacle.arise(self) {
  if self is :made_a_folder | :folder_gone {
    main_host().run_function(() => io.remove_tree("team") catch e { panic("{e}") })
  }

  match self {
    :changed => write_file("team/school.json", "\{}")
    :made_a_folder => write_file("team/school.json/notes", "theirs")
    :read_only => make_read_only("team/school.json")
    :folder_read_only => make_read_only("team")
    :folder_gone => {}
    :both_folders_read_only => {
      make_read_only("team")
      make_read_only(".")
    }
  }
}

test "whatever stops the save, and however the program ends, the design is rescued" with scenarios {
  scenarios.run(main.main, autostart: false, () => {
    (obstacle, exit) = (each(Obstacle.all), each(Exit.all))
    write_file("team/school.json", `{"width_cm":300}`)
    app = open_window("team/school.json")
    obstacle.arise()
    before = all_files()

    // It ends either before the save is first tried, or after several tries.
    app.type_text(right)
    wait(each(100ms, 3s))
    expect all_files() == before
    expect end_by(app, exit) == (exit.signal_code else 1)

    expect are_unchanged(before)
    expect message(app).contains(obstacle.reason)
    design = Design { width_cm: 310 }
    expect app.terminal_output().contains(json.encode(design)) == (obstacle.rescued_to is none)
    if obstacle.rescued_to is some(rescued) {
      expect new_files(before) == [rescued] and design_in(rescued) == design
      expect message(app).contains(rescued)
    } else {
      expect new_files(before).is_empty()
    }
  })
}

test "a file that's deleted after the last save is written again" with scenarios {
  scenarios.run(main.main, autostart: false, () => {
    before = all_files()
    app = open_window()
    press(app, "p")
    remove_file("school.json")
    expect end_by(app, :q) == 0
    expect shapes_and_width("school.json") == (8, 200) and new_files(before) == ["school.json"]
  })
}

test "a file that's replaced after the last save is kept, and the design is rescued"
    with scenarios {
  scenarios.run(main.main, autostart: false, () => {
    write_file("school-rescued-1.json", "one")
    write_file("school-rescued-3.json", "three")
    app = open_window()
    press(app, "p")
    write_file("school.json", "\{}")
    before = all_files()
    expect end_by(app, :q) == 1 and message(app).contains("school-rescued-2.json")
    expect shapes_and_width("school-rescued-2.json") == (8, 200)
    expect are_unchanged(before) and not app.terminal_output().contains("layers")
  })
}

test "a save goes through a link, and a rescue copy goes beside the link" with scenarios {
  scenarios.run(main.main, autostart: false, () => {
    write_file("store/real.json", `{"width_cm":300}`)
    main_host().run_function(() => io.make_folders("team") catch e { panic("{e}") })
    make_link("team/school.json", to: "../store/real.json")
    app = open_window("team/school.json")
    press(app, right)
    expect design_in("store/real.json") == Design { width_cm: 310 }
    main_host().run_function(() => {
      target = file_details.link_target("team/school.json") catch e { panic("{e}") }
      expect target == "../store/real.json".bytes
    })

    write_file("store/real.json", "\{}")
    before = all_files()
    press(app, right)
    expect screen(app).contains("Not saved") and end_by(app, :q) == 1
    expect design_in("team/school-rescued-1.json") == Design { width_cm: 320 }
    expect new_files(before) == ["team/school-rescued-1.json"] and are_unchanged(before)
    expect all_files().keys().filter(name => name.starts_with("store/")) == ["store/real.json"]
  })
}

test "a run that only looks writes nothing, even if its file is deleted" with scenarios {
  scenarios.run(main.main, autostart: false, () => {
    before = all_files()
    first = open_window()
    first.type_text(right)
    expect end_by(first, :q) == 0 and shapes_and_width("school.json") == (7, 210)

    second = open_window()
    press(second, "1234")
    remove_file("school.json")
    expect end_by(second, :q) == 0 and all_files() == before
  })
}

// The last three are what someone else does to the file.
type Step = widen | undo | pause | delete | write_another_design | write_the_same_design

test "after any edits and any changes to the file, nobody's design is lost" (
  has_file: Bool,
  steps: [Step; 6],
  exit: Exit,
) with scenarios {
  scenarios.run(main.main, autostart: false, () => {
    start = if has_file { Design {} } else { sample.design() }
    if has_file { write_file("school.json", `{"width_cm":200}`) }
    app = open_window()

    var shown = copy start, is_edited = false, theirs: Text? = none
    for step in steps {
      match step {
        :widen => {
          app.type_text(right)
          (shown.width_cm, is_edited) = (shown.width_cm + 10, true)
        }
        :undo => {
          app.type_text("u")
          shown.width_cm = max(shown.width_cm - 10, start.width_cm)
        }
        :pause => wait(2s)
        :delete => {
          if read_file("school.json") is not none { remove_file("school.json") }
          theirs = none
        }
        :write_another_design => theirs = `{"team":1}`
        :write_the_same_design => theirs = "{json.encode(shown)}\n"
      }

      if step is :write_another_design | :write_the_same_design and theirs is some(text) {
        write_file("school.json", text)
      }

      wait(10ms)
    }

    before = all_files()
    expect before.keys().all(name => not name.contains("rescued"))
    needs_rescue = is_edited and theirs is not none and design_in("school.json") != shown
    usual_code = if needs_rescue { 1 } else if exit is :q { 0 } else { 130 }
    expect end_by(app, exit) == (exit.signal_code else usual_code)

    if theirs is not none { expect read_file("school.json") == theirs }
    if not is_edited { expect all_files() == before }
    if is_edited and not needs_rescue { expect design_in("school.json") == shown }
    expect design_in("school-rescued-1.json") == if needs_rescue { shown } else { none }
    expect new_files(before).all(name => name is "school.json" | "school-rescued-1.json")
  })
}

test "a file that holds the design is enough, even if it can't be written" with scenarios {
  scenarios.run(main.main, autostart: false, () => {
    write_file("team/school.json", `{"width_cm":300}`)
    app = open_window("team/school.json")
    each(Obstacle.read_only, Obstacle.folder_read_only, Obstacle.both_folders_read_only).arise()
    before = all_files()
    press(app, right)
    expect screen(app).contains("Not saved")
    press(app, "u")
    expect end_by(app, :q) == 0 and all_files() == before
  })
}

test "a window that's stopped in the middle of a save doesn't hold up a rescue" with scenarios {
  scenarios.run(main.main, autostart: false, () => {
    stopped = open_window()
    set_disk_fault(:slow(3s))
    press(stopped, "r")
    stopped.signal(:stop)
    set_disk_fault(:ok)

    app = open_window()
    app.type_text(right)
    wait(each(100ms, 3s))
    expect end_by(app, :hangup) == 129 and shapes_and_width("school-rescued-1.json") == (7, 210)
    stopped.signal(:kill)
  })
}
