// These tests run the real main on a fake terminal. Time is simulated, so waiting takes no time.
import sockets { FakeSignals }
import system { FakeDisk, FakeEnv, FakeLog, FakeStdin, FakeStdout }
import unix { FakeTerminal }
import ./design { Design }

with Env = FakeEnv.new(),
  Fs, Disk, FileInfo, FileControl = FakeDisk.new(),
  Log = FakeLog.new(),
  Signals = FakeSignals.new(),
  Stdin = FakeStdin { input: [], stays_open: true },
  Stdout, Console = FakeStdout.new(),
  Terminal = FakeTerminal.new()

fn saved_design() -> Design { json.decode<Design>(io.read("pookkalam.json")) }

test "q quits, and the terminal is put back" {
  // If the q were lost, the program would rightly keep running.
  run_as_written()
  Stdin.after(2s, "q")
  expect main() == 0 and Terminal.mode is :normal
  expect Stdout.out.contains("Pookkalam")
  expect not io.exists("pookkalam.json")
}

test "Ctrl-C isn't a success" {
  run_as_written()
  Stdin.after(1s, "\x03")
  expect main() == 130
}

test "the terminal is put back after SIGTERM, and the last change is saved" {
  run_as_written()  // If the signal were lost, the program would rightly keep running.
  Stdin.after(100ms, "r")
  Signals.after(200ms, :term)
  _ = main()
  expect Terminal.mode is :normal and Signals.exit_signal == :term
  expect saved_design().layers.size == sample.design().layers.size + 1
}

test "it says so if there's no terminal" {
  Terminal.attached = false
  expect main() == 1 and Log.lines.any(line => line.contains("can't use the terminal"))
}

test "a saved design is carried on with" {
  run_as_written()
  io.save("pookkalam.json", `{"width_cm":300}`)
  Stdin.after(1s, "pq")
  expect main() == 0 and saved_design().width_cm == 300 and saved_design().layers.size == 1
}

test "a file that isn't a design is refused, and left alone" {
  run_as_written()
  contents = each(
    "",
    `{"name":"something else"}`,
    `{"reach_cm":0}`,
    `{"layers":[{"shape":{"kind":"ring","inner":9,"outer":9}}]}`,
  )
  io.save("pookkalam.json", contents)
  expect main() == 1 and Log.lines.any(line => line.contains("can't read the design"))
  expect io.read_text("pookkalam.json") == contents
}

test "a design whose folder is missing is rescued to the current one" {
  run_as_written()
  Env.arguments = ["nope/school"]
  Stdin.after(1s, "pq")
  expect main() == 1 and Fs.files.keys() == ["school-rescued-1.json"]
  expect json.decode<Design>(io.read("school-rescued-1.json")).layers.size == 8
}

test "a design that can't be saved or rescued is reported, and printed at the end" {
  run_as_written()
  Fs.free_bytes = 0
  Env.arguments = ["missing/carpet.json"]
  Stdin.after(1s, "Ny")
  Stdin.after(5s, "q")
  expect main() == 1 and Stdout.out.contains("Not saved") and Stdout.out.contains(`"layers":[]`)
}
