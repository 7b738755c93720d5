// These tests run the whole program on a simulated machine, whose files can change or fail under
// it.
import json
import server/scenarios { power_loss, read_file, start_command, wait, write_file }
import ./design { Design }
import ./main

test "a file that's changed while the program runs isn't overwritten" with scenarios {
  scenarios.run(main.main, autostart: false, () => {
    if each(true, false) { write_file("pookkalam.json", `{"width_cm":300}`) }
    app = start_command("", has_terminal: true)
    wait(1s)
    write_file("pookkalam.json", `{"width_cm":400}`)
    app.type_text("Nr")
    wait(3s)
    expect app.terminal_output().contains("Not saved")
    app.type_text("q")
    expect app.wait_for_exit(1s) == 1 and read_file("pookkalam.json") == `{"width_cm":400}`
  })
}

test "a kill, a power cut or a bad disk leaves the old design or the new one" with scenarios {
  scenarios.run(
    main.main,
    autostart: false,
    files: [("pookkalam.json", `{"width_cm":300}`)],
    () => {
      var is_saved = false
      simulate(() => {
        app = start_command("", has_terminal: true)
        app.type_text("r")
        wait(2s)
        app.type_text("q")
        is_saved = app.wait_for_exit(1m) == 0
      })

      power_loss()
      design = json.decode<Design>(read_file("pookkalam.json") else panic("the file is gone"))
      expect design.width_cm == 300
      expect design.layers.size == 1 or (design.layers.is_empty() and not is_saved)
    },
  )
}
