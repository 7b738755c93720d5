import sim
import system { FakeDisk }
import tasks
import ./layers

with Fs, Disk, FileInfo, FileControl = FakeDisk.new()

fn stored() -> Design { Storage.open("carpet.json", Design {}).saved }

test "a design reads back as it was saved" (design: Design) {
  run_as_written()
  var storage = Storage.open("carpet.json", Design {})
  storage.save("carpet.json", design)
  expect stored() == design
}

fn save_team(take storage: Storage, team: Int) -> Bool {
  storage.save("carpet.json", Design { team }) catch _ { return false }
  true
}

test "of two runs that save at once, the second doesn't overwrite the first" {
  if each(false, true) { io.save("carpet.json", "\{}") }
  opened = Storage.open("carpet.json", Design {})
  saves = tasks.map([1, 2], team => save_team(opened, team))
  expect saves.count(is_saved => is_saved) == 1 and saves[stored().team - 1]
}

test "after any failed saves, the next one that works leaves the latest design" {
  var storage = Storage.open("carpet.json", Design {})
  simulate(
    () => for team in 1..=3 {
      storage.save("carpet.json", Design { team }) catch io.Error(_) {}
    }
  )

  // A team of 6 is the design that it began with.
  latest = Design { team: each(6, 4) }
  storage.save("carpet.json", latest)
  expect stored() == latest
}

test "on a failing disk, a last save that succeeds outlasts a power cut" {
  var storage = Storage.open("carpet.json", Design {})
  is_saved = simulate(() => {
    storage.save("carpet.json", Design { team: 1 }) catch io.Error(_) {}
    storage.ensure_saved("carpet.json", Design { team: 1 }, wait: 1s) catch io.Error(_) {
      return false
    }

    true
  })

  Disk.restart(Sim.below(9))
  if is_saved { expect stored().team == 1 }
}

test "the oldest files, whose fills have just an anchor, open with flowers that follow a turn" {
  run_as_written()
  petals = `{"kind":"petal","inner":6,"outer":45,"repeats":1}`
  fills = `[{"repeat":0,"anchor":1549,"flower":"lotus"},{"repeat":0,"anchor":3349,"flower":"fern"}]`
  band = `{"kind":"ring","inner":22,"outer":28}`
  io.save(
    "carpet.json",
    `{"layers":[{"shape":` + petals + `,"fills":` + fills + `},{"shape":` + band + `}]}`,
  )

  // The tip is found first when the petal points up, and last when it points down.
  var design = stored()
  expect layers.flowers_of(design.layers, design.layout()) == [:lotus, :fern, none]
  design.layers[0].shape.turn = 4
  expect layers.flowers_of(design.layers, design.layout()) == [:fern, :lotus, none]
}

test "a layer is saved under the names that earlier versions read" {
  ring = `{"kind":"ring","inner":0,"outer":9,"repeats":1,"girth":100,"turn":0}`
  fill = `{"repeat":0,"anchor":7,"flower":"fern","cells":[7],"is_hidden":true,"is_in_view":false}`
  rest = `,"fills":[` + fill + `],"filled_as":` + ring + `,"pattern_size":1}`
  layer = `{"stet_version":2,"shape":` + ring + rest
  design = json.decode_saved<Design>(`{"layers":[` + layer + `]}`)
  expect design.layers[0].fills.all(each => each.has_stayed_hidden and not each.is_on_present_shape)
  expect json.encode(design).contains(layer)
}
