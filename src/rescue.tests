import file_details
import sim
import system { FakeDisk }
import tasks

with Fs, Disk, FileInfo, FileControl = FakeDisk.new()

fn design_in(path: Path) -> Design { json.decode_saved<Design>(io.read(path)) }

test "a copy is named after the file, without a final .json" {
  run_as_written()
  io.make_folders("team.json")
  expect save_copy("school.json", Design {}).display() == "./school-rescued-1.json"
  expect save_copy("school", Design {}).display() == "./school-rescued-2.json"
  expect save_copy("a.json.json", Design {}).display() == "./a.json-rescued-1.json"
  expect save_copy("a.json.txt", Design {}).display() == "./a.json.txt-rescued-1.json"
  expect save_copy(".json", Design {}).display() == "./-rescued-1.json"
  expect save_copy("team.json/ഓണം 1", Design {}).display() == "team.json/ഓണം 1-rescued-1.json"
  expect save_copy("nope/..", Design {}).display() == "./pookkalam-rescued-1.json"
}

test "a name that leaves no room for the number is shortened" {
  run_as_written()
  file = system.any_setting("{"ഓ".repeat(83)}.json")
  expect save_copy(file, Design {}).display() == "./{"ഓ".repeat(80)}-rescued-1.json"
}

type Holder = nothing | file | folder | broken_link

test "a copy takes the lowest number that's free, whatever has the others" (holders: [Holder; 5]) {
  run_as_written()
  for index, holder in holders {
    path: Path = "./school-rescued-{index + 1}.json"
    match holder {
      :nothing => {}
      :file => io.save(path, "theirs")
      :folder => io.make_folders(path)
      :broken_link => file_details.make_symlink("gone", path)
    }
  }

  before = copy Fs.files
  rescued = save_copy("school.json", Design { team: 1 })
  number = 1 + (holders.find(:nothing) else holders.size)
  expect rescued.display() == "./school-rescued-{number}.json" and design_in(rescued).team == 1
  expect Fs.files.size == before.size + 1
  expect before.all((name, contents) => Fs.files.get(name) == contents)
}

test "runs that rescue at once each get a copy of their own" {
  copies = simulate(only: [], () => tasks.map([1, 2, 3], team => save_copy("school.json", Design {
    team,
  })))

  expect copies.map(path => design_in(path).team) == [1, 2, 3] and Fs.files.size == 3
}

test "on a failing disk, a copy that's reported outlasts a power cut, and so does an earlier one" {
  io.save("school-rescued-1.json", "theirs")
  rescued: Path? = simulate(() => save_copy("school.json", Design { team: 1 }) catch _ { none })
  Disk.restart(Sim.below(9))
  if rescued is some(path) { expect design_in(path).team == 1 }
  expect io.read_text("school-rescued-1.json") == "theirs"
}
