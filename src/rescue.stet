// Writes a copy of a design that can't be saved in its own file.
import io
import json
import system { Setting }
import ./design { Design }

// Most disks take no longer name than this.
const max_name_bytes = 255

// Returns where the copy is: beside the file, or else in the current folder.
pub fn save_copy(file: Setting, design: Design) -> Path {
  // It takes only a name that's free, and says it has a copy only if it wrote this design there.
  claim never uses files except [io.save_new]
  claim if succeeds {
    any io.save_new(path, contents, _) returned _ {
      path == result and contents == json.encode(design).bytes
    }
  }

  stem = stem_of("{file}")
  encoded = json.encode(design)
  save_numbered(file.parent_folder(), stem, encoded) catch _ { save_numbered(".", stem, encoded) }
}

// A path such as nope/.. doesn't end in a name, so it gets the usual one.
fn stem_of(path: Path) -> Text {
  name = path.name() else return "pookkalam"
  system.decode_file_name(name.bytes).trim_suffix(".json")
}

fn save_numbered(folder: Setting, stem: Str, contents: [u8]) -> Path {
  var number = 1
  loop {
    suffix = "-rescued-{number}.json"
    path: Path = "{folder}/{stem.first_bytes(max_name_bytes - suffix.size)}{suffix}"
    io.save_new(path, contents) catch io.Error { reason: :exists, .. } {
      number += 1
      continue
    }

    return path
  }
}
