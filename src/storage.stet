// Keeps the design in a JSON file.
import io
import json
import ./design { Design }

pub data ChangedElsewhere {}

ChangedElsewhere is Shown {
  fn text(self) -> LogLine { "something else has changed the file" }
}

// `known` is what the file may hold if nobody else has touched it. A save that fails may still have
// gone through, so it adds a version to those, and leaves the file in doubt.
pub type Storage { saved: Design, known: List<List<u8>>, is_in_doubt: Bool = false }

// If there's no file, `fresh` stands in for it, and nothing is written until that's changed.
pub fn Storage.open(path: Path, take fresh: Design) -> Storage {
  contents = io.read(path) catch io.Error { reason: :missing, .. } {
    return Storage { saved: fresh, known: [] }
  }

  Storage { saved: json.decode_saved<Design>(contents), known: [contents] }
}

pub fn Storage.design(self) -> read Design { @saved }

fn Storage.has_saved(self, design: Design) -> Bool { design == @saved and not @is_in_doubt }

pub fn Storage.save(edit self, path: Path, design: Design) {
  if not @has_saved(design) { @write(path, design, wait: forever) }
}

// For the last save, which can't take it for granted that the file is still as it was left. If
// another run is saving it, this waits no longer than `wait`.
pub fn Storage.ensure_saved(edit self, path: Path, design: Design, wait: Duration) {
  if not holds(path, design) { return @write(path, design, wait) }

  // A save that was cut short may have left the file in place, but not safe from a power cut.
  if not @has_saved(design) { io.sync_parent(path) }
}

// It doesn't matter who wrote the file. If it can't be read, the write that follows says why. A
// pipe isn't read, since that could wait forever.
fn holds(path: Path, design: Design) -> Bool {
  (io.stat(path)?.kind == :file and json.decode_saved<Design>(io.read(path)) == design) catch _ {
    false
  }
}

fn Storage.write(edit self, path: Path, design: Design, wait: Duration) {
  encoded = json.encode(design).into_bytes()
  io.update(path, wait: wait, contents => {
    if contents is some(found) {
      if not @known.any(version => version == found) { fail ChangedElsewhere {} }
    }

    @known.push_unique(encoded)
    @is_in_doubt = true
    encoded
  })

  self = Storage { saved: design, known: [encoded] }
}
