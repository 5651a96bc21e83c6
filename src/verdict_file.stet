// The file that keeps the verdicts. It has a line with a checksum, and then JSON.
import crc
import io
import json { Json }
import ./verdicts { Change, Verdict }

// How long a save waits for another reader's, since the screen is frozen meanwhile.
const turn_wait = 5s

data Saved { verdicts: List<Verdict> }
Saved is Json { is_saved = true }

pub type Unusable { name: Text }

pub Unusable is Shown {
  fn text(self) -> LogLine { "{@name} is damaged, or isn't a verdict file" }
}

// Returns none if there's no such file yet.
pub fn read(path: Path) -> List<Verdict>? {
  contents = io.read(path) catch io.Error { reason: :missing, .. } { return none }
  decoded(path, contents)
}

// Works out a change from what the file holds now, which another reader may have added to, makes it
// and returns all of the verdicts. `known` stands in for a file that's missing.
pub fn save(path: Path, known: [Verdict], change_for: fn([Verdict]) -> Change) -> List<Verdict> {
  claim if succeeds { io.update returned _ }

  var saved = List<Verdict>()
  io.update(path, wait: turn_wait, contents => {
    on_file = if contents is some(had) { decoded(path, had) } else { copy known }
    saved = change_for(on_file).applied_to(on_file)
    encoded(saved)
  })

  saved
}

// Without a checksum, a damaged letter would silently part a verdict from its spot.
fn first_line(body: [u8]) -> Text { "Abreast verdicts, checksum {crc.crc32(0, body).hex(8)}" }

fn encoded(verdicts: [Verdict]) -> List<u8> {
  body = "{json.encode(Saved { verdicts })}\n"
  concat([first_line(body), "\n", body])
}

fn decoded(path: Path, contents: [u8]) -> List<Verdict> {
  unusable = Unusable { name: path.display() }
  (first, some(body)) = contents.cut('\n') else fail unusable
  if first != first_line(body).bytes { fail unusable }
  (json.decode_saved<Saved>(body) catch _ { fail unusable }).verdicts
}
