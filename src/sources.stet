// The files that the command line names.
import io
import ./board { Board }
import ./document { Document }
import ./language { Language }
import ./review { Review }
import ./verdict_file
import ./verdicts { Verdict }

pub data Source { path: Path, name: Text, language: Language }

// The original is the first of `texts`.
pub data Sources { texts: List<Source>, verdicts: Path? } where texts.size >= 2

pub type Refusal { message: LogLine }

pub Refusal is Shown {
  fn text(self) -> LogLine { @message }
}

// `known` stands in for a verdict file that's missing.
pub fn Sources.read(self, known: [Verdict] = []) -> Board {
  saved = if @verdicts is some(path) { @read_verdicts(path) } else { none }
  var documents = @texts.map(text => Document(text.name, text.language, io.read_text(text.path)))
  original = documents.remove(0)
  if original.sentences.is_empty() { fail Refusal { message: "the original has no text" } }
  Board(Review(original, documents), saved else copy known)
}

fn Sources.read_verdicts(self, path: Path) -> List<Verdict>? {
  for text in @texts {
    if io.is_same_file(text.path, path) {
      fail Refusal { message: "{text.name} is one of the texts, and not a verdict file" }
    }
  }

  verdict_file.read(path)
}
