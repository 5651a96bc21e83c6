import ./alignment { Alignment, Group }
import ./board { Board }
import ./document { Document, Sentence }
import ./figures { Figure, Reading }
import ./language { Language }
import ./marks { mark_of }
import ./notation { Notation }
import ./pane_text
import ./review { Review }
import ./spans { Span }
import ./value { Value }

// `sample` declares a notation, as --numbers does.
pub fn language_in(tag: Str, sample: Str? = none) -> Language {
  declared = sample.map(text => Notation.from_sample(text) else panic("not a sample"))
  Language.find(tag, declared) else panic("unknown language")
}

pub fn document_in(tag: Str, text: Str, sample: Str? = none) -> Document {
  Document("{tag}.txt", language_in(tag, sample), text)
}

pub fn sentences_in(text: Str, tag: Str = "en") -> List<Sentence> {
  document_in(tag, text).sentences
}

// Puts ¶ before a paragraph, and | before any other sentence.
pub fn parted(text: Str, tag: Str = "en") -> Text {
  sentences_in(text, tag)
    .map(sentence => "{if sentence.starts_paragraph { "¶" } else { "|" }}{sentence.text}")
    .join("")
}

// `text` is read as one sentence of prose.
pub fn figures_in(text: Str, tag: Str, sample: Str? = none) -> List<Figure> {
  figures.find(text, language_in(tag, sample))
}

pub fn spellings(found: [Figure]) -> Text { found.map(figure => figure.spelling).join(" ") }

pub const english_numbers = "1,234.5"
pub const german_numbers = "1 234.567,8"
pub const french_numbers = "1 234,5"

// The figures' values, as in "-25e-1 4|1|7". The language isn't built in, so only the notation
// counts.
pub fn values_in(text: Str, sample: Str) -> Text {
  figures_in(text, "xx", sample)
    .map(figure => match figure.reading {
      :number(value) => written_out(value)
      :compound(parts, _) => parts.map(written_out).join("|")
    })
    .join(" ")
}

fn written_out(value: Value) -> Text {
  sign = if value.is_negative { "-" } else { "" }
  digits = value.digits.map(digit => "{digit}").join("").pad_start(1, '0')
  if value.exponent < 0 { return "{sign}{digits}e{value.exponent}" }
  "{sign}{digits}{"0".repeat(value.exponent)}"
}

pub fn readings(text: Str, tag: Str = "en") -> List<Reading> {
  sentences_in(text, tag).flat_map(each => each.figures.map(figure => figure.reading))
}

// The board for some English paragraphs and those of their translation.
pub fn board_of(original: [Str], translation: [Str], tag: Str = "de") -> Board {
  Board(Review(document_in("en", original.join("\n\n")), [
    document_in(tag, translation.join("\n\n")),
  ]))
}

// Each spot's symbol in the overview, except that a recheck shows even beside a finding.
pub fn symbols(board: Board) -> Text {
  shown = board.spots.map(spot => {
    symbol = if spot.rechecks.is_empty() { mark_of(spot)?.symbol else "·" } else { "?" }
    expect spot.is_open() == (symbol is not "·" | "✓" | "!")
    symbol
  })

  shown.join("")
}

// The notes that the reader shows in each passage, with plain spaces.
pub fn notes_by_passage(original: Document, translation: Document) -> List<List<Text>> {
  board = Board(Review(original, [translation]))
  List.filled_by(board.review.passages.size, at => {
    lines = pane_text.of_translation(board, 0, at, 10_000).filter(line => line.is_note)
    lines.map(line => line.runs.map(run => run.text).join("").replace("\u{a0}", " "))
  })
}

// The notes between an English text and its translation.
pub fn all_notes(original: Str, tag: Str, translation: Str) -> List<Text> {
  notes_by_passage(document_in("en", original), document_in(tag, translation))
    .flat_map(notes => notes)
}

pub fn figure_notes(original: Str, tag: Str, translation: Str) -> List<Text> {
  all_notes(original, tag, translation).filter(note => note.starts_with("≠"))
}

// The columns that the notes name, in order.
pub fn named_columns(notes: [Text]) -> List<Int> {
  notes.flat_map(note => note.split_text("column ")[1..]
    .map(rest => { rest.cut(' ').0.to_int() else panic("no column in {note}") }))
}

// The ways to write a row. Spaces can't show an empty cell, so it has a dash there.
pub table Ruling | start: Str | gap: Str | end: Str | blank: Str {
  tabs           | ""         | "\t"     | ""       | ""
  bars           | "| "       | " | "    | " |"     | ""
  tight_bars     | "|"        | "|"      | "|"      | ""
  padded_bars    | "|\t"      | "\t|  "  | "\t\t|"  | ""
  inner_bars     | ""         | " | "    | ""       | "–"
  spaces         | "  "       | "   "    | " "      | "–"
}

pub fn Ruling.row(self, cells: [Text]) -> Text {
  "{@start}{cells.map(cell => if cell == "" { Text(@blank) } else { cell }).join(@gap)}{@end}"
}

// What's read in one of these cells. A figure is put after them to make a row, however it's ruled.
pub fn readings_at(at: Int, cells: [Text], ruling: Ruling) -> List<Reading> {
  document_in("en", ruling.row([Text("Net")] + cells + [Text("7")])).sentences
    .flat_map(sentence => sentence.figures.filter(figure => figure.cell == at + 1))
    .map(figure => figure.reading)
}

pub fn one_to_one(original: Size, translation: Size) -> Group {
  Group {
    original: Span { start: original, end: original + 1 },
    translation: Span { start: translation, end: translation + 1 },
  }
}

pub fn alignment_of(shapes: [(Size, Size)]) -> Alignment {
  var built = Alignment.new()
  for (original, translation) in shapes { built.add_group(original, translation) }
  built
}

pub const english_sample: Str = embed "../samples/flood.en.txt"
pub const german_sample: Str = embed "../samples/flood.de.txt"
pub const french_sample: Str = embed "../samples/flood.fr.txt"

pub fn english() -> Document { document_in("en", english_sample) }
pub fn german() -> Document { document_in("de", german_sample) }
pub fn french() -> Document { document_in("fr", french_sample) }
pub fn sample_review() -> Review { Review(english(), [german(), french()]) }

const prose_files = embed "../test/prose/"

// A text such as "transit.de". Those in test/prose have no mistakes, and "flood" is the sample.
pub fn prose_text(name: Str) -> Text {
  if name.starts_with("flood") {
    return match name {
      "flood.en" => english_sample
      "flood.de" => german_sample
      else => french_sample
    }
  }

  (_, bytes) = prose_files.first_where(((file, _)) => file == "{name}.txt") else panic("no {name}")
  bytes.utf8_lossy()
}

pub fn prose(name: Str) -> Document { document_in(name.last_bytes(2), prose_text(name)) }

pub fn original_of(name: Str) -> Document { prose("{name.cut('.').0}.en") }

// Takes out some sentences. If a paragraph started among them, it starts with the next.
pub fn without(whole: [Sentence], gone: Span) -> List<Sentence> {
  var rest = whole[..gone.start] + whole[gone.end..]
  had_break = whole[gone.start..gone.end].any(sentence => sentence.starts_paragraph)
  if had_break and edit rest.get(gone.start) is some(next) { next.starts_paragraph = true }
  rest
}
