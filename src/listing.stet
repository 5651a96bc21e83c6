// The list of errors that goes to the translators.
import ./board { Board }
import ./notes { or_dash }

pub fn of_errors(board: Board) -> Text {
  var blocks = List<List<Text>>()
  for at, translation in board.review.translations {
    blocks.push(["{translation.document.name}: {board.summaries[at].total()}"])
    for index, spot in board.spots {
      if spot.translation == at and spot.is_error() { blocks.push(entry(board, index)) }
    }
  }

  blocks.map(lines => lines.map(line => "{printable(line)}\n").join("")).join("\n")
}

fn entry(board: Board, at: Size) -> List<Text> {
  (spot, subject) = (board.spots[at], board.subject(at))
  translation = board.review.translations[spot.translation].document
  var lines: List<Text> = [
    "Original: {or_dash(subject.original)}",
    "Translation: {or_dash(subject.translation)}",
  ]
  for passage in spot.passages.start..spot.passages.end {
    for finding in spot.findings_in(board.review, passage) {
      lines.push("Finding: {notes.of_finding(finding, board.review.original, translation)}")
    }
  }

  if spot.verdict?.remark() is some(remark) and remark != "" { lines.push("Remark: {remark}") }
  lines
}

// A text mustn't break a line of the list, or give orders to a terminal. It keeps its direction
// marks, which a translator may need.
fn printable(line: Str) -> Text {
  var safe = ""
  for c in line.chars {
    is_control = c is '\u{0}'..='\u{1f}' | '\u{7f}'..='\u{9f}' | '\u{2028}' | '\u{2029}'
    safe.push_char(if not is_control { c } else if c.is_space() { ' ' } else { '\u{fffd}' })
  }

  safe
}
