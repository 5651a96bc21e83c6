import ./helpers { document_in, sample_review }
import ./review { Review }

fn with_errors(board: Board, is_wrong: fn(Size) -> Bool) -> Board {
  errors = List.filled_by(board.spots.size, at => at).filter(is_wrong)
  board.with_verdicts(errors.flat_map(at => board.called_error(at, "").given).reversed())
}

test "errors go in text order, with a dash for a missing side and a line for each note" {
  board = Board(sample_review())
  marked = with_errors(board, at => {
    spot = board.spots[at]
    spot.translation == 1 and spot.passages.start >= 26 and spot.is_open()
  })

  expect of_errors(marked) == """
    de.txt: 4 open, 0 errors

    fr.txt: 1 open, 2 errors

    Original: The inquiry wishes to thank the boat crews of Brenna. They worked for three nights without relief. Several of them lost their own homes in that time.
    Translation: —
    Finding: − omitted: “The inquiry wishes to t…”
    Finding: − omitted: “They worked for three n…”
    Finding: − omitted: “Several of them lost th…”

    Original: —
    Translation: Note du traducteur : en cas de divergence, seule la version anglaise du présent document fait foi.
    Finding: + not in the original: “Note du traducteur : en…”

    """
}

test "a text's control characters don't reach the list" {
  text = "Go\x1b[2J on\rand\u{2028}on\u{200f}."
  board = Board(Review(document_in("en", text), [document_in("de", text)]))
  expect of_errors(with_errors(board, _ => true)).lines()[2..] == [
    "Original: Go\u{fffd}[2J on and on\u{200f}.",
    "Translation: Go\u{fffd}[2J on and on\u{200f}.",
  ]
}
