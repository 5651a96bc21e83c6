import ./helpers { board_of, symbols }
import ./marks { mark_of }

const fares = ("Fares rose in 2024/25 at Selby.", "In Selby stiegen die Tarife 2024/2025.")
const wages = ("Wages fell in 2024/25 at Torvik.", "In Torvik sanken die Löhne 2024/2025.")

fn paired(pairs: [(Str, Str)]) -> Board {
  board_of(pairs.map(pair => pair.0), pairs.map(pair => pair.1))
}

fn after_clearing(shown: Board, chosen: Size, on_file: [Verdict] = []) -> Board {
  note = open_note(shown, chosen) else panic("no open note")
  shown.with_verdicts(called_fine(shown, chosen, note, on_file).applied_to(on_file))
}

test "a weak match with the same note stays open, unless it's the chosen spot" {
  padded = "{wages.1.trim_suffix(".")}{" und so weiter".repeat(8)}."

  // Without this, the padding would make the other translations look too short.
  long = "Brenna 77{" and Lindau".repeat(100)}."
  board = paired([fares, (wages.0, padded), fares, (wages.0, padded), (long, long)])
  expect board.spots.map(spot => spot.findings.size) == [1, 2, 1, 2, 0]
  expect open_note(board, 1) == open_note(board, 0)
  expect symbols(after_clearing(board, 0)) == "✓≠✓≠·"
  expect symbols(after_clearing(board, 1)) == "✓✓✓≠·"
}

test "a recheck with the same note stays open, unless it's the chosen spot" {
  error = paired([(wages.0, wages.1.replace("sanken", "stiegen"))]).called_error(0, "Fell").given
  unaware = paired([fares, wages])
  aware = unaware.with_verdicts(error)
  kept = after_clearing(each(aware, unaware), 0, error)
  expect symbols(kept) == "✓?" and mark_of(kept.spots[1]) == :figures
  expect kept.spots[1].shown() == error and kept.verdicts.size == 2
  expect symbols(after_clearing(aware, 1, error)) == "✓✓"
}

test "another reader's error is replaced only on the chosen spot" {
  board = paired([fares, wages, fares])
  theirs = [0, 1].flat_map(at => board.called_error(at, "Theirs").given)
  expect symbols(after_clearing(board, 0, theirs)) == "✓!✓"
}

test "a note that only starts the same is another note" {
  board =
    paired([("It has 25 pumps.", "Es hat 52 Pumpen."), ("It has 250 boats.", "Es hat 52 Boote.")])
  expect symbols(after_clearing(board, 0)) == "✓≠" and symbols(after_clearing(board, 1)) == "≠✓"
}

test "notes are compared as they read, and not by their values or their kind of blank" {
  (one, other, expected) =
    each(("2025", "2.025", "✓≠"), ("2,5", "2,50", "✓✓"), ("1 234.5", "1\u{a0}234.5", "✓✓"))
  board = paired([
    ("Selby has 25.", "Selby hat {one} davon."),
    ("Torvik has 25.", "Torvik hat {other} davon."),
  ])
  expect symbols(after_clearing(board, 0)) == expected
}

// A sentence and its translation. There are so few that they often repeat. "Lapsed" is a fine for a
// finding that has changed.
type Earlier = unjudged | fine | error | lapsed
type Figure = Int where 12 <= it <= 14
data Pair { is_selby: Bool, figure: Figure, earlier: Earlier }
type Pairs = List<Pair> where 1 <= it.size <= 6

test "C gives just the verdicts that c would, pressed on each open spot with that figure" (
  pairs: Pairs,
) {
  texts = pairs.map(pair => {
    place = if pair.is_selby { "Selby" } else { "Torvik" }
    ("{place} has 12 of them.", "{place} hat {pair.figure} davon.")
  })

  plain = paired(texts.map(text => (text.0[..], text.1[..])))
  expect plain.spots.size == pairs.size

  var on_file = List<Verdict>()
  for at, pair in pairs {
    on_file.append(match pair.earlier {
      :unjudged => []
      :fine => plain.called_fine(at).given
      :error => plain.called_error(at, "").given
      :lapsed => [Verdict { subject: plain.subject(at), judgment: :fine([]) }]
    })
  }

  board = plain.with_verdicts(on_file)
  open = List
    .filled_by(pairs.size, at => at)
    .filter(at => pairs[at].figure != 12 and pairs[at].earlier is :unjudged | :lapsed)
  for chosen in open {
    var expected = copy on_file
    for at in open {
      if pairs[at].figure == pairs[chosen].figure {
        expected = board.called_fine(at).applied_to(expected)
      }
    }

    saved = after_clearing(board, chosen, on_file).verdicts
    expect saved.size == expected.size and expected.all(verdict => saved.has(verdict))
  }
}
