// What `C` judges: the chosen spot, and the others that repeat its ≠ note.
import unicode
import ./board { Board }
import ./cells
import ./verdicts { Change, Verdict }

// A spot's ≠ note, if the spot is open. One kind of blank reads the same as another.
pub fn open_note(board: Board, at: Size) -> Text? {
  spot = board.spots[at]
  if not spot.is_open() { return none }
  finding = try spot.findings.first_where(each => each.problem is :figures(_))
  translation = board.review.translations[spot.translation].document
  unicode.words(cells.note(finding, board.review.original, translation)).list().join(" ")
}

// `shown` is the board on her screen. The other spots go by the verdicts `on_file`, so that an
// error that another reader has just given isn't replaced unseen.
pub fn called_fine(shown: Board, chosen: Size, note: Str, on_file: [Verdict]) -> Change {
  latest = shown.with_verdicts(on_file)
  var change = shown.called_fine(chosen)
  for at, spot in latest.spots {
    // "Fine" would also cover a weak match or a recheck, which she hasn't judged.
    has_one_finding = spot.findings.size == 1 and spot.rechecks.is_empty()
    if at != chosen
        and spot.translation == shown.spots[chosen].translation
        and has_one_finding
        and open_note(latest, at) == note {
      change.given.append(latest.called_fine(at).given)
    }
  }

  change
}
