// What `C` judges: the chosen spot, and the others that repeat its ≠ note.
import unicode
import ./board { Board }
import ./notes
import ./verdicts { Change, Verdict }

// A spot's ≠ note, if the spot is open. One kind of blank reads the same as another.
pub fn open_note(board: Board, at: Size) -> Text? {
  claim (result is not none)
    == (board.spots[at].is_open()
      and any finding in board.spots[at].findings { finding.problem is :figures(_) })

  spot = board.spots[at]
  if not spot.is_open() { return none }
  finding = try spot.findings.first_where(each => each.problem is :figures(_))
  translation = board.review.translations[spot.translation].document
  unicode.words(notes.of_finding(finding, board.review.original, translation)).list().join(" ")
}

// `shown` is the board on her screen. The other spots go by the verdicts `on_file`, so that an
// error that another reader has just given isn't replaced unseen.
pub fn called_fine(shown: Board, chosen: Size, note: Str, on_file: [Verdict]) -> Change {
  // It gives the very verdicts that `c` would, and takes none off the screen but the chosen spot's.
  spec current = shown.with_verdicts(on_file)
  claim result.seen == shown.called_fine(chosen).seen
  claim result.given
    == shown.called_fine(chosen).given
      + others(current, chosen, note).flat_map(at => current.called_fine(at).given)

  latest = shown.with_verdicts(on_file)
  var change = shown.called_fine(chosen)
  change.given.append(others(latest, chosen, note).flat_map(at => latest.called_fine(at).given))
  change
}

fn others(board: Board, chosen: Size, note: Str) -> List<Size> {
  // No error or recheck is swept away, and no finding is hidden but the one that she judged.
  claim every at in result {
    spot = board.spots[at]
    at != chosen
      and spot.translation == board.spots[chosen].translation
      and spot.verdict is none
      and spot.rechecks.size == 0
      and open_note(board, at) == note
      and spot.findings is [only]
      and only.problem is :figures(_)
  }

  // None is missed.
  claim every at, spot in board.spots {
    if at != chosen
        and spot.translation == board.spots[chosen].translation
        and spot.findings.size + spot.rechecks.size == 1
        and open_note(board, at) == note {
      result.has(at)
    }
  }

  var found = List<Size>()
  for at, spot in board.spots {
    // "Fine" would also cover a weak match or a recheck, which she hasn't judged.
    has_one_finding = spot.findings.size == 1 and spot.rechecks.is_empty()
    if at != chosen
        and spot.translation == board.spots[chosen].translation
        and has_one_finding
        and open_note(board, at) == note {
      found.push(at)
    }
  }

  found
}
