import ./helpers { board_of, document_in, symbols }

const fee = "The fee is 250 euros a year."
const wrong = "Die Gebühr beträgt 205 Euro im Jahr."
const right = "Die Gebühr beträgt 250 Euro im Jahr."

fn Board.fine(self, at: Size) -> Verdict { @called_fine(at).given[0] }

fn Board.error(self, at: Size, remark: Str = "Swapped") -> Verdict {
  @called_error(at, remark).given[0]
}

fn Board.after(self, change: Change) -> Board { @with_verdicts(change.applied_to(@verdicts)) }

fn Board.symbols_with(self, given: List<Verdict>) -> Text { symbols(@with_verdicts(given)) }

test "a verdict applies while the sentences on both sides are unchanged" {
  verdict = board_of([fee], [wrong]).fine(0)
  expect board_of([fee], ["Die  Gebühr beträgt 205\u{a0}Euro\nim Jahr."]).symbols_with([verdict])
    == "✓"
  expect board_of(["Fees", fee], ["Kosten", wrong]).symbols_with([verdict]) == "·✓"
  expect board_of([fee], [wrong.replace("Jahr", "Monat")]).symbols_with([verdict]) == "≠"
  expect board_of([fee.replace("year", "month")], [wrong]).symbols_with([verdict]) == "≠"
}

test "a verdict belongs to its language" {
  verdict = board_of([fee], [wrong]).fine(0)
  expect board_of([fee], [wrong], "DE").symbols_with([verdict]) == "✓"
  expect board_of([fee], [wrong], "nl").symbols_with([verdict]) == "≠"
}

test "fine doesn't cover a figure that new spacing moves to another column" {
  original = "Grants\t200\t\t\t7"
  verdict = board_of([original], ["Hilfen\t\t200\t\t€7"]).fine(0)
  expect board_of([original], ["Hilfen\t\t\t200\t€7"]).symbols_with([verdict]) == "≠"
  expect board_of([original], ["Hilfen\t200\t\t\t€7"]).symbols_with([verdict]) == "✓"
}

test "fine doesn't cover a finding that another notation brings" {
  (original, translation) = ("It has 1,755 pumps.", "Es hat 1.755 Pumpen.")
  board = Board(Review(document_in("en", original), [document_in("de", translation, "1'234.5")]))
  expect board.symbols_with([board_of([original], [translation]).fine(0)]) == "≠"
}

test "among identical spots, a verdict belongs to one, while their number is unchanged" {
  board = board_of([fee, fee, fee], [wrong, wrong, wrong])
  expect board.symbols_with([board.fine(1)]) == "≠✓≠"
  expect board_of([fee, fee], [wrong, wrong]).symbols_with([board.fine(1)]) == "≠≠"
  expect board_of([fee, fee, fee], [wrong, wrong, right]).symbols_with([board.fine(1)]) == "≠≠·"
}

test "fine doesn't follow a mistake to another copy of its sentence" {
  verdict = board_of([fee, fee], [wrong, right]).fine(0)
  expect board_of([fee, fee], [right, wrong]).symbols_with([verdict]) == "·≠"
  expect board_of([fee, fee, fee], [wrong, right, right]).symbols_with([verdict]) == "✓··"
}

test "fine on a run of omitted sentences doesn't cover a longer run" {
  original = [
    "Selby has 12 pumps.",
    "Torvik has 40 boats.",
    "Brenna has 77 dykes.",
    "Lindau has 95 sirens.",
  ]
  translation = ["Selby hat 12 Pumpen.", "Lindau hat 95 Sirenen."]
  board = board_of(original, translation)
  expect board.symbols_with([board.fine(1)]) == "·✓·"
  expect board_of(original, translation[..1]).symbols_with([board.fine(1)]) == "·−"
}

test "an error that no longer applies is a recheck at its sentence, until it applies again" {
  verdict = board_of([fee], [wrong]).error(0)
  expect board_of(["Fees", fee], ["Kosten", right]).symbols_with([verdict]) == "·?"
  expect board_of(["Fees", fee], ["Kosten", wrong]).symbols_with([verdict]) == "·!"
  expect board_of([fee], []).symbols_with([verdict]) == "?"
  expect board_of([fee], [right], "nl").symbols_with([verdict]) == "·"
}

test "a recheck at a repeated sentence keeps its copy, or else its neighbors" {
  verdict = board_of([fee, "Selby", fee], [wrong, "Selby", wrong]).error(2)
  expect board_of([fee, "Selby", fee], [wrong, "Selby", right]).symbols_with([verdict]) == "≠·?"
  expect board_of([fee, fee, "Selby", fee], [wrong, wrong, "Selby", wrong]).symbols_with([verdict])
    == "≠≠·?"
}

test "a recheck goes by the copies' order while their number is unchanged, whatever the headings" {
  verdict = board_of(["Selby", fee, "York", fee], ["Selby", wrong, "York", wrong]).error(3)
  expect board_of(["York", fee, "Leeds", fee], ["York", wrong, "Leeds", wrong])
      .symbols_with([verdict])
    == "·≠·?"
}

test "c, e and u each settle a recheck for good" {
  board = board_of([fee], [right]).with_verdicts([board_of([fee], [wrong]).error(0)])
  expect board.spots[0].remarks() == "Swapped"
  (change, expected) =
    each((board.called_fine(0), "✓"), (board.called_error(0, ""), "!"), (board.cleared(0), "·"))
  settled = board.after(change).verdicts
  expect board.symbols_with(settled) == expected
    and settled.all(verdict => verdict.remark() != "Swapped")
}

test "a recheck reopens a spot that was fine, and u takes it before an error" {
  board = board_of([fee], [wrong])
  (own, expected) = each((board.fine(0), "✓"), (board.error(0), "!"))
  both = board.with_verdicts([own, board_of([fee], [right]).error(0)])
  expect both.spots[0].is_open() and not both.spots[0].is_fine()
  expect board.symbols_with(both.after(both.cleared(0)).verdicts) == expected
}

test "a recheck whose sentence has gone stands by itself in the first passage" {
  fees = board_of(["Fees"], ["Kosten"])
  board = fees.with_verdicts([board_of([fee], [wrong]).error(0), fees.fine(0)])
  expect symbols(board) == "✓?" and board.by_passage == [[0, 1]]
  expect board.after(each(board.called_fine(1), board.cleared(1))).verdicts == [fees.fine(0)]

  upheld = board.after(board.called_error(1, "Still wrong")).verdicts
  expect fees.symbols_with(upheld) == "✓!"
  expect board_of([fee], [wrong]).symbols_with(upheld) == "!"
    and board_of([fee], [right]).symbols_with(upheld) == "?"
}

// A paragraph and its translation. There are so few that they often repeat.
type Topic = pumps | boats
type Rendering = faithful | too_many | too_few | left_out
data Pair { topic: Topic, rendering: Rendering }

type Step = insert(u8, Pair) | delete(u8) | render(u8, Rendering) | fine(u8) | error(u8) | clear(u8)
type Steps = List<Step> where it.size <= 25

fn board_for(pairs: [Pair]) -> Board {
  var original: List<Text> = ["Report 7"], translation: List<Text> = ["Bericht 7"]
  for pair in pairs {
    (place, count) = if pair.topic is :pumps { ("Selby", 12) } else { ("Torvik", 40) }
    original.push("{place} has {count} of them.")
    match pair.rendering {
      :faithful => translation.push("{place} hat {count} davon.")
      :too_many => translation.push("{place} hat {count + 1} davon.")
      :too_few => translation.push("{place} hat {count - 1} davon.")
      :left_out => {}
    }
  }

  board_of(original.map(text => text[..]), translation.map(text => text[..]))
}

// A spot's sentences on both sides, read straight from the texts.
fn Board.sides(self, spot: Spot) -> List<Text> {
  group = spot.sentences() else return []
  (ours, theirs) = (@review.original.sentences, @review.translations[0].document.sentences)
  (
    ours[group.original.start..group.original.end]
      + theirs[group.translation.start..group.translation.end]
  ).map(sentence => sentence.text)
}

// Those, how many identical spots come before, how many there are, and the findings.
fn Board.as_seen(self, at: Size) -> (List<Text>, Int, Int, List<Text>) {
  own = @sides(@spots[at])
  (
    own,
    @spots[..at].count(spot => @sides(spot) == own),
    @spots.count(spot => @sides(spot) == own),
    fingerprints(@spots[at].findings),
  )
}

test "as texts change, fine only covers what she saw, and each unsettled error shows once" (
  first: (Pair, Pair, Pair),
  steps: Steps,
) {
  set_time_limit(120s)
  var pairs: List<Pair> = [first.0, first.1, first.2], board = board_for(pairs)
  var called_fine = List<(List<Text>, Int, Int, List<Text>)>(), unsettled = List<Text>()
  for number, step in steps {
    match step {
      :insert(pick, pair) => pairs.insert(pick % (pairs.size + 1), pair)
      :delete(pick) => if not pairs.is_empty() { _ = pairs.remove(pick % pairs.size) }
      :render(pick, rendering) => if not pairs.is_empty() {
        pairs[pick % pairs.size].rendering = rendering
      }
      :fine(pick) | :error(pick) | :clear(pick) => {
        at = pick % board.spots.size
        spot = board.spots[at]
        rechecked = spot.rechecks.filter_map(recheck => recheck.verdict.remark())
        keeps_own = step is :clear(_) and not rechecked.is_empty()
        unsettled.retain(
          remark => not rechecked.has(remark) and (keeps_own or spot.verdict?.remark() != remark)
        )
        if step is :fine(_) {
          called_fine.push(board.as_seen(at))
          board = board.after(board.called_fine(at))
          expect spot.content is :stray(_) or board.spots[at].is_fine()
        } else if step is :error(_) {
          unsettled.push("{number}")
          board = board.after(board.called_error(at, "{number}"))
          expect board.spots[at].verdict?.remark() == "{number}" and not board.spots[at].is_open()
        } else {
          board = board.after(board.cleared(at))
        }
      }
    }

    board = board_for(pairs).with_verdicts(board.verdicts)
    remarks = board.spots.flat_map(spot => spot.shown().filter_map(verdict => verdict.remark()))
    expect remarks.sorted() == unsettled.sorted()
    for at, spot in board.spots {
      (sides, before, count, found) = board.as_seen(at)
      expect not spot.is_fine()
        or called_fine.any(
          seen => (seen.0, seen.1, seen.2) == (sides, before, count)
            and found.all(each => seen.3.has(each))
        )
    }
  }
}

// Each section has a town's heading, and perhaps the fee with its right translation.
type Town = selby | york | leeds
type Sections = List<(Town, Bool)> where it.size <= 3

fn sentences_of(sections: Sections) -> List<Str> {
  var sentences = List<Str>()
  for (town, has_fee) in sections {
    sentences.push(town.name)
    if has_fee { sentences.push(fee) }
  }

  sentences
}

// The one wrong fee of a text. It has `number` copies of its sentence before it, of `count` in all.
data WrongFee { board: Board, at: Size, number: Int, count: Int, neighbors: (Text?, Text?) }

fn WrongFee.between(before: Sections, after: Sections) -> WrongFee {
  (above, below) = (sentences_of(before), sentences_of(after))
  original = above + [fee] + below
  var translation = original.map(text => if text == fee { right } else { text })
  translation[above.size] = wrong
  WrongFee {
    board: board_of(original, translation),
    at: above.size,
    number: above.count(text => text == fee),
    count: original.count(text => text == fee),
    neighbors: (above.last(), below.first()),
  }
}

test "a verdict needs the same neighbors just if its sentence is or was repeated" (
  first: (Sections, Sections),
  new_before: Sections?,
  new_after: Sections?,
) {
  then = WrongFee.between(first.0, first.1)
  now = WrongFee.between(new_before else first.0, new_after else first.1)
  is_other_copy = then.count == now.count and then.number != now.number
  applies =
    (then.count, now.count) == (1, 1) or (now.neighbors == then.neighbors and not is_other_copy)
  expect now.board.with_verdicts([then.board.fine(then.at)]).spots[now.at].is_fine() == applies

  shown = now.board.symbols_with([then.board.error(then.at)])
  expect (shown.count("!"), shown.count("?")) == if applies { (1, 0) } else { (0, 1) }
}
