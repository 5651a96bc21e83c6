// Where the reviser is in a review.
import io
import ./board { Board }
import ./false_alarms
import ./findings { Problem }
import ./options { file_name }
import ./sources { Sources }
import ./spots { Spot }
import ./verdict_file
import ./verdicts { Change, Verdict }

// What a jump looks for.
pub table Target | description: Str {
  anything       | "findings"
  figures        | "figures that differ"
  no_partner     | "passages with no partner"
  weak_match     | "weak matches"
  judged         | "verdicts"
}

pub type Direction = forward | backward

// The board is frozen because the event loop copies the App at each key.
pub type App {
  pub readonly board: Frozen<Board>,
  pub readonly current: Size = 0,
  // The position among the board's spots of the current passage's chosen one.
  pub readonly chosen: Size = 0,
  // How many rows the reviser has scrolled into a passage that's taller than the screen.
  pub scrolled_rows: Size = 0,
  pub shows_help: Bool = false,
  // The last jump, if it found nothing and the reviser hasn't moved since.
  pub readonly failed_jump: (Target, Direction)? = none,
  // What the last key has to say for itself, until she moves.
  pub notice: Text? = none,
  // The remark that she's typing for the chosen spot.
  pub remark: Text? = none,
}
  // There's always a current passage.
  claim @current < @board.review.passages.size

pub fn App.new(take board: Board) -> App {
  require not board.review.passages.is_empty()

  var app = App { board: Frozen.of(board) }
  app.go_to(0)
  app
}

// Stops at the first or the last passage.
pub fn App.go_to(edit self, passage: Int) {
  within = passage.clamp(0, @board.review.passages.size - 1)
  here = @board.by_passage[within]
  @choose(within, here[here.find_where(at => @board.spots[at].is_open()) else 0])
}

pub fn App.choose_next(edit self) {
  here = @board.by_passage[@current]
  @choose(@current, here[(@spots_before_chosen() + 1) % here.size])
}

fn App.spots_before_chosen(self) -> Size {
  @board.by_passage[@current].find(@chosen)
    else panic("the chosen spot isn't in the current passage")
}

fn App.choose(edit self, passage: Size, spot: Size) {
  require passage < @board.review.passages.size

  @current = passage
  @chosen = spot
  @scrolled_rows = 0
  @failed_jump = none
  @notice = none
}

pub fn App.save(edit self, path: Path, change: Change) {
  claim identical(@board, old @board) or verdict_file.save returned _

  _ = @save_with(path, _ => change)
}

pub fn App.clear_false_alarm(edit self, path: Path) {
  claim identical(@board, old @board) or verdict_file.save returned _

  // It's all one save, which a kill can't cut in two.
  claim io.update.calls.size <= 1

  (shown, chosen) = (@board, @chosen)
  note = false_alarms.open_note(shown, chosen) else {
    @notice = "No open ≠ here"
    return
  }

  var count = 0
  is_saved = @save_with(path, on_file => {
    change = false_alarms.called_fine(shown, chosen, note, on_file)
    count = change.given.size
    change
  })

  if is_saved {
    @notice = "{count} {if count == 1 { "spot" } else { "spots" }} called fine"
  }
}

// Nothing changes on the screen unless it's been saved. Returns whether it was.
fn App.save_with(edit self, path: Path, change_for: fn([Verdict]) -> Change) -> Bool {
  claim identical(@board, old @board) or verdict_file.save returned _

  saved = verdict_file.save(path, @board.verdicts, change_for) catch e {
    @notice = match e {
      io.Error(failure) => "Nothing changed: can't save the verdicts: {failure.reason}"
      verdict_file.Unusable(failure) => "Nothing changed: can't save, since {failure}"
    }

    return false
  }

  board = @board.with_verdicts(saved)
  @chosen = @chosen_on(board)
  @board = Frozen.of(board)
  @notice = none
  true
}

// The chosen spot on a board with other verdicts. If it has gone, this returns the spot before it,
// so that the next jump doesn't pass the one after.
fn App.chosen_on(self, board: Board) -> Size {
  for _, at in reverse @board.by_passage[@current][..@spots_before_chosen() + 1] {
    if board.find_again(@board.spots[at], at) is some(same) { return same }
  }

  board.by_passage[@current][0]
}

pub fn App.reread(edit self, sources: Sources) {
  board = sources.read(@board.verdicts) catch e {
    @notice = match e {
      io.Error(failure) =>
        "Nothing changed: {file_name(failure.path)} can't be read: {failure.reason}"
      else => "Nothing changed: {e}"
    }

    return
  }

  passage = @passage_on(board) else @current
  self = App(board)
  @go_to(passage)
  @notice = "The texts were read again"
}

// The passage that has the current sentence of the original, if that's still there. An added
// passage is counted from the sentence before it.
fn App.passage_on(self, board: Board) -> Size? {
  passages = @board.review.passages
  base = try passages[..@current + 1].find_last_where(passage => not passage.original.is_empty())
  original = passages[base].original
  chosen = @board.spots[@chosen].sentences()?.original else original
  sentence = chosen.start.clamp(original.start, original.end - 1)
  var passage =
    board.review.passage_of(try board.index.find_sentence(@board.index.landmark(sentence)))
  for _ in base..@current {
    if board.review.passages.get(passage + 1) is some(next) and next.original.is_empty() {
      passage += 1
    }
  }

  passage
}

// Jumps go by passage, then by translation, and then in text order.
data Place { passage: Size, translation: Size, spot: Size }
Place is Ordered

fn App.place(self) -> Place {
  Place { passage: @current, translation: @board.spots[@chosen].translation, spot: @chosen }
}

// A run is one stop, at its start, or a missing chapter would take hundreds of keys.
fn start_of(spot: Spot, at: Size) -> Place {
  Place { passage: spot.passages.start, translation: spot.translation, spot: at }
}

// A jump doesn't wrap around, so that the reviser can tell when she has seen everything.
pub fn App.jump(edit self, target: Target, direction: Direction) {
  spec from = (old self).place()
  claim identical(@board, old @board)

  // It either lands on a stop in that direction, or stays where it was and says so.
  claim if @failed_jump is none {
    needs_a_look(@board.spots[@chosen], target)
      and @current == @board.spots[@chosen].passages.start
      and is_beyond(from, @place(), direction)
  } else {
    @place() == from
  }

  // It never passes a stop, and never gives up while there's one left.
  claim every at, spot in @board.spots {
    if is_beyond(from, start_of(spot, at), direction) and needs_a_look(spot, target) {
      @failed_jump is none and not is_beyond(start_of(spot, at), @place(), direction)
    }
  }

  match @next_stop(target, direction) {
    some(stop) => @choose(stop.passage, stop.spot)
    none => (@failed_jump, @notice) = ((target, direction), none)
  }
}

spec fn is_beyond(from: Place, to: Place, direction: Direction) -> Bool {
  step = if to.passage != from.passage {
    to.passage - from.passage
  } else if to.translation != from.translation {
    to.translation - from.translation
  } else {
    to.spot - from.spot
  }

  if direction is :forward { step > 0 } else { step < 0 }
}

// What a stop is, said without `is_stop`.
spec fn needs_a_look(spot: Spot, target: Target) -> Bool {
  is_unjudged = spot.verdict is none
  match target {
    :figures => is_unjudged and any finding in spot.findings { finding.problem is :figures(_) }
    :no_partner => is_unjudged
      and any finding in spot.findings { finding.problem is :omitted | :added }
    :weak_match => is_unjudged and any finding in spot.findings { finding.problem is :weak(_) }
    :anything => (is_unjudged and spot.findings.size > 0) or spot.rechecks.size > 0
    :judged => not is_unjudged
  }
}

fn App.next_stop(self, target: Target, direction: Direction) -> Place? {
  claim if result is some(stop) {
    stop.spot < @board.spots.size
      and stop == start_of(@board.spots[stop.spot], stop.spot)
      and needs_a_look(@board.spots[stop.spot], target)
      and is_beyond(@place(), stop, direction)
  }

  claim every at, spot in @board.spots {
    if is_beyond(@place(), start_of(spot, at), direction) and needs_a_look(spot, target) {
      result is some(stop) and not is_beyond(start_of(spot, at), stop, direction)
    }
  }

  from = @place()
  var nearest: Place? = none
  for at, spot in @board.spots {
    place = start_of(spot, at)
    if is_stop(spot, target)
        and from.comes_before(place, direction)
        and (nearest.map(other => place.comes_before(other, direction)) else true) {
      nearest = place
    }
  }

  nearest
}

fn Place.comes_before(self, other: Place, direction: Direction) -> Bool {
  if direction is :forward { self < other } else { other < self }
}

fn is_stop(spot: Spot, target: Target) -> Bool {
  claim result == needs_a_look(spot, target)

  match target {
    :anything => spot.is_open()
    :judged => spot.verdict is not none
    :figures | :no_partner | :weak_match =>
      spot.verdict is none and spot.findings.any(finding => is_wanted(target, finding.problem))
  }
}

table is_wanted(target: Target, problem: Problem) -> Bool {
  :figures    | :figures(_)        => true
  :no_partner | :omitted or :added => true
  :weak_match | :weak(_)           => true
  _           | _                  => false
}
