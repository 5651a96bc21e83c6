import system { FakeDisk }
import extra/tui
import ./alignment { Group }
import ./board { Board }
import ./helpers { document_in, sample_review }
import ./review { Review }
import ./sources { Source }
import ./spots { Spot }

with Fs, Disk, FileInfo, FileControl = FakeDisk.new()

// These texts aren't on the disk, so r fails.
fn sources_with(verdicts: Path?) -> Sources {
  text = Source { path: "gone.txt", name: "gone.txt", language: document_in("en", "").language }
  Sources { texts: [text, text], verdicts }
}

const no_files = sources_with(none)
const verdicts_only = sources_with("verdicts")

fn screen_of(
  review: Review,
  keys: Str,
  size: (Int, Int) = (120, 30),
  sources: Sources = no_files,
) -> tui.Frame {
  var app = App(Board(review)), session = ui.Session.new(size)
  session.send_keys(keys)
  session.render((edit provider) => with ui.View = edit provider { show(edit app, sources) })
}

test "j, k and the arrows move by a passage" {
  (keys, number) = each(("", 1), ("k", 1), ("jjk", 2), ("\x1b[B\x1b[B\x1b[B\x1b[A", 3))
  expect screen_of(sample_review(), keys).text().contains("passage {number} of 36")
}

test "the same passage is lit in every pane" {
  lit = ui.highlighted_text(screen_of(sample_review(), "jjj")).lines()
  expect ["The water reached", "An der Brücke", "L'eau a atteint"].all(
    text => lit[0].contains(text)
  )
  expect lit.join(" ").count("1911") == 3 and not lit.join(" ").contains("400")
}

test "the panes scroll together" {
  screen = screen_of(sample_review(), "j".repeat(22)).text()
  expect not screen.contains("Maravel")
  expect screen.lines()
    .any(line => ["The response", "Der Einsatz", "Les secours"].all(text => line.contains(text)))
}

test "each pane says how its numbers are read" {
  header = screen_of(sample_review(), "").text().lines()[0]
  expect header.contains(
    each("en (1,234.5)  en.txt", "de (1.234,5)  de.txt", "fr (1 234,5)  fr.txt")
  )
}

// The sample on a screen that's large enough for all of it, with no note wrapped.
fn whole_sample() -> tui.Frame { screen_of(sample_review(), "", (240, 120)) }

test "each finding has a note" {
  expect whole_sample()
    .text()
    .contains(
      each(
        "≠ has 221,6 where the original has 212,6",
        "≠ has 1,75 where the original has 1\u{a0}750",
        "− omitted: “The sirens in the lower…”",
        "+ not in the original: “Note du traducteur",
        "~ weak match: the lengths are far apart",
      )
    )
}

test "a note gives a date as it's spelled" {
  review =
    Review(document_in("en", "Until 2026-12-30."), [document_in("de", "Bis zum 31.12.2026.")])
  expect screen_of(review, "", (200, 20))
    .text()
    .contains("≠ has 31.12.2026 where the original has 2026; 12; 30")
}

test "a note tells apart two figures that differ only by a word such as million" {
  review =
    Review(document_in("fr", "Soit 1.2 million."), [document_in("de", "Also 1.2 Milliarden.")])
  expect screen_of(review, "", (200, 20))
    .text()
    .contains("≠ has 1.2 × 1.000.000.000 where the original has 1.2 × 1.000.000")
}

test "only the figures that differ are underlined" {
  underlined = whole_sample().runs().flat_map(row => row.filter(run => run.style.underline))
  expect underlined.map(run => run.text) == ["212.6", "221,6", "1,750", "1,750"]
}

test "each key jumps to its own kind of finding" {
  (keys, text) = each(
    ("f", "The station"),
    ("ff", "The pumps"),
    ("ffF", "The station"),
    ("o", "The sirens"),
    ("oo", "The inquiry wishes"),
    ("ooo", "Note du"),
    ("oooO", "The inquiry wishes"),
    ("w", "Dr. Amaral"),
    ("wwW", "Dr. Amaral"),
    ("n", "The station"),
    ("nn", "The sirens"),
    ("nnn", "Dr. Amaral"),
    ("nnnN", "The sirens"),
  )
  expect ui.highlighted_text(screen_of(sample_review(), keys)).contains(text)
}

test "a jump that finds nothing says so, until the next move" {
  expect screen_of(sample_review(), "fff").text().contains("No figures that differ after this")
  expect screen_of(sample_review(), "N").text().contains("No findings before this")
  expect not screen_of(sample_review(), "Nj").text().contains("No findings")
}

test "the overview has a strip for each translation, and points to the current passage" {
  [pointer, german, french, _] = screen_of(sample_review(), "o", (56, 12))
      .text()
      .lines()
      .last_items(4)
    else panic("too few rows")
  expect pointer == "─────────────────▼──────────────────────────────────────"
  expect german == "de ··········≠···−····~···········~···· 4 open, 0 errors"
  expect french == "fr ····················≠·····−−−······+ 3 open, 0 errors"
}

test "the overview shows a verdict in place of its findings, along all of a run" {
  screen = screen_of(sample_review(), "ne\rnncoc", (56, 12), verdicts_only)
  expect screen.text().lines()[9..11] == [
    "de ··········!···−····✓···········~···· 2 open, 1 error",
    "fr ····················≠·····✓✓✓······+ 2 open, 0 errors",
  ]
}

test "g and G go to the ends" {
  (keys, number) = each(("G", 36), ("Gj ", 36), ("Gg", 1), ("\x1b[F", 36), ("G\x1b[H", 1))
  expect screen_of(sample_review(), keys).text().contains("passage {number} of 36")
}

test "stepping or paging either way shows every word, even of a passage that's taller than the screen" {
  var text = "", count = 0
  for length in [3, 20, 90, 2, 2, 30, 5, 12, 70] {
    text.add("Words {List.filled_by(length, at => "<{count + at}>").join(" ")}. ")
    count += length
  }

  review = Review(document_in("en", text), [document_in("de", text)])
  (start, key) = each(("", "j"), ("", " "), ("G     ", "k"), ("G     ", "b"))
  screens = List.filled_by(
    60,
    presses => screen_of(review, "{start}{key.repeat(presses)}", (60, 14)).text(),
  )
  for word in 0..count { expect screens.any(screen => screen.contains("<{word}>")) }
}

test "a page moves by several passages, and back" {
  expect screen_of(sample_review(), " ").text().contains("passage 6 of")
  expect screen_of(sample_review(), " b").text().contains("passage 1 of")
}

type Step = press(u8) | resize(columns: u8, rows: u8)

test "whatever is pressed, at any size, something is lit in every pane that fits" (
  steps: List<Step>,
  keeps_verdicts: Bool,
) {
  sources = if keeps_verdicts { verdicts_only } else { no_files }
  var app = App(Board(sample_review())), session = ui.Session.new((80, 24))
  for step in steps.first_items(30) {
    frame =
      session.render((edit provider) => with ui.View = edit provider { show(edit app, sources) })
    if frame.columns >= 20 and frame.rows >= 8 and app.scrolled_rows == 0 and not app.shows_help {
      expect frame.runs().any(
        row => row.chunks_by(run => run.style.reverse).list().count(runs => runs[0].style.reverse)
          == 3
      )
    }

    events = session.active_events()
    match step {
      :press(choice) => session.send_event(events[choice % events.size])
      :resize(columns, rows) => session.resize((columns, rows % 50))
    }
  }
}

test "on a small screen, a long message leaves room for the lit passage" {
  expect ui.highlighted_text(screen_of(sample_review(), each("N", "V", "c", "r"), (20, 8))) != ""
}

test "? opens the help, and Esc, ? or q closes it" {
  shown = screen_of(sample_review(), "?", (80, 24)).text()
  expect help.lines().all(line => shown.contains(line))
  screen = screen_of(sample_review(), each("?\x1b", "??", "?q")).text()
  expect not screen.contains("close this help")
}

// What a translator did with one sentence.
type Fate = kept | wrong_figure | omitted | replaced | followed_by_note | split | joined | padded
type Fates = List<(Fate, Fate)> where 1 <= it.size <= 10

// Each sentence begins with a word that gives its position in its own text: Oa, Ob or Ta, Tb.
fn lettered(initial: Str, bodies: [Text]) -> Text {
  List.filled_by(bodies.size, at => "{initial}{Char(u8('a' + at))} {bodies[at]}.").join(" ")
}

fn gauge(at: Size, fraction: Str, word: Str) -> Text {
  "{100 + at}{fraction}{" {word}".repeat(3 + at * 5 % 7)}"
}

fn translated(fates: [Fate]) -> Text {
  var bodies = List<Text>()
  for at, fate in fates {
    body = gauge(at, ",5", "hoch")
    match fate {
      :omitted => {}
      :joined if at > 0 and not bodies.is_empty() => bodies[bodies.size - 1].add(" und {body}")
      :kept | :joined => bodies.push(body)
      :wrong_figure => bodies.push(gauge(at, ",6", "hoch"))
      :replaced => bodies.push("nein{" nein".repeat(60)}")
      :followed_by_note => bodies.append([body, "nein{" nein".repeat(20)}"])
      :split => bodies.append([body[..10], body[11..]])
      :padded => bodies.push("{body}{" sehr".repeat(15)}")
    }
  }

  lettered("T", bodies)
}

fn drawn_texts(fates: Fates) -> List<Text> {
  [
    lettered("O", List.filled_by(fates.size, at => gauge(at, ".5", "high"))),
    translated(fates.map(fate => fate.0)),
    translated(fates.map(fate => fate.1)),
  ]
}

fn review_of(texts: [Text]) -> Review {
  Review(document_in("en", texts[0]), [document_in("de", texts[1]), document_in("fr", texts[2])])
}

// What one pane shows of one passage. Each note is its first row.
data Shown { text: Text = "", notes: List<Text> = [] }

// Reads the three panes of each passage off a screen that's large enough for all of them.
fn read_screen(review: Review, size: (Int, Int) = (180, 130)) -> List<List<Shown>> {
  var passages = List<List<Shown>>()
  for line in screen_of(review, "", size).text().lines()[2..] {
    columns = line.split_text("│").map(part => part.trim_prefix("▌").trim())
    if columns.size == 1 { break }

    if columns[0] != "" { passages.push(List.filled(3, Shown {})) }
    for pane, row in columns[1..] {
      edit shown = passages[passages.size - 1][pane]
      if row.chars.first() is some('≠' | '−' | '+' | '~') {
        shown.notes.push(row)
      } else if shown.notes.is_empty() {
        shown.text.add(row.replace(" ", ""))
      }
    }
  }

  passages
}

// The text in reverse video in each of three panes, without its spaces.
fn lit_text(frame: tui.Frame) -> List<Text> {
  var lit = List<Text>.filled(3, "")
  for row in frame.runs() {
    var pane = -1
    for run in row {
      pane += run.text.count("│")
      if run.style.reverse { lit[pane].add(run.text.replace(" ", "")) }
    }
  }

  lit
}

test "the panes show all of each text once, and light the same passage" (fates: Fates) {
  set_time_limit(120s)
  texts = drawn_texts(fates)
  review = review_of(texts)
  passages = read_screen(review)
  for pane, text in texts {
    expect passages.map(panes => panes[pane].text).join("").replace("—", "")
      == text.replace(" ", "")
  }

  for at, panes in passages {
    expect lit_text(screen_of(review, "j".repeat(at), (180, 130))) == panes.map(shown => shown.text)
  }
}

// Whether two notes are for sentences that follow each other, and are both omitted or both added.
fn are_one_run(earlier: Str, later: Str) -> Bool {
  (kind, some(quote)) = later.cut_text("“") else return false
  earlier.starts_with("{kind}“{quote[..1]}{Char(quote[1] - 1)}")
}

// The passages that show a note with one of these symbols, other than one that carries on a run.
fn noted_passages(passages: [List<Shown>], symbols: Str) -> List<Int> {
  var found = List<Int>(), last_notes = List<Text>.filled(3, "")
  for at, panes in passages {
    for pane, shown in panes {
      for note in shown.notes {
        is_sought = symbols.chars.any(symbol => note.chars.first() == symbol)
        if is_sought and not are_one_run(last_notes[pane], note) { _ = found.push_unique(at) }
        last_notes[pane] = note
      }
    }
  }

  found
}

// The passage and the chosen spot after `start`, and after each press of a key until it finds no
// more.
fn stops(review: Review, start: Str, key: Str) -> List<(Int, Spot)> {
  var app = App(Board(review)), session = ui.Session.new((120, 30)), found = List<(Int, Spot)>()
  session.send_keys(start)
  for _ in 0..=app.board.spots.size {
    _ = session.render((edit provider) => with ui.View = edit provider { show(edit app, no_files) })
    if app.failed_jump is not none { break }
    found.push((app.current, app.board.spots[app.chosen]))
    session.send_keys(key)
  }

  found
}

// The passages that a key goes on to.
fn visited(review: Review, start: Str, key: Str) -> List<Int> {
  var passages = stops(review, start, key).map(stop => stop.0)
  passages.dedup()
  copy passages[1..]
}

test "the jumps visit just the passages that have a note on the screen" (fates: Fates) {
  set_time_limit(120s)
  review = review_of(drawn_texts(fates))
  passages = read_screen(review)
  for (key, symbols) in [("n", "≠−+~"), ("f", "≠"), ("o", "−+"), ("w", "~")] {
    noted = noted_passages(passages, symbols)
    expect visited(review, "g", key) == noted.filter(at => at > 0)
    expect visited(review, "G", key.upper_ascii())
      == noted.filter(at => at < passages.size - 1).reversed()
  }
}

test "from the start, n chooses each group that has a finding, by passage and then by translation" (
  fates: Fates,
) {
  set_time_limit(120s)
  review = review_of(drawn_texts(fates))
  var expected = List<(Int, Size, Group)>()
  for passage in 0..review.passages.size {
    for at, translation in review.translations {
      for finding in translation.findings[passage] {
        if not finding.continues_run { _ = expected.push_unique((passage, at, finding.group)) }
      }
    }
  }

  found = stops(review, "", "n").filter(stop => stop.1.is_open())
  expect found.map(((passage, spot)) => (passage, spot.translation, spot.findings[0].group))
    == expected
}

// The rows that have the bar of the chosen spot.
fn chosen_rows(frame: tui.Frame) -> List<Text> {
  frame.text().lines().filter_map(line => Text((try line.cut_text("▌").1).cut_text("│").0.trim()))
}

// The French joins two sentences, and the second has a wrong figure in both translations.
fn joined_review() -> Review {
  review_of([
    "Selby has 12 pumps in all. Torvik has 40 boats in all.",
    "Selby hat 12 Pumpen insgesamt. Torvik hat 41 Boote insgesamt.",
    "Selby a 12 pompes en tout, et Torvik a 42 bateaux en tout.",
  ])
}

test "the first open spot is chosen, and Tab and the jumps go through a passage's spots" {
  (keys, text) = each(
    ("", "Torvik hat"),
    ("\t", "Selby a"),
    ("\t\t", "Selby hat"),
    ("\t\t\t", "Torvik hat"),
    ("n", "Selby a"),
    ("nn", "Selby a"),
    ("nN", "Torvik hat"),
    ("N", "Torvik hat"),
    ("\t\tf", "Torvik hat"),
  )
  expect chosen_rows(screen_of(joined_review(), keys))[0].starts_with(text)
}

test "the bar stands beside just the chosen spot's sentences and notes" {
  expect chosen_rows(screen_of(joined_review(), ""))
    == ["Torvik hat 41 Boote insgesamt.", "≠ has 41 where the original has 40"]
  expect chosen_rows(screen_of(sample_review(), ""))
    == ["Das Maravel-Hochwasser:", "Untersuchungsbericht"]
}

test "without --verdicts, c, e and u just say that it's needed" {
  screen = screen_of(sample_review(), "n{each("c", "e", "u")}").text()
  expect screen.contains("--verdicts FILE is needed") and Fs.files.is_empty()
  expect screen.lines()[..29] == screen_of(sample_review(), "n").text().lines()[..29]
}

test "a verdict stands under its own spot, ahead of the passage's next" {
  expect screen_of(joined_review(), "\t\teToo stiff\r\tc", sources: verdicts_only)
      .text()
      .lines()[2..7]
      .map(line => line.split_text("│")[2].trim())
    == [
      "Selby hat 12 Pumpen insgesamt.",
      "! Too stiff",
      "▌Torvik hat 41 Boote insgesamt.",
      "▌≠ has 41 where the original has 40",
      "▌✓ fine",
    ]
}

// The first sentence, with errors on file for two others that both texts have lost.
fn screen_with_strays(keys: Str) -> tui.Frame {
  rows = ["Selby 12", "Torvik 40", "Brenna 77"]
  earlier = Board(review_of(List.filled(3, rows.join("\n\n"))))
  saved = [1, 2].flat_map(at => earlier.called_error(at, "Check {at}").given)
  var app = App(Board(review_of(["Selby 12", "Selby 12", "Selby 13"]), saved))
  var session = ui.Session.new((120, 30))
  session.send_keys(keys)
  session.render((edit provider) => with ui.View = edit provider { show(edit app, verdicts_only) })
}

test "a recheck whose sentence has gone shows both of its old sides" {
  expect chosen_rows(screen_with_strays(""))
    == ["? Check 1", "original was: Torvik 40", "was: Torvik 40"]
}

test "after one such recheck is settled, a jump goes to the next" {
  (keys, row) = each(
    ("cn", "? Check 2"),
    ("un", "? Check 2"),
    ("e\r", "! Check 1"),
    ("e\rn", "? Check 2"),
    ("ncn", "Selby 13"),
  )
  expect chosen_rows(screen_with_strays(keys))[0] == row
}

test "while a remark is typed, no key moves, judges or quits" {
  screen = screen_of(sample_review(), "ne?qjcu\t\x1b[B\x1b[6~ x \r", sources: verdicts_only)
  expect screen.text().contains("passage 11 of") and chosen_rows(screen).last() == "! ?qjcu x"
}

test "a tall passage scrolls to the spot that's chosen" {
  expect chosen_rows(screen_of(joined_review(), each("\t\t\t", "nN"), (40, 9)))[0] == "Torvik hat"
}

test "an arrow points to a chosen spot that's scrolled out of sight" {
  (keys, arrow) = each(("", "│↓"), ("\t\tjjjj", "│↑"))
  screen = screen_of(joined_review(), keys, (40, 8)).text()
  expect screen.contains(arrow) and not screen.contains("▌")
}

test "a jump that finds nothing says how many spots are open" {
  expect screen_of(sample_review(), "fff").text().contains("after this: 7 open in all")
}

test "an added sentence right after an omitted one is a stop of its own" {
  review = review_of(drawn_texts([
    (:kept, :kept),
    (:kept, :kept),
    (:kept, :kept),
    (:replaced, :kept),
    (:kept, :kept),
    (:kept, :kept),
    (:kept, :kept),
  ]))
  notes = read_screen(review).map(panes => panes[1].notes.map(note => note.first_bytes(5)).join(""))
  expect notes == ["", "", "", "− o", "+ not", "", "", ""]
  expect visited(review, "g", each("n", "o")) == [3, 4]
}

test "a narrow pane loses no letter of any script, even of a word that's wider than it" (
  picks: List<u8>,
  spare_columns: u8,
) {
  pieces = [
    "Word",
    " ",
    ". ",
    "\n",
    "\n\n",
    "\t",
    "雨が降る",
    "e\u{301}",
    "Донау",
    "🙂",
    "x".repeat(30),
  ]
  text = "A{picks.first_items(12).map(pick => pieces[pick % pieces.size]).join("")}"
  review = review_of([text, text, text])
  passages = read_screen(review, (20 + spare_columns % 40, 250))
  for pane in 0..3 {
    expect passages.map(panes => panes[pane].text).join("") == text.words().list().join("")
  }
}

test "a note says which side lacks a figure" {
  (english, german, note) = each(
    ("It has 12 pumps.", "Es hat Pumpen.", "≠ lacks the original's 12"),
    ("It has pumps.", "Es hat 12 Pumpen.", "≠ has 12, which the original lacks"),
  )
  review = Review(document_in("en", english), [document_in("de", german)])
  expect screen_of(review, "").text().contains(note)
}
