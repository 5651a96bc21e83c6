// Opens a report and a table of 20,000 sentences in three languages with the built program,
// PROGRAM, on a terminal of its own, and judges the mistakes that were planted in them.
import exec
import io
import net
import random
import settings
import tasks
import extra/tui

const sentence_count = 20_000

// The German lacks a chapter of 2,000 sentences, and the French has one wrong figure near the end.
fn write_reports() {
  var rng = random.new(1), english = "", german = "", french = ""
  for at in 0..sentence_count {
    gap = if at % 5 == 0 { "\n\n" } else { " " }
    words = 5 + rng.below(25)
    english.add("{gap}Gauge {at}.5{" rose".repeat(words)}.")
    if not (8_000 <= at < 10_000) { german.add("{gap}Pegel {at},5{" stieg".repeat(words)}.") }
    french.add("{gap}Jauge {at},{if at == 19_000 { 6 } else { 5 }}{" monte".repeat(words)}.")
  }

  io.save("en.txt", english)
  io.save("de.txt", german)
  io.save("fr.txt", french)
}

// Half of the sentences are rows, and the French has two columns swapped in one. The rest are all
// in one cell, where every German figure is wrong.
fn write_tables() {
  var english = "", german = "", french = ""
  for at in 0..sentence_count / 2 {
    english.add("Line {at}\t({at}.5)\t1e-5\n")
    german.add("Linie {at}\t-{at},5\t0,00001\n")
    french.add("Ligne {at}\t{if at == 9_000 { "1E-5\t({at},5)" } else { "({at},5)\t1E-5" }}\n")
  }

  for at in sentence_count / 2..sentence_count {
    gap = if at == sentence_count / 2 { "Selby\t" } else { " " }
    english.add("{gap}Gauge {at} rose by 1.5 metres.")
    german.add("{gap}Pegel {at} stieg um 15 Meter.")
    french.add("{gap}Jauge {at} monte de 1,5 mètre.")
  }

  io.save("en.txt", english)
  io.save("de.txt", german)
  io.save("fr.txt", french)
}

// Every sentence of both translations has the same note.
fn write_false_alarms() {
  for (tag, ending) in [
    ("en", "rose in 2024/25"),
    ("de", "stieg 2024/2025"),
    ("fr", "monte en 2024-2025"),
  ] {
    io.save(
      "./{tag}.txt",
      List.filled_by(sentence_count, at => "Selby {at + 3000} {ending}.").join("\n\n"),
    )
  }
}

// Plays the program's output on `screen`, which is a terminal emulator, until that shows `text`.
fn wait_for(terminal: net.Conn, edit screen: tui.Pane, text: Str) {
  while not screen.frame(0).text().contains(text) {
    output = tasks.limit_waits(60s, () => terminal.next()) catch _ { none }
    _ = screen.push(output else panic("it didn't show {text}, but {screen.frame(0).text()}"))
  }
}

fn main() {
  write_reports()
  visit([
    ("n", "passage 8001 of"),
    ("eA chapter is missing\r", "0 open, 1 error"),
    ("n", "passage 19001 of"),
    ("c", "✓ fine"),
    ("n", "No findings after this: 0 open in all"),
    ("r", "The texts were read again"),
  ])
  visit([("v", "! A chapter is missing"), ("v", "✓ fine")])

  // None of the report's sentences is left, so its error is a recheck in passage 1.
  write_tables()
  visit([
    ("n", "passage 9001 of"),
    ("n", "passage 10001 of"),
    ("n", "column 2 has 15 where"),
    ("c", "✓ fine"),
    ("nC", "9999 spots called fine"),
  ])

  // The second C adds 20,000 verdicts to a file that has 20,000.
  io.remove("verdicts")
  write_false_alarms()
  visit([
    ("C", "20000 spots called fine"),
    ("u", " 1 open, 0 errors"),
    ("jC", "20000 spots called fine"),
    ("n", "No findings after this: 1 open in all"),
  ])
}

// Opens the three files, and expects each of these texts after its keys.
fn visit(steps: [(Str, Str)]) {
  program = settings.text("PROGRAM") else panic("PROGRAM isn't set")
  options = exec.Start {
    input: :terminal,
    output: :terminal,
    rows: 24,
    columns: 200,
    input_permit: exec.any_input(),
  }

  :started(child) = exec.start("{program} en.txt de.txt fr.txt --verdicts verdicts", options)
    else panic("it didn't start")
  terminal = Exec.stream(child, :input) else panic("it has no terminal")
  var screen = tui.Pane.new(200, 24, 0)
  wait_for(terminal, edit screen, "passage 1 of 20000")
  for (keys, text) in steps {
    terminal.add(keys.bytes)
    wait_for(terminal, edit screen, text)
  }

  terminal.add("q".bytes)

  // Read to the end, since it can't end while the terminal's buffer is full.
  while tasks.limit_waits(10s, () => terminal.next()) is not none {}
  if not exec.wait_for_end(child) is :exited(0) { panic("it didn't end cleanly") }
}
