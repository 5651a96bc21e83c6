// A reviser's rounds, with the real main on simulated terminals that share a disk.
import extra/tui
import server/scenarios {
  CommandResult, HostProcess, becomes_true, kill, read_file, remove_file, run_command,
  start_command, wait, write_file,
}
import ./helpers { english_sample, french_sample, german_sample, prose_text }
import ./main

const samples = "--verdicts v en.txt de.txt fr.txt"

fn write_samples(before: Str = "", after: Str = "") {
  write_file("en.txt", "{before}{english_sample}{after}")
  write_file("de.txt", "{before}{german_sample}{after}")
  write_file("fr.txt", "{before}{french_sample}{after}")
}

type Reader { process: HostProcess }

fn open(arguments: Str) -> Reader {
  reader = Reader { process: start_command(arguments, has_terminal: true) }
  expect becomes_true(5s, () => reader.screen().contains("passage 1 of"))
  reader
}

fn Reader.screen(self) -> Text {
  var pane = tui.Pane.new(80, 24, 0)
  _ = pane.push(@process.terminal_output().bytes)
  pane.frame(0).text()
}

// Returns the screen after these keys.
fn Reader.press(self, keys: Str) -> Text {
  @process.type_text(keys)
  wait(1s)
  @screen()
}

// What the overview says after a language's strip.
fn Reader.total(self, tag: Str) -> Text {
  strip = @screen().lines().last_where(line => line.starts_with("{tag} ")) else panic("no strip")
  strip.words().list()[2..].join(" ")
}

// The passages that a key stops at, until it finds no more.
fn Reader.stops(self, key: Str) -> List<Int> {
  var found = List<Int>()
  loop {
    status = @press(key).cut_text("\npassage ").1 else panic("no status")
    if status.contains("open in all") { return found }
    found.push(status.cut(' ').0.to_int() else panic("no passage"))
  }
}

test "verdicts outlive a kill, and the jumps tell them from open spots" with scenarios {
  scenarios.run(main.main, autostart: false, () => {
    write_samples()
    unused = open(samples)
    expect unused.total("de") == "4 open, 0 errors" and unused.total("fr") == "3 open, 0 errors"
    unused.process.type_text("nuq")
    expect unused.process.wait_for_exit(1s) == 0 and read_file("v") is none

    first = open(samples)
    expect first.press("neDigits swapped, quick fix\r").contains("▌! Digits swapped")
    expect first.press("nnc").contains("▌✓ fine")
    expect first.total("de") == "2 open, 1 error"
    first.process.signal(:kill)

    second = open(samples)
    expect second.total("de") == "2 open, 1 error"
    expect second.stops("n") == [15, 21, 27, 32, 36]
    _ = second.press("g")
    expect second.stops("v") == [11, 20] and second.stops("V") == [11]
    expect second.screen().contains("▌! Digits swapped")

    german = open("--verdicts v en.txt de.txt")
    expect german.total("de") == "2 open, 1 error"
    expect german.press("v").contains("221,6") and german.screen().contains("▌! Digits swapped")
    expect german.press("v").contains("▌Dr. Amaral") and german.screen().contains("▌✓ fine")
  })
}

// An earlier build saved this after n and c, seven times over. Revisers have such files, so don't
// write it anew to mend a test.
const earlier_verdicts: Str = embed "../test/flood.verdicts"

test "an earlier build's verdicts still apply, and the same keys save the same file"
    with scenarios {
  scenarios.run(main.main, autostart: false, () => {
    write_samples()
    write_file("v", earlier_verdicts)
    reader = open(samples)
    expect reader.total("de") == "0 open, 0 errors" and reader.total("fr") == "0 open, 0 errors"

    remove_file("v")
    _ = open(samples).press("nc".repeat(7))
    expect read_file("v") == earlier_verdicts
  })
}

const flood_report = "--verdicts v flood.en.txt flood.de.txt flood.fr.txt"

// Opens the samples under their own names, which the list shows.
fn open_flood_report() -> Reader {
  for name in ["flood.en", "flood.de", "flood.fr"] { write_file("{name}.txt", prose_text(name)) }
  open(flood_report)
}

test "README.md's example runs as shown" with scenarios {
  scenarios.run(main.main, autostart: false, () => {
    expect open_flood_report().press("neDigits swapped\rwwc").contains("passage 32 of")
    expect run_command("--list {flood_report}").stdout == """
      flood.de.txt: 2 open, 1 error

      Original: The station at Brenna measured 212.6 mm of rain in 48 hours.
      Translation: Die Station in Brenna maß 221,6 mm Regen in 48 Stunden.
      Finding: ≠ has 221,6 where the original has 212,6
      Remark: Digits swapped

      flood.fr.txt: 3 open, 0 errors

      """
  })
}

test "neither u at a spot with no verdict nor --list creates the file" with scenarios {
  scenarios.run(main.main, autostart: false, () => {
    expect open_flood_report().press("nu").contains("This spot has no verdict")
    expect run_command("--list {flood_report}") == CommandResult {
      stdout: "flood.de.txt: 4 open, 0 errors\n\nflood.fr.txt: 3 open, 0 errors\n",
    }

    expect read_file("v") is none
  })
}

test "a spot with no finding can be an error, and a run is judged in any of its passages"
    with scenarios {
  scenarios.run(main.main, autostart: false, () => {
    write_samples()
    reader = open(samples)
    expect reader.press("jj\tePréférer « bourgs »\r").contains("▌! Préférer « bourgs »")
    expect reader.total("fr") == "3 open, 1 error"
    expect reader.press("e").contains("Remark: Préférer « bourgs »")
    _ = reader.press("xyz")
    expect reader.press("\x1b").contains("▌! Préférer « bourgs »")
    expect not reader.screen().contains("xyz") and not reader.screen().contains("Remark:")
    expect not reader.press("u").contains("Préférer") and reader.total("fr") == "3 open, 0 errors"

    expect reader.press("ooc").contains("passage 27") and reader.total("fr") == "2 open, 0 errors"
    expect reader.press("jj\tu").contains("passage 29") and reader.total("fr") == "3 open, 0 errors"
  })
}

test "two readers share a file" with scenarios {
  scenarios.run(main.main, autostart: false, () => {
    write_samples()
    (first, second) = (open(samples), open(samples))
    _ = first.press("nc")
    _ = second.press("nnnnc")
    expect open(samples).stops("v") == [11, 21]
  })
}

test "a verdict that can't be saved isn't shown" with scenarios {
  scenarios.run(main.main, autostart: false, () => {
    write_samples()
    reader = open("--verdicts nowhere/v en.txt de.txt fr.txt")
    screen = reader.press(each("nc", "neWrong\r"))
    expect screen.contains("can't save")
      and not screen.contains("✓")
      and not screen.contains("Wrong")
    expect reader.total("de") == "4 open, 0 errors"
  })
}

test "a text isn't taken for the verdict file, even if it's not among those opened" with scenarios {
  scenarios.run(main.main, autostart: false, () => {
    write_samples()
    ended = run_command("--verdicts de.txt en.txt {each("de.txt", "fr.txt")}", has_terminal: true)
    expect ended.exit_code == 1 and read_file("de.txt") == german_sample
  })
}

const fee_report = "--verdicts v r.en.txt r.de.txt"

// Opens a report of two sentences, and calls both errors.
fn mark_two_errors() -> Reader {
  write_file("r.en.txt", "The fee rose to 250 euros in 2026. The board met in May.")
  write_file("r.de.txt", "Die Gebühr stieg 2025 auf 250 Euro. Der Rat tagte im Mai.")
  reader = open(fee_report)
  _ = reader.press("eWrong year\rje\r")
  reader
}

const second_error = """
  Original: The board met in May.
  Translation: Der Rat tagte im Mai.

  """

test "--list prints the errors with no terminal" with scenarios {
  scenarios.run(main.main, autostart: false, () => {
    _ = mark_two_errors()
    first_part = """
      r.de.txt: 0 open, 2 errors

      Original: The fee rose to 250 euros in 2026.
      Translation: Die Gebühr stieg 2025 auf 250 Euro.
      Finding: ≠ has 2025 where the original has 2026
      Remark: Wrong year
      """
    expect run_command("--list {fee_report}")
      == CommandResult { stdout: "{first_part}\n\n{second_error}" }
  })
}

test "a corrected error is a recheck, and verdicts outlive a new name and new line breaks"
    with scenarios {
  scenarios.run(main.main, autostart: false, () => {
    reader = mark_two_errors()
    write_file("r.de.txt", "Die Gebühr stieg 2026 auf 250 Euro. Der Rat tagte im Mai.")
    screen = reader.press("r")
    expect screen.contains("? Wrong year") and screen.contains("was: Die Gebühr stieg 2025")
    expect not screen.contains("≠") and reader.total("de") == "1 open, 1 error"
    expect run_command("--list {fee_report}").stdout
      == "r.de.txt: 1 open, 1 error\n\n{second_error}"
    _ = reader.press("Nc")
    expect reader.total("de") == "0 open, 1 error"

    remove_file("r.de.txt")
    write_file("r2.de.txt", "Die Gebühr stieg 2026\nauf 250 Euro. Der Rat\ntagte im Mai.")
    reopened = open("--verdicts v r.en.txt r2.de.txt")
    before = reopened.screen()
    expect before.contains("✓ fine") and before.contains("! error")

    remove_file("r2.de.txt")
    after = reopened.press("r")
    expect after.contains("r2.de.txt can't be read") and after.lines()[..23] == before.lines()[..23]
  })
}

const fee = "The fee is 250 euros a year.\n\n"
const wrong_fee = "Die Gebühr beträgt 205 Euro im Jahr.\n\n"

test "fine is for one language and one wording, and holds again when that comes back"
    with scenarios {
  scenarios.run(main.main, autostart: false, () => {
    write_file("en.txt", fee)
    write_file("de.txt", wrong_fee)
    write_file("fr.txt", "La taxe est de 205 euros par an.")
    reader = open(samples)
    expect reader.screen().contains("▌Die Gebühr")
    expect reader.press("cn").contains("▌La taxe") and reader.total("fr") == "1 open, 0 errors"
    expect reader.press("n").contains("No findings after this: 1 open in all")

    for (figure, total) in [("520", "1 open, 0 errors"), ("205", "0 open, 0 errors")] {
      write_file("de.txt", wrong_fee.replace("205", figure))
      _ = reader.press("r")
      expect reader.total("de") == total
    }
  })
}

test "fine is for one of three identical spots, and for neither of two" with scenarios {
  scenarios.run(main.main, autostart: false, () => {
    write_file("r.en.txt", fee.repeat(3))
    write_file("r.de.txt", wrong_fee.repeat(3))
    _ = open(fee_report).press("nc")
    reader = open(fee_report)
    expect reader.total("de") == "2 open, 0 errors" and reader.stops("v") == [2]

    write_file("r.en.txt", fee.repeat(2))
    write_file("r.de.txt", wrong_fee.repeat(2))
    expect not reader.press("r").contains("✓") and reader.total("de") == "2 open, 0 errors"
  })
}

test "an error that's upheld after its sentences have gone is listed with them" with scenarios {
  scenarios.run(main.main, autostart: false, () => {
    write_file("r.en.txt", "Fees\n\n{fee}")
    write_file("r.de.txt", "Kosten\n\n{wrong_fee}")
    reader = open(fee_report)
    _ = reader.press("neSwapped\r")

    write_file("r.en.txt", "Fees")
    write_file("r.de.txt", "Kosten")
    _ = reader.press("re\r")
    expect run_command("--list {fee_report}").stdout == """
      r.de.txt: 0 open, 1 error

      Original: The fee is 250 euros a year.
      Translation: Die Gebühr beträgt 205 Euro im Jahr.
      Remark: Swapped

      """
  })
}

test "two errors whose sentences are joined are rechecks of one spot, and e offers both remarks"
    with scenarios {
  scenarios.run(main.main, autostart: false, () => {
    write_file("r.en.txt", "Selby has 12 pumps. Torvik has 40 boats.")
    write_file("r.de.txt", "Selby hat 13 Pumpen. Torvik hat 41 Boote.")
    reader = open(fee_report)
    _ = reader.press("ePumps\rneBoats\r")

    write_file("r.de.txt", "Selby hat 12 Pumpen und Torvik 40 Boote.")
    rechecks =
      reader.press("r").lines().filter_map(line => Text((try line.cut_text("▌? ").1).trim()))
    expect rechecks == ["Pumps", "Boats"] and reader.total("de") == "1 open, 0 errors"
    expect reader.press("e").contains("Remark: Pumps; Boats")
  })
}

test "r stays at its sentence, or else at its passage's number, and needs no --verdicts"
    with scenarios {
  scenarios.run(main.main, autostart: false, () => {
    write_samples()
    reader = open("en.txt de.txt fr.txt")
    (keys, expected) = each(("f", 12), ("G", 37), ("", 2), ("jj", 3))
    _ = reader.press(keys)
    for (name, text) in [
      ("en.txt", english_sample),
      ("de.txt", german_sample),
      ("fr.txt", french_sample),
    ] {
      write_file(name, "Volume 77\n\n{text.replace("19", "20")}")
    }

    expect reader.press("r").contains("passage {expected} of 37")
  })
}

test "r stays at an added sentence, though the texts grow at both ends" with scenarios {
  scenarios.run(main.main, autostart: false, () => {
    write_samples()
    reader = open(samples)
    expect reader.press("G").contains("▌Note du traducteur")

    write_samples(before: "Volume 77\n\n", after: "\n\nAnnex 88")
    screen = reader.press("r")
    expect screen.contains("▌Note du traducteur") and screen.contains("passage 37 of 38")
  })
}

test "r keeps the texts if the original is now empty, or the verdicts are damaged" with scenarios {
  scenarios.run(main.main, autostart: false, () => {
    reader = mark_two_errors()
    (name, why) = each(("r.en.txt", "the original has no text"), ("v", "is damaged"))
    write_file(name, "")
    expect reader.press("r").contains(why) and reader.total("de") == "0 open, 2 errors"
  })
}

test "whatever fails while two readers save at once, no verdict that was shown is lost"
    with scenarios {
  set_time_limit(120s)
  scenarios.run(main.main, autostart: false, () => {
    first = mark_two_errors()
    _ = first.press("u")
    write_file("r.fr.txt", "La taxe est passée à 250 euros en 2026. Le conseil a siégé en mai.")
    second = open("--verdicts v r.en.txt r.fr.txt")
    simulate(() => {
      first.process.type_text("eEins\r")
      second.process.type_text("eDeux\r")
      wait(10s)
    })

    listed = run_command("--list {fee_report} r.fr.txt")
    expect listed.exit_code == 0 and listed.stdout.contains("Remark: Wrong year")
    for (reader, remark) in [(first, "Eins"), (second, "Deux")] {
      expect listed.stdout.contains("Remark: {remark}")
        or not reader.screen().contains("! {remark}")
    }
  })
}

const annual_english = """
  Fares rose in 2024/25 on all of our lines.

  In 2024/25 the board held 12 meetings.

  The deficit for 2024/25 was 310 euros.

  The depot at Selby will open in 2026/27.
  """

const annual_german = """
  Die Tarife stiegen 2024/2025 auf allen Linien.

  2024/2025 hielt der Rat 12 Sitzungen ab.

  Das Defizit für 2024/2025 betrug 310 Euro.

  Das Depot in Selby wird 2026/2027 eröffnet.
  """

const annual_french = """
  Les tarifs ont augmenté partout en 2024-2025.

  En 2024-2025, le conseil a tenu 12 séances.

  Le déficit de 2024-2025 était de 310 euros.

  Le dépôt de Selby ouvrira en 2026-2027.
  """

const german_only = "--verdicts v en.txt de.txt"

fn open_annual_report(arguments: Str = samples) -> Reader {
  write_file("en.txt", annual_english)
  write_file("de.txt", annual_german)
  write_file("fr.txt", annual_french)
  reader = open(arguments)
  expect reader.total("de") == "4 open, 0 errors" and reader.total("fr") == "4 open, 0 errors"
  reader
}

test "C clears a repeated note in one translation, stays put, and outlives a kill" with scenarios {
  scenarios.run(main.main, autostart: false, () => {
    first = open_annual_report()
    screen = first.press("jC")
    expect screen.contains("passage 2 of 4  3 spots called fine")
    expect screen.contains("▌2024/2025 hielt") and screen.contains("▌✓ fine")
    first.process.signal(:kill)

    second = open(samples)
    expect second.screen().lines()[21..23] == screen.lines()[21..23]
    expect second.total("de") == "1 open, 0 errors" and second.total("fr") == "4 open, 0 errors"
    _ = second.press("G")
    expect second.stops("V") == [3, 2, 1]
  })
}

test "u takes back just one of C's verdicts" with scenarios {
  scenarios.run(main.main, autostart: false, () => {
    reader = open_annual_report()
    expect reader.press("jCj\tu").contains("▌Das Defizit")
    expect reader.total("de") == "2 open, 0 errors" and reader.stops("V") == [2, 1]
    expect reader.press("jjC").contains("passage 3 of 4  1 spot called fine")
    saved = read_file("v")
    expect reader.press("C").contains("No open ≠ here") and read_file("v") == saved
  })
}

test "C is no standing rule, and each of its verdicts lapses by itself" with scenarios {
  scenarios.run(main.main, autostart: false, () => {
    _ = open_annual_report().press("jC")
    write_file("en.txt", "{annual_english}\n\nFreight held steady in 2024/25.")
    write_file(
      "de.txt",
      "{annual_german.replace("Rat", "Beirat")}\n\nDie Fracht blieb 2024/2025 stabil.",
    )
    reader = open(german_only)
    expect reader.total("de") == "3 open, 0 errors" and reader.stops("n") == [2, 4, 5]
  })
}

test "C leaves an error alone, even another reader's that it hasn't shown" with scenarios {
  scenarios.run(main.main, autostart: false, () => {
    readers = [open_annual_report(), open(samples)]
    expect readers[0].press("eAsk about style\rC").contains("No open ≠ here")
    reader = readers[each(0, 1)]
    expect reader.press("jC").contains("2 spots called fine")
    expect reader.total("de") == "1 open, 1 error"
    expect run_command("--list {samples}").stdout.contains("Remark: Ask about style")
  })
}

test "C tells notes apart by their columns" with scenarios {
  scenarios.run(main.main, autostart: false, () => {
    write_file("en.txt", "| Fares | 100 | 250 |\n| Grants | 120 | 250 |\n| Wages | 250 | 140 |")
    write_file("de.txt", "| Tarife | 100 | 205 |\n| Hilfen | 120 | 205 |\n| Löhne | 205 | 140 |")
    reader = open(german_only)
    expect reader.press("C").contains("2 spots called fine") and reader.stops("n") == [3]
    expect reader.screen().contains("▌≠ column 2")
  })
}

test "C creates no file at a spot with no finding, or an omitted one" with scenarios {
  scenarios.run(main.main, autostart: false, () => {
    write_samples()
    (keys, passage) = each(("jjC", 3), ("ooC", 27))
    expect open(samples).press(keys).contains("passage {passage} of 36  No open ≠ here")
    expect read_file("v") is none
  })
}

test "C says what c says if it can't save, or has no file" with scenarios {
  scenarios.run(main.main, autostart: false, () => {
    (option, why) = each(("--verdicts nowhere/v ", "can't save"), ("", "--verdicts FILE is needed"))
    reader = open_annual_report("{option}en.txt de.txt fr.txt")
    screen = reader.press("C")
    expect screen.contains(why) and reader.total("de") == "4 open, 0 errors"
    expect reader.press("jkc") == screen
  })
}

test "a verdict from C doesn't cover the note that another notation gives" with scenarios {
  scenarios.run(main.main, autostart: false, () => {
    write_file("en.txt", fee)
    write_file("de.txt", "Die Gebühr beträgt 2.500 Euro im Jahr.")
    reader = open(german_only)
    expect reader.press("C").contains("1 spot called fine")
    expect reader.total("de") == "0 open, 0 errors"

    other = open("--numbers de=1,234.5 {german_only}")
    expect other.screen().contains("≠ has 2.5 where the original has 250")
    expect other.total("de") == "1 open, 0 errors"
    expect open(german_only).total("de") == "0 open, 0 errors"
  })
}

test "whatever fails, C is saved whole or not at all, and keeps an error that's saved meanwhile"
    with scenarios {
  set_time_limit(120s)
  scenarios.run(main.main, autostart: false, () => {
    (first, second) = (open_annual_report(), open(german_only))
    _ = second.press("jjeAsk")
    simulate(() => {
      first.process.type_text("C")
      second.process.type_text("\r")
      wait(10s)
    })

    listed = run_command("--list {german_only}")
    (has_fine, has_error) = match listed.stdout.cut('\n').0 {
      "de.txt: 4 open, 0 errors" => (false, false)
      "de.txt: 3 open, 1 error" => (false, true)
      "de.txt: 1 open, 0 errors" => (true, false)
      "de.txt: 1 open, 1 error" => (true, true)
      else => panic("it listed {listed.stdout}{listed.stderr}")
    }

    expect has_fine or not first.screen().contains("✓")
    expect has_error or not second.screen().contains("! Ask")
  })
}

// Writes a section for each town, with this fee in the German. The original's is always 250.
fn write_towns(towns: [(Str, Int)]) {
  write_file("r.en.txt", towns.map(((town, _)) => "{town}\n\n{fee}").join(""))
  write_file(
    "r.de.txt",
    towns.map(((town, amount)) => "{town}\n\n{wrong_fee.replace("205", "{amount}")}").join(""),
  )
}

test "fine doesn't move to another town's copy of its sentence" with scenarios {
  scenarios.run(main.main, autostart: false, () => {
    was_repeated = each(false, true)
    if was_repeated {
      write_towns([("Selby", 205), ("York", 250)])
    } else {
      write_towns([("Selby", 205)])
    }

    reader = open(fee_report)
    expect reader.press("nc").contains("✓ fine")

    if was_repeated {
      write_towns([("York", 205)])
    } else {
      write_towns([("Selby", 250), ("York", 205)])
    }

    expect not reader.press("r").contains("✓") and reader.total("de") == "1 open, 0 errors"
  })
}

test "fine outlasts a town's new name, if its sentence was never repeated" with scenarios {
  scenarios.run(main.main, autostart: false, () => {
    write_towns([("Selby", 205)])
    reader = open(fee_report)
    _ = reader.press("nc")
    write_towns([("Selby Nord", 205)])
    expect reader.press("r").contains("✓ fine") and reader.total("de") == "0 open, 0 errors"
  })
}

test "one town's error doesn't become fine when the town before it goes" with scenarios {
  scenarios.run(main.main, autostart: false, () => {
    write_towns([("Selby", 205), ("York", 205)])
    reader = open(fee_report)
    _ = reader.press("ncneWrong in York\r")
    write_towns([("York", 205), ("Leeds", 205)])
    screen = reader.press("r")
    expect reader.total("de") == "2 open, 0 errors" and not screen.contains("✓")
    expect screen.count("Wrong in York") == 1 and screen.contains("? Wrong in York")
  })
}

test "a verdict outlasts rewrapping a paragraph that has a long link" with scenarios {
  scenarios.run(main.main, autostart: false, () => {
    link = "https://example.org/{"flood".repeat(20)}"
    lines = [
      "Der Rat gab 2024/2025 für den Schutz vor Hochwasser insgesamt rund 1,2",
      "Millionen Euro aus. Siehe",
      link[..],
    ]
    write_file(
      "r.en.txt",
      "In 2024/25 the council spent 1.2 million euros on its flood defences. See {link}",
    )
    write_file("r.de.txt", lines.join(" "))
    reader = open(fee_report)
    expect reader.press("c").contains("▌✓ fine")

    write_file("r.de.txt", lines.join("\n"))
    expect reader.press("r").contains("▌✓ fine") and reader.total("de") == "0 open, 0 errors"
  })
}

test "a line break in Korean is shown as a blank, but its blanks don't count for a verdict"
    with scenarios {
  scenarios.run(main.main, autostart: false, () => {
    arguments = "--verdicts v --numbers ko=1,234.5 en.txt ko.txt"
    korean = "이사회는 지난해 회의를 모두 합쳐서\n12번 열고 모든 차고를 방문했다."
    write_file("en.txt", "The board met 12 times last year and visited every depot.")
    write_file("ko.txt", korean)
    reader = open(arguments)

    // At 80 columns, the pane would wrap at that very blank.
    reader.process.resize(60, 24)
    wait(1s)
    expect reader.screen().contains("passage 1 of 1") and reader.screen().contains("합쳐서 12번")
    _ = reader.press("c")

    write_file("ko.txt", korean.replace("\n", " ").replace("지난해", "지난 해"))
    expect open(arguments).screen().contains("✓ fine")
  })
}

test "Hindi has its own digits and stops, so two sentences with each other's figures get notes"
    with scenarios {
  scenarios.run(main.main, autostart: false, () => {
    write_file("en.txt", "The fee is 250 euros. The board met 12 times.")
    write_file("hi.txt", "शुल्क १२ यूरो है। बोर्ड की २५० बैठकें हुईं।")
    reader = open("--verdicts v --numbers hi=1,23,456.7 en.txt hi.txt")
    expect reader.screen().contains("▌≠ has 12 where the original has 250")
    expect reader.press("j").contains("▌≠ has 250 where the original has 12")
  })
}
