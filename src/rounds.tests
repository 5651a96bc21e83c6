// A reviser's rounds, with the real main on simulated terminals that share a disk.
import extra/tui
import server/scenarios {
  HostProcess, becomes_true, kill, read_file, run_command, start_command, wait, write_file,
}
import ./helpers { english_sample, french_sample, german_sample }
import ./main

const samples = "--verdicts v en.txt de.txt fr.txt"

fn write_samples() {
  write_file("en.txt", english_sample)
  write_file("de.txt", german_sample)
  write_file("fr.txt", french_sample)
}

type Reader { process: HostProcess }

fn open(arguments: Str) -> Reader {
  reader = Reader { process: start_command(arguments, has_terminal: true) }
  expect becomes_true(5s, () => reader.screen().contains("passage 1 of"))
  reader
}

fn Reader.screen(self) -> Text {
  var pane = tui.Pane.new(80, 24, 0)
  _ = pane.push(@process.terminal_output().bytes)
  pane.frame(0).text()
}

// Returns the screen after these keys.
fn Reader.press(self, keys: Str) -> Text {
  @process.type_text(keys)
  wait(1s)
  @screen()
}

// What the overview says after a language's strip.
fn Reader.total(self, tag: Str) -> Text {
  strip = @screen().lines().last_where(line => line.starts_with("{tag} ")) else panic("no strip")
  strip.words().list()[2..].join(" ")
}

// The passages that a key stops at, until it finds no more.
fn Reader.stops(self, key: Str) -> List<Int> {
  var found = List<Int>()
  loop {
    status = @press(key).cut_text("\npassage ").1 else panic("no status")
    if status.contains("open in all") { return found }
    found.push(status.cut(' ').0.to_int() else panic("no passage"))
  }
}

test "verdicts outlive a kill, and the jumps tell them from open spots" with scenarios {
  scenarios.run(main.main, autostart: false, () => {
    write_samples()
    unused = open(samples)
    expect unused.total("de") == "4 open, 0 errors" and unused.total("fr") == "3 open, 0 errors"
    unused.process.type_text("nuq")
    expect unused.process.wait_for_exit(1s) == 0 and read_file("v") is none

    first = open(samples)
    expect first.press("neDigits swapped, quick fix\r").contains("▌! Digits swapped")
    expect first.press("nnc").contains("▌✓ fine")
    expect first.total("de") == "2 open, 1 error"
    first.process.signal(:kill)

    second = open(samples)
    expect second.total("de") == "2 open, 1 error"
    expect second.stops("n") == [15, 21, 27, 32, 36]
    _ = second.press("g")
    expect second.stops("v") == [11, 20] and second.stops("V") == [11]
    expect second.screen().contains("▌! Digits swapped")

    german = open("--verdicts v en.txt de.txt")
    expect german.total("de") == "2 open, 1 error"
    expect german.press("v").contains("221,6") and german.screen().contains("▌! Digits swapped")
    expect german.press("v").contains("▌Dr. Amaral") and german.screen().contains("▌✓ fine")
  })
}

test "a spot with no finding can be an error, and a run is judged in any of its passages"
    with scenarios {
  scenarios.run(main.main, autostart: false, () => {
    write_samples()
    reader = open(samples)
    expect reader.press("jj\tePréférer « bourgs »\r").contains("▌! Préférer « bourgs »")
    expect reader.total("fr") == "3 open, 1 error"
    expect reader.press("e").contains("Remark: Préférer « bourgs »")
    _ = reader.press("xyz")
    expect reader.press("\x1b").contains("▌! Préférer « bourgs »")
    expect not reader.screen().contains("xyz") and not reader.screen().contains("Remark:")
    expect not reader.press("u").contains("Préférer") and reader.total("fr") == "3 open, 0 errors"

    expect reader.press("ooc").contains("passage 27") and reader.total("fr") == "2 open, 0 errors"
    expect reader.press("jj\tu").contains("passage 29") and reader.total("fr") == "3 open, 0 errors"
  })
}

test "two readers share a file" with scenarios {
  scenarios.run(main.main, autostart: false, () => {
    write_samples()
    (first, second) = (open(samples), open(samples))
    _ = first.press("nc")
    _ = second.press("nnnnc")
    expect open(samples).stops("v") == [11, 21]
  })
}

test "a verdict that can't be saved isn't shown" with scenarios {
  scenarios.run(main.main, autostart: false, () => {
    write_samples()
    reader = open("--verdicts nowhere/v en.txt de.txt fr.txt")
    screen = reader.press(each("nc", "neWrong\r"))
    expect screen.contains("can't save")
      and not screen.contains("✓")
      and not screen.contains("Wrong")
    expect reader.total("de") == "4 open, 0 errors"
  })
}

test "a text isn't taken for the verdict file, even if it's not among those opened" with scenarios {
  scenarios.run(main.main, autostart: false, () => {
    write_samples()
    ended = run_command("--verdicts de.txt en.txt {each("de.txt", "fr.txt")}", has_terminal: true)
    expect ended.exit_code == 1 and read_file("de.txt") == german_sample
  })
}
