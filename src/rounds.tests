// A reviser's rounds, with the real main on simulated terminals that share a disk.
import extra/tui
import server/scenarios {
  HostProcess, becomes_true, kill, read_file, run_command, start_command, wait, write_file,
}
import ./helpers { english_sample, french_sample, german_sample }
import ./main

const samples = "--verdicts v en.txt de.txt fr.txt"

fn write_samples() {
  write_file("en.txt", english_sample)
  write_file("de.txt", german_sample)
  write_file("fr.txt", french_sample)
}

type Reader { process: HostProcess }

fn open(arguments: Str) -> Reader {
  reader = Reader { process: start_command(arguments, has_terminal: true) }
  expect becomes_true(5s, () => reader.screen().contains("passage 1 of"))
  reader
}

fn Reader.screen(self) -> Text {
  var pane = tui.Pane.new(80, 24, 0)
  _ = pane.push(@process.terminal_output().bytes)
  pane.frame(0).text()
}

// Returns the screen after these keys.
fn Reader.press(self, keys: Str) -> Text {
  @process.type_text(keys)
  wait(1s)
  @screen()
}

// The passages that a key stops at, until it finds no more.
fn Reader.stops(self, key: Str) -> List<Int> {
  var found = List<Int>()
  loop {
    status = @press(key).cut_text("\npassage ").1 else panic("no status")
    if status.contains("open in all") { return found }
    found.push(status.cut(' ').0.to_int() else panic("no passage"))
  }
}

test "verdicts outlive a kill, and the jumps tell them from open spots" with scenarios {
  scenarios.run(main.main, autostart: false, () => {
    write_samples()
    unused = open(samples)
    unused.process.type_text("nuq")
    expect unused.process.wait_for_exit(1s) == 0 and read_file("v") is none

    first = open(samples)
    expect first.press("neDigits swapped, quick fix\r").contains("▌! Digits swapped")
    expect first.press("nnc").contains("▌✓ fine")
    first.process.signal(:kill)

    second = open(samples)
    expect second.stops("n") == [15, 21, 27, 32, 36]
    _ = second.press("g")
    expect second.stops("v") == [11, 20] and second.stops("V") == [11]
    expect second.screen().contains("▌! Digits swapped")
  })
}
