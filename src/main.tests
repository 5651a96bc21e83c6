// These tests run the real main on a fake terminal. Time is simulated, so waiting takes no time.
import sockets { FakeSignals }
import system { FakeDisk, FakeEnv, FakeLog, FakeStdin, FakeStdout }
import unix { FakeTerminal }

fn disk_with_reports() -> FakeDisk {
  var disk = FakeDisk.new()
  disk.files["en.txt"] = copy "It rose 3.5 metres. Then it fell.".bytes
  disk.files["de.txt"] = copy "Er stieg 3,5 Meter. Dann fiel er.".bytes
  disk.files["empty.txt"] = []
  disk.files["latin1.de.txt"] = [0xe4]
  disk
}

with Env = FakeEnv { arguments: ["en.txt", "de.txt"] },
  Fs, Disk, FileInfo, FileControl = disk_with_reports(),
  Log = FakeLog.new(),
  Signals = FakeSignals.new(),
  Stdin = FakeStdin { input: [], stays_open: true },
  Stdout, Console = FakeStdout.new(),
  Terminal = FakeTerminal.new()

test "q quits, and the terminal is put back" {
  // If the q were lost, the program would rightly keep running.
  run_as_written()
  Stdin.after(1s, "j")
  Stdin.after(2s, "q")
  expect main() == 0 and Terminal.mode is :normal
  expect Stdout.out.contains("passage")
}

test "Ctrl-C isn't a success" {
  run_as_written()
  Stdin.after(1s, "\x03")
  expect main() == 130
}

test "the terminal is put back after SIGTERM" {
  run_as_written()  // If the signal were lost, the program would rightly keep running.
  Signals.after(1s, :term)
  _ = main()
  expect Terminal.mode is :normal and Signals.exit_signal == :term
}

test "it says so if there's no terminal" {
  Terminal.attached = false
  expect main() == 1 and Log.lines.any(line => line.contains("can't use the terminal"))
}

test "languages and notations can be declared, and a translation may be empty" {
  run_as_written()
  Env.arguments = ["-l", "en,de-CH", "-n", "de-ch=1'234.5", "en.txt", "empty.txt"]
  Stdin.after(1s, "q")
  expect main() == 0
}

test "it says what's wrong with the command line or a file" {
  (arguments, code, message) = each(
    ("en.txt", 2, "at least one translation"),
    ("en.txt empty.txt", 2, "give --languages"),
    ("-l en en.txt de.txt", 2, "one language for each file"),
    ("-l en,fi en.txt de.txt", 2, "say how fi writes numbers"),
    ("-n fr=1.234,5 en.txt de.txt", 2, "no file is in that language"),
    ("-n de=1,234 en.txt de.txt", 2, "the sample for de"),
    ("--verdicts v -l en,de,DE en.txt de.txt de.txt", 2, "two translations are in de"),
    ("--verdicts de.txt en.txt de.txt", 1, `"de.txt" is one of the texts`),
    ("--verdicts empty.txt en.txt de.txt", 1, `"empty.txt" is damaged, or isn't a verdict file`),
    ("--list en.txt de.txt", 2, "--list needs --verdicts"),
    ("en.txt fr.txt", 1, "no such file"),
    ("en.txt latin1.de.txt", 1, "UTF-8"),
    ("-l en,de empty.txt de.txt", 1, "the original has no text"),
  )
  Env.arguments = arguments.words().map(word => Text(word))
  expect main() == code and Log.lines.any(line => line.contains(message))
}

test "each file is read in the notation that's declared for it" {
  run_as_written()
  (arguments, has_alarm) = each(
    ("en.txt de.txt", false),
    ("-l en,ja en.txt de.txt", true),
    ("-l de,en de.txt en.txt", false),
    ("-n de=1,234.5 en.txt de.txt", true),
  )
  Env.arguments = arguments.words().map(word => Text(word))
  Stdin.after(1s, "q")
  expect main() == 0 and Stdout.out.contains("≠") == has_alarm
}
