import system { FakeDisk }
import ./repeats { Occurrence }
import ./verdicts { Subject }

with Fs, Disk, FileInfo, FileControl = FakeDisk.new()

fn error_on(original: Str, remark: Str = "") -> Verdict {
  occurrence = Occurrence { number: 0, count: 1 }
  Verdict {
    subject: Subject { language: "de", original, translation: "", occurrence, start: none },
    judgment: :error(remark),
  }
}

fn give(verdict: Verdict, known: [Verdict] = []) -> List<Verdict> {
  save("v", known, _ => Change { seen: [], given: [verdict] })
}

test "the first verdict creates the file, and reads back" (verdict: Verdict) {
  run_as_written()
  expect read("v") is none and Fs.files.is_empty()
  expect give(verdict) == [verdict] and read("v") == [verdict]
}

test "a save keeps what another reader saved, and doesn't bring back what it removed" {
  (first, second, third) = (error_on("A"), error_on("B"), error_on("C"))
  known = give(first)
  _ = give(second)
  _ = save("v", [], _ => Change { seen: [first], given: [] })
  expect give(third, known) == [second, third]
}

test "a verdict replaces an unseen one on its spot, but a removal leaves that alone" {
  (ours, theirs) = (error_on("A", "ours"), error_on(" A", "theirs"))
  known = give(ours)
  expect give(theirs) == [theirs]
  expect save("v", known, _ => Change { seen: [ours], given: [] }) == [theirs]
}

test "one change gives several verdicts, and each replaces only the one on its own spot" {
  var twin = error_on("B")
  twin.subject.occurrence.count = 2
  known = [error_on("A"), error_on("B"), twin, error_on("C")]
  given: List<Verdict> = [error_on("C", "new"), error_on(" B", "new"), error_on("D", "new")]
  expect save("v", known, _ => Change { seen: [], given }) == [known[0]] + given + [twin]
}

test "if the file has vanished, a save writes back all that's known" {
  expect give(error_on("B"), [error_on("A")]) == [error_on("A"), error_on("B")]
}

test "a file that's cut short or has a wrong byte anywhere is refused, and left as it is" {
  whole = encoded([error_on("A", "Wrong year")])
  for at in 0..whole.size {
    var flipped = copy whole
    flipped[at] = flipped[at] ^ 1
    for damaged in [flipped, copy whole[..at]] {
      Fs.files["v"] = damaged
      expect read("v") fails Unusable { name: "v" }
      expect give(error_on("B")) fails Unusable { name: "v" }
      expect io.read("v") == damaged
    }
  }
}

test "a file with more than this version knows is refused, since a save would lose that" {
  body = `{"verdicts":[],"more":1}`
  io.save("v", "{first_line(body)}\n{body}")
  expect read("v") fails Unusable { .. }
}
