import ./helpers { document_in, one_to_one }

fn cost_of(english: Str, other: Str, tag: Str = "de") -> F64 {
  Cues(document_in("en", english).sentences, document_in(tag, other).sentences)
    .cost(one_to_one(0, 0))
}

test "a shared figure, label, name or related word speaks for a match" {
  expect cost_of("It cost 1,200.5.", "Es kostete 1.200,5.") < 0.0
  expect cost_of("(b) sacks", "b) Tüten") < 0.0
  expect cost_of("Ask Okafor.", "Das ist Okafors Sache.") < 0.0
  expect cost_of("an evacuation", "une évacuation", "fr") < 0.0
  expect cost_of("Ask the WHO.", "请问WHO吧。", "zh") < 0.0
}

test "a misplaced decimal mark still speaks for it" {
  expect cost_of("It is 4.7.", "Es ist 47.") < 0.0
}

test "other words say nothing" {
  expect cost_of("It rained heavily.", "Es goss in Strömen.") == 0.0
}

test "different figures speak against it, up to a limit" {
  expect cost_of("It is 4.", "Es ist 5.") > 0.0
  expect cost_of("Take 1 2 3 4 5.", "Nimm 6 7 8 9 11.") == 2.0 * max_loss_per_sentence
}

test "a rare name counts for more than a common one" {
  sentences = document_in("en", "To Oslo. To Rome. To Rome. To Rome.").sentences
  cues = Cues(sentences, sentences)
  expect cues.cost(one_to_one(0, 0)) < cues.cost(one_to_one(1, 1))
}

test "a section's number speaks for a match, though only one notation reads it as a number" {
  text = "See {each("3.2", "10.2", "2.05", "20.10")}."
  expect cost_of(text, text, "de") == cost_of(text, text, "en")
}

test "a text's notation changes neither its sentences nor what speaks for a match" (
  picks: List<u8>,
) {
  (group, point) = each((".", ","), (" ", ","), ("\u{a0}", ","), ("'", "."))
  starts = ["2P5", "10P25", "1G250", "12G400P5", "(3P5)", "Up 2P5"]
  ends = [";\n", ".\n", "\n", ". ", ".\n\n"]
  text = picks.first_items(8)
    .map(
      pick => "{starts[pick % starts.size]} metres at the bridge over the river at Selby{ends[pick % ends.size]}"
    )
    .join("")
  sample = "1{group}234{point}5"
  ours = document_in("en", text.replace("G", ",").replace("P", ".")).sentences
  theirs = document_in("en", text.replace("G", group).replace("P", point), sample).sentences
  expect theirs.map(each => each.starts_paragraph) == ours.map(each => each.starts_paragraph)

  (translated, copied) = (Cues(ours, theirs), Cues(ours, ours))
  for at in 0..ours.size {
    expect translated.cost(one_to_one(at, at)) == copied.cost(one_to_one(at, at))
  }
}

test "a figure that starts a paragraph has the same label, whatever its power or its sign" {
  (english, plain) = each(("2 × 10⁶ cells", "2 cells"), ("\t(120)\t", "120"))
  labels = [english, plain].map(text => plain_label(document_in("en", text).sentences[0]))
  expect labels[0] is not none and labels[0] == labels[1]
}
