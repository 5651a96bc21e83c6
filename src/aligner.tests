import ./helpers { document_in, english, french, german, one_to_one }

// Each group that isn't one to one, as its shape and its first two words.
fn uneven_groups(original: [Sentence], translation: [Sentence]) -> List<Text> {
  align(original, translation).groups.filter_map(group => {
    shape = "{group.original.size()}:{group.translation.size()}"
    if shape == "1:1" { return none }

    first = if group.original.is_empty() {
      translation[group.translation.start]
    } else {
      original[group.original.start]
    }

    "{shape} {first.text.words().list().first_items(2).join(" ")}"
  })
}

test "the German sample is aligned as a reviser would" {
  expect uneven_groups(english().sentences, german().sentences) == [
    "1:2 The water", "2:1 About 12,400", "1:3 The winter", "1:0 The sirens", "2:1 The dyke",
    "1:2 (b) Every",
  ]
}

test "the French sample is aligned as a reviser would" {
  expect uneven_groups(english().sentences, french().sentences) == [
    "1:2 Nobody was", "1:2 The winter", "2:1 The station", "2:1 A second", "1:0 The inquiry",
    "1:0 They worked", "1:0 Several of", "0:1 Note du",
  ]
}

test "every sentence stands alone beside an empty text" {
  sentences = document_in("en", "It rained. It stopped.").sentences
  expect uneven_groups(sentences, []) == ["1:0 It rained.", "1:0 It stopped."]
  expect uneven_groups([], sentences) == ["0:1 It rained.", "0:1 It stopped."]
  expect align([], []).groups.is_empty()
}

// A sentence of each length, with nothing else to go by.
fn filler(letter: Str, lengths: [Size]) -> List<Sentence> {
  text = lengths.map(length => "{letter.upper_ascii()}{letter.repeat(length)}.").join(" ")
  document_in("en", text).sentences
}

test "lengths alone leave an omitted sentence by itself, wherever it is" {
  lengths: List<Size> = [70, 190, 100, 45, 150, 90, 220, 120]
  gone = each(0..lengths.size)
  kept = lengths[..gone] + lengths[gone + 1..]
  groups = align(filler("a", lengths), filler("b", kept)).groups
  expect groups.size == lengths.size and groups[gone].translation.is_empty()
}

test "a translation may run half or twice as long" {
  lengths: List<Size> = [70, 190, 100, 45, 150, 90, 220, 120]
  percent = each(50, 200)
  groups = align(
    filler("a", lengths),
    filler("b", lengths.map(length => Size(length * percent / 100))),
  ).groups
  expect groups == List.filled_by(lengths.size, at => one_to_one(at, at))
}

test "a translation that stops halfway isn't stretched over the rest" {
  (original, translation) = (english().sentences, french().sentences)
  stop = translation.find_where(sentence => sentence.label() == "2.2") else panic("no section 2.2")
  groups = align(original, translation[..stop]).groups
  lone = groups.filter(group => group.is_lone())
  expect original[lone[0].original.start].text == "2.2 The warnings"
  expect lone.size == original.size - lone[0].original.start
}
