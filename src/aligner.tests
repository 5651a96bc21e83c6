import random
import ./figures
import ./helpers { document_in, english, french, german, one_to_one, original_of, prose, without }

// Each group that isn't one to one, as its shape and its first two words.
fn uneven_groups(original: [Sentence], translation: [Sentence]) -> List<Text> {
  align(original, translation).alignment.groups.filter_map(group => {
    shape = "{group.original.size()}:{group.translation.size()}"
    if shape == "1:1" { return none }

    first = if group.original.is_empty() {
      translation[group.translation.start]
    } else {
      original[group.original.start]
    }

    "{shape} {first.text.words().list().first_items(2).join(" ")}"
  })
}

test "the German sample is aligned as a reviser would" {
  expect uneven_groups(english().sentences, german().sentences) == [
    "1:2 The water", "2:1 About 12,400", "1:3 The winter", "1:0 The sirens", "2:1 The dyke",
    "1:2 (b) Every",
  ]
}

test "the French sample is aligned as a reviser would" {
  expect uneven_groups(english().sentences, french().sentences) == [
    "1:2 Nobody was", "1:2 The winter", "2:1 The station", "2:1 A second", "1:0 The inquiry",
    "1:0 They worked", "1:0 Several of", "0:1 Note du",
  ]
}

test "a faithful translation is aligned as a reviser would, with no doubts" {
  (name, uneven) = each(
    ("transit.de", "1:2 A cheaper"),
    ("transit.fr", "2:1 Drivers remain"),
    ("forest.de", "1:2 It suffers"),
    ("forest.es", "2:1 Beech and"),
  )
  (original, translation) = (original_of(name).sentences, prose(name).sentences)
  expect uneven_groups(original, translation) == [uneven]
  expect align(original, translation).doubts.all(doubt => doubt is none)
}

fn shapes(original: [Sentence], translation: [Sentence]) -> List<(Size, Size)> {
  align(original, translation).alignment.groups
    .map(group => (group.original.size(), group.translation.size()))
}

type Side = original | translation

// Takes each run of `count` one-to-one sentences out of one side in turn. Their partners should
// then stand alone, and every other group should be as it was. Returns how each run begins for
// which that isn't so.
fn misjudged(name: Str, side: Side, count: Size) -> List<Text> {
  (original, translation) = (original_of(name).sentences, prose(name).sentences)
  groups = align(original, translation).alignment.groups
  whole = shapes(original, translation)
  var found = List<Text>()
  for at in 0..=groups.size - count {
    if whole[at..at + count].any(shape => shape != (1, 1)) { continue }

    (first, last) = (groups[at], groups[at + count - 1])
    var expected = copy whole
    for edit shape in expected[at..at + count] {
      shape = if side is :original { (0, 1) } else { (1, 0) }
    }

    actual = match side {
      :original =>
        shapes(without(original, Span { ..first.original, end: last.original.end }), translation)
      :translation => shapes(original, without(translation, Span {
        ..first.translation,
        end: last.translation.end,
      }))
    }

    if actual != expected {
      found.push(original[first.original.start].text.words().list().first_items(2).join(" "))
    }
  }

  found
}

// These lists are the aligner's known mistakes. A change may shorten them, but mustn't add to them.
test "an omitted sentence stands alone and disturbs no other group, but for these" {
  set_time_limit(120s)
  (name, known) = each(
    ("flood.de", "Schools served | They were | (c) A"),
    ("flood.fr", "About 12,400 | Most were | Schools served"),
    ("transit.de", "Children and"),
    ("transit.fr", "Ticket inspectors"),
    ("forest.de", "Spruce is | It raised"),
    ("forest.es", "This survey | The largest | It raised"),
  )
  expect misjudged(name, :translation, 1).join(" | ") == known
}

test "so do two omitted sentences in a row, but for these" {
  set_time_limit(120s)
  (name, known) = each(
    ("flood.de", "2. What | (c) A"),
    ("flood.fr", "About 12,400 | The hospital | These measures"),
    ("transit.de", "The board | Assaults on"),
    ("transit.fr", ""),
    ("forest.de", "Old stands"),
    ("forest.es", "Planting should"),
  )
  expect misjudged(name, :translation, 2).join(" | ") == known
}

test "so does an added sentence, but for these" {
  set_time_limit(120s)
  (name, known) = each(
    ("flood.de", "The first | It did | Many residents | The pumps | They worked | (c) A"),
    ("flood.fr", "Most were | Schools served | They were"),
    ("transit.de", "Nobody was | At the | Drivers remain | Helena Brandt"),
    ("transit.fr", "Nobody was | At the"),
    ("forest.de", "Beech and | Their roots"),
    ("forest.es", "This survey | It raised"),
  )
  expect misjudged(name, :original, 1).join(" | ") == known
}

test "an omission at the start of a paragraph isn't blamed on the next sentence" {
  original = original_of("transit.de").sentences
  translation = prose("transit.de").sentences
  at = translation.find_where(sentence => sentence.text.contains("612.450.000"))
    else panic("not there")
  expect uneven_groups(original, without(translation, Span { start: at, end: at + 1 }))
    == ["1:0 Revenue from", "1:2 A cheaper"]
}

test "a sentence stays with its partner if a figure is wrong, in words or left out" {
  set_time_limit(120s)
  name = each("flood.de", "flood.fr", "transit.de", "transit.fr", "forest.de", "forest.es")
  (original, translation) = (original_of(name).sentences, prose(name))
  whole = shapes(original, translation.sentences)
  instead = each("777", "vierzehn", "")
  for at, sentence in translation.sentences {
    for figure in sentence.figures {
      text = "{sentence.text[..figure.start]}{instead}{sentence.text[figure.end..]}"
      var changed = copy translation.sentences
      changed[at] = Sentence { ..sentence, figures: figures.find(text, translation.language), text }
      expect shapes(original, changed) == whole
    }
  }
}

test "every sentence stands alone beside an empty text" {
  sentences = document_in("en", "It rained. It stopped.").sentences
  expect uneven_groups(sentences, []) == ["1:0 It rained.", "1:0 It stopped."]
  expect uneven_groups([], sentences) == ["0:1 It rained.", "0:1 It stopped."]
  expect align([], []).alignment.groups.is_empty()
}

// A sentence of each length, with nothing else to go by.
fn filler(letter: Str, lengths: [Size]) -> List<Sentence> {
  text = lengths.map(length => "{letter.upper_ascii()}{letter.repeat(length)}.").join(" ")
  document_in("en", text).sentences
}

test "lengths alone leave an omitted sentence by itself, wherever it is" {
  lengths: List<Size> = [70, 190, 100, 45, 150, 90, 220, 120]
  gone = each(0..lengths.size)
  kept = lengths[..gone] + lengths[gone + 1..]
  groups = align(filler("a", lengths), filler("b", kept)).alignment.groups
  expect groups.size == lengths.size and groups[gone].translation.is_empty()
}

test "a translation may run half or twice as long" {
  lengths: List<Size> = [70, 190, 100, 45, 150, 90, 220, 120]
  percent = each(50, 200)
  groups = align(
    filler("a", lengths),
    filler("b", lengths.map(length => Size(length * percent / 100))),
  ).alignment.groups
  expect groups == List.filled_by(lengths.size, at => one_to_one(at, at))
}

test "a translation that stops halfway isn't stretched over the rest" {
  (original, translation) = (english().sentences, french().sentences)
  stop = translation.find_where(sentence => sentence.label() == "2.2") else panic("no section 2.2")
  groups = align(original, translation[..stop]).alignment.groups
  lone = groups.filter(group => group.is_lone())
  expect original[lone[0].original.start].text == "2.2 The warnings"
  expect lone.size == original.size - lone[0].original.start
}

// Makes up a report and a translation that splits one sentence in ten and leaves out those in
// `omitted`. One sentence in five has a figure. Returns the two texts and their true groups.
fn invented_report(count: Size, omitted: Span) -> (Text, Text, Alignment) {
  var rng = random.new(7), original = "", translation = "", truth = Alignment.new()
  for at in 0..count {
    length = 40 + rng.below(160)
    figure = if rng.below(5) == 0 { "{rng.below(90_000)} " } else { "" }
    gap = if at % 5 == 0 { "\n\n" } else { " " }
    original.add("{gap}A {figure}{"a".repeat(length)}.")
    parts: Size = if omitted.has(at) { 0 } else if rng.below(10) == 0 { 2 } else { 1 }
    for part in 0..parts {
      words = "b".repeat(length * (100 + rng.below(30)) / 100 / parts)
      translation.add(if part == 0 { "{gap}B {figure}{words}." } else { " B {words}." })
    }

    truth.add_group(1, parts)
  }

  (original, translation, truth)
}

test "a long report stays aligned after a missing chapter" {
  set_time_limit(120s)
  start = each(0, 400, 900)
  (original, translation, truth) = invented_report(1200, Span { start, end: start + 300 })
  found = align(document_in("en", original).sentences, document_in("de", translation).sentences)
  expect truth.groups.count(group => not found.alignment.groups.has(group))
    <= truth.groups.size / 100
}

test "two matches are weak if they're only too short together" {
  lengths: List<Size> = [70, 190, 100, 45, 300, 320, 90, 220, 120, 400, 60, 350, 500, 80, 450]
  var cut = copy lengths
  cut[4] = 229
  cut[5] = 244
  doubts = align(filler("a", lengths), filler("b", cut)).doubts
  expect doubts[4] == :lengths_drift and doubts.count(doubt => doubt is not none) == 1
}

test "a match of the right length is weak if it shares none of its many figures" {
  original = document_in("en", "In Selby. It has 11, 12, 13 and 140. In Torvik.").sentences
  translation = document_in("de", "In Selby. Es hat 21, 22, 23 und 240. In Torvik.").sentences
  expect align(original, translation).doubts == [none, :little_in_common, none]
}
