// What a sentence and its translation tend to share: figures, numbering, names and related words.
import text_search
import unicode
import ./alignment { Group }
import ./characters { is_narrow_letter }
import ./corridor { Point }
import ./document { Sentence }
import ./figures
import ./search { max_group_side }
import ./value { Digit }

// A figure is known by its digits alone, so that a misplaced decimal mark still finds its partner.
type Cue = figure(List<Digit>) | label(Text) | stem(Text)

// How often a translator keeps a cue of this kind, and what it costs a match to lose one.
table Kind    | survival: F64 | loss: F64 {
  figure      | 0.9           | 0.6
  label       | 0.9           | 1.0
  proper_name | 0.8           | 0.5
  word        | 0.3           | 0.05
}

// Words are compared by this many letters, so that an inflected name matches.
const stem_length = 5

// A figure is sometimes wrong, but it's seldom left out of a sentence that's otherwise translated.
// So it costs this much more if only one side has figures left over.
const dropped_figure_loss = 1.0

// However many of its figures are wrong, a sentence should stay with its partner.
const max_loss_per_sentence = 1.5

// Added to the number of sentences, so that a cue in a very short text doesn't look common.
const prior_sentences = 20

// A cue that each side uses equally often, and no more than this, gives anchors.
const max_anchor_uses = 8

// A cue's position in `Cues.weights`.
type CueId = Size

data Weight { gain: F64, loss: F64, is_figure: Bool }

// The sentences that have a cue, once for each time that it occurs.
data Usage { kind: Kind, original: List<Size> = [], translation: List<Size> = [] }

// The cues of a few sentences in a row, in order, and what it costs to lose them all.
data Window { cues: List<CueId>, loss: F64, figure_count: Int }

// Each side has the windows that start at each sentence, from the shortest up, since the search
// asks for each hundreds of times. The anchors are the pairs of sentences that share a rare cue.
pub type Cues {
  weights: List<Weight>,
  original: List<List<Window>>,
  translation: List<List<Window>>,
  pub readonly anchors: List<Point>,
}

pub fn Cues.new(original: [Sentence], translation: [Sentence]) -> Cues {
  var weights = List<Weight>(), anchors = List<Point>()
  var ours = List.filled(original.size, List<CueId>())
  var theirs = List.filled(translation.size, List<CueId>())
  for _, usage in usages(original, translation) {
    weight = usage.weight(max(original.size, translation.size)) else continue
    for at in usage.original { ours[at].push(weights.size) }
    for at in usage.translation { theirs[at].push(weights.size) }
    weights.push(weight)
    anchors.append(usage.anchors())
  }

  Cues { original: windows(ours, weights), translation: windows(theirs, weights), weights, anchors }
}

fn windows(by_sentence: [List<CueId>], weights: [Weight]) -> List<List<Window>> {
  List.filled_by(by_sentence.size, start => {
    List.filled_by(min(max_group_side, by_sentence.size - start), extra => {
      cues = by_sentence[start..start + extra + 1].flat_map(each => each).sorted()
      Window {
        loss: cues.sum(cue => weights[cue].loss),
        figure_count: cues.count(cue => weights[cue].is_figure),
        cues,
      }
    })
  })
}

fn usages(original: [Sentence], translation: [Sentence]) -> Map<Cue, Usage> {
  var found = Map<Cue, Usage>()
  for is_original in [true, false] {
    sentences = if is_original { original } else { translation }
    for at, sentence in sentences {
      for (cue, kind) in cues_of(sentence) {
        edit usage = found.get_or_insert(cue, Usage { kind })
        if is_original { usage.original.push(at) } else { usage.translation.push(at) }

        // A name has a capital wherever it appears, in both languages.
        if kind is :word { usage.kind = :word }
      }
    }
  }

  found
}

fn cues_of(sentence: Sentence) -> List<(Cue, Kind)> {
  var found = List<(Cue, Kind)>()
  if plain_label(sentence) is some(label) { found.push((:label(label), :label)) }

  for figure in sentence.figures {
    digits = match figure.reading {
      :number(value) | :compound(_, some(value)) => value.digits
      :compound(parts, none) => parts.flat_map(part => part.digits)
    }

    found.push((:figure(digits), :figure))
  }

  words =
    unicode.split_where(sentence.text, c => not is_narrow_letter(c)).filter(word => word != "")
  for word in words {
    has_capital = word.chars.first() is some(first) and unicode.is_upper(first)
    if word.char_count() >= stem_length or has_capital {
      stem = text_search.fold(unicode.first_graphemes(word, stem_length))
      found.push((:stem(stem), if has_capital { :proper_name } else { :word }))
    }
  }

  found
}

// Gives a label in digits the same spelling in every notation, since it may be a figure.
fn plain_label(sentence: Sentence) -> Text? {
  label = try sentence.label()
  if not label[0].is_digit() { return label }

  // A sign or a power of ten is no part of it.
  unsigned = sentence.figures[0].spelling.trim_prefix("-")
  (digits, _) = unicode.split_prefix_where(unsigned, c => not figures.times_signs.chars.has(c))
  unicode.split_where(unicode.trim(digits), c => not c.is_digit()).join(".")
}

// Returns none for a word that one side uses far more than the other, since it's no evidence.
fn Usage.weight(self, sentence_count: Size) -> Weight? {
  more = F64(max(@original.size, @translation.size))
  balance = F64(min(@original.size, @translation.size)) / more
  if balance < 0.3 and @kind is :proper_name | :word { return none }

  by_chance = more / F64(sentence_count + prior_sentences)
  Weight {
    gain: max(@kind.survival * balance / by_chance, 1.0).ln(),
    loss: @kind.loss,
    is_figure: @kind is :figure,
  }
}

fn Usage.anchors(self) -> List<Point> {
  if @original.size != @translation.size or @original.size > max_anchor_uses { return [] }
  List.filled_by(@original.size, at => Point { row: @original[at], column: @translation[at] })
}

// Negative if the two sides share more than chance would explain.
pub fn Cues.cost(self, group: Group) -> F64 {
  ours = @original[group.original.start][group.original.size() - 1]
  theirs = @translation[group.translation.start][group.translation.size() - 1]
  var gain = 0.0, loss = ours.loss + theirs.loss, next: Size = 0, shared_figures = 0
  for cue in ours.cues {
    while next < theirs.cues.size and theirs.cues[next] < cue { next += 1 }
    if theirs.cues.get(next) == cue {
      gain += @weights[cue].gain
      loss -= 2.0 * @weights[cue].loss
      if @weights[cue].is_figure { shared_figures += 1 }
      next += 1
    }
  }

  if (ours.figure_count > shared_figures) != (theirs.figure_count > shared_figures) {
    loss += dropped_figure_loss
  }

  min(loss, max_loss_per_sentence * F64(group.original.size() + group.translation.size())) - gain
}
