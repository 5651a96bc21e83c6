// Compares the figures of each group: column by column in rows of as many cells, and otherwise all
// together.
import ./alignment { Group }
import ./compare { Difference }
import ./document { Document, Sentence }
import ./figures { Figure }
import ./spans { Span }

// `cell` is the number of columns before the one that differs. It's none for the figures that
// aren't compared by column.
pub data Mismatch { cell: Size?, difference: Difference }

// Returns a list for each group.
pub fn mismatches(
  original: Document,
  translation: Document,
  groups: [Group],
) -> List<List<Mismatch>> {
  claim result.size == groups.size

  // A group's mismatch is reported unless it's in a column where the whole rows agree.
  claim every at, group in groups {
    own = compared(original, translation, group)
    result[at]
      == if names_a_column(own) {
        confirmed(own, compared(original, translation, paragraphs_of(original, translation, group)))
      } else {
        own
      }
  }

  var found = List<List<Mismatch>>()

  // A long row has many groups, so the last comparison of whole rows is kept.
  var rows: Group? = none, in_rows = List<Mismatch>()
  for group in groups {
    invariant if rows is some(last) { in_rows == compared(original, translation, last) }

    var own = compared(original, translation, group)

    // Full stops may cut a cell into several groups, and a figure may move among those.
    if names_a_column(own) {
      around = paragraphs_of(original, translation, group)
      if rows != around { in_rows = compared(original, translation, around) }
      rows = around
      own = confirmed(own, in_rows)
    }

    found.push(own)
  }

  found
}

fn names_a_column(found: [Mismatch]) -> Bool { found.any(mismatch => mismatch.cell is not none) }

// Leaves out each of a group's columns in which the whole rows agree.
fn confirmed(own: [Mismatch], in_rows: [Mismatch]) -> List<Mismatch> {
  claim every mismatch: Mismatch {
    result.has(mismatch)
      == (own.has(mismatch)
        and (mismatch.cell is none or any other in in_rows { other.cell == mismatch.cell }))
  }

  own.filter(mismatch => mismatch.cell is none or in_rows.any(other => other.cell == mismatch.cell))
}

fn compared(original: Document, translation: Document, group: Group) -> List<Mismatch> {
  spec left = original.sentences[group.original.start..group.original.end]
  spec right = translation.sentences[group.translation.start..group.translation.end]
  spec are_built_in = original.language.knows_scales() and translation.language.knows_scales()

  // The figures of all of the sentences are compared, and cell by cell in rows of as many cells.
  claim if are_built_in and are_like_rows(left, right) {
    result == by_cell(left.flat_map(each => each.figures), right.flat_map(each => each.figures))
  }

  claim if are_built_in and have_no_like_rows(left, right) {
    result
      == all_together(left.flat_map(each => each.figures), right.flat_map(each => each.figures))
  }

  ours = original.sentences[group.original.start..group.original.end]
  theirs = translation.sentences[group.translation.start..group.translation.end]

  // If only one side's "million" were understood, every such figure would be a false alarm.
  uses_scales = original.language.knows_scales() and translation.language.knows_scales()
  width = shared_width(ours, theirs)
    else return all_together(figures_of(ours, uses_scales), figures_of(theirs, uses_scales))

  // A caption or a row of another width may have been joined to the rows.
  (our_rows, our_rest) = parted(ours, width)
  (their_rows, their_rest) = parted(theirs, width)
  all_together(figures_of(our_rest, uses_scales), figures_of(their_rest, uses_scales))
    + by_cell(figures_of(our_rows, uses_scales), figures_of(their_rows, uses_scales))
}

spec fn are_like_rows(ours: [Sentence], theirs: [Sentence]) -> Bool {
  ours.size > 0
    and theirs.size > 0
    and ours[0].cell_count > 0
    and (every our in ours { our.cell_count == ours[0].cell_count })
    and every their in theirs { their.cell_count == ours[0].cell_count }
}

spec fn have_no_like_rows(ours: [Sentence], theirs: [Sentence]) -> Bool {
  every our in ours {
    our.cell_count == 0 or every their in theirs { their.cell_count != our.cell_count }
  }
}

// The number of cells, if both sides have a row with that many.
fn shared_width(ours: [Sentence], theirs: [Sentence]) -> Size? {
  ours.first_where(
    our => our.cell_count > 0 and theirs.any(their => their.cell_count == our.cell_count)
  )?.cell_count
}

// Returns the sentences in rows of this width, and the others.
fn parted(sentences: [Sentence], width: Size) -> (List<Sentence>, List<Sentence>) {
  claim if every each in sentences { each.cell_count == width } {
    identical(result.0, sentences) and result.1.size == 0
  }

  (
    sentences.filter(each => each.cell_count == width),
    sentences.filter(each => each.cell_count != width),
  )
}

fn figures_of(sentences: [Sentence], uses_scales: Bool) -> List<Figure> {
  found = sentences.flat_map(sentence => sentence.figures)
  if uses_scales { found } else { found.map(figure => figure.without_scale()) }
}

fn all_together(ours: [Figure], theirs: [Figure]) -> List<Mismatch> {
  spec expected = compare.difference(ours, theirs)
  claim if ours.size == 0 and theirs.size == 0 { result.size == 0 }
  claim result.size == if expected.is_empty() { 0 } else { 1 }
  claim every mismatch in result { mismatch.cell is none and mismatch.difference == expected }

  difference = compare.difference(ours, theirs)
  if difference.is_empty() { [] } else { [Mismatch { cell: none, difference }] }
}

// Returns the cells that differ, in order.
fn by_cell(ours: [Figure], theirs: [Figure]) -> List<Mismatch> {
  // Each cell whose figures differ is reported, and no other.
  claim every figure in ours + theirs {
    difference_at(figure.cell, ours, theirs).is_empty()
      or any mismatch in result { mismatch.cell == figure.cell }
  }

  claim every mismatch in result {
    mismatch.cell is some(cell)
      and not mismatch.difference.is_empty()
      and mismatch.difference == difference_at(cell, ours, theirs)
  }

  (our_cells, their_cells) =
    (ours.group_by(figure => figure.cell), theirs.group_by(figure => figure.cell))
  var cells = (our_cells.keys() + their_cells.keys()).sorted()
  cells.dedup()
  prove every figure in ours + theirs { cells.has(figure.cell) }

  var found = List<Mismatch>()
  for at, cell in cells {
    invariant every done in cells[..at] {
      difference_at(done, ours, theirs).is_empty()
        or any mismatch in found { mismatch.cell == done }
    }

    invariant every mismatch in found {
      mismatch.cell is some(done)
        and not mismatch.difference.is_empty()
        and mismatch.difference == difference_at(done, ours, theirs)
    }

    prove identical(our_cells.get(cell) else [], ours.filter(figure => figure.cell == cell))
    prove identical(their_cells.get(cell) else [], theirs.filter(figure => figure.cell == cell))
    difference = compare.difference(our_cells.get(cell) else [], their_cells.get(cell) else [])
    if not difference.is_empty() { found.push(Mismatch { cell, difference }) }
  }

  found
}

fn difference_at(cell: Size, ours: [Figure], theirs: [Figure]) -> Difference {
  compare.difference(
    ours.filter(figure => figure.cell == cell),
    theirs.filter(figure => figure.cell == cell),
  )
}

// The whole paragraphs that a match reaches into.
fn paragraphs_of(original: Document, translation: Document, group: Group) -> Group {
  Group {
    original: widened(group.original, original.sentences),
    translation: widened(group.translation, translation.sentences),
  }
}

fn widened(span: Span, sentences: [Sentence]) -> Span {
  require span.start < span.end <= sentences.size
  claim result.start <= span.start and span.end <= result.end
  claim result.start == 0 or sentences[result.start].starts_paragraph
  claim result.end == sentences.size or sentences[result.end].starts_paragraph

  // It takes in no other paragraph.
  claim every at in result.start + 1..span.start + 1 { not sentences[at].starts_paragraph }
  claim every at in span.end..result.end { not sentences[at].starts_paragraph }

  var start = span.start, end = span.end
  while start > 0 and not sentences[start].starts_paragraph { start -= 1 }
  while end < sentences.size and not sentences[end].starts_paragraph { end += 1 }
  Span { start, end }
}
