// Splits a paragraph into sentences.
import unicode
import ./characters { is_wide, starts_in_lower_case }
import ./figures
import ./items { leading_label }
import ./language { Language }
import ./spans { Span }

const closing_marks = `"')]”’»«」』）*`

// Returns the bytes of each sentence, without the blanks around it.
pub fn split(paragraph: Str, language: Language) -> List<Span> {
  var found = List<Span>(), start: Size = 0
  for end in possible_ends(paragraph) {
    start += unicode.split_prefix_where(paragraph[start..end], c => c.is_space()).0.size
    sentence = unicode.trim(paragraph[start..end])
    if sentence != ""
        and (end == paragraph.size or is_complete(sentence, paragraph[end..], language)) {
      found.push(Span { start, end: start + sentence.size })
      start = end
    }
  }

  found
}

// Each place after a stop and its closing marks where a sentence could begin, and then the end.
fn possible_ends(paragraph: Str) -> List<Size> {
  var ends = List<Size>(), rest = paragraph
  loop {
    (_, from_stop) = unicode.split_prefix_where(rest, c => not is_stop(c))
    stop = from_stop.chars.first() else return ends + [paragraph.size]

    rest = after_footnote_marks(after_closing_marks(from_stop, stop))
    (gap, next) = unicode.split_prefix_where(rest, c => c.is_space())

    // Chinese and Japanese stops are wide, and need no space after them.
    if is_wide(stop) or (gap != "" and not starts_in_lower_case(next)) {
      ends.push(paragraph.size - rest.size)
    }
  }
}

fn is_stop(c: Char) -> Bool {
  c is '.' | '!' | '?' | '…' | '。' | '！' | '？' | '؟' | '۔' | '।' | '։' | '።'
}

fn after_closing_marks(text: Str, stop: Char) -> Str {
  // “ closes a German quotation, but opens a Chinese one.
  (_, rest) = unicode.split_prefix_where(
    text,
    c => is_stop(c) or closing_marks.chars.has(c) or (c == '“' and not is_wide(stop)),
  )

  // French puts a space before its closing quotation mark.
  (_, next) = unicode.split_prefix_where(rest, c => c.is_space())
  if next.strip_prefix("»") is some(later) and (later == "" or later.starts_with(" ")) {
    later
  } else {
    rest
  }
}

// Skips marks such as ¹, [2], [^3] and [4, 5].
fn after_footnote_marks(text: Str) -> Str {
  var rest = unicode.split_prefix_where(text, figures.is_raised_digit).1
  while rest.strip_prefix("[") is some(inside) {
    (_, end) =
      unicode.split_prefix_where(inside, c => c.is_digit() or c is '^' | ',' | ' ' | '-' | '–')
    rest = end.strip_prefix("]") else return rest
  }

  rest
}

// False if the text's last full stop belongs to a label, an initial, an abbreviation or an ordinal.
fn is_complete(text: Str, after: Str, language: Language) -> Bool {
  body = text.strip_suffix(".") else return true
  if not body.trim_chars("#").trim().has(' ') and leading_label(text) is not none { return false }

  (before, word) = unicode.split_suffix_where(body, c => unicode.is_letter(c) or c.is_digit())
  if word.to_u64() is not none {
    return not (language.has_dotted_ordinals() and word.size <= 2 and may_precede_ordinal(before))
  }

  is_contraction = (before.ends_with("'") or before.ends_with("’")) and word is "s" | "t" | "d"
  if is_contraction or is_unit(before, word) { return true }
  if word.char_count() == 1 { return is_letter_of_division(before, word, language) }

  precedes_figure = unicode.trim(after).chars.first() is some(next) and unicode.is_digit(next)
  not language.is_abbreviation(unicode.lower(word), precedes_figure)
}

// Whether a lone letter is like the B of "Annex B" or "Fig. B", and so isn't an initial.
fn is_letter_of_division(before: Str, letter: Str, language: Language) -> Bool {
  (earlier, gap) = unicode.split_suffix_where(before, c => c.is_space())
  (_, word) = unicode.split_suffix_where(earlier.trim_suffix("."), unicode.is_letter)
  gap != "" and letter.chars.all(unicode.is_upper) and language.is_division(unicode.lower(word))
}

// An ordinal starts a word, or follows another as in "14.–19. März".
fn may_precede_ordinal(before: Str) -> Bool {
  (_, gap) = unicode.split_suffix_where(before, c => c.is_space() or c == '(')
  gap != "" or [".–", ".-", "./"].any(link => before.ends_with(link))
}

// Whether `word` is a unit, though it looks like an initial or an abbreviation.
fn is_unit(before: Str, word: Str) -> Bool {
  (_, last) = unicode.split_suffix_where(unicode.trim(before), c => c.is_digit() or c == '/')
  before.ends_with("°") or (last != "" and word is "m" | "mm" | "g" | "t" | "l" | "h" | "s" | "м")
}
