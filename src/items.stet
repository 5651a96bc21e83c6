// Tells what starts a list's item or a numbered heading: a bullet, or a label such as "(b)".
import unicode
import ./language { Language }

const bullets = "-*•–—−·◦▪‣●■\u{f0b7}"  // The last is the one that Word exports.
const roman_numerals = " i ii iii iv v vi vii viii ix x xi xii xiii xiv xv xvi xvii xviii xix xx "
const number_marks = ascii_set(".,'")

// The number or letter of a heading or an item, without its punctuation: "2.1", or "b" for "(b)".
pub fn leading_label(text: Str) -> Str? {
  word = try leading_word(text.trim_chars("#"))
  label = unicode.trim_where(word, c => c is '(' | ')' | '.')

  // 2.5 may be a figure and not a label, so its spellings in other notations are treated alike.
  is_numbered =
    label.split_in(number_marks).all(part => part.size <= 3 and part.to_u64() is not none)
  is_roman = label.lower_ascii().bytes.all(byte => byte is 'i' | 'v' | 'x')
  is_lettered = label != word and label != "" and (label.char_count() == 1 or is_roman)
  if is_numbered or is_lettered { label } else { none }
}

// Whether a line starts with a label such as "B." or "2.1", which is more than a bare number.
pub fn has_punctuated_label(line: Str) -> Bool {
  leading_label(line) is some(label) and (label.has('.') or leading_word(line) != label)
}

// This reads no further, since it may be asked of a long paragraph for each of its lines.
fn leading_word(text: Str) -> Str? {
  (word, _) = unicode.split_prefix_where(unicode.trim(text), c => not c.is_space())
  if word == "" { none } else { word }
}

// A wrapped line may begin with a figure too, so an item has to follow a stop or another item.
pub fn starts_labeled_item(line: Str, previous: Str, paragraph: Str, language: Language) -> Bool {
  label = leading_label(line) else return false
  first_word = line.words().first() else line
  if ends_clause(previous) {
    return leading_word(line) != label or not awaits_figure(previous, language)
  }

  first_word.chars.last() is some('.' | ')')
    and ((leading_label(previous) is not none and first_word != line)
      or (leading_label(paragraph) is some(earlier) and is_next_label(earlier, label)))
}

// Whether a text ends with an abbreviation such as "ca." or "No.". "Mio." comes after its figure.
fn awaits_figure(text: Str, language: Language) -> Bool {
  body = text.strip_suffix(".") else return false
  word = unicode.lower(unicode.split_suffix_where(body, unicode.is_letter).1)
  language.is_abbreviation(word, precedes_figure: true) and language.scale_of(word) is none
}

fn is_next_label(earlier: Str, label: Str) -> Bool {
  (ours, theirs) = (
    unicode.split_suffix_where(earlier, c => c.is_digit()),
    unicode.split_suffix_where(label, c => c.is_digit()),
  )
  if (ours.1.to_int(), theirs.1.to_int()) is (some(last), some(next)) {
    return ours.0 == theirs.0 and next - last == 1
  }

  roman_numerals.contains(" {earlier} {label} ".lower_ascii())
    or ((earlier.char_list(), label.char_list()) is ([last], [next]) and Int(next) - Int(last) == 1)
}

// A wrapped line may begin with a long dash too, so as a bullet that has to follow a stop or
// another item. `paragraph` is the one before the line.
pub fn starts_bulleted_item(line: Str, paragraph: Str) -> Bool {
  bullet = leading_bullet(line) else return false
  bullet is not '–' | '—' | '−' or ends_clause(paragraph) or leading_bullet(paragraph) == bullet
}

pub fn leading_bullet(text: Str) -> Char? {
  first = try text.chars.first()
  next = try text[first.utf8_size()..].chars.first()
  if bullets.chars.has(first) and next.is_space() { first } else { none }
}

pub fn ends_clause(text: Str) -> Bool { text.bytes.last() is some('.' | ':' | ';') }
