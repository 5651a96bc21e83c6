// Kinds of character, and ways to look at the ends of a text. Nothing here reads a text through,
// since it may be a long paragraph that's asked about for each of its lines or figures.
import unicode

// Whether a character takes two columns, as Chinese, Japanese and Korean ones and emoji do. A word
// may start or end at any of these, with no blank to show it.
pub fn is_wide(c: Char) -> Bool { unicode.char_width(c) == 2 }

// Unlike `is_wide`, this leaves out Korean, which does put blanks between its words. That matters
// where a blank is to be written, and not just read. The ranges have the two languages'
// punctuation, and the wide forms of ASCII.
pub fn is_chinese_or_japanese(c: Char) -> Bool {
  unicode.script(c) is :han | :hiragana | :katakana
    or c is '\u{3001}'..='\u{30ff}' | '\u{ff01}'..='\u{ff60}'
}

// A letter that spells a word with those beside it. So "WHO" is a word of "请问WHO吧".
pub fn is_narrow_letter(c: Char) -> Bool { unicode.is_letter(c) and not is_wide(c) }

pub fn is_emphasis(c: Char) -> Bool { c is '*' | '_' }
pub fn is_blank_or_emphasis(c: Char) -> Bool { c.is_space() or is_emphasis(c) }
pub fn opens_bracket(c: Char) -> Bool { c is '(' | '（' }
pub fn closes_bracket(c: Char) -> Bool { c is ')' | '）' }

pub fn is_direction_mark(c: Char) -> Bool {
  c is '\u{61c}' | '\u{200e}' | '\u{200f}' | '\u{202a}'..='\u{202e}' | '\u{2066}'..='\u{2069}'
}

// The letters that a text starts with. A wide character, with any accents, is a word by itself.
pub fn leading_letters(text: Str) -> Str {
  first = unicode.first_graphemes(text, 1)
  if unicode.display_width(first) == 2 { return first }
  unicode.split_prefix_where(text, unicode.is_letter).0
}

pub fn starts_in_lower_case(text: Str) -> Bool {
  text.chars.first() is some(first) and unicode.is_lower(first)
}

// Returns all but the last character, and that one.
pub fn split_last(text: Str) -> (Str, Char)? {
  var rest = text
  last = try rest.next_back()
  (rest, last)
}

pub fn last_char(text: Str) -> Char? { split_last(text)?.1 }
pub fn ends_with_blank(text: Str) -> Bool { last_char(text) is some(c) and c.is_space() }
pub fn ends_with_digit(text: Str) -> Bool { last_char(text) is some(c) and unicode.is_digit(c) }

// `Str.trim_end` only knows ASCII's blanks.
pub fn trim_end_blanks(text: Str) -> Str { unicode.split_suffix_where(text, c => c.is_space()).0 }

// Only an opening bracket goes, since this is for the text before a number.
pub fn trim_end_brackets_and_emphasis(text: Str) -> Str {
  unicode.split_suffix_where(text, c => opens_bracket(c) or is_emphasis(c)).0
}
