// Tells from their widths whether lines were broken just to fit the page.
import unicode
import ./characters { is_chinese_or_japanese, is_wide, last_char }

// A line shorter than this wasn't ended by wrapping, however short its neighbors are.
const narrowest_wrap = 30

// Among lines this wide, a shorter one is likelier to be a heading.
const ordinary_wrap = 40

// A deeper indent than one tab is likelier to center a heading than to narrow some prose.
const tab_columns = 8

// A line's width without its links and words as long, which may have overrun the page.
pub fn fitted_width(line: Str) -> Int {
  overruns = unicode
    .split_where(line, c => c == ' ' or is_wide(c))
    .filter(
      word => word.contains("://") or word.contains("www.") or word.char_count() > narrowest_wrap
    )
  unicode.display_width(line) - overruns.sum(word => unicode.display_width(word))
}

// Whether `line` left no room for the start of `next`, in a block that's `width` columns wide.
pub fn is_full(indent: Str, line: Str, next: Str, width: Int) -> Bool {
  word = next.words().first() else next
  (used, needed) = (unicode.display_width(line), unicode.display_width(word))
  if used + needed < width * 3 / 4 { return false }

  end = used
    + if indent.has('\t') { tab_columns } else { min(unicode.display_width(indent), tab_columns) }
  if end + needed >= ordinary_wrap { return true }

  // A Chinese or Japanese line can be broken anywhere but before a few marks.
  is_unspaced =
    [last_char(line), next.chars.first()].all(each => each is some(c) and is_chinese_or_japanese(c))
  unbreakable = if is_unspaced { unicode.display_width(word.first_chars(3)) } else { needed }
  width < ordinary_wrap and end + unbreakable >= narrowest_wrap
}

// What the break between these two stands for.
pub fn gap(text: Str, next: Str) -> Text {
  (some(last), some(first)) = (last_char(text), next.chars.first()) else return ""
  is_unspaced =
    is_chinese_or_japanese(first) or (is_chinese_or_japanese(last) and not unicode.is_letter(first))
  if is_unspaced { "" } else { " " }
}
