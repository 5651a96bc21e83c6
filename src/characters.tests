test "Korean is wide, but isn't Chinese or Japanese" {
  expect "雨がメ。５".chars.all(c => is_wide(c) and is_chinese_or_japanese(c))
  expect is_wide('번') and not is_chinese_or_japanese('번') and not is_narrow_letter('번')
}

test "a text's last character is split off, whatever its size" (start: Text, last: Char) {
  expect split_last("{start}{last}") == (start[..], last)
  expect split_last("") is none
}
