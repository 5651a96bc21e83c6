// Findings and verdicts only depend on a text's sentences, so wrapping has to leave those alone.
import unicode
import ./figures { Figure }
import ./helpers { document_in, notes_by_passage, parted, prose_text, readings, sentences_in }

test "wrapped lines are joined, and a heading isn't joined to them" {
  text = "Findings\nThe river rose for three days and then flooded\nPort Ellen and\nits fields."
  expect parted(text)
    == "¶Findings¶The river rose for three days and then flooded Port Ellen and its fields."
}

test "a wrapped line may begin with a figure" {
  text = "The river rose for three days and then flooded\n12 villages."
  expect parted(text) == "¶The river rose for three days and then flooded 12 villages."
}

test "wrapped prose may be indented with tabs, or have a stray one at a line's end" {
  (indent, end) = each(("\t", ""), ("\t\t", ""), ("", "\t"))
  expect parted("{indent}The river rose for three days and nights in{end}\n{indent}2026.")
    == "¶The river rose for three days and nights in 2026."
}

test "a sentence that's wrapped in a figure, or at 30 columns, is one passage with no finding" {
  (original, tag, translation) = each(
    (
      "The new dam cost about 1.2 million euros.",
      "de",
      "Der neue Damm kostete rund 1,2\nMillionen Euro.",
    ),
    (
      "> The city says that the new dam on the river cost about 1.2 million euros.",
      "de",
      "> Der neue Damm am Fluss kostete nach Angaben der Stadt rund 1,2\n> Millionen Euro.",
    ),
    (
      "The fee that each member has to pay for the use of the hall is 12,000 yen.",
      "ja",
      "各会員がホールの利用のために支払わなければならない料金は合計で1万\n2000円です。",
    ),
    (
      "The board met regularly throughout the year and visited every depot.",
      "de",
      "Der Verwaltungsrat tagte das\nganze Jahr über regelmäßig und\nbesuchte sämtliche\nBetriebshöfe.",
    ),
  )
  expect notes_by_passage(document_in("en", original), document_in(tag, translation)) == [[]]
}

test "a short heading above a short line is still a passage" {
  original = document_in("en", "Finances\nThe dam cost 5 euros.")
  expect notes_by_passage(original, document_in("de", "Finanzen\nDer Damm kostete 5 Euro."))
    == [[], []]
}

// All that each sentence holds, except for its margins.
fn contents(text: Str, tag: Str = "de") -> List<(Text, Bool, List<Figure>, Size)> {
  sentences_in(text, tag)
    .map(each => (each.text, each.starts_paragraph, each.figures, each.cell_count))
}

// Fills each line, as an editor does. A word that's too long overruns a line of its own.
fn filled(words: [Str], gap: Str, width: Int, margin: Str = "") -> Text {
  var lines: List<Text> = [words.first() else ""]
  for word in words.last_items(max(words.size - 1, 0)) {
    longer = "{lines[lines.size - 1]}{gap}{word}"
    if unicode.display_width(longer) <= width {
      lines[lines.size - 1] = longer
    } else {
      lines.push("{margin}{word}")
    }
  }

  lines.join("\n")
}

fn wrapped(text: Str, width: Int, margin: Str = "") -> Text {
  text.lines().map(line => filled(line.split(' ').list(), " ", width, margin)).join("\n")
}

test "each report reads the same at every width from 30 to 100 columns" {
  set_time_limit(120s)
  name = each(
    "flood.en",
    "flood.de",
    "flood.fr",
    "transit.en",
    "transit.de",
    "transit.fr",
    "forest.en",
    "forest.de",
    "forest.es",
  )
  (text, tag) = (prose_text(name), name.last_bytes(2))
  unwrapped = contents(text, tag)
  for width in 30..=100 {
    found = contents(wrapped(text, width), tag)
    expect (width, found.filter(each => not unwrapped.has(each)).map(each => each.0)) == (width, [])
    expect found == unwrapped
  }
}

const link = "https://example.org/{"deich".repeat(20)}"

test "drawn prose reads the same at 30 columns or more, with links, indented or quoted" (
  picks: List<u8>,
  extra: u8,
) {
  (start, margin) = each(
    ("", ""),
    ("    ", "    "),
    ("- ", "  "),
    ("> ", "> "),
    ("> ", ""),
    ("> > ", "> > "),
    ("> - ", ">   "),
  )
  phrases = "Rat;und;Betriebshöfe;Hochwasserschutzanlagen;tagte. Der;rund 1,2 Millionen Euro;um − 5,2 Grad;seit 2024;ca. 500 Höfe;Nr. 12;(siehe Anhang);„Ja“;{link}".split(
    ';'
  ).list()
  text = "{start}Der {picks.map(pick => "{phrases[pick % phrases.size]} ").join("")}Deich."
  expect contents(wrapped(text, 30 + Int(extra % 70), margin)) == contents(text)
}

test "a link may overrun the line that it starts on, and a heading or a row may be wider" {
  (before, last, after) = each(
    ("", "Siehe {link}", ""),
    ("", "Der ganze Bericht steht unter https://example.org/deiche", ""),
    ("# {"Hochwasser ".repeat(9)}\n", "Gut.", ""),
    ("", "Gut.", "\n| {"Hochwasser ".repeat(9)} | 5 |"),
  )
  lines = ["Der Rat besuchte sämtliche", "Deiche und Höfe an der Maravel.", last[..]]
  expect contents("{before}{lines.join("\n")}{after}")
    == contents("{before}{lines.join(" ")}{after}")
}

test "Japanese reads the same wherever it's wrapped" (picks: List<u8>, extra: u8) {
  phrases = [
    "料 金 は",
    "合 計 で 1 万 2000 円",
    "約 30 億 円",
    "で す 。",
    "ホ ー ル 、",
    "「 川 」",
    "気 温 は -5 度",
  ]
  words = "各 {picks.map(pick => phrases[pick % phrases.size]).join(" ")}"
  expect contents(filled(words.words().list(), "", 30 + Int(extra % 70)), "ja")
    == contents(words.replace(" ", ""), "ja")
}

test "at any width, a figure keeps its scale and its myriads" (amount: u8) {
  (tag, gap, form) = each(
    ("de", " ", "Rund N,5 Millionen Euro"),
    ("de", " ", "Rund (N) Mrd. Euro"),
    ("en", " ", "Some **N+** **Million** Homes"),
    ("en", " ", "Some $N.5 M Each"),
    ("en", " ", "Some $-N.5 M Each"),
    ("en", " ", "Some $5–N.5 M Each"),
    ("en", " ", "Some $-1,500k–N M Each"),
    ("en", " ", "Some N½ Billion"),
    ("es", " ", "Unos N Mil Millones"),
    ("fr", " ", "Environ N M€"),
    ("ja", "", "約 N 億 3000 万 2000 円"),
    ("ja", "", "約 N 万 200 円"),
    ("zh", "", "约 N多 万 人"),
    ("zh", "", "约 N 多万 人"),
  )
  text = form.replace("N", "{Int(amount) + 1}")
  (words, margin) = (text.words().list(), each("", "> "))
  for width in 1..20 {
    lines = "{margin}{filled(words, gap, width, margin)}"
    expect (lines, readings(lines, tag)) == (lines, readings(words.join(gap), tag))
  }
}

test "a heading, an item or a row still starts a paragraph" {
  (tag, first, second) = each(
    ("de", "# Bilanz 2024", "Millionen Menschen kamen"),
    ("en", "It cost $5", "B. Finances"),
    ("en", "In EUR - 2024", "B Shares"),
    ("en", "In 2024–25", "B Shares"),
    ("de", "Der Damm am Fluss kostete 5 Mio.", "2.1 Finanzen"),
    ("de", "Es waren 5", "# Millionen Menschen"),
    ("de", "Es waren 5", "* Millionen Menschen"),
    ("de", "Personal\t5", "Millionenfonds\t300"),
    ("de", "Personal   5", "Millionen Menschen kamen"),
    ("de", "Es waren 5", "Millionen\t300"),
    ("de", "Die Finanzen der Betriebshöfe", "Der Damm kostete 5 Euro und hält seit 2020"),
    ("de", "> Der Rat besuchte sämtliche Deiche und Höfe", "> - und die Pumpen"),
    ("ja", "財務", "ダムの費用は合計5ユーロでした"),
    ("ja", "人口5万", "2. 財務"),
    ("ja", "人口5万", "2.1 財務"),
    ("ja", "人口5万", "3万の世帯"),
  )
  expect contents("{first}\n{second}", tag) == contents("{first}\n\n{second}", tag)
}

test "wrapped items stay apart, though they end with no stop" {
  labels = each(
    ["1.", "2.", "3."],
    ["a)", "b)", "c)"],
    ["(iii)", "(iv)", "(v)"],
    ["2.9.", "2.10.", "2.11."],
  )
  text = labels
    .map(label => "{label} Reparatur der Deiche und sämtlicher Pumpen an der Brücke von Torvik")
    .join("\n")
  for width in 30..80 {
    expect (width, contents(wrapped(text, width))) == (width, contents(text))
  }
}

test "no mark of a quotation is lost or moved" (picks: List<u8>) {
  pieces = [
    "\n> ", "\n>", "\n>\t> ", "\n", ">", " ", "\t", "und", "Es", ". ", "5", "Millionen", "万", "。",
    "a)\t",
  ]
  text = ">{picks.map(pick => pieces[pick % pieces.size]).join("")}"
  shown = sentences_in(text, "de").map(sentence => sentence.with_margins()).join("")
  expect unicode.words(shown).join("") == unicode.words(text).join("")
}

test "a quotation's paragraphs stay apart, and outside one a > is part of the text" {
  sentence = "Der Rat besuchte sämtliche Deiche mit einer Höhe > 5 Meter an der Maravel."
  (text, margin) = each(("> {sentence}\n>\n> {sentence}", "> "), ("{sentence} {sentence}", ""))
  for width in 30..90 {
    expect (width, contents(wrapped(text, width, margin))) == (width, contents(text))
  }
}
