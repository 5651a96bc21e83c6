import unicode
import ./helpers { document_in, notes_by_passage, sentences_in }

// Puts ¶ before a paragraph, and | before any other sentence.
fn split(text: Str, tag: Str = "en") -> Text {
  sentences_in(text, tag)
    .map(sentence => "{if sentence.starts_paragraph { "¶" } else { "|" }}{sentence.text}")
    .join("")
}

test "a text is split into paragraphs and sentences" {
  expect split("\u{feff}It rained. Did it?\r\n\r\n\r\n“Yes!” 25 fell ill. 3 left.\r\n")
    == "¶It rained.|Did it?¶“Yes!”|25 fell ill.|3 left."
  expect split("下雨了。河水上涨。", "zh") == "¶下雨了。|河水上涨。"
  expect split(each("", " \n\t\n")) == ""
}

test "a closing quotation mark stays with its sentence" {
  expect split("« Il pleut. » Oui. « Où ? » dit-il.", "fr")
    == "¶« Il pleut. »|Oui.|« Où ? » dit-il."
  expect split("„Es regnet.“ Ja. »Wo?« Hier.", "de") == "¶„Es regnet.“|Ja.|»Wo?«|Hier."
  expect split("下雨了。“是的。”好。", "zh") == "¶下雨了。|“是的。”|好。"
}

test "not every full stop ends a sentence" {
  (text, tag) = each(
    ("2.1. Dr. J. Okafor found approx. 3.5 tonnes (see Fig. 4).", "en"),
    ("## 4. Results", "en"),
    ("Am 3. Mai kostete es z. B. 1.200 Mio. Euro.", "de"),
  )
  expect split(text, tag) == "¶{text}"
}

test "a German year or fraction isn't an ordinal" {
  expect split("Es war 2024. Es stieg auf 3,5. Gut.", "de")
    == "¶Es war 2024.|Es stieg auf 3,5.|Gut."
}

test "wrapped lines are joined, and a heading isn't joined to them" {
  text = "Findings\nThe river rose for three days and then flooded\nPort Ellen and\nits fields."
  expect split(text)
    == "¶Findings¶The river rose for three days and then flooded Port Ellen and its fields."
}

test "a wrapped line may begin with a figure" {
  text = "The river rose for three days and then flooded\n12 villages."
  expect split(text) == "¶The river rose for three days and then flooded 12 villages."
}

test "each item of a list is a paragraph" {
  expect split("We need:\na) pumps\nb) sand\n- boats\n- rope")
    == "¶We need:¶a) pumps¶b) sand¶- boats¶- rope"
}

test "the columns of a table stay apart" {
  expect sentences_in("Total\t100\t200", "fr")[0].figures.size == 2
}

test "the rows of a table stay apart, but an item with a tab may be wrapped" {
  row = "Repairs to the dyke and the pumping station\t100\t200\n"
  expect sentences_in(row.repeat(3)).size == 3
  expect sentences_in("1.\tThe river rose for three days and then flooded\nPort Ellen.").size == 1
}

test "a paragraph's label is found" {
  sentences =
    sentences_in("# 2.1. Costs\n\n(b) pumps\n\nIV. Plans\n\nA plan. 3 more.\n\n2024 was wet.")
  expect sentences.map(sentence => "{sentence.label() else "-"}")
    == ["2.1", "b", "IV", "-", "-", "-"]
}

test "no text is lost or repeated" (picks: List<u8>, extra: Text) {
  pieces = [
    "It",
    "dr",
    ".",
    ". ",
    "? ",
    " ",
    "\n",
    "\n\n",
    "\t",
    "12",
    "#",
    "- ",
    "(a)",
    "雨。",
    extra[..],
  ]
  text = "x{picks.map(pick => pieces[pick % pieces.size]).join("")}"
  sentences = sentences_in(text, each("en", "de"))
  expect sentences.all(sentence => sentence.text != "")
  joined = sentences.map(sentence => sentence.text).join("")
  expect unicode.words(joined).join("") == unicode.words(text).join("")
}

test "a sentence ends after a contraction, a unit or a footnote's mark, and not inside a date" {
  expect split("It didn't. It rose 5 m. It ended.[1] It fell.¹ Good.")
    == "¶It didn't.|It rose 5 m.|It ended.[1]|It fell.¹|Good."
  expect split("Vom 14.–19. März regnete es.", "de") == "¶Vom 14.–19. März regnete es."
}

test "any run of sentences is split into just those sentences" (picks: List<u8>) {
  (tag, endings) = each(
    ("en", "rained|didn't|was the city’s|rose 5 m|was 30 °C|blew at 80 km/h|hit J. Amaral"),
    ("de", "war am 14.–19. März|kam (4. Mai) an|kam am\u{a0}3. Mai|war COVID-19|war 2020/21"),
    ("de", "wog 5\u{a0}t|kostete 5 Tsd. Euro|war 2020 z. B. Regen|kam am 1./2. Mai"),
    ("fr", "fit 212 mm|vint à 4 h|vit MM. Amaral et Okafor|vint d'A. Amaral|vit en 2020 M. Amaral"),
  )
  bodies = endings.split('|').list()
  marks = ["", "", "¹²", "[3]", "[^4]", "[5, 6][7]", "”¹"]
  sentences =
    picks.map(pick => "Xy {bodies[pick % bodies.size]}.{marks[pick / bodies.size % marks.size]}")
  expect sentences_in(sentences.join(" "), tag).map(sentence => sentence.text) == sentences
}

test "a list with dashes, and a table that's lined up with spaces, keep their lines apart" {
  line = each(
    "– la réparation de la digue le long du fleuve ;\n",
    "Réparation de la digue et des pompes    1 250    310\n",
  )
  expect sentences_in(line.repeat(6), "fr").size == 6
}

test "a list has a paragraph for each item, whatever its bullet and however it's wrapped" (
  picks: List<u8>,
) {
  bullet = "-*•–—·◦▪‣●■\u{f0b7}".char_list()[each(0..12)]
  (gap, end) = each((" ", ";"), ("\t", ","), ("\u{a0}", "."), ("   ", ""))
  items = picks.first_items(6).map(pick => {
    second_line = if pick % 2 == 0 {
      ""
    } else {
      "\n  and the pumps at the bridge in the lower town"
    }

    "{bullet}{gap}the repair of the dyke along the river bank{second_line}{end}"
  })

  sentences = sentences_in(items.join("\n"))
  expect sentences.all(sentence => sentence.starts_paragraph)
  expect sentences.map(sentence => sentence.text.words().list().join(" "))
    == items.map(item => item.words().list().join(" "))
}

test "a table has a paragraph for each row, however its columns are parted" (amounts: List<i32>) {
  (gap, unit) = (each("\t", "  ", "      "), each("", " %", " EUR"))
  rows = amounts.map(amount => "Repairs to the dyke and to the pumping station{gap}{amount}{unit}")
  expect sentences_in(rows.join("\n")).size == rows.size
}

test "extra spaces in wrapped prose don't make a table" {
  line = each(
    "The  river  rose  for  3  days  and  then  flooded",
    "The river rose for three days and nights.  In 2026",
    "1.   The river rose for three days and nights in 2026",
  )
  expect sentences_in("{line}\nPort Ellen.").count(sentence => sentence.starts_paragraph) == 1
}

test "a dash in wrapped prose doesn't start an item" {
  expect sentences_in(
    "Der Fluss stieg drei Tage und Nächte lang an\n– und trat über die Ufer.",
    "de",
  ).size == 1
}

test "a row that starts with | is never joined to the line before, whatever either holds" {
  before = each(
    "| Wages of the staff at the northern depots | 500 |",
    "| Wages of the staff at the northern depots | unknown",
    "The costs of the year at the northern depots were these",
    "- the costs of the year at the northern depots",
  )
  row = each("| Repairs | 700 |", "|repairs|700|", "| Repairs | unknown", "|---|---|", "| | |")
  expect split("{before}\n{each("", "  ")}{row}") == "¶{before}¶{row}"
}

test "No. before a figure, and an initial, end no sentence" {
  expect sentences_in("Report No. 12 was written by John B. Smith.").size == 1
}

test "a lettered annex, table or section ends its sentence in every built-in language" (
  picks: List<u8>,
) {
  (tag, names) = each(
    ("en", "Annex appendix TABLE Figure Fig. Part section"),
    ("de", "Anhang Anlage Tabelle Abbildung Abb. Teil Abschnitt Annex"),
    ("fr", "l'annexe l’appendice tableau figure partie section"),
    ("es", "anexo apéndice tabla cuadro figura parte sección"),
    ("it", "nell'allegato appendice tabella figura parte sezione"),
    ("pt", "anexo apêndice tabela quadro figura parte secção seção"),
    ("nl", "bijlage aanhangsel tabel figuur deel sectie afdeling"),
    ("pl", "załącznik załączniku aneksie dodatku tabela tabeli rysunek rysunku części sekcji"),
    ("sv", "bilaga appendix tabell figur del avsnitt"),
    ("ru", "Приложение приложении таблица таблице рисунок рисунке часть части раздел разделе"),
    ("ja", "詳細は付録 附属書 表 図 部 節"),
    ("zh", "见附录 附件 见表 图 部分 节"),
  )
  words = names.words().list()
  sentences = List.filled_by(picks.size + words.size, at => {
    pick = picks.get(at) else 0
    letter = "ABIÉБ".char_list()[pick % 5]
    "Xy {words[at % words.size]}{if pick % 2 == 0 { " " } else { "\u{a0}" }}{letter}."
  })

  expect sentences_in(sentences.join(" "), tag).map(sentence => sentence.text) == sentences
}

test "any other lone letter ends no sentence" {
  (text, tag) = each(
    ("It was plan B. Nobody knew.", "en"),
    ("See annex b. Nobody knew.", "en"),
    ("See Annex B. for more.", "en"),
    ("Their counterpart J. Amaral came.", "en"),
    ("For the most part, J. Amaral came.", "en"),
    ("Pour sa part M. Amaral vint.", "fr"),
    ("Es obra del P. Amaral.", "es"),
    ("代表 J. Amaral 来了。", "zh"),
  )
  expect sentences_in(text, tag).size == 1
}

test "the word no ends a sentence unless a figure follows" (number: u32) {
  (word, gap) = (each("no", "No", "NO"), each(" ", "\u{a0}", "  "))
  expect sentences_in("They said {word}.{gap}{number} came.").size == 1
  expect sentences_in(
    "They said {word}.{gap}{each("The", "“All", "I", "(All")} {number} came."
  ).size == 2
}

test "wrapped prose may be indented with tabs, or have a stray one at a line's end" {
  (indent, end) = each(("\t", ""), ("\t\t", ""), ("", "\t"))
  expect split("{indent}The river rose for three days and nights in{end}\n{indent}2026.")
    == "¶The river rose for three days and nights in 2026."
}

test "a sentence that's wrapped in a figure, or at 30 columns, is one passage with no finding" {
  (original, tag, translation) = each(
    (
      "The new dam cost about 1.2 million euros.",
      "de",
      "Der neue Damm kostete rund 1,2\nMillionen Euro.",
    ),
    (
      "> The city says that the new dam on the river cost about 1.2 million euros.",
      "de",
      "> Der neue Damm am Fluss kostete nach Angaben der Stadt rund 1,2\n> Millionen Euro.",
    ),
    (
      "The fee that each member has to pay for the use of the hall is 12,000 yen.",
      "ja",
      "各会員がホールの利用のために支払わなければならない料金は合計で1万\n2000円です。",
    ),
    (
      "The board met regularly throughout the year and visited every depot.",
      "de",
      "Der Verwaltungsrat tagte das\nganze Jahr über regelmäßig und\nbesuchte sämtliche\nBetriebshöfe.",
    ),
  )
  expect notes_by_passage(document_in("en", original), document_in(tag, translation)) == [[]]
}

test "a short heading above a short line is still a passage" {
  original = document_in("en", "Finances\nThe dam cost 5 euros.")
  expect notes_by_passage(original, document_in("de", "Finanzen\nDer Damm kostete 5 Euro."))
    == [[], []]
}
