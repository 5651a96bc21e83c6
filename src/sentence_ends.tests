import ./helpers { document_in, notes_by_passage, parted, sentences_in }

test "a closing quotation mark stays with its sentence" {
  expect parted("« Il pleut. » Oui. « Où ? » dit-il.", "fr")
    == "¶« Il pleut. »|Oui.|« Où ? » dit-il."
  expect parted("„Es regnet.“ Ja. »Wo?« Hier.", "de") == "¶„Es regnet.“|Ja.|»Wo?«|Hier."
  expect parted("下雨了。“是的。”好。", "zh") == "¶下雨了。|“是的。”|好。"
}

test "not every full stop ends a sentence" {
  (text, tag) = each(
    ("2.1. Dr. J. Okafor found approx. 3.5 tonnes (see Fig. 4).", "en"),
    ("## 4. Results", "en"),
    ("Am 3. Mai kostete es z. B. 1.200 Mio. Euro.", "de"),
  )
  expect parted(text, tag) == "¶{text}"
}

test "a German year or fraction isn't an ordinal" {
  expect parted("Es war 2024. Es stieg auf 3,5. Gut.", "de")
    == "¶Es war 2024.|Es stieg auf 3,5.|Gut."
}

test "a sentence ends after a contraction, a unit or a footnote's mark, and not inside a date" {
  expect parted("It didn't. It rose 5 m. It ended.[1] It fell.¹ Good.")
    == "¶It didn't.|It rose 5 m.|It ended.[1]|It fell.¹|Good."
  expect parted("Vom 14.–19. März regnete es.", "de") == "¶Vom 14.–19. März regnete es."
}

test "any run of sentences is split into just those sentences" (picks: List<u8>) {
  (tag, endings) = each(
    ("en", "rained|didn't|was the city’s|rose 5 m|was 30 °C|blew at 80 km/h|hit J. Amaral"),
    ("de", "war am 14.–19. März|kam (4. Mai) an|kam am\u{a0}3. Mai|war COVID-19|war 2020/21"),
    ("de", "wog 5\u{a0}t|kostete 5 Tsd. Euro|war 2020 z. B. Regen|kam am 1./2. Mai"),
    ("fr", "fit 212 mm|vint à 4 h|vit MM. Amaral et Okafor|vint d'A. Amaral|vit en 2020 M. Amaral"),
  )
  bodies = endings.split('|').list()
  marks = ["", "", "¹²", "[3]", "[^4]", "[5, 6][7]", "”¹"]
  sentences =
    picks.map(pick => "Xy {bodies[pick % bodies.size]}.{marks[pick / bodies.size % marks.size]}")
  expect sentences_in(sentences.join(" "), tag).map(sentence => sentence.text) == sentences
}

test "No. before a figure, and an initial, end no sentence" {
  expect sentences_in("Report No. 12 was written by John B. Smith.").size == 1
}

test "a lettered annex, table or section ends its sentence in every built-in language" (
  picks: List<u8>,
) {
  (tag, names) = each(
    ("en", "Annex appendix TABLE Figure Fig. Part section"),
    ("de", "Anhang Anlage Tabelle Abbildung Abb. Teil Abschnitt Annex"),
    ("fr", "l'annexe l’appendice tableau figure partie section"),
    ("es", "anexo apéndice tabla cuadro figura parte sección"),
    ("it", "nell'allegato appendice tabella figura parte sezione"),
    ("pt", "anexo apêndice tabela quadro figura parte secção seção"),
    ("nl", "bijlage aanhangsel tabel figuur deel sectie afdeling"),
    ("pl", "załącznik załączniku aneksie dodatku tabela tabeli rysunek rysunku części sekcji"),
    ("sv", "bilaga appendix tabell figur del avsnitt"),
    ("ru", "Приложение приложении таблица таблице рисунок рисунке часть части раздел разделе"),
    ("ja", "詳細は付録 附属書 表 図 部 節"),
    ("zh", "见附录 附件 见表 图 部分 节"),
  )
  words = names.words().list()
  sentences = List.filled_by(picks.size + words.size, at => {
    pick = picks.get(at) else 0
    letter = "ABIÉБ".char_list()[pick % 5]
    "Xy {words[at % words.size]}{if pick % 2 == 0 { " " } else { "\u{a0}" }}{letter}."
  })

  expect sentences_in(sentences.join(" "), tag).map(sentence => sentence.text) == sentences
}

test "any other lone letter ends no sentence" {
  (text, tag) = each(
    ("It was plan B. Nobody knew.", "en"),
    ("See annex b. Nobody knew.", "en"),
    ("See Annex B. for more.", "en"),
    ("Their counterpart J. Amaral came.", "en"),
    ("For the most part, J. Amaral came.", "en"),
    ("Pour sa part M. Amaral vint.", "fr"),
    ("Es obra del P. Amaral.", "es"),
    ("代表 J. Amaral 来了。", "zh"),
  )
  expect sentences_in(text, tag).size == 1
}

test "the word no ends a sentence unless a figure follows" (number: u32) {
  (word, gap) = (each("no", "No", "NO"), each(" ", "\u{a0}", "  "))
  expect sentences_in("They said {word}.{gap}{number} came.").size == 1
  expect sentences_in(
    "They said {word}.{gap}{each("The", "“All", "I", "(All")} {number} came."
  ).size == 2
}

test "an omitted sentence stands alone after one that ends with Annex B" {
  original = "The costs are set out in Annex B. The board rejected them. "
    + "Work starts in May and goes on until the end of the year."
  german = "Die Kosten sind in Anhang B dargestellt. "
    + "Die Arbeiten beginnen im Mai und dauern bis Jahresende."
  expect notes_by_passage(document_in("en", original), document_in("de", german))
    == [[], ["− omitted: “The board rejected them.”"], []]
}

test "an omitted sentence stands alone after one that ends with the word no" {
  original = "The board was asked and said no. The chair resigned after 14 years. "
    + "Work starts in May and goes on until the end of the year."
  german = "Der Vorstand wurde gefragt und sagte nein. "
    + "Die Arbeiten beginnen im Mai und dauern bis Jahresende."
  expect notes_by_passage(document_in("en", original), document_in("de", german))
    == [[], ["− omitted: “The chair resigned afte…”"], []]
}
