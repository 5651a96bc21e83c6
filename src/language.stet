// What the reader needs to know about a document's language.
import ./notation { Notation }

// An abbreviation of one letter needn't be listed, and nor need one that a small letter follows.
table BuiltIn | sample: Str   | abbreviations: Str {
  en          | "1,234.5"     | "mr mrs ms dr prof st no nos fig art para vol pp approx ca cf vs"
  de          | "1 234.567,8" | "dr prof st nr abb tab abs art bd ca rd vgl bzw ggf inkl sog tsd mio mrd bio"
  fr          | "1 234,5"     | "mm mme dr pr st fig art vol pp env cf chap ex"
  es          | "1 234.567,8" | "sr sra dr dra núm fig art vol pág págs aprox ej"
  it          | "1 234.567,8" | "sig dott prof fig art vol pag ca cfr es"
  pt          | "1 234.567,8" | "sr sra dr dra prof fig art vol pág aprox ex"
  nl          | "1 234.567,8" | "dhr mevr dr prof nr fig art blz ca bijv"
  pl          | "1 234,5"     | "dr prof rys art ust str ok np tzw tys"
  sv          | "1 234,5"     | "prof fig kap kl ex"
  ru          | "1 234,5"     | "рис табл стр ст см ок им тыс"
  ja          | "1,234.5"     | ""
  zh          | "1,234.5"     | ""
}

pub type Language { pub readonly tag: Text, pub readonly notation: Notation, base: BuiltIn? }

// Returns none if no notation is declared and the language isn't built in. A regional tag such as
// de-CH shares its language's words but not its notation, since that's where regions differ.
pub fn Language.find(tag: Str, declared: Notation? = none) -> Language? {
  code = tag.lower_ascii()
  notation = try (declared else Notation.from_sample((try BuiltIn.from_name(code)).sample))
  Language { tag, notation, base: BuiltIn.from_name(code.cut('-').0) }
}

// `word` is in lower case, without its full stop.
pub fn Language.is_abbreviation(self, word: Str, precedes_figure: Bool) -> Bool {
  @base is some(base) and base.abbreviations.words().has(word) and (word != "no" or precedes_figure)
}

// Whether a word is a built-in language's for an annex, appendix, table, figure, part or section.
// `word` is in lower case.
pub fn Language.is_division(self, word: Str) -> Bool {
  // These mean something else there, and often come before an initial: "pour sa part M. Amaral".
  if (@base == :fr and word == "part") or (@base is some(:es | :it) and word == "del") {
    return false
  }

  divisions.words().has(word)
    or (unspaced_divisions.words().any(division => word.ends_with(division))
      and not word.ends_with("代表"))
}

const divisions = """
  annex appendix table figure fig part section
  anhang anhangs anhanges anlage tabelle tab abbildung abb figur teil abschnitt abschnitts sektion
  annexe appendice tableau partie
  anexo anejo apéndice tabla cuadro figura parte sección apartado
  allegato tabella tavola sezione
  apêndice tabela quadro secção seção
  bijlage aanhangsel tabel figuur afbeelding deel sectie afdeling paragraaf
  załącznik załącznika załączniku załącznikiem aneks aneksu aneksie aneksem
  dodatek dodatku dodatkiem tabeli tabelę tabelą rysunek rysunku rysunkiem rys
  część części częścią sekcja sekcji sekcję sekcją rozdział rozdziału rozdziale rozdziałem
  bilaga tabell del avsnitt
  приложение приложения приложению приложении приложением
  таблица таблицы таблице таблицу таблицей табл рисунок рисунка рисунку рисунке рисунком рис
  часть части частью раздел раздела разделу разделе разделом
  """

// Chinese and Japanese put no space before these. 代表, a representative, only ends like one.
const unspaced_divisions =
  "附录 附錄 附件 付録 附属書 付属書 別紙 表 图 圖 図 部分 部 パート 节 節 セクション"

// Whether a full stop after a small number usually makes it an ordinal, as in "am 3. Mai".
pub fn Language.has_dotted_ordinals(self) -> Bool { @base == :de }

// Whether this language's words for a thousand, a million and so on are known.
pub fn Language.knows_scales(self) -> Bool { @base is not none }

// The power of ten that a word stands for after a figure. `word` is in lower case.
pub fn Language.scale_of(self, word: Str) -> Int? {
  base = try @base
  if base is :pl | :ru {
    for ending in case_endings.words() {
      if power_of_ten(base, word.trim_suffix(ending)) is some(power) { return power }
    }
  }

  power_of_ten(base, word)
}

// Polish and Russian decline these words, so the table has their stems.
const case_endings = "a e u y ie em om ów ami ach а е и у ей ом ов ам ами ах"

// A language is only named where the word means something else in another.
table power_of_ten(language: BuiltIn, word: Str) -> Int? {
  _          | "百"                              => 2
  _          | "thousand" or "tausend" or "tsd" or "mille" or "mila" => 3
  _          | "duizend" or "tusen" or "tys" or "tysiąc" or "tysięcy" => 3
  _          | "тыс" or "тысяч" or "千"          => 3
  :es or :pt | "mil"                             => 3
  _          | "万" or "萬"                      => 4
  :en        | "mn"                              => 6
  :fr        | "millions"                        => 6
  _          | "million" or "millionen" or "mio" or "mln" => 6
  _          | "millón" or "millones" or "milione" or "milioni" => 6
  _          | "milhão" or "milhões" or "miljoen" or "miljon" or "miljoner" => 6
  _          | "milion" or "млн" or "миллион"    => 6
  _          | "亿" or "億"                      => 8
  :en        | "billion" or "bn" or "bln"        => 9
  :fr        | "md" or "mds"                     => 9
  :sv        | "mdr"                             => 9
  _          | "milliard" or "milliards" or "milliarde" or "milliarden" or "mrd" => 9
  _          | "miliardo" or "miliardi" or "bilhão" or "bilhões" => 9
  _          | "miljard" or "miljarder" or "mld" or "millardo" or "millardos" => 9
  _          | "miliard" or "млрд" or "миллиард" => 9
  :en        | "trillion" or "tn" or "trn"       => 12
  :de        | "billion" or "billionen" or "bio" => 12
  :fr        | "billion" or "billions"           => 12
  _          | "billón" or "billones" or "bilião" or "biliões" => 12
  _          | "trilhão" or "trilhões" or "biljoen" or "biljon" or "biljoner" => 12
  _          | "bilione" or "bilioni" or "bilion" or "триллион" => 12
  :pl or :ru | "bln" or "трлн"                   => 12
  :ja        | "兆"                              => 12
  _          | _                                 => none
}
