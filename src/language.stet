// What the reader needs to know about a document's language.
import ./notation { Notation }

// An abbreviation of one letter needn't be listed, and nor need one that a small letter follows.
table BuiltIn | sample: Str   | abbreviations: Str {
  en          | "1,234.5"     | "mr mrs ms dr prof st no nos fig art para vol pp approx ca cf vs"
  de          | "1 234.567,8" | "dr prof st nr abb tab abs art bd ca rd vgl bzw ggf inkl sog mio mrd"
  fr          | "1 234,5"     | "mm mme dr pr st fig art vol pp env cf chap ex"
  es          | "1 234.567,8" | "sr sra dr dra núm fig art vol pág págs aprox ej"
  it          | "1 234.567,8" | "sig dott prof fig art vol pag ca cfr es"
  pt          | "1 234.567,8" | "sr sra dr dra prof fig art vol pág aprox ex"
  nl          | "1 234.567,8" | "dhr mevr dr prof nr fig art blz ca bijv"
  pl          | "1 234,5"     | "dr prof rys art ust str ok np tzw tys"
  sv          | "1 234,5"     | "prof fig kap kl ex"
  ru          | "1 234,5"     | "рис табл стр ст см ок им тыс"
  ja          | "1,234.5"     | ""
  zh          | "1,234.5"     | ""
}

pub type Language { pub readonly tag: Text, pub readonly notation: Notation, base: BuiltIn? }

// Returns none if no notation is declared and the language isn't built in. A regional tag such as
// de-CH shares its language's words but not its notation, since that's where regions differ.
pub fn Language.find(tag: Str, declared: Notation? = none) -> Language? {
  code = tag.lower_ascii()
  notation = try (declared else Notation.from_sample((try BuiltIn.from_name(code)).sample))
  Language { tag, notation, base: BuiltIn.from_name(code.cut('-').0) }
}

// `word` is in lower case, without its full stop.
pub fn Language.is_abbreviation(self, word: Str) -> Bool {
  @base is some(base) and base.abbreviations.words().has(word)
}

// Whether a full stop after a small number usually makes it an ordinal, as in "am 3. Mai".
pub fn Language.has_dotted_ordinals(self) -> Bool { @base == :de }
