// Reads the sign and the scale of each number of a text in turn. Both can depend on the number
// before, as they do in "10 − 5" and "€20–25m".
import ./language { Language }
import ./scales
import ./signs { Lead }
import ./spans { Span }

// A number's digits and marks, and all of the text on either side.
pub data Site { before: Str, digits: Str, after: Str }

// `minus` is where the number's sign is, and `rest` is the text after its scale.
pub data Context { minus: Size?, scale: Int, rest: Str }

pub type Reader { lead: Lead }

pub fn Reader.new(starts_paragraph: Bool) -> Reader {
  Reader { lead: if starts_paragraph { :paragraph_start } else { :neither } }
}

// The numbers have to come in text order.
pub fn Reader.read(edit self, site: Site, language: Language) -> Context {
  (scale, rest) = scales.between(site.before, site.after, @lead, language)
  minus = signs.find_minus(site.before, rest, @lead)
  start = site.before.size
  @lead = :figure(Span { start, end: start + site.digits.size + site.after.size - rest.size })
  Context { minus, scale, rest }
}

// Takes the last number for the end of a longer figure, whose digits begin at `start`.
pub fn Reader.extend_back(edit self, start: Size) {
  :figure(last) = @lead else panic("no number has been read")
  @lead = :figure(Span { ..last, start })
}
