// A document and its translations, aligned and checked.
import parallel
import ./aligner { Aligned }
import ./document { Document }
import ./findings { Finding }
import ./passages { Passage, are_lined_up, hold_each_once, originals, shares_of }

// `findings` has an entry for each passage.
pub data Translation { document: Document, aligned: Aligned, findings: List<List<Finding>> }

pub type Review {
  pub readonly original: Document,
  pub readonly translations: List<Translation>,
  pub readonly passages: List<Passage>,
} where translations.all(translation => translation.findings.size == passages.size)
  // Every sentence of every text is in exactly one passage, in order.
  claim hold_each_once(originals(@passages), @original.sentences.size)
  claim every at, translation in @translations {
    hold_each_once(shares_of(@passages, at), translation.document.sentences.size)
  }
  // So is every group, with its sentences on both sides.
  claim every at, translation in @translations {
    are_lined_up(@passages, at, translation.aligned.alignment)
  }

pub fn Review.new(take original: Document, documents: [Document]) -> Review {
  require not documents.is_empty()
  claim identical(result.original, old original) and result.translations.size == documents.size
  claim every at, document in documents { identical(result.translations[at].document, document) }

  aligned =
    parallel.map(documents, document => aligner.align(original.sentences, document.sentences))
  lined_up = passages.line_up(aligned.map(each => each.alignment))
  translations = List.filled_by(documents.size, at => {
    by_group = findings.by_group(original, documents[at], aligned[at])
    by_passage = lined_up.map(passage => {
      groups = passage.shares[at].groups
      by_group[groups.start..groups.end].flat_map(found => found)
    })

    Translation { document: documents[at], aligned: aligned[at], findings: by_passage }
  })

  prove every at, document in documents {
    hold_each_once(originals(lined_up), original.sentences.size)
      and hold_each_once(shares_of(lined_up, at), document.sentences.size)
  } by {
    passages.no_sentence_is_lost(lined_up, at, aligned[at].alignment)
  }

  Review { original, translations, passages: lined_up }
}

// Paragraphs follow the original, except where it has no text.
pub fn Review.starts_paragraph(self, at: Size) -> Bool {
  passage = @passages[at]
  if not passage.original.is_empty() {
    return @original.sentences[passage.original.start].starts_paragraph
  }

  for translation, share in passage.shares {
    sentences = @translations[translation].document.sentences
    if not share.sentences.is_empty() and sentences[share.sentences.start].starts_paragraph {
      return true
    }
  }

  false
}
