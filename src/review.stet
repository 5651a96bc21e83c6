// A document and its translations, aligned and checked.
import parallel
import ./aligner
import ./document { Document }
import ./findings { Finding }
import ./passages { Passage }

pub data Translation { document: Document, findings: List<List<Finding>> }

pub data Review { original: Document, translations: List<Translation>, passages: List<Passage> }
  where translations.all(translation => translation.findings.size == passages.size)

pub fn Review.new(take original: Document, documents: [Document]) -> Review {
  aligned =
    parallel.map(documents, document => aligner.align(original.sentences, document.sentences))
  lined_up = passages.line_up(aligned.map(each => each.alignment))
  translations = List.filled_by(documents.size, at => {
    by_group = findings.by_group(original, documents[at], aligned[at])
    by_passage = lined_up.map(passage => {
      groups = passage.shares[at].groups
      by_group[groups.start..groups.end].flat_map(found => found)
    })

    Translation { document: documents[at], findings: by_passage }
  })

  Review { original, translations, passages: lined_up }
}

// Paragraphs follow the original, except where it has no text.
pub fn Review.starts_paragraph(self, at: Size) -> Bool {
  passage = @passages[at]
  if not passage.original.is_empty() {
    return @original.sentences[passage.original.start].starts_paragraph
  }

  for translation, share in passage.shares {
    sentences = @translations[translation].document.sentences
    if not share.sentences.is_empty() and sentences[share.sentences.start].starts_paragraph {
      return true
    }
  }

  false
}
