// A document and its translations, aligned and checked.
import parallel
import ./aligner { Aligned }
import ./columns
import ./document { Document }
import ./findings { Finding }
import ./passages { Passage, are_lined_up, hold_each_once, originals, shares_of }

// `findings` has an entry for each passage.
pub data Translation { document: Document, aligned: Aligned, findings: List<List<Finding>> }

pub type Review {
  pub readonly original: Document,
  pub readonly translations: List<Translation>,
  pub readonly passages: List<Passage>,
} where translations.all(translation => translation.findings.size == passages.size)
  // Every sentence of every text is in exactly one passage, in order.
  claim hold_each_once(originals(@passages), @original.sentences.size)
  claim every at, translation in @translations {
    hold_each_once(shares_of(@passages, at), translation.document.sentences.size)
  }
  // So is every group, with its sentences on both sides.
  claim every at, translation in @translations {
    are_lined_up(@passages, at, translation.aligned.alignment)
  }
  // A passage has the findings of all of its groups, and of no others.
  claim every at, translation in @translations {
    every index, passage in @passages {
      findings.are_of(translation.findings[index], translation.aligned, passage.shares[at].groups)
    }
  }

pub fn Review.new(take original: Document, documents: [Document]) -> Review {
  require not documents.is_empty()
  claim identical(result.original, old original) and result.translations.size == documents.size
  claim every at, document in documents { identical(result.translations[at].document, document) }

  // The type can't say which figures differ, but the claims of `mismatches` and `of_groups` do.
  claim every at, translation in result.translations {
    every index, passage in result.passages {
      translation.findings[index] == findings.of_groups(
        translation.aligned,
        columns.mismatches(
          result.original, translation.document, translation.aligned.alignment.groups,
        ),
        passage.shares[at].groups,
      )
    }
  }

  aligned = align_each(original, documents)
  lined_up = passages.line_up(aligned.map(each => each.alignment))
  translations = List.filled_by(documents.size, at => {
    mismatches = columns.mismatches(original, documents[at], aligned[at].alignment.groups)
    by_passage = lined_up.map(
      passage => findings.of_groups(aligned[at], mismatches, passage.shares[at].groups)
    )
    Translation { document: documents[at], aligned: aligned[at], findings: by_passage }
  })

  prove every at, document in documents {
    hold_each_once(originals(lined_up), original.sentences.size)
      and hold_each_once(shares_of(lined_up, at), document.sentences.size)
  } by {
    passages.no_sentence_is_lost(lined_up, at, aligned[at].alignment)
  }

  Review { original, translations, passages: lined_up }
}

fn align_each(original: Document, documents: [Document]) -> List<Aligned> {
  claim result.size == documents.size
  claim every at, aligned in result {
    aligned.alignment.original_count == original.sentences.size
      and aligned.alignment.translation_count == documents[at].sentences.size
  }

  parallel.map(documents, document => aligner.align(original.sentences, document.sentences))
}

// The passage that has this sentence of the original.
pub fn Review.passage_of(self, sentence: Size) -> Size {
  @passages.partition_point(passage => passage.original.end <= sentence)
}

// Paragraphs follow the original, except where it has no text.
pub fn Review.starts_paragraph(self, at: Size) -> Bool {
  passage = @passages[at]
  if not passage.original.is_empty() {
    return @original.sentences[passage.original.start].starts_paragraph
  }

  for translation, share in passage.shares {
    sentences = @translations[translation].document.sentences
    if not share.sentences.is_empty() and sentences[share.sentences.start].starts_paragraph {
      return true
    }
  }

  false
}
