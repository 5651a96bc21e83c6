// The command line, and the language that it declares for each file.
import cli
import ./language { Language }
import ./notation { Notation }

// Shows a document beside its translations, and points out omitted passages and figures that
// differ. Name the original first.
pub data Options {
  files: List<cli.File>,
  // the files' languages, as in en,de,fr, if they aren't named like report.de.txt
  languages: Text?,
  numbers: List<(Text, Text)>,  // how a language writes numbers, as in "fi=1 234,5"
  verdicts: cli.File?,          // the file that keeps your verdicts, which the first one creates
  list: Bool,                   // print each translation's errors, and don't open the screen
}
  where files.size >= 2, "name the original and at least one translation",
    not list or verdicts is not none, "--list needs --verdicts"

pub Options is cli.Cli {
  files as "FILE"
  languages as "-l --languages LIST"
  numbers as "-n --numbers LANGUAGE=SAMPLE"
  verdicts as "--verdicts FILE"
}

pub type UsageError { pub message: LogLine }

// Returns the language of each file.
pub fn Options.declared_languages(self) -> List<Language> {
  tags = @tags()
  for at, tag in tags[1..] {
    if @verdicts is not none and tags[at + 2..].any(other => other.equals_no_case_ascii(tag)) {
      fail UsageError { message: "verdicts go by language, but two translations are in {tag}" }
    }
  }

  var declared = Map<Text, Notation>()
  for (tag, sample) in @numbers {
    if not tags.any(used => used.equals_no_case_ascii(tag)) {
      fail UsageError { message: "--numbers names {tag}, but no file is in that language" }
    }

    declared[tag.lower_ascii()] = Notation.from_sample(sample)
      else fail UsageError { message: "the sample for {tag} should look like 1.234,5 or 1,234.5" }
  }

  tags.map(tag => Language.find(tag, declared.get(tag.lower_ascii()))
    else fail UsageError { message: "say how {tag} writes numbers, as in --numbers {tag}=1.234,5" })
}

fn Options.tags(self) -> List<Text> {
  list = @languages
    else return @files.map(file => Text(tag_in_name(file.text())
      else fail UsageError { message: "name {file} like report.de.txt, or give --languages" }))

  tags = list.split(',').map(tag => Text(tag.trim()))
  if tags.size != @files.size or tags.has("") {
    fail UsageError { message: "--languages needs one language for each file" }
  }

  tags
}

pub fn file_name(path: Str) -> Str { path.split('/').last() else path }

// Finds the language in a name such as de.txt, report.de.txt, report_de.md or report.de-CH.txt.
fn tag_in_name(path: Str) -> Str? {
  (stem, _) = file_name(path).cut_last('.')
  tag = try stem.split_in(name_separators).last()
  (code, _) = tag.cut('-')
  if code.size == 2 and code.bytes.all(byte => byte.is_letter()) { tag } else { none }
}

const name_separators = ascii_set("._")
