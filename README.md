# Abreast

Abreast is a terminal program for a reviser who has to check a report against its translations. It aligns them sentence by sentence, scrolls them together, and points out omitted passages, figures that differ and weak matches. It keeps your verdicts for a second round, and lists the errors for the translator. It doesn't understand the languages, so it can't tell you whether a sentence is well translated.

## Checking a report
Build the program, and open the samples, which have mistakes in them:

    stet build
    tmp/main --verdicts tmp/flood.verdicts samples/flood.en.txt samples/flood.de.txt samples/flood.fr.txt

Name the original first. The texts are plain UTF-8, with or without wrapped lines, and are only read. `--verdicts` names the file that keeps your verdicts, which the first one creates. You can leave it out if you only want to read.

A text's language comes from a name such as `flood.de.txt`, or else from an option such as `--languages en,de,fr`. It decides how the text's numbers are read. These languages are built in:

| Languages | Numbers |
|-|-|
| en, ja, zh | 1,234.5 |
| de, es, it, nl, pt | 1.234,5 or 1 234,5 |
| fr, pl, ru, sv | 1 234,5 |

For another language, a region or a house style, give a sample with a fraction, as in `--numbers "fr-CA=1 234,5"`. A sample such as `1 234,567.8` allows either of its group marks.

**Press `n`** to go to the first finding. Its passage is lit in every pane, and the bar `▌` shows which *spot* of it is chosen for your verdict. The overview at the bottom shows each translation's findings from start to end.

```
11 │ The station at Brenna       │▌Die Station in Brenna maß   │ La station de Brenna a
   │ measured 212.6 mm of rain   │▌221,6 mm Regen in 48        │ mesuré 212,6 mm de pluie en
   │ in 48 hours.                │▌Stunden.                    │ 48 heures, et la
   │ Overnight the temperature   │ Über Nacht stieg die        │ température est passée dans
   │ rose from -4.5 to 11        │ Temperatur von −4,5 auf 11  │ la nuit de -4,5 à 11
   │ degrees.                    │ Grad.                       │ degrés.
   │                             │▌≠ has 221,6 where the       │
   │                             │▌original has 212,6          │
───────────────────────▼────────────────────────────────────────────────────────────────────
de ····················≠≠······−−········~~······················~~········ 4 open, 0 errors
fr ········································≠≠··········−−−−−−············++ 3 open, 0 errors
```

**Press `e`** to call this an error, type `Digits swapped`, and press Enter.

**Press `w` twice** to reach the second weak match, in passage 32. The translator has only split a sentence there, so **press `c`** to call it fine.

**Press `q`** to quit, and then list the errors:

    tmp/main --list --verdicts tmp/flood.verdicts samples/flood.en.txt samples/flood.de.txt samples/flood.fr.txt

```
flood.de.txt: 2 open, 1 error

Original: The station at Brenna measured 212.6 mm of rain in 48 hours.
Translation: Die Station in Brenna maß 221,6 mm Regen in 48 Stunden.
Finding: ≠ has 221,6 where the original has 212,6
Remark: Digits swapped

flood.fr.txt: 3 open, 0 errors
```

A spot is *open* if it has a finding and no verdict, so the round is over when none is open. When the corrected texts come back, open them with the same verdict file. Your verdicts stay on the sentences that haven't changed. Each error whose sentences have changed becomes a *recheck*, marked `?`, for you to judge again.

| Keys | What they do |
|-|-|
| `j` `k`, or ↓ ↑ | Go to the next or the previous passage. |
| Space `b`, or PgDn PgUp | Go to the next or the previous page. |
| `g` `G` | Go to the start or the end. |
| `n` `N` | Jump to the next or the previous open spot. |
| `f` `F` | Do that for figures that differ, `≠`. |
| `o` `O` | Do that for passages that were omitted, `−`, or added, `+`. |
| `w` `W` | Do that for weak matches, `~`. |
| `v` `V` | Jump to the next or the previous spot with a verdict. |
| Tab | Choose the passage's next spot. |
| `c` | Call the spot fine, `✓`. |
| `C` | Call it fine, along with that translation's other open spots that have the same `≠` note. |
| `e` | Call it an error, `!`, or edit its remark, which may be empty. Enter saves, and Esc cancels. |
| `u` | Remove its verdict. |
| `r` | Reread the texts. |
| `?` `q` | Show the keys, or quit. |

## What's proved, and what's only tested
In short, it's proved that aligning loses no sentence, that figures are compared exactly once they've been read, and that no jump skips an open spot. It's only tested that the texts are read rightly, that each sentence gets the right partner, and that the verdict file outlasts a crash.

The proofs hold whenever the program gets as far as showing the texts. That it always does, without a crash or an endless search, is only tested. So are drawing the screen and printing the list.

### Alignment
A *group* is some sentences and their translation, or one sentence with no partner. This is proved:
- In each translation's alignment, every sentence of both texts belongs to exactly one group, and groups never cross.
- Every sentence is in exactly one passage, in order, and no passage splits a group.
- A passage has a finding for each of its groups that's omitted, added, judged weak or has figures that differ, and for no other. A weak match with a wrong figure gets both.
- Every finding has a spot to jump to. A run of omitted or of added sentences has one at its start.
- A jump lands on the nearest spot of the kind that it looks for, or stays put if there's none in that direction.

It's only tested where sentences end, that splitting a text loses none of it, which matches are weak, that a run's spot covers all of it, and which key makes which jump. So is finding the right groups, which doesn't always succeed. The tests take each one-to-one sentence out of six translations in turn:

| Taken out | Tried | Exactly the right groups |
|-|-|-|
| One sentence of the translation | 207 | 194 |
| Two in a row | 188 | 179 |
| One sentence of the original | 207 | 188 |

Each sentence that was taken out of a translation raised some finding within two groups, and one with a figure always had a finding of its own. The aligner was tuned on those same texts, so expect it to do worse on yours.

### Figures
This is proved of figures once they've been read:
- Two numbers are equal exactly when their values are, however many digits they have.
- All of a match's figures are compared: cell by cell if both sides are rows of as many cells, and otherwise all together. That's only tested if a language isn't built in, or if such rows share their group with a caption or a row of another width.
- A column is reported exactly when its figures differ. If full stops cut a row into several groups, they have to differ both in the group and in the whole row.
- Where all of the figures are ordinary numbers, a value is reported just as many times as one side has it more than the other.
- Each part of a date or a section number counts as a value, and what's reported shows how many more times one side has each. The exception is a figure such as 3.2, which isn't a number in German. It agrees with one figure of the same spelling, whatever that one's value.
- No figure is reported along with one that it agrees with.

Reading figures, with their notations, signs and words such as "million", is only tested, largely on generated texts. So are finding a table's rows and cells, and joining wrapped lines. It's also only tested that 4.1.7 differs from 4.7.1, and that 0.05 differs from 0.5 where neither language writes a point.

### Verdicts
This is proved of the verdicts that the program has in memory:
- A spot is fine only if it has no recheck, and you called each of its findings fine in the same language, with the same wording on both sides.
- Among identical spots, a "fine" only applies to the one in the same position, such as the second of three. If its first sentence is or was repeated in the original, it only applies between the two neighbors that were saved with it.
- Every error in an opened language belongs to some spot, as its verdict or as a recheck.
- Judging a spot loses no verdicts but those that it replaces or removes.
- A verdict is given or removed only once its save has succeeded. Nothing else writes a file.
- Besides the chosen spot, `C` judges just those open spots of its translation that have the same `≠` note and no other finding or recheck. Each gets the verdict that `c` would give it, and the file is updated at most once.

Telling which wordings, spots, neighbors, findings and notes are the same is only tested. So are which verdicts a key replaces, where a recheck stands, the count that `C` shows, and that a verdict does apply when it should. Saving is only tested too, with two readers at once, damaged files, and simulated kills, power cuts and disk faults.

## The exact rules
NOTES.md has the finer points.

### Spots
A spot is one group of one translation, or a whole run of omitted or of added sentences. A passage's first open spot is chosen, or else its first. Tab and the jumps go by translation and then in text order, within a passage too. A jump that finds nothing says how many spots are open in all. The overview shows open findings before `?`, `!` and `✓`, in that order.

`C` clears a repeated false alarm, such as a house style's "2024/2025" for "2024/25". It needs an open spot with a `≠`, and says how many spots it judged. Notes have to read the same from start to end, column numbers included. Each spot gets its own verdict, so `u` takes back just one, and a spot that gets the note later is open. Apart from the chosen spot, `C` leaves out any that also has a weak match or a recheck, or that another reader has just judged.

### The verdict file
Each verdict is saved before it's shown. If that fails, the screen says so and nothing changes. Two readers may share the file. One that's damaged, or isn't a verdict file, is left untouched, and the exit code is 1. Verdicts go by language, whatever the texts are named, so two translations in one language can't be opened with `--verdicts`.

`--list` prints each translation's errors in text order. It needs `--verdicts`, but no terminal.

### The second round
`r` stays at the same sentence of the original. If it can't reread the texts, it says why and keeps the old ones.

A verdict applies while its spot's sentences on both sides are unchanged, apart from spacing and wrapping. "Fine" also needs the spot to have no new or different finding. Among identical spots a verdict belongs to one, and applies only while their number is unchanged. If a spot's first sentence is repeated in the original, or was when you judged it, the original's sentences just before and after that one have to be unchanged too. Otherwise it keeps its verdict wherever it stands.

A recheck is an open finding, with your remark and the old translation. It stands at its first sentence of the original, or else in passage 1, until you press `c`, `e` or `u` on it.

### Numbers
1e-5, 1.5E+3 and 2 × 10⁶ are each one number, with an exponent of up to three digits. One whose exponent runs straight into a letter, like the French "12e-13e siècle", is read as separate figures.

A word such as "million" is part of the figure before it. It counts after any number of blanks, a closing round bracket, Markdown's emphasis, a plus sign or the Chinese 多.

The letters k, m and b only count beside a currency, as in "$5m" and "5 M€". Elsewhere they're units. A minus, a plus or ± may come after the currency, so "EUR -5.2m" is -5,200,000. The letter also counts at the end of a range, if the first number has a currency before it and the dash has no blanks. So "€20–25m" is 20 and 25,000,000.

A minus counts before any currency, and after `^`, a backtick or an invisible direction mark. The typeset − also counts with blanks after it, unless it starts a paragraph or directly follows a figure, as in "10 − 5". Any other dash with a blank after it is no sign. A dash after a figure and a currency makes a range if that currency follows the next number too, as in "5 €-10 €". Otherwise it's a minus, as in "in 2024 €-5 million".

The currencies are all of Unicode's currency signs, wide ones included, kr, zł, руб and these codes:

    AED ARS AUD BGN BRL CAD CHF CLP CNY CZK DKK EGP EUR GBP HKD HUF IDR ILS INR ISK JPY KES KRW KWD
    MXN MYR NGN NOK NZD PEN PHP PKR PLN QAR RMB RON RUB SAR SEK SGD THB TRY TWD UAH USD VND ZAR

### Tables
A line is a row if it starts with `|`, or has tabs and isn't just indented or numbered prose. With only spaces, or inner bars between spaces, its last column that isn't a dash has to be a figure with a unit of at most three letters. A full stop and just two spaces before that figure make it prose.

Tabs or `|` part the cells, and an empty one counts. Without them, two or more spaces part the cells. Each cell is read by itself, and a note names each column that differs.

A number in brackets that fills a cell, such as (1,200), $(1,200), (5%), (1.2 million) or £(1.2)m, is a loss, and is negative. That doesn't hold in a row's first cell, and other brackets give no sign.

### Wrapped lines
Prose that's wrapped at 30 columns or more reads as it does unwrapped, even in a `>` quotation or where a link overruns the width. At any width, a figure keeps a word such as "million" that starts the paragraph's next line, and 1万2000 stays one number. Headings, items and rows start paragraphs.

## Limits

### Mistakes that pass unnoticed
Sentences:
- Text that was left untranslated gets no finding.
- An omitted sentence, even one with a figure, may be blamed on a neighbor or joined to one. One of a word or two with no figure is joined about half the time, which nearly always shows as a weak match. In a text of a few sentences, even a long one can be missed.
- Two sentences that are taken for one can hide an omission, or figures that changed places. That happens after a lone letter or an abbreviation, as in "plan B.", "the U.S.", "art." or "no." before a figure. It also happens before a word such as "iPhone", after `_italics._` or the wide stop `．`, and in Georgian.

Figures:
- Units, currencies and percent signs aren't compared, so $250 agrees with 250 €.
- Outside a table's columns, order doesn't count. So "from 100 to 250" agrees with "von 250 auf 100", and 2026-05-01 with 5.1.2026.
- Section 3.10 agrees with 3.1 if both languages write a decimal point. The German "3.5" agrees with "3 to 5".
- `1.200-`, `△1,200`, `\-5`, `‒5` with a figure dash, `-€**5.2**m` and `€-**5.2**m` are read as positive. So are the losses `(1,200)¹`, `(300) [1]` and `_(40)_`.
- The "m" of "€5 to 10m", "€5 - 10m", "€~5m" and "€+/-5m" is a unit. The English "2 millions" is 2, and the 5 of "from 5 to 7 million" is 5.
- A currency's code that isn't listed is taken for a word, so its minus, "m" and brackets don't count. COP is left out because of "COP-28".

Tables:
- Nothing says when columns weren't compared. They aren't in `Fares|100|250`, or in a table that's drawn with `│`, quoted with `> `, or lined up by spaces after a tab. Nor are they if one side has an escaped `\|` or an extra tab.
- In a table that spaces line up, a figure can move to an empty column unnoticed. If its last column has a word such as "euros" or "completed", figures can change columns or rows.
- If a table's figures have all slipped by a row, only its first and last rows are reported.

### Verdicts that can be lost or misplaced
- `c` at the start of a long run of omitted sentences also removes a recheck further down it, which may be off the screen.
- If the verdict file is replaced by an older copy while it's in use, your next verdict silently drops the newer ones. The same happens if it's deleted and another reader saves first.
- `c`, `C` and `e` silently replace another reader's error on the chosen spot. But if that reader has just changed the remark of a recheck whose sentence has gone, your `c` only shows her error.
- If saving an error fails, the remark that you typed is gone.
- A verdict file whose line ends were turned into CRLF, as Git or mail may do, is refused as damaged.
- `--list` counts a recheck as open, and doesn't list it, even if the mistake is still there. An error that was mended by spacing alone, such as a tab, gets no recheck and is still listed.
- "Fine" on an added sentence follows it wherever it's moved.
- A recheck at a repeated sentence goes by the copies' order while their number is unchanged. When Selby and York become York and Leeds, the recheck "Wrong in York" stands under Leeds.

### False alarms
Figures:
- The notation is never guessed, so a text that's declared wrongly gives false alarms.
- A number in words isn't a figure, so "twelve" against "12" is reported.
- A dash is taken for a minus in "RON-95", "10 % − 5 %", "5 €-10 euros", "3天-5天" and "図-1". "10^-5" is 10 and -5, and differs from 10⁻⁵.
- A word such as "million" goes to the wrong figure in "2024 (2023) million euros", which has 2,023,000,000, and in "(1) Million Homes Fund" and "3.1 千葉工場". It also counts across the spaces of a line that isn't taken for a row, and the "m" of "20 € -5 m" is a million.
- Such a word is missed in "5 MEUR", or if it has a soft hyphen or a combining accent. 3千5百万 and 1万2千亿 are each read as two numbers.
- The ".8" of "$.5-.8m" is read as 8, and "Introduction……….5" has 0.5. The German "2024/25 310" has 25310, and the French "0,123 456" is two numbers.
- In the last column of a table that spaces line up, "(1,2 Mio.)" is a loss but "(1.2 million)" isn't.

Sentences and lines:
- Each dot of "Finances . . . . 12" is a sentence, and so can be a row's last cells after "руб.".
- A wrapped line that looks like an item, a heading or a row starts a paragraph. So does one that starts with a number such as 12 or 2.1 after a sentence's end, a colon or a semicolon. A break inside a word, a run of digits or a range such as "€20–25m" parts it.
- A heading with no `#` and no blank line below it can be taken for wrapped prose, if it's nearly as wide as the lines below, or ends in a figure above a word such as "million". Only blank lines keep paragraphs apart however they're wrapped.
- In a very short text, one badly shortened sentence can make sound matches weak.
- In a long text that shares no figures, names or words with its translation, an omission of more than a few hundred sentences leaves much of the rest with no partner.
- `r` reads a translation that came through a pipe as empty, and shows all of it as omitted.

### Speed and the screen
- Three texts of 20,000 sentences open in about 2 seconds. Clearing 20,000 spots with `C` takes under a second, and each later verdict then takes about a quarter of a second.
- 20,000 identical sentences, or a figure of 50,000 parts, take about 20 seconds to open.
- The overview has a strip for every translation, so 24 of them fill a terminal of 24 rows.
- A note groups digits in threes, even if the notation is India's 12,34,567.
