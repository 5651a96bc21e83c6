# Abreast

A terminal reader for revising translations. It aligns a document with its translations sentence by sentence, scrolls them together, and points out omitted passages, figures that differ and weak matches. It keeps the reviser's verdicts for a second round, and lists the errors for the translator.

    stet build
    tmp/main samples/flood.en.txt samples/flood.de.txt samples/flood.fr.txt

Name the original first. The files are plain UTF-8 text, with or without wrapped lines, and are only read. The samples have mistakes in them: press `n` to visit each.

```
21 │ The pumps at Selby worked as         │▌Les pompes de Selby ont fonctionné
   │ intended and moved 1,750 cubic       │▌comme prévu et évacué 1,750 mètres
   │ metres of water a minute.            │▌cubes d'eau par minute.
   │                                      │▌≠ has 1,75 where the original has
   │                                      │▌1 750
────────────────────────────────────▼───────────────────────────────────────────
fr ·································≠≠········−−−−−··········++ 3 open, 0 errors
```

| Next | Previous | |
|-|-|-|
| `j`, ↓ | `k`, ↑ | passage |
| Space, PgDn | `b`, PgUp | page |
| `n` | `N` | finding of any kind |
| `f` | `F` | `≠` figures that differ |
| `o` | `O` | passage with no partner: `−` omitted or `+` added |
| `w` | `W` | `~` weak match |
| `v` | `V` | spot with a verdict |

`g` and `G` go to the start and the end, `r` rereads the texts, `?` shows the keys, and `q` quits.

## Verdicts
A *spot* is one group of one translation, or a whole run of omitted or of added sentences. It's *open* if it has a finding and no verdict. The bar `▌` shows which spot of the lit passage is chosen: its first open one, or else its first. Tab cycles through them, by translation and then in text order. `n`, `f`, `o` and `w` go from spot to spot, within a passage too, and stop only at open ones. A jump that finds nothing says how many are open in all.

    tmp/main --verdicts flood.verdicts samples/flood.en.txt samples/flood.de.txt samples/flood.fr.txt

| Key | The chosen spot |
|-|-|
| `c` | `✓` is fine |
| `C` | `✓` is fine, and so are that translation's other open spots with the same `≠` note |
| `e` | `!` is an error, with a one-line remark that may be empty. Enter saves, Esc cancels, and `e` edits it later |
| `u` | loses its verdict |

`C` clears a repeated false alarm, such as a house style's "2024/2025" for "2024/25". It needs an open spot with a `≠`, and says how many spots it judged. Notes have to read the same from start to end, column numbers included. Each spot gets an ordinary verdict of its own, so `u` takes back just one, and a spot that gets the note later is open. Apart from the chosen spot, `C` leaves out any that also has a weak match or a recheck, or that another reader has just judged.

The overview shows open findings before `?`, `!` and `✓`, in that order, and a total such as "3 open, 1 error" for each translation.

The first verdict creates the file, and each is saved before it's shown. If that fails, the screen says so and nothing changes. Two readers may share the file. One that's damaged, or isn't a verdict file, is left untouched, and the exit code is 1. Verdicts go by language, whatever the texts are named, so two translations in one language can't be opened with `--verdicts`.

### The second round
`r` rereads the texts, and stays at the same sentence of the original. If it can't, it says why and keeps the old texts. Whether they're reread or reopened, a verdict applies while its spot's sentences on both sides are unchanged, apart from spacing and wrapping. "Fine" also needs the spot to have no new or different finding. Among identical spots a verdict belongs to one, and applies only while their number is unchanged.

If a spot's first sentence is repeated in the original, or was when it was judged, its verdict also needs the original's sentences just before and after that one to be unchanged. A sentence that's the only copy both times keeps its verdict wherever it stands, even under another heading.

An error that no longer applies is a *recheck*: an open finding, marked `?`, with the remark and the old translation. It stands at its first sentence of the original, or else in passage 1, until `c`, `e` or `u` is pressed on it.

### The list
`--list` prints each translation's errors in text order. It needs `--verdicts`, but no terminal.

```
r.de.txt: 0 open, 1 error

Original: The fee rose to 250 euros in 2026.
Translation: Die Gebühr stieg 2025 auf 250 Euro.
Finding: ≠ has 2025 where the original has 2026
Remark: Wrong year
```

## Languages and numbers
A file's language comes from a name such as `report.de.txt`, or from `--languages`. These are built in:

| Languages | Numbers |
|-|-|
| en, ja, zh | 1,234.5 |
| de, es, it, nl, pt | 1.234,5 or 1 234,5 |
| fr, pl, ru, sv | 1 234,5 |

For another language, a region such as de-CH, or a house style, give `--numbers` a sample with a fraction. A sample may show two group marks, to allow either:

    tmp/main --languages en,fr-CA --numbers "en=1 234,567.8" --numbers "fr-CA=1 234,5" samples/flood.en.txt samples/flood.fr.txt

1e-5, 1.5E+3 and 2 × 10⁶ are each one number, with an exponent of up to three digits. An e-form that runs straight into a letter, like the French "12e-13e siècle", is read as separate figures.

A word such as "million" is part of the figure before it. It counts after any number of blanks, a closing round bracket, Markdown's emphasis, a plus sign or the Chinese 多, but never from the next cell.

The letters k, m and b only count beside a currency in the same cell, as in "$5m" and "5 M€". Elsewhere they're units. A minus, a plus or ± between the currency and the number makes no difference, so "EUR -5.2m" is -5,200,000. The letter also counts at the end of a range, if the first number has a currency before it and the dash has no blanks. The first keeps its own value, so "€20–25m" is 20 and 25,000,000.

A minus counts before any currency, and after `^`, a backtick or an invisible direction mark. The typeset − also counts with blanks after it in the same cell, unless it starts a paragraph or directly follows a figure there, as in "10 − 5". Any other dash with a blank after it is no sign. A dash after a figure and a currency makes a range if the next number is followed by that currency too, as in "5 €-10 €". Otherwise it's a minus, as in "in 2024 €-5 million".

The currencies are all of Unicode's currency signs, wide ones included, kr, zł, руб and these codes:

    AED ARS AUD BGN BRL CAD CHF CLP CNY CZK DKK EGP EUR GBP HKD HUF IDR ILS INR ISK JPY KES KRW KWD
    MXN MYR NGN NOK NZD PEN PHP PKR PLN QAR RMB RON RUB SAR SEK SGD THB TRY TWD UAH USD VND ZAR

## Tables
When a row is matched with a row of as many cells, their figures are compared cell by cell, and the note names each column that differs. Tabs or `|` part the cells, or else two or more spaces. An empty cell counts. Each cell is read by itself, so no other changes its figures.

A number in brackets that fills a cell, such as (1,200), $(1,200), (5%), (1.2 million) or £(1.2)m, is negative, unless that cell is the row's first. It may have asterisks around or after it, as in `**(1,200)**`. Other brackets give no sign.

A line is a row if it starts with `|`, or has tabs and isn't just indented or numbered prose. With only spaces or inner bars, its last column that isn't a dash has to be a figure with a unit of at most three letters. A full stop and just two spaces before that figure make it prose.

## Wrapped lines
Prose that's wrapped at 30 columns or more reads as it does unwrapped, even in a `>` quotation or where a link overruns the width. At any width, a figure keeps a word such as "million" that starts the paragraph's next line, and 1万2000 stays one number. Headings, items and rows start paragraphs.

## Limits
- The notation is never guessed, so a file that's declared wrongly gives false alarms.
- A number in words isn't a figure, so "twelve" against "12" is reported. The 5 of "from 5 to 7 million" is 5.
- The English "2 millions" is read as 2, and the German "3.5" agrees with "3 to 5".
- A word such as "million" counts after an item's number too, so "(1) Million Homes Fund" has 1,000,000. It also counts across the spaces of a line that isn't taken for a row.
- The "m" of "€5 to 10m", "€5 - 10m", "€~5m" and "€+/-5m" is a unit, and that of "20 € -5 m" is a million.
- A code that isn't listed is taken for a word, so its minus, "m" and brackets don't count. COP is left out because of "COP-28".
- After a unit or a word, a typeset − is a sign, so "10 % − 5 %" has -5. "10^-5" is two figures, 10 and -5, and differs from 10⁻⁵.
- A range whose currency isn't repeated after its second number, such as "5 €-10 euros", is read as 5 and -10.
- Outside a table's columns, order doesn't count, even in a date. So figures that change places within a sentence or a cell aren't noticed, and 2026-05-01 agrees with 5.1.2026.
- A wrapped line that looks like an item, a heading or a row starts a paragraph. So does one that starts with a number such as 12 or 2.1 after a sentence's end, a colon or a semicolon. A break inside a word, a run of digits or a range such as "€20–25m" parts it.
- A heading with no `#` and no blank line below it can be taken for wrapped prose, if it's nearly as wide as the lines below. So can one that ends in a figure, above a word such as "million". Paragraphs need blank lines between them to stay apart however they're wrapped.
- A recheck at a repeated sentence goes by the copies' order while their number is unchanged, so it can stand under another heading. When Selby and York become York and Leeds, the recheck "Wrong in York" stands under Leeds.
- In a very short text, one badly shortened sentence can make sound matches weak.
- An omitted sentence of a word or two, with no figure, is taken for a join about half the time. That nearly always shows as a weak match.
- In a long text that shares no figures or names with its translation, an omission of more than a few hundred sentences leaves much of the rest with no partner.
- A lone capital with a full stop ends a sentence after a built-in language's word for annex, appendix, table, figure, part or section. Any other lone letter that isn't a unit or a contraction is taken for an initial. So "It was plan B." is joined to the next sentence, and can hide its omission. So can "They said no." if that sentence starts with a figure, and so can a last word that's also an abbreviation, such as "art".
- 20,000 identical sentences, or a figure of 50,000 parts, take about 20 seconds to open. With 24 translations, the overview fills a terminal of 24 rows.

## What's proved
These hold whenever the program gets as far as showing the texts. That it always does, without a crash or an endless search, is only tested. So are drawing the screen and printing the list.

### Passages and findings
A *group* is some sentences and their translation, or one sentence with no partner. A *passage* is what's lit in every pane.

- In each translation's alignment, every sentence of both texts belongs to exactly one group, and groups never cross. Where sentences end, and whether they're the right groups, is only tested.
- Every sentence of every text is in exactly one passage, in order, and no passage splits a group.
- A passage has a finding for each of its groups that's omitted, added, judged weak or has figures that differ, and for no other. A match that's weak and has a wrong figure gets both. Judging which matches are weak is only tested.
- Every finding has a spot to jump to. A run of omitted or of added sentences has one at its start. That this spot covers the rest of the run is only tested.
- A jump lands on the nearest open spot with the kind of finding that it looks for, or for `v` on the nearest with a verdict. If there's none in that direction, it stays put. Which key makes which jump is only tested.

### Keeping verdicts
These are about the verdicts that the program has in memory. That a save writes just those to the file, keeps another reader's, outlasts a kill and reads back the same is only tested.

- A spot is fine only if it has no recheck, and she called each of its findings fine in the same language, with the same wording on both sides. Ignoring spacing, telling which spots and findings are the same, and that a verdict does apply when it should, are only tested.
- Among identical spots, a "fine" only applies to the one in the same position, such as the second of three.
- If a spot's first sentence is repeated in the original, or was when she judged it, a "fine" only applies between the two neighbors that were saved with it. Collecting the original's wordings, and saving the right neighbors, are only tested.
- Every error in an opened language belongs to some spot, as its verdict or as a recheck. That it's the right spot isn't proved.
- Judging a spot loses no verdicts but those that it replaces or removes. Which those are is only tested.
- A verdict that she gives or removes takes effect only once its save has succeeded. Nothing but that save writes a file.
- Besides the chosen spot, `C` judges just those open spots of its translation that have the same `≠` note and no other finding or recheck. Each gets the verdict that `c` would give it, and the file is updated at most once. Telling which notes read the same, and the count on the screen, are only tested.

### Figures
These are about figures once they've been read. Reading them from the text, with their signs and words such as "million", is only tested, and so is finding a table's rows and cells. REVIEWS.md has cases where both go wrong.

- Two numbers are equal exactly when their values are, however many digits they have.
- In a group with sentences on both sides, all of the figures are compared: cell by cell if both sides are rows of as many cells, and otherwise all together. That's only tested if a language isn't built in, or if such rows share their group with a caption or a row of another width.
- A column is reported exactly when its figures differ. If full stops cut a row into several groups, they have to differ both in the group and in the whole row.
- In a group or a cell whose figures are all ordinary numbers, a value is reported just as many times as one side has it more than the other.
- Each part of a date or a section number counts as a value, and what's reported shows how many more times one side has each value. The exception is a figure such as 3.2, which isn't a number in German. It agrees with one figure of the same spelling, whatever that one's value.
- No figure is reported along with one that it agrees with. That 4.1.7 differs from 4.7.1 is only tested, and so is that 0.05 differs from 0.5 where neither language writes a point.

## What's only tested
- Splitting a text into sentences loses none of it, and a number reads the same in each of five notations. From the text to the findings, a decimal comma raises no alarm and a changed last digit does. All three use generated texts.
- Generated sentences, lists and tables are split where they should be, and a figure's notation doesn't change where. Minus signs, words such as "million" in each built-in language, exponents, powers of ten and fraction signs are read with their figure.
- A generated sum of money has the same value with its minus before or after the currency. A range such as "€20–25m" has the same values as with "million" written out.
- Two sentences or rows that have each other's figures both get a finding, on generated reports.
- On generated rows, written with tabs, bars or spaces, the note names just the columns that were changed, and a loss in brackets is negative. A cell reads the same whatever the others hold.
- The samples and the reports in test/prose have the same sentences and figures at every width from 30 to 100 columns. So does generated prose, with links, indented, quoted or in Japanese.
- On generated reports that are read back off the screen, each pane shows all of its text once, the same passage is lit in every pane, and each key visits just the passages that show its kind of note. Scrolling shows every word of a tall passage.
- On generated edits and verdicts, "fine" only covers what was seen, and each unsettled error shows exactly once. A verdict needs its old neighbors only if its sentence is or was repeated.
- No verdict that was shown is lost when two readers save at once, under simulated kills, power cuts and disk faults. A file that's cut short, or has a wrong bit in any byte, is refused.
- Under the same faults, what one `C` judges is saved whole or not at all. On generated texts, it leaves the same verdicts as `c` on each spot. Clearing 20,000 spots takes under a second, and each later verdict then takes about a quarter of a second.
- A passage is no longer than the translations' joins make it, on generated alignments.
- The search finds the cheapest grouping, against trying every one on small inputs.
- The groups are the right ones on the samples, on the two reports in test/prose, and on made-up reports of up to 20,000 sentences. Three texts of that size open in about 2 seconds.
- An omitted sentence stands alone, but not always. Each one-to-one sentence of those six translations is taken out in turn, and the test asks for exactly the right groups. src/aligner.tests lists the cases that fail, and allows no others:

| Taken out | Tried | Exactly right |
|-|-|-|
| One sentence of the translation | 207 | 194 |
| Two in a row | 188 | 179 |
| One sentence of the original, so that its translation is added | 207 | 188 |

The reader doesn't understand the languages, and its weights were tuned on those same texts, so expect it to do worse on yours. An omitted sentence, even one with a figure, may be blamed on a neighbor or joined to one. In the tests, each raised some finding within two groups, and one with a figure always had a finding of its own. A short one with no figure may still be missed.
