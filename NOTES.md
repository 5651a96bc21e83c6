# Notes

## Open questions
None.

## Rules that must always hold

### Alignment and the screen
1. Every sentence belongs to exactly one aligned group, and groups never cross.
2. An omitted sentence may stand alone, and isn't forced onto a neighbor.
3. No text is lost between the file and the screen.
4. The same passage is lit in every pane.
5. Jumping never skips an open spot.
6. Wrapping prose at 30 columns or more changes no finding or verdict, unless a line then looks like an item, heading or row.

### Figures
7. Numbers are compared by exact value, sign and exponent included. A decimal comma never causes a false alarm, and a change in the last digit is never rounded away.
8. A sum of money has the same value whether its minus stands before or after the currency, as in "-EUR 5.2m" and "EUR -5.2m". A range such as "€20–25m" has the same values as it has with "million" written out.
9. A cell's figures have the same values whatever the other cells hold. In two matched rows with as many cells, a figure in the wrong column is always reported, and a row whose cells all agree never has a `≠`.

### Verdicts
10. "Fine" never hides a finding that she hasn't judged: not in changed words, another occurrence or another language. No verdict on a repeated sentence moves to a copy with other neighbors.
11. With `C` she judges one `≠` note wherever it's open in that translation, and no other finding of the other spots. Its verdicts last and lapse just as those from `c` do.
12. What one key judges is saved whole or not at all, and before it's shown. A verdict that was shown is never lost unless she replaces or removes it. Both hold even if the program is killed or two readers share the file.
13. The texts are never written, and nor is a file that's damaged or isn't a verdict file.

## Other rules
These add to the rules and the limits in README.md.

### Paragraphs and sentences
- A line counts as wrapped if the next starts in lower case, or if that one's first word would take it to three quarters of the width of the prose around it, and to 30 columns. Where that prose is 40 wide or more, it has to reach 40. Links and words of over 30 characters don't count toward the width, and an indent counts toward the columns for at most 8.
- The `>` that a wrapped quotation repeats is shown in the pane, but is no part of a sentence for findings, verdicts or the list. Headings, items and empty lines part a quotation's paragraphs too.
- A line break before a Chinese or Japanese character stands for no blank, and nor does one after it, unless a letter follows. In Korean it stands for a blank.
- A full stop ends no sentence after a listed abbreviation, or in German after a number below 100.
- A lone letter with a full stop is an initial, unless it's a unit, a contraction, or a capital after a word for annex, appendix, table, figure, part or section. Every built-in language's words for those count in any text, and so do abbreviations such as "Fig. B.". The exceptions are the French "part" and the Spanish and Italian "del", which mean something else.

### Groups and passages
- Each translation has its own groups with the original, so that one translator's join can't hide another's omission. A passage is the least stretch that splits none of them.
- A group has one sentence against up to four, two against two, or one alone. A passage that was moved shows as omitted in one place and added in another.
- Two against two are taken as two matches if both texts start a paragraph between them, or if each pair is of like length. So figures that changed places are reported, and so are those of two such sentences that the translator put in the other order.
- A paragraph whose first sentences are omitted, or are added, still counts as starting in the same place in both texts.
- A sentence whose figure is simply missing on the other side is likelier to be shown as omitted than one whose figure is wrong.
- A match is weak if its lengths are far apart, if it would be about as good without its first or last sentence, or if its figures, names and paragraph breaks speak against it.

### Numbers
- Digits of any script count.
- Where a space groups thousands, "12 300" is always one number. A no-break or thin space groups them in every notation.
- In 2 × 10⁶, an x, an asterisk or a raised dot may stand for the ×. A Chinese, Japanese or Korean character right after 1e-5 isn't a letter that it runs into.
- A power of ten such as 10⁶ is a number, and so are the signs for halves, quarters and eighths. Other raised digits and fraction signs, as in m², a footnote's mark or ⅓, aren't compared.

### Signs and scales
- A dash right before a number or its currency is a minus sign, unless it's joined to a word, a number or a plus sign before it. A typeset − counts after a word too. Neither a backtick nor a direction mark parts a dash from a number before it.
- A typeset − between blanks is no sign in "10 million − 5" or "10 € − 5 €". At the start of a line it's a bullet if it follows a stop or another such item, as a long dash is.
- In a range such as "5 €-10 €", either figure may have a word such as "million", and US$ is the same currency as $. With a blank only before it, as in "5 € -10 €", the dash is a minus.
- A word such as "million" only counts if both languages are built in. "1.2 billion" agrees with "1.200 millones" and not with "1,2 Billionen". After digits that aren't a number, it goes with the last part.
- The letters k, m and b don't count in an aside such as "20 € (5 m)", with or without a sign. Blanks after a sign go with it, so the letter counts in "EUR ± 5m".
- Any dash can join a range such as "€20–25m", even a long one. Either number may have a sign, emphasis or round brackets. The currency doesn't reach a third number, as in "€5–7–10m".

### Tables
- Prose isn't a row just for a tab that follows its bullet. A tab at either end of a row stands for an empty cell. The bars around a row part no cells, and nor does a tab that pads a bar in such a row.
- A row is split into sentences like any paragraph, so one that's omitted from a cell stands alone.
- A loss has round brackets, and its currency or percent sign may be inside or outside them. One that has a minus sign too is still negative. Digits that another notation would read as a number take the sign as well, but a date doesn't. Asterisks around or after the number or its brackets are ignored, as in `**(1,200)**`, but not one that only comes before.

### Comparing figures
- The figures of a sentence with no partner aren't reported separately.
- Digits that aren't a number in their notation, such as 3.2 or 31.12.2026 in German, agree with the same spelling, with other such digits that have the same parts in the same order (1.5.2026 and 01.05.2026), or with their parts as separate numbers. Each uses up one copy, or one number for each part. Two that could be fractions also need the same value, so 1.05 differs from 1.5, even as dates with no year.
- A note gives both sides' values in the translation's notation. A number with four digits before any decimal mark gets no group mark if it was written without one.

### The screen and the list
- Jumps don't wrap around. A run of omitted or of added sentences can be judged in any of its passages, and shows its verdict in each. Totals count spots.
- A judged spot keeps its notes, which are dimmed if it's fine.
- Where open findings share a column of the overview, it shows the first of: omitted, added, figures, weak.
- `C` judges the chosen spot whole, as `c` does. Without `--verdicts`, it asks for that option even where there's no open `≠`.
- In the list, a spot's sentences share a line, and a control character is printed as a space if it's a kind of line break, and otherwise as �.

### When the texts change
- Spacing is any change of blanks that doesn't join or split words or digits. So "5 %" is "5%", but "a part" isn't "apart". Blanks beside Chinese, Japanese or Korean characters never count.
- While the original has as many copies of a verdict's first sentence, the verdict doesn't move to another of them, even one with the same neighbors. The start or the end of the text counts as a neighbor.
- A "fine" that no longer applies is kept, and applies again if the text changes back. It survives a finding's going away.
- `c` and `e` replace all of a spot's rechecks, and `e` offers their remarks. `u` removes them, and leaves any verdict for a second `u`.
- A recheck that has no sentence of the original is a *stray*: a spot by itself in passage 1, so that settling it doesn't judge the title. After `e` it stays there as an error, and is listed with its old sentences until she removes it.
- At a repeated sentence, `r` goes by the copies' order while their number is unchanged, as a recheck does. If that has changed, both go to the one that has the same neighbors, or else the nearest in order. If the sentence is gone, `r` keeps the passage's number.

### Files and exit codes
- Languages are the same if their tags are, in either case, so de and de-CH have their own verdicts.
- A reader shows another's verdicts after it next saves or rereads. If the file has vanished, the next verdict writes back all that the reader knows.
- If two readers judge the same spot, the later verdict replaces the earlier, but `u` only removes what its own screen showed.
- Which other spots are open for `C` goes by the file as it is when `C` saves, and so does the count.
- The verdict file has a checksum, so one that was edited by hand counts as damaged. An empty file isn't a verdict file.
- A translation may be empty, but the original may not. The exit code is 2 for a wrong command line, 1 for a file or a terminal that can't be used, and 130 after Ctrl-C.
