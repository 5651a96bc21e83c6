# Notes

## Open questions
None.

## Rules that must always hold
1. Every sentence belongs to exactly one aligned group.
2. Groups never cross: what comes earlier in the original comes earlier in the translation.
3. An omitted sentence may stand alone, and isn't forced onto a neighbor.
4. Numbers are compared by exact value, sign and exponent included. A decimal comma never causes a false alarm, and a change in the last digit is never rounded away.
5. No text is lost between the file and the screen.
6. The same passage is lit in every pane.
7. Jumping never skips an open spot.
8. In two matched rows with as many cells, a figure in the wrong column is always reported, and a row whose cells all agree never has a `≠`.
9. "Fine" never hides a finding that she hasn't judged: not in changed words, another occurrence or another language. With `C` she judges one `≠` note wherever it's open in that translation, and no other finding of the other spots.
10. A verdict is saved before it's shown. One that was shown is never lost unless she replaces or removes it, even if the program is killed or two readers share the file.
11. The texts are never written, and nor is a file that's damaged or isn't a verdict file.
12. What one `C` judges is saved whole or not at all, even if the program is killed.
13. A verdict from `C` lasts and lapses just as one from `c` does.
14. A repeated sentence's verdict never moves to a copy with other neighbors.
15. In a row, a cell's figures have the same values whatever the other cells hold.
16. Wrapping prose at 30 columns or more changes no finding or verdict, unless a line then looks like an item, heading or row.
17. A sum of money has the same value whether its minus stands before or after the currency, as in "-EUR 5.2m" and "EUR -5.2m".
18. A range such as "€20–25m" has the same values as it has with "million" written out.

## Other rules
- A language's notation is declared, and never guessed from the text.
- Each translation has its own groups with the original, so that one translator's join can't hide another's omission.
- A group has one sentence against up to four, two against two, or one alone. A passage that was moved shows as omitted in one place and added in another.
- Two against two are taken as two matches if both texts start a paragraph between them, or if each pair is of like length. So figures that changed places are reported, and so are those of two such sentences that the translator put in the other order.
- A passage, which is what's lit, is the least stretch that splits no group of any translation.
- A paragraph whose first sentences are omitted, or are added, still counts as starting in the same place in both texts.
- A sentence whose figure is simply missing on the other side is likelier to be shown as omitted than one whose figure is wrong.
- A very short sentence with no figure is taken for a join about as readily as for an omission, since leaning further would call real joins omissions.
- A match is weak if its lengths are far apart, if it would be about as good without its first or last sentence, or if its figures, names and paragraph breaks speak against it.
- The search strays only so far from sentences that share a rare figure, name or word. In a long text that shares none at all, an omission of more than a few hundred sentences leaves much of the rest with no partner.
- A heading, a list's item and a table's row each start a paragraph. Other wrapped lines are joined.
- A line counts as wrapped if the next starts in lower case, or if that one's first word would take it to three quarters of the width of the prose around it, and to 30 columns. Where that prose is 40 wide or more, it has to reach 40. Links and words of over 30 characters don't count toward the width, and an indent counts toward the columns for at most 8.
- The `>` that a wrapped quotation repeats is shown in the pane (rule 5), but is no part of a sentence for findings, verdicts or the list (rule 16). Headings, items and empty lines part a quotation's paragraphs too.
- A line break before a Chinese or Japanese character stands for no blank, and nor does one after it, unless a letter follows.
- Prose isn't a row just for a tab that indents it, or that follows its bullet or its paragraph's number. A tab at either end of a row stands for an empty cell. The bars around a row part no cells, and nor does a tab that pads a bar in such a row.
- A row is split into sentences like any paragraph, so one that's omitted from a cell stands alone. Each of its groups names the columns that differ there, unless the whole cells agree.
- A full stop ends no sentence after a listed abbreviation, after the English "no" before a digit, or in German after a number below 100. Two such sentences count as one.
- The words for annex, table and so on of every built-in language count in any text, and so do abbreviations such as "Fig. B.". The exceptions are the French "part" and the Spanish and Italian "del", which mean something else.
- Outside a table's columns, the figures of a group are compared in any order, even in a date. Repeats count. Units, currencies and percent signs aren't compared.
- A number in words isn't a figure, and the 5 of "from 5 to 7 million" is 5.
- The figures of a sentence with no partner aren't reported separately.
- Where a space groups thousands, "12 300" is always one number. A no-break or thin space groups them in every notation.
- A dash right before a number or its currency is a minus sign, unless it's joined to a word, a number or a plus sign before it. A typeset − counts after a word too, and so does a dash after a direction mark. Neither a backtick nor a direction mark parts a dash from a number before it.
- A typeset − between blanks is no sign in "10 million − 5" or "10 € − 5 €". At the start of a line it's a bullet if it follows a stop or another such item, as a long dash is.
- In a range such as "5 €-10 €", either figure may have a word such as "million", and US$ is the same currency as $. With a blank only before it, as in "5 € -10 €", the dash is a minus.
- A loss has round brackets, and its currency or percent sign may be inside or outside them. One that has a minus sign too is still negative. Digits that another notation would read as a number take the sign as well, but a date doesn't. Asterisks around or after the number or its brackets are ignored, but not one that only comes before.
- Digits that aren't a number in their notation, such as 3.2 or 31.12.2026 in German, agree with the same spelling, with other such digits that have the same parts in the same order (1.5.2026 and 01.05.2026), or with their parts as separate numbers. Each uses up one copy, or one number for each part. Two that could be fractions also need the same value, so 1.05 differs from 1.5, even as dates with no year.
- A word such as "million" after a figure is part of its value if both languages are built in, so "1.2 billion" agrees with "1.200 millones" and not with "1,2 Billionen". After digits that aren't a number, it goes with the last part. 1万2000 is one number.
- The letters k, m and b don't count in an aside such as "20 € (5 m)", with or without a sign. Blanks after a sign go with it, so the letter counts in "EUR ± 5m".
- Any dash can join a range such as "€20–25m", even a long one. Either number may have a sign, emphasis or round brackets. The currency doesn't reach a third number, as in "€5–7–10m".
- In 2 × 10⁶, an x, an asterisk or a raised dot may stand for the ×. A Chinese or Japanese character right after 1e-5 isn't a letter that it runs into.
- A power of ten such as 10⁶ is a number, and so are the signs for halves, quarters and eighths. Other raised digits and fraction signs, as in m², a footnote's mark or ⅓, aren't compared.
- A note gives both sides' values in the translation's notation. A number with four digits before any decimal mark gets no group mark if it was written without one.
- Jumps don't wrap around. They stop at a run of omitted or of added sentences in its first passage, and it can be judged in any of them. Totals count spots.
- A judged spot keeps its notes, which are dimmed if it's fine. A run shows its verdict in each of its passages.
- Languages are the same if their tags are, in either case, so de and de-CH have their own verdicts.
- Spacing is any change of blanks that doesn't join or split words or digits. So "5 %" is "5%", but "a part" isn't "apart". Blanks beside Chinese or Japanese characters never count.
- While the original has as many copies of a verdict's first sentence, the verdict doesn't move to another of them, even one with the same neighbors. The start or the end of the text counts as a neighbor.
- A "fine" that no longer applies is kept, and applies again if the text changes back. It survives a finding's going away.
- A recheck is a finding of the spot that has its sentence, so a "fine" there doesn't apply. `c` and `e` replace all of the spot's rechecks, and `e` offers their remarks. `u` removes them, and leaves any verdict for a second `u`.
- A recheck that has no sentence of the original is a spot by itself in passage 1, so that settling it doesn't judge the title. After `e` it stays there as an error, and is listed with its old sentences until she removes it.
- If a sentence of the original is repeated, a recheck or `r` goes by the copies' order while their number is unchanged. If that has changed, it goes to the one that has the same neighbors, or else the nearest in order. If the sentence is gone, `r` keeps the passage's number.
- A reader shows another's verdicts after it next saves or rereads. If the file has vanished, the next verdict writes back all that the reader knows.
- If two readers judge the same spot, the later `c` or `e` replaces the other's verdict, but `u` only removes what its own screen showed.
- `C` leaves another spot open, and doesn't count it, if it has a weak match or a recheck beside the same `≠` note, even if the chosen spot is weak too. The chosen spot itself is judged whole, as by `c`.
- `C` replaces another reader's verdict only on the chosen spot. Which other spots are open goes by the file as it is when `C` saves, and so does the count.
- Without `--verdicts`, `C` asks for that option even where there's no open `≠`.
- The verdict file has a checksum, so one that was edited by hand counts as damaged. An empty file isn't a verdict file.
- In the list, a spot's sentences share a line, and a control character is printed as a space if it's a kind of line break, and otherwise as �.
- Where open findings share a column of the overview, it shows the first of: omitted, added, figures, weak.
- The overview has a strip for every translation, however many there are. Opening may be slow for thousands of identical sentences, or a figure with thousands of parts.
- A translation may be empty, but the original may not. The exit code is 2 for a wrong command line, 1 for a file or a terminal that can't be used, and 130 after Ctrl-C.
