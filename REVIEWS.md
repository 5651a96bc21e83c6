# Reviews

## 2027-01-08, at 3af49ac

I drove the built program on a terminal. I tried `C` beside errors, rechecks, weak matches and a second reader; pasted and rapid keys; a verdict file that was linked, cut short, deleted or replaced while in use; second rounds with repeated sentences; six translations rewrapped at 20 widths; some 60 odd figures and rows; and texts of 20,000 sentences. Neither 20,000 random pairs of texts nor 200 sessions of random keys and rereads caused a panic. I found no bug in `C` itself, and five elsewhere.

Below, texts are English and German unless it says otherwise, ¶ is a blank line, ↵ a line break and ⇥ a tab.

### Bugs, worst first

**1. A verdict moves to another copy of its sentence, and "fine" hides a mistake there.**
- Input: the original is `Selby ¶ The fee is 250 euros a year.`, and the German is `Selby ¶ Die Gebühr beträgt 205 Euro im Jahr.` Press `n` and `C`. Correct that 205 to 250. Add `¶ York ¶ The fee is 250 euros a year.` and `¶ York ¶ Die Gebühr beträgt 205 Euro im Jahr.` to the ends, and press `r`.
- Right: York's spot is open. Rule 9 rules out "another occurrence", and NOTES.md says that a verdict doesn't move to another copy, "even if that copy now has the translation that she judged".
- Seen: York's 205 is "✓ fine", the total is "0 open, 0 errors", and `n` finds nothing. A verdict from `c` or `e` moves too.
- It can also turn an error into "fine". Start with Selby and York both at 205, call Selby's fine, and York's an error. Drop Selby's section from both texts, and add a like one for Leeds at the end. After `r`, York's unchanged spot is "✓ fine", and her remark about York stands under Leeds, with no recheck. README.md's "while their number is unchanged" allows that, but those two rules don't.

**2. A minus after a currency is lost if the cell before ends in a digit.**
- Input: `Net⇥$120⇥$-45` against `Netto⇥120 $⇥45 $`.
- Right: "≠ column 3 has 45 where the original has -45" (rule 4), which the same rows get when they're written with bars.
- Seen: no finding, so a loss passes as a profit. The faithful `Netto⇥120 $⇥-45 $` gets "column 3 has -45 where the original has 45". The sign is lost too with spaces for the tabs, with `CHF 120⇥CHF-45`, and in prose with `in 2024 €-5 million`.

**3. A row whose inner bars have no spaces isn't compared by column.**
- Input: `Item|2024|2025↵-|-|-↵Fares|100|250` against `Posten|2024|2025↵-|-|-↵Tarife|250|100`.
- Right: columns 2 and 3 differ (rule 8), as they do for `Fares | 100 | 250`. README.md says that a line with inner bars is a row if its last column is a figure.
- Seen: "0 open, 0 errors".

**4. Ordinary wrapping cuts a sentence or a figure, which raises false alarms and undoes verdicts.**
- Input: `In 2024/25 the council spent 1.2 million euros on its flood defences. See URL` against `Der Rat gab 2024/2025 für den Schutz vor Hochwasser insgesamt rund 1,2 Millionen Euro aus. Siehe URL`, where URL is a link of 120 characters. Press `C`. Wrap the German at 72 columns, so that lines end after `1,2` and `Siehe`, and press `r`.
- Right: still "0 open", as it is with a short link. Wrapped lines are joined (NOTES.md), and a verdict outlasts wrapping (README.md).
- Seen: "2 open". The ✓ is gone, the note is "has 2025; 1,2 where the original has 25; 1.200.000", and "Millionen Euro aus." is "not in the original".
- With no link, there's the same false `≠` against "1.2 million" for `Der neue Damm kostete rund 1,2↵Millionen Euro.`, and for a Markdown quotation that's wrapped as `1,2↵> Millionen`. A long Japanese line that's wrapped as `1万↵2000円` gets "has 10,000; 2000 where the original has 12,000". Each of the project's six translations lost verdicts when wrapped at 36 columns, and none did at the widths tried from 40 to 100.

**5. Some Japanese and Chinese sums are read as two wrong numbers.**
- Input: `Sales were 35 million yen.` against the Japanese `売上高は3千5百万円でした。`
- Right: no finding, since 3千5百万 is 35,000,000 (rule 4).
- Seen: "≠ has 3,000; 5,000,000 where the original has 35,000,000". `1億2千5百万` (125 million) and the Chinese `1万2千亿` (1.2 trillion) get false alarms too.

### For the owner to decide
I saw each of these. The rules allow them or leave them open, but they could hurt a reviser.

Verdicts:
- `C` leaves a spot open if it also has a weak match, though the ticket says every open spot with the note. This is NOTES.md's open question. In the ticket's report, one much longer German sentence in passage 2 made passages 2 and 3 weak, so `C` judged one spot and not three.
- `c` can delete an error that isn't on the screen. If its sentence is now far down a run of 30 omitted ones, `n` stops at the run's start, where nothing shows the recheck. `c` there removes the error and its remark for good.
- If the verdict file is replaced by an older copy while it's in use, the next verdict drops the newer ones from the screen without a word. The same happens if it's deleted and a second reader saves first. Rule 10 reads as if that couldn't happen.
- `C` on the chosen spot replaces another reader's error, which she hasn't seen, without a word.
- `--list` leaves out rechecks. After a translator changes another word and leaves the mistake, it says "0 errors", and only counts the spot as open.
- If saving an error fails, the remark that she typed is gone.
- `r` on a translation that came through a pipe reads it as empty, shows it all as omitted, and says "The texts were read again".

Mistakes that get no finding:
- A lost or added sign, where the negative is written `− 5,2` with a blank (even a narrow one in French), `1.200-`, `△1,200`, `\-5` or `‒5` with a figure dash.
- A loss with a footnote's mark or underscores, such as `(1,200)¹`, `(300) [1]` or `_(40)_`, that loses its brackets.
- A figure that has moved to an empty column of a table that spaces line up, though README.md says that an empty cell counts. Nor are swapped columns found in such a table if the unit is "euros".
- "from 100 to 250" against "von 250 auf 100", 2026-05-01 against 5.1.2026, and $250 against 250 €.
- "section 3.10" against "3.1節", where both languages write a decimal point.
- An omitted short sentence after "in the U.S." or "plan B."
