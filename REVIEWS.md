# Reviews

Bugs 1, 2, 4, 6 and 7 have since been fixed, and the question on `C` is settled.

## 2027-01-08, at 3af49ac

I drove the built program on a terminal. I tried `C` beside errors, rechecks, weak matches and a second reader; pasted and rapid keys; a verdict file that was linked, cut short, deleted or replaced while in use; second rounds with repeated sentences; six translations rewrapped at 20 widths; some 60 odd figures and rows; and texts of 20,000 sentences. Neither 20,000 random pairs of texts nor 200 sessions of random keys and rereads caused a panic. I found no bug in `C` itself, and five elsewhere.

Below, texts are English and German unless it says otherwise, ¶ is a blank line, ↵ a line break and ⇥ a tab.

### Bugs, worst first

**1. A verdict moves to another copy of its sentence, and "fine" hides a mistake there.**
- Input: the original is `Selby ¶ The fee is 250 euros a year.`, and the German is `Selby ¶ Die Gebühr beträgt 205 Euro im Jahr.` Press `n` and `C`. Correct that 205 to 250. Add `¶ York ¶ The fee is 250 euros a year.` and `¶ York ¶ Die Gebühr beträgt 205 Euro im Jahr.` to the ends, and press `r`.
- Right: York's spot is open. Rule 9 rules out "another occurrence", and NOTES.md says that a verdict doesn't move to another copy, "even if that copy now has the translation that she judged".
- Seen: York's 205 is "✓ fine", the total is "0 open, 0 errors", and `n` finds nothing. A verdict from `c` or `e` moves too.
- It can also turn an error into "fine". Start with Selby and York both at 205, call Selby's fine, and York's an error. Drop Selby's section from both texts, and add a like one for Leeds at the end. After `r`, York's unchanged spot is "✓ fine", and her remark about York stands under Leeds, with no recheck. README.md's "while their number is unchanged" allows that, but those two rules don't.

**2. A minus after a currency is lost if the cell before ends in a digit.**
- Input: `Net⇥$120⇥$-45` against `Netto⇥120 $⇥45 $`.
- Right: "≠ column 3 has 45 where the original has -45" (rule 4), which the same rows get when they're written with bars.
- Seen: no finding, so a loss passes as a profit. The faithful `Netto⇥120 $⇥-45 $` gets "column 3 has -45 where the original has 45". The sign is lost too with spaces for the tabs, with `CHF 120⇥CHF-45`, and in prose with `in 2024 €-5 million`.

**3. A row whose inner bars have no spaces isn't compared by column.**
- Input: `Item|2024|2025↵-|-|-↵Fares|100|250` against `Posten|2024|2025↵-|-|-↵Tarife|250|100`.
- Right: columns 2 and 3 differ (rule 8), as they do for `Fares | 100 | 250`. README.md says that a line with inner bars is a row if its last column is a figure.
- Seen: "0 open, 0 errors".

**4. Ordinary wrapping cuts a sentence or a figure, which raises false alarms and undoes verdicts.**
- Input: `In 2024/25 the council spent 1.2 million euros on its flood defences. See URL` against `Der Rat gab 2024/2025 für den Schutz vor Hochwasser insgesamt rund 1,2 Millionen Euro aus. Siehe URL`, where URL is a link of 120 characters. Press `C`. Wrap the German at 72 columns, so that lines end after `1,2` and `Siehe`, and press `r`.
- Right: still "0 open", as it is with a short link. Wrapped lines are joined (NOTES.md), and a verdict outlasts wrapping (README.md).
- Seen: "2 open". The ✓ is gone, the note is "has 2025; 1,2 where the original has 25; 1.200.000", and "Millionen Euro aus." is "not in the original".
- With no link, there's the same false `≠` against "1.2 million" for `Der neue Damm kostete rund 1,2↵Millionen Euro.`, and for a Markdown quotation that's wrapped as `1,2↵> Millionen`. A long Japanese line that's wrapped as `1万↵2000円` gets "has 10,000; 2000 where the original has 12,000". Each of the project's six translations lost verdicts when wrapped at 36 columns, and none did at the widths tried from 40 to 100.

**5. Some Japanese and Chinese sums are read as two wrong numbers.**
- Input: `Sales were 35 million yen.` against the Japanese `売上高は3千5百万円でした。`
- Right: no finding, since 3千5百万 is 35,000,000 (rule 4).
- Seen: "≠ has 3,000; 5,000,000 where the original has 35,000,000". `1億2千5百万` (125 million) and the Chinese `1万2千亿` (1.2 trillion) get false alarms too.

### For the owner to decide
I saw each of these. The rules allow them or leave them open, but they could hurt a reviser.

Verdicts:
- `C` leaves a spot open if it also has a weak match, though the ticket says every open spot with the note. This is NOTES.md's open question. In the ticket's report, one much longer German sentence in passage 2 made passages 2 and 3 weak, so `C` judged one spot and not three.
- `c` can delete an error that isn't on the screen. If its sentence is now far down a run of 30 omitted ones, `n` stops at the run's start, where nothing shows the recheck. `c` there removes the error and its remark for good.
- If the verdict file is replaced by an older copy while it's in use, the next verdict drops the newer ones from the screen without a word. The same happens if it's deleted and a second reader saves first. Rule 10 reads as if that couldn't happen.
- `C` on the chosen spot replaces another reader's error, which she hasn't seen, without a word.
- `--list` leaves out rechecks. After a translator changes another word and leaves the mistake, it says "0 errors", and only counts the spot as open.
- If saving an error fails, the remark that she typed is gone.
- `r` on a translation that came through a pipe reads it as empty, shows it all as omitted, and says "The texts were read again".

Mistakes that get no finding:
- A lost or added sign, where the negative is written `− 5,2` with a blank (even a narrow one in French), `1.200-`, `△1,200`, `\-5` or `‒5` with a figure dash.
- A loss with a footnote's mark or underscores, such as `(1,200)¹`, `(300) [1]` or `_(40)_`, that loses its brackets.
- A figure that has moved to an empty column of a table that spaces line up, though README.md says that an empty cell counts. Nor are swapped columns found in such a table if the unit is "euros".
- "from 100 to 250" against "von 250 auf 100", 2026-05-01 against 5.1.2026, and $250 against 250 €.
- "section 3.10" against "3.1節", where both languages write a decimal point.
- An omitted short sentence after "in the U.S." or "plan B."

## 2027-01-08, at 515b354

I drove the built program on a terminal, looking where the review above didn't. I tried the four translations in test/prose with each paragraph dropped or doubled, cut off at either end, and without blank lines; 900 tables with a row omitted or their figures moved between rows; some 90 more figures, rows and sentence ends, in Markdown and in other scripts; keys in the help and in a remark; 150 random resizes; control characters; odd paths for the verdict file; and texts of 800 KB, on one line too. Nothing panicked, and the slowest case took 15 seconds (10,000 rows in another order). Taking a sentence out of a whole translation raised a finding in all 143 tries. I found seven more bugs, none of which loses data.

The texts are written as above.

### Bugs, worst first

**6. "Million" is ignored if a bracket, a mark or a second space comes before it.**
- Input: `Net income was $(1.2) million.` against `Das Ergebnis war (1,2) Mrd. $.`
- Right: a `≠`, since the German is a thousand times as much (rule 4). NOTES.md makes such a word after a figure part of its value.
- Seen: "0 open, 0 errors". The same goes for `| Net | £(1.2)m |` against `| Netto | (1,2) Mrd. £ |`, `**5** million` against `**5** Milliarden`, `5+ million` against `5+ Milliarden`, and "More than 30" against the Chinese `30多万` (over 300,000).
- Faithful translations get false alarms, such as "has 30 where the original has 300,000" for `30多万`.
- Spacing alone can undo a verdict, which README.md rules out. Press `C` on `In 2024/25 the dam cost 5 million euros.` against `Der Damm kostete 2024/2025 rund 5 Millionen Euro.` Add a second space before "Millionen", and press `r`. The ✓ is gone, and the note is "has 2025; 5 where the original has 25; 5.000.000".

**7. A minus is lost after `^`, a backtick or a direction mark, and before many currencies.**
- Input: `The limit is 2 x 10^-5 grams.` against `Die Grenze ist 2 x 10^5 Gramm.`
- Right: a `≠`, as there is with raised digits. Rule 4 includes sign and exponent, and this dash isn't joined to a word, a number or a plus sign (NOTES.md).
- Seen: "0 open, 0 errors". The same goes for Markdown's `` `-5` `` against `` `5` ``, `¥500` against the Japanese `-￥500` with a wide sign, `-HKD 500` against `500 HKD` (CZK and kr too), and 500 against a Hebrew -500 with U+200E before it. Faithful translations get false alarms, such as "has 500 where the original has -500" for `-¥500` against `-￥500`.
- HKD and CZK also lose their "m" and their brackets. `HKD 5m` against `5 HKD` gets no finding, and nor does `| Net | (HKD 1,200) |` against `| Netto | 1.200 HKD |`. With USD, both do.

**8. Some sentences aren't parted, which hides wrong figures, and some scraps are taken for sentences.**
- Input: `The fee is 250 euros. The board met 12 times.` against the Japanese `料金は12ユーロである．理事会は250回開かれた．`, with the wide full stop of technical writing.
- Right: a `≠` for each sentence, as there is with `。`.
- Seen: "0 open, 0 errors". A faithful paragraph of six such sentences gets a false `≠` and two "omitted".
- Swapped figures are also missed when the second sentence starts with "iPhone", when the first is in Markdown's italics (`_The fee is 250 euros._`), and in Georgian.
- Input: the contents `Introduction . . . . . . . . . . 3↵Finances . . . . . . . . . . . . 12` against `Einleitung . . . . . . . . . . . 3↵Finanzielle Lage . . . . . . . . 12`.
- Right: no finding, since nothing was left out.
- Seen: each dot is a sentence, and there's a weak match and three times "− omitted: “.”". Likewise a faithful Russian row of five sums such as `| 180 руб. |` has its last cell and its closing bar marked "not in the original".

**9. A dash in a range or a label is read as a minus.**
- Input: `It takes 3-5 days.` against the Chinese `需要3天-5天。`
- Right: no finding, since the dash is joined to a word (NOTES.md).
- Seen: "≠ has -5 where the original has 5". `5吨-10吨`, the Japanese `図-1` for "Figure 1", and the German `5 Mio. €–10 Mio. €` get such false alarms too.

**10. Other faithful figures are given a wrong value.**
- Input: the heading `3.1 Chiba plant` against the Japanese `3.1 千葉工場`.
- Right: no finding, since 千葉 is a name.
- Seen: "≠ has 3,100 where the original has 3.1". `2 百貨店` (department stores) is read as 200, and `2025万博` (Expo 2025) as 20,250,000.
- `Introduction……….5` against `Einleitung……….5` gets "has 5 where the original has 0,5". And 0.123456 against the French `0,123 456`, with a narrow no-break space, gets "has 0,123; 456".

**11. The later of two readers' keys doesn't win on a recheck that has no sentence.**
- Input: call a spot an error, drop its sentence from both texts, and open them in two readers. On the recheck in passage 1, the first presses `e` and saves a longer remark. Then the second presses `c` there.
- Right: the error goes, since "the later `c` or `e` replaces the other's verdict" (NOTES.md).
- Seen: her `c` turns the `?` into the other's `!`, with "0 open, 1 error" and no message.

**12. A note ignores declared Indian grouping.**
- Input: 1,234,567 against the Hindi 12,34,568, with `--numbers hi=1,23,456.7`.
- Right: "has 12,34,568 where the original has 12,34,567", since a note uses the translation's notation (NOTES.md).
- Seen: "has 1,234,568 where the original has 1,234,567".

### For the owner to decide
I saw each of these too. The rules allow them or leave them open, but they could hurt a reviser.

Verdicts:
- "Fine" on an added sentence follows it anywhere. I called "Diese Regel gilt in Deutschland und Österreich nicht." fine after a rule about dogs. It was still fine once it had been moved to follow a fee.
- An error that's mended by spacing alone gets no recheck. After `Tarife⇥⇥100⇥250` is put right as `Tarife⇥100⇥⇥250`, the `≠` goes, but `--list` still sends the translator "wrong column".
- A verdict file whose line ends were turned into CRLF, as Git or mail may do, is refused as damaged.

Mistakes that get no finding:
- An omission in a short text, even of half of it: `The museum is closed on Mondays. Children must be accompanied by an adult at all times.` against `Das Museum ist montags geschlossen.` With each paragraph of test/prose as a text by itself, 11 of 118 omissions were missed.
- Text that was left untranslated. Four paragraphs of English in transit.de.txt gave "0 open".
- Most of a table whose figures have slipped by a row. With all ten rows wrong, the first is "omitted", the last is "not in the original", and none has a `≠`.
- Figures swapped between rows that spaces line up, if the last column is a word such as "completed".
- Swapped columns in a table that's drawn with `│`, quoted with `> `, or lined up by spaces after an indenting tab. Nor are they found if one side has an escaped `\|` in a cell, or an extra tab as padding. Nothing says that the columns weren't compared.

False alarms:
- `Das Defizit betrug 2024/25 310 Euro.` is read as having 25.310.
- `(1.2 million)` against `(1,2 Mio.)`, in the last column of a table of spaces, where only the German counts as a loss.
- "5 million" against the Swedish `5 MEUR`, "Millionen" with soft hyphens, or "milhões" with a combining tilde.
