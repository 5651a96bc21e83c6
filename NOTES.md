# Notes

## Open questions
- The spec doesn't say where a language's way of writing numbers is declared. Here a file's name or an option gives its language, common languages come with their usual notation, and an option declares any other. The notation is never guessed from the text.
- The spec doesn't say what a group is when there are several translations. Here each translation has its own groups with the original, so that one translator's join can't hide another's omission.

## Rules that must always hold
1. Every sentence belongs to exactly one aligned group.
2. Groups never cross: what comes earlier in the original comes earlier in the translation.
3. An omitted sentence may stand alone, and isn't forced onto a neighbor.
4. Numbers are compared by exact value. A decimal comma never causes a false alarm, and a change in the last digit is never rounded away.
5. No text is lost between the file and the screen.
6. The same passage is lit in every pane.
7. Jumping never skips a place that needs a look.
