# Notes

## Open questions
- May the program's limits cover every path on its command line, so that rule 13 has no exception? A link that lies inside the very folder it leads to, as with `ln -s .. up` and `--out up`, is still refused, since Stet trusts no link in a folder that the program may edit. `may edit args` would allow it, but would break rule 14, as it also covers a link named `hard` or `7`. For now rule 14 wins, and `--out ..` saves there.

## Rules that must always hold
1. The measurements on the plan allow only one answer, and it's the one in the key.
2. Every step of the key uses whole numbers, and only facts that are given or were found earlier.
3. The plan shows no measurement that the key doesn't use. Every one is needed, even by a reader who extends walls.
4. Walls line up, and rooms touch, in the drawing exactly when they do in the real plan.
5. Measuring the drawing doesn't give the answer, in any of the ways that README.md lists.
6. The grade is the one I asked for, and goes by the shortest chain that the solver found.
7. If a run succeeds and doesn't call a grade unconfirmed, extending walls can't bring that riddle below its grade.
8. A booklet has as many riddles of each grade as I asked for, and no two are twins.
9. Each puzzle appears once in a booklet, with its own hint and key on the pages that it names. No page before the keys shows an area or length that isn't a clue.
10. Everything in a booklet fits its page and can be read, and all that holds of a single riddle holds of it there.
11. In every picture saved with `--square`, the house is drawn exactly as wide as it is deep.
12. A number has the same rooms, names, clues, steps and answer with `--square` as without it.
13. I can save in any folder that I name and may write to, even through a link.
14. The program has no access beyond the folder that `--out` names and the current one.
15. No line of a key ends inside a ratio or a sum, or between a number and its unit.

## Other rules
- A number keeps its riddle in later versions, with the same text and pictures, unless that riddle or its picture is found to be faulty. A run replaces the files that were saved under its grade and number.
- A link that `--out` doesn't name can't lead a save out of its folder. Without `--out`, a booklet's own folder can't be a link at all, though `--out .` lets it lead to a folder inside the current one. `--out` can't follow a link that's named like a saved picture, such as `x-plan.svg`.
- Two numbers may give the same puzzle. A booklet passes over twins of its own riddles, but knows nothing of other booklets.
- The unknown is always a room's area.
- A length that's never given or derived may be a fraction: a wall may stand at a half or a third of a metre.
- The house is a rectangle, and no side of a room is under 3 m.
- Two walls are in line only if they're joined, so a reader never has to judge that by eye. Walls that aren't in line are drawn at least 28 pixels apart, or 3 mm in a booklet, except in the steps' small diagrams.
- A clue is a room's area, a room's side, or a length along an outer wall.
- A ratio of areas to lengths is used only where the shared side isn't whole. Otherwise the key takes the two plain steps, and both count toward the grade.
- A ratio compares two rectangles only if they don't overlap, or one is part of the other. In a ratio among four areas, the second pair doesn't overlap the first.
- The key uses only rectangles made of whole rooms, and the heading counts its steps. Within these limits it's as short as it can be. A reader who extends walls may find a shorter way within the grade, and one who uses fractions isn't covered at all.
- A reader who extends walls may use any rectangle whose four sides lie on the lines of walls, even if it cuts through rooms. The kinds of step, whole numbers and limits on ratios are the key's. Each value found is one step, and drawing a line is free.
- A number whose riddle that reader would solve below its grade, or without one of its clues, gives another riddle of that grade, the same one every time. That goes by the program's own search, so a number whose grade is unconfirmed keeps its riddle, even if a shortcut is known.
- A warning of an unconfirmed grade comes after the printed text. A run whose text can't be printed has failed, and gives none.
- The area of several rooms together appears in its step of the key, and not on the key's large plan.
- A ratio with its full stop, a sum, or a number with its unit moves whole to the next line if it won't fit, and keeps ordinary spaces. A name such as "Hall + Den" isn't a sum, so a line may end inside it.
- Rooms are named by how large they're drawn without `--square`, so a name gives nothing away.
- A booklet's counts are plain digits, with no sign or space. Its folder's name leaves out any leading zeros.
- A booklet replaces pages of the same names in its folder, and removes nothing. If a page can't be saved, the pages before it stay.
- An odd easy puzzle has its page to itself.
- A booklet's plan is upright unless it would be too small to read. Then it's turned with its labels, so that its top is at the left of the page.
- A key's heading stays on the same page as its plan. Its steps go two to a row in a booklet, and are read across.
- With `--square`, the inner walls leave their places in proportion only if the plan could be measured there (rule 5). They then move the same way on every run, and no wall could go back toward its place by itself.
- A room is drawn at least 136 pixels wide and 100 deep. If no square plan is found that way, a room with no depth arrow inside it may be as narrow as 100.
- With `--square`, the house in a step's diagram is 132 pixels each way, even if the house was square already.
