# Notes

## Rules that must always hold
1. The measurements on the plan allow only one answer, and it's the one in the key.
2. Every step of the key uses whole numbers, and only facts that are given or were found earlier.
3. The plan shows no measurement that the key doesn't use. Every one is needed, even by a reader who extends walls.
4. Walls line up, and rooms touch, in the drawing exactly when they do in the real plan.
5. Measuring the drawing doesn't give the answer, in any of the ways that README.md lists.
6. The grade is the one I asked for, and goes by the shortest chain that the solver found.
7. If a run succeeds and doesn't call a grade unconfirmed, extending walls can't bring that riddle below its grade.
8. A booklet has as many riddles of each grade as I asked for, and no two are twins.
9. Each puzzle appears once in a booklet, with its own hint and key on the pages that it names. No page before the keys shows an area or length that isn't a clue.
10. Everything in a booklet fits its page and can be read, and all that holds of a single riddle holds of it there.
11. With `--square`, a number has the same rooms, names, clues, steps and answer, and every picture draws the house exactly as wide as it is deep. In a step's diagram that's 132 pixels each way, even if the house was square already.
12. No line of a key ends inside a ratio or a sum, or between a number and its unit. One that won't fit moves whole to the next line, with its full stop and with ordinary spaces. A name such as "Hall + Den" isn't a sum, so a line may end inside it.
13. I can save in any folder that I name and may write to, even through a link, and a link that I didn't name can't lead a save out of its folder. Three kinds of link are refused:
    - a link that lies inside the very folder it leads to, as with `ln -s .. up` and `--out up`, though `--out ..` saves there
    - a link that's named like a saved picture, such as `x-plan.svg`
    - a booklet's own folder, if it's a link and there's no `--out`, though `--out .` lets it lead to a folder inside the current one
14. The program has no access beyond the folder that `--out` names and the current one.

## Other rules

### Numbers and files
- A number keeps its riddle in later versions, with the same text and pictures, unless that riddle or its picture is found to be faulty.
- Two numbers may give the same puzzle. A booklet knows nothing of other booklets.
- A run replaces files of the same names, and removes nothing. If a booklet's page can't be saved, the pages before it stay, and no list is printed.
- A booklet's counts are plain digits, with no sign or space. Its folder's name leaves out any leading zeros.
- A warning of an unconfirmed grade comes after the printed text, and a booklet gives one for each such puzzle, in the puzzles' order. A run that fails gives none, even if only its text couldn't be printed.

### Houses and clues
- The house is a rectangle, and no side of a room is under 3 m.
- A length that's never given or derived may be a fraction: a wall may stand at a half or a third of a metre.
- Two walls are in line only if they're joined, so a reader never has to judge that by eye.
- The unknown is always a room's area. A clue is a room's area, a room's side, or a length along an outer wall.
- Rooms are named by how large they're drawn without `--square`, so a name gives nothing away.

### Steps
- The key uses only rectangles made of whole rooms. Within the limits on ratios below, it's as short as it can be.
- A ratio of areas to lengths is used only where the shared side isn't whole. Otherwise the key takes the two plain steps, and both count toward the grade.
- A ratio compares two rectangles only if they don't overlap, or one is part of the other. In a ratio among four areas, the second pair doesn't overlap the first.
- A reader who extends walls has the key's kinds of step, whole numbers and limits on ratios. Each value found is one step, and drawing a line is free. A reader who uses fractions isn't covered at all.
- If the program's own search finds that such a reader would solve a riddle below its grade, or without one of its clues, the number gives another riddle of that grade, the same one every time. A shortcut that stays within the grade is allowed.
- At fiendish, the search for a shortcut stops after a million partial chains, and then tries 100 greedy ones. Every other check with walls extended is a full search.

### Pictures and pages
- Both of a riddle's pictures show its number. The key has the plan with its values filled in and numbered, above a diagram and a sentence for each step.
- Walls that aren't in line are drawn at least 28 pixels apart, or 3 mm in a booklet, except in the steps' small diagrams.
- A room is drawn at least 136 pixels wide and 100 deep. If no square plan is found that way, a room with no depth arrow inside it may be as narrow as 100.
- With `--square`, the inner walls leave their places in proportion only if the plan could be measured there (rule 5). Those places are to the nearest pixel, with halves rounded up. Walls that leave them keep their order and move the same way on every run, and no wall could go back toward its place by itself.
- The area of several rooms together appears in its step of the key, and not on the key's large plan.
- A booklet's puzzles are numbered by grade, then by fewest steps, then in the order taken. Easy ones go two to a page, and an odd one has its page to itself.
- A booklet's pages keep 15 mm blank at each edge, and no lettering is under 6 points, so a plan that has to shrink gets larger labels.
- A booklet's plan is upright unless it would be too small to read. Then it's turned with its labels, so that its top is at the left of the page. One that's too large even then stops the run with exit code 101, before any page is saved. That takes more than about 1,790 by 1,330 pixels, or 1,330 by 800 at easy, and the largest seen are well under that.
- A key's heading stays on the same page as its plan. Its steps go two to a row in a booklet, and are read across.
