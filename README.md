# The Missing Room Area

Makes floor plan riddles. A few areas and lengths settle the area of one room, through a chain of whole-number steps. The plan is distorted, so a ruler won't help.

    stet build
    tmp/main                                    # a fresh riddle of medium grade
    tmp/main --grade hard --seed 7 --out book   # the same riddle every time

The last command saves two pictures, and prints the clues and the key as text:

- `book/hard-7-plan.svg` is the puzzle.
- `book/hard-7-key.svg` is the same plan with its values filled in and numbered, above a diagram and a sentence for each step.

Without `--out`, they go in the current folder. The folder that `--out` names may be a link, such as one to a shared drive, or lie below one. A link to a folder that holds that same link is refused, so name that folder directly. The seed is printed on both as the riddle's number. The exit code is 1 if a file can't be saved or a square house can't be drawn, 2 for a wrong option, and 101 if the text can't be printed.

| Grade | Steps in the key | Rooms |
|-|-|-|
| easy | 3 to 5 | 4 |
| medium | 6 to 9 | 6 |
| hard | 10 to 14 | 9 |
| fiendish | 15 or more | 12 |

Each step uses one of these:

- A rectangle's area is its width times its depth.
- Rooms between the same walls share a length, and lengths that meet at a wall add up.
- Rooms that make a larger rectangle add up to its area.
- Rooms of equal width have areas in the ratio of their depths, and likewise for equal depth.

## Square houses

    tmp/main --square --grade easy --seed 1

This prints the usual text, and saves only `easy-1-square-plan.svg` and `easy-1-square-key.svg`. The house is square on both, and in each step's diagram. Its shorter side is stretched to match its longer one, and the inner walls go along in proportion. `--square` can't go with `--booklet`.

**For about half of all numbers, the stretch alone would fail the checks on measuring** that are listed below. The inner walls are then moved within the same square until it passes them. If no such plan is found, the run exits with 1, saves nothing and prints no riddle. That happened to 6 of about 10,000 riddles: easy 2611, 4382 and 5132, and medium 487, 951 and 1686.

## Booklets

    tmp/main --booklet 4,3,2,1 --seed 7 --out book

This makes a booklet of 4 easy, 3 medium, 2 hard and 1 fiendish riddles, and saves its A4 pages as `book/booklet-7-4-3-2-1/page-001.svg` and onward. Each count is 0 to 20, they can't all be 0, and `--grade` can't go with them. The largest booklet takes about 40 seconds, and has about 185 pages.

Each grade tries numbers upward from the seed, and passes over any twin of a riddle that's already taken. Twins have their rooms, clues and unknown between the same lines of walls, once one is turned or mirrored. Puzzles are numbered by grade, then by fewest steps, then in the order taken.

The puzzles come first, with easy ones two to a page, then a hint for each, and then the keys. Each puzzle names the pages of its hint and key. Print the pages at full size: they keep 15 mm blank at each edge, and no lettering is under 6 points. A plan that has to shrink gets larger labels, and a very wide one lies sideways.

The command prints each puzzle's caption and answer, the twins that it passed over, and the next free number, where the next booklet can start. If a page can't be saved, it exits with 1 and prints no list.

## Extending walls

The key uses only whole rooms, but a reader may extend a wall across a room, and use any rectangle whose sides lie on the lines of walls. A riddle is passed over if that reader could do without one of its clues, or solve it in fewer steps than its grade's least. A shortcut that stays within the grade is allowed.

The check for a spare clue is a full search at every grade, and so is the check of the grade at easy, medium and hard.

**At fiendish, the check of the grade can miss a shortcut.** To keep a run under 10 seconds, it stops after a million partial chains, tries 100 greedy ones, and then lets the riddle stand. It stopped that way on 117 of the first 3,000 riddles. A separate full search found no shortcut below the grade in any of the 3,000, though the first 2,000 had been used to tune the check. One miss is known: **fiendish 464352 can be solved in 14 steps, so it's really hard.** It keeps its riddle, since numbers may be in print.

Whenever the check stopped early on a riddle that's given out, the run says so on standard error once all is saved, and still exits with 0:

    missing-room: the grade of Fiendish No. 464352 is unconfirmed, as the search for a shortcut stopped early

That means that no shortcut was found, but not every one was ruled out. The riddle's answer and key are still right. If the grade has to be certain, use another number. `--square` gives the same line, and a booklet gives one for each such puzzle, in the puzzles' order. A run that fails gives none. Of fiendish 0 to 199, those that get it are 50, 60, 70, 118, 120, 125 and 160.

## What's proved, checked and tested

**Checked on every run** (src/chain.stet, src/ruler.stet, src/fairness.stet):

- Every step is in whole numbers, and uses only clues and earlier steps.
- Every clue is used, and every step finds something new that leads to the answer.
- Measuring the unknown room misses the answer by more than a tenth, whether the scale is taken from one clue or from a given width and depth. Those scales all err the same way, so an average of them misses too.
- Measuring its sides to the nearest metre, by the scale of any given lengths, doesn't give the answer, though it may come close. Other ways of guessing, such as rounding by an area's scale or measuring after some of the steps, aren't covered.
- With walls extended, no chain reaches the answer if any one clue is left out.
- With walls extended, the search finds no chain that's too short for the grade.

**Proved** of every riddle (src/riddle.stet):

- The first three rules above hold: the steps use whole numbers and known facts, every clue and step is used, and measuring misses by more than a tenth.
- It has passed the last three checks too. That those catch all that they should is only tested.
- Its clues, its key and its drawing all come from one house. Every clue and every step's result is true of that house, so there is an answer.
- There's no other answer. However the walls are placed, even at fractions of a metre, if the clues are true then so is the result of every step (src/soundness.stet).
- The unknown is the area of one of the drawn rooms, and no clue gives it.
- In the distorted plan, the same walls line up and the same rooms touch as in that house.
- It has the grade and the number that were asked for, and that grade goes by the number of steps in its key. That the key is as short as it can be is only tested.

**Proved** of every run that exits with 0 (src/main.stet): for each riddle that it saves, alone, square or in a booklet, either the search for a shortcut ran to its end and found none, or the run gives the warning for that riddle. That the search overlooks nothing is only tested.

All the other proofs, here and below, stop before a riddle becomes words and pictures. Reading the options and acting on them, wording the key and the warning, and drawing and saving the SVG are only tested. Nor is it proved that a run finishes, or never crashes.

**Only tested:**

- The rooms fill the house and don't overlap, and walls that line up are joined.
- The words name the right rooms. A reader who knows only where each room is rebuilds every clue and step from the printed text, and looks each fact up by the name that it was given (src/reader.tests).
- The pictures show the riddle's own rooms. Each value is in its room or on its arrow with its step's number, and each diagram marks its step's facts. That's read back from the SVG (src/viewer.tests).
- No line, fill or other label runs over a label, going by Helvetica's letter widths.
- No line of a key ends inside a ratio or a sum, or between a number and its unit, on a sheet or in a booklet (src/cards.tests, src/lines.tests).
- No chain of whole rooms is shorter than the key, within the limits in NOTES.md. A separate search that tries every chain agrees at each grade (src/model.tests).
- The checks with walls extended miss nothing, within the limit above. That model agrees on spare clues at each grade, and on the grade up to hard. It's too slow to rule out 14 steps at fiendish.
- A confirmed riddle and a failed run get no warning, and a booklet's warnings are in order (test/unconfirmed.sh, slow/unconfirmed.sh).
- Every kind of run saves the same files through a link as without one, and a link that wasn't named leads no save out of its folder (test/links.sh).
- A number keeps its text and pictures from one version to the next (test/kept.sh).
- The grades' boundaries are those in the table.
- A run finishes within 10 seconds. A fiendish riddle usually takes just over one, and the slowest of the first 3,000 (number 577) took under six.

### With a square house

All that's checked and proved above holds of the square plan too. The checks on measuring are run again on it.

**Proved** of every riddle for which a square plan is found (src/square.stet, src/riddle.stet, src/diagrams.stet):

- It has the same rooms, names, clues, steps and answer as without `--square`.
- The house is square, and each side is as long as the usual plan's longer one. In a step's diagram, it's 132 pixels each way.
- If the stretch alone passes the checks on measuring, the search leaves the inner walls in proportion, to the nearest pixel with halves rounded up. Otherwise they keep their order, but may move any distance.

**Only tested:**

- Every house in the saved pictures is square, with its values in place and nothing running over a label. That's read back from the SVG (src/sheets.tests).
- Walls stay 28 pixels apart, and no wall that has moved could go a pixel back.
- The search usually finds a plan. It's a random one with a fixed seed, so a refusal doesn't show that there's none.

### In a booklet

A booklet's riddles are made as single ones are, so they pass the same checks and have the same proofs.

**Proved** (src/booklet.stet, src/scaling.stet):

- As many riddles of each grade are chosen as were asked for, and they're in order of grade and then of steps.
- The program's check for twins finds none among them. That it spots every twin, and nothing else, is only tested (src/twins.tests).
- A plan's scale is small enough for it to fit its space, and large enough that a gap of 28 pixels is at least 3 mm and its smallest letters are at least 6 points. That the drawing really has the size, gaps and letters that this counts on is only tested.

**Checked on every run,** before any page is saved: each heading, plan, hint and row of steps has space on its page. A plan that's too large to read even sideways would stop the run with exit code 101. That takes one of more than about 1,790 by 1,330 pixels, or 1,330 by 800 for an easy puzzle. The widest and tallest seen are 1,510 and 1,068, and among easy puzzles 918 and 705.

**Only tested,** mostly by reading the pages back (src/pages.tests, src/printer.tests):

- Which numbers are tried, the order of puzzles with equally many steps, and the printed list.
- Each puzzle appears once, with its own hint and key on the pages that it names. No page before the keys shows a value that isn't a clue.
- Each plan has the same walls, names and values as on the riddle's own sheet, and each key has every step, whole and in order.
- The margins are blank, no lettering is under 6 points, walls are 3 mm apart, and nothing runs over a label.
