# The Missing Room Area

Makes floor plan riddles. A few areas and lengths settle the area of one room, through a chain of whole-number steps. The plan is distorted, so a ruler won't help.

    stet build
    tmp/main                                    # a fresh riddle of medium grade
    tmp/main --grade hard --seed 7 --out book   # the same riddle every time

The last command saves two pictures, and prints the clues and the key as text:

- `book/hard-7-plan.svg` is the puzzle.
- `book/hard-7-key.svg` is the same plan with its values filled in and numbered, above a diagram and a sentence for each step.

Without `--out`, they go in the current folder. The seed is printed on both as the riddle's number. The exit code is 1 if a file can't be saved, and 2 for a wrong option.

| Grade | Steps in the shortest chain found | Rooms |
|-|-|-|
| easy | 3 to 5 | 4 |
| medium | 6 to 9 | 6 |
| hard | 10 to 14 | 9 |
| fiendish | 15 or more | 12 |

Each step uses one of these:

- A rectangle's area is its width times its depth.
- Rooms between the same walls share a length, and lengths that meet at a wall add up.
- Rooms that make a larger rectangle add up to its area.
- Rooms of equal width have areas in the ratio of their depths, and likewise for equal depth.

## What's proved, checked and tested

**Checked on every run** (src/chain.stet, src/distortion.stet):

- Every step is in whole numbers, and uses only clues and earlier steps.
- Every clue is used, and every step leads to the answer.
- Measuring the unknown room misses the answer by more than a tenth, whether the scale is taken from one clue or from a given width and depth.

**Proved:**

- No puzzle can be made without passing the first two checks.
- A puzzle has at most one answer. However its walls are placed, even at fractions of a metre, if the clues are true then so is the result of every step (src/soundness.stet).
- In the distorted plan, the same walls line up and the same rooms touch as in the real one.
- A riddle has the grade that was asked for, and that grade goes by the number of steps in its key.

**Only tested:**

- The rooms fill the house, and the clues are true of it, so that there is an answer.
- The pictures and the words show the puzzle's own rooms, clues and steps.
- Solving the finished puzzle again finds no shorter chain. The search isn't exhaustive, so a shorter one may exist.
- A run finishes. A fiendish riddle takes about a second.
