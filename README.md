# The Missing Room Area

This program makes floor plan riddles for a puzzle editor. A few areas and lengths settle the area of one room, through a chain of whole-number steps. The plan is distorted, so a ruler won't help. Each riddle comes as a picture to print, with a key that explains every step.

## Making a riddle

    stet build
    tmp/main --grade easy --seed 0 --out book

This saves the puzzle as `book/easy-0-plan.svg` and its illustrated key as `book/easy-0-key.svg`, and it prints:

    No. 0 · Easy · 4 steps
    What is the area of the Study?

    Given: the width of Hall + Den is 5 m.
    Given: the width of Parlour + Study is 8 m.
    Given: the area of the Den is 25 m².
    Given: the area of the Parlour is 40 m².
    Given: the area of the Hall is 35 m².

     1. The area of Hall + Den: 35 + 25 = 60 m²
        The Hall and the Den make one rectangle.
     2. The depth of Hall + Den: 60 ÷ 5 = 12 m
        It covers 60 m² and is 5 m wide.
     3. The area of Parlour + Study: 8 × 12 = 96 m²
        It is 8 m wide and 12 m deep (like Hall + Den).
     4. The area of the Study: 96 − 40 = 56 m²
        Take the Parlour away from Parlour + Study.

    The area of the Study is 56 m².

The seed is the riddle's number, and the same grade and number always give the same riddle. With no options, you get a medium riddle with a random number, saved in the current folder.

| Grade | Steps in the key | Rooms |
|-|-|-|
| easy | 3 to 5 | 4 |
| medium | 6 to 9 | 6 |
| hard | 10 to 14 | 9 |
| fiendish | 15 or more | 12 |

A step uses the fact that an area is width times depth, adds or subtracts neighbouring lengths or areas, or takes a ratio between rooms that are equally wide or deep. The key uses only whole rooms, but a reader may extend a wall across a room, and use any rectangle whose sides lie on the lines of walls. The program passes over a riddle if it finds that this would spare a clue, or allow a shortcut with too few steps for the grade.

The exit code is 1 if a file can't be saved or a square house can't be drawn, 2 for a wrong option, and 101 if the text can't be printed.

## Square houses

    tmp/main --grade easy --seed 0 --square

This prints the same text, and saves only `easy-0-square-plan.svg` and `easy-0-square-key.svg`, in which the house is stretched into a square. For about half of all numbers, the stretch would let a reader measure the answer, so the inner walls are moved as well.

## Booklets

    tmp/main --booklet 4,3,2,1 --seed 7 --out book

This makes a booklet of 4 easy, 3 medium, 2 hard and 1 fiendish riddles, and saves its A4 pages as `book/booklet-7-4-3-2-1/page-001.svg` and onward. The puzzles come first, then a hint for each, and then the keys. Print the pages at full size. Each count is 0 to 20, they can't all be 0, and neither `--grade` nor `--square` can go with them.

Each grade tries numbers upward from the seed, and passes over twins. Two riddles are twins if they have their rooms, clues and unknown between the same lines of walls, once one is turned or mirrored. The command prints each puzzle's answer, the twins that it passed over, and the number where the next booklet can start.

## What is proved and what is only tested

The program checks each riddle as it makes it, and it's proved that every riddle, whether alone, square or in a booklet, has passed these checks:

- Every step is in whole numbers, uses only clues and earlier steps, and finds something new that leads to the answer. Every clue is used.
- Measuring the unknown room misses the answer by more than a tenth, whether the scale comes from one clue or from a given width and depth. Those scales all err the same way, so an average of them misses too.
- Measuring that room's sides to the nearest metre, by the scale of any given lengths, doesn't give the answer. That this check catches every such case is only tested.
- With walls extended, the searches found no spare clue and no shortcut below the grade. That they overlook nothing is only tested, against a separate slow search that can't check the grade in full at fiendish.

These things are proved as well:

- There is exactly one answer, even if walls may stand at fractions of a metre. It's the area of a drawn room, and no clue gives it.
- The clues, the key and the distorted plan come from one house. In the plan, the same walls line up and the same rooms touch as in that house.
- A riddle has the grade and number that it was made for, and the grade goes by the steps in its key. That the key is as short as it can be is only tested.
- If a run succeeds, then for each riddle that it saved, either the search for a shortcut ran to its end or the run gave a warning.
- A square riddle has the usual rooms, names, clues, steps and answer. Its plan is a square on the usual plan's longer side, and its steps' diagrams are square too. The walls stay in proportion if the stretch alone can't be measured.
- A booklet has as many riddles of each grade as were asked for, in order of grade and then of steps. The check for twins finds none among them, though that it spots every twin is only tested.
- A plan in a booklet is scaled to fit its space, with letters of at least 6 points and walls at least 3 mm apart. That the drawing has the sizes which this counts on is only tested.

The proofs stop before a riddle becomes words and pictures, and they don't show that a run finishes or never crashes. Each part of a booklet's page is checked for space on every run. Everything else is only tested. The tests read the text and the pictures back as a reader would, to see that each name and value is right, in its place and legible, and that a booklet's pages are in order. They also cover how a house is divided, the options, the saving of files, and that a number keeps its riddle from one version to the next.

## Known limits

**A ruler is only defeated in the ways listed above.** Measuring to the nearest metre may come close. Other ways of guessing, such as rounding by an area's scale or measuring after some of the steps, can sometimes give the answer.

**A few numbers are refused with `--square`,** because no square plan was found that can't be measured. The run then exits with 1, saves nothing and prints no riddle. That happened to 6 of about 10,000 riddles: easy 2611, 4382 and 5132, and medium 487, 951 and 1686.

**A fiendish grade may be unconfirmed.** At that grade alone, the search for a shortcut stops after a fixed amount of work, as it did on 117 of the first 3,000 numbers. The run still exits with 0, and says on standard error:

    missing-room: the grade of Fiendish No. 464352 is unconfirmed, as the search for a shortcut stopped early

The answer and the key are still right, but if the grade has to be certain, use another number. One miss is known: fiendish 464352 can be solved in 14 steps with walls extended, so it's really hard. It keeps its riddle, since numbers may be in print.

**Times depend on the machine, and a run can take over 10 seconds.** On one machine, an easy, medium or hard riddle typically took under a second, a fiendish one about a second and a half, and the largest booklet, of about 185 pages, took 40 to 60 seconds. The slowest riddle known is fiendish 5442, which took 8 to 10 seconds there and 10 to 12 on another machine.

**The folder that `--out` names may be a link,** but not one that lies inside the folder it leads to. NOTES.md lists the links that are refused, along with the program's finer rules.
