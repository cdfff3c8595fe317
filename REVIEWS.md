# Reviews

## 2027-01-08, second review, at a1c47e1
No new bug. The code hasn't changed since the review below, so its bug stands.

### For the owner to decide
README.md or NOTES.md names the first three of these gaps, and the last breaks no rule.

1. **Fiendish 464352 can be solved in 14 steps, which makes it hard.** Its key has 16. README.md warns that the check of the grade can miss a shortcut, but records no miss. This one was found among 4,002 fiendish riddles. Extend the Kitchen's top wall to the left, and the Hall's bottom wall to the right, so that a band lies between them:

   | Steps | What they find | Sums |
   |-|-|-|
   | 1 to 4 | As in the key: the Den-to-Office block is 15 m wide, and covers 120 m² | |
   | 5, 6 | That block's part below the band, and its part in the band | 15 × 3 = 45, 120 − 45 = 75 |
   | 7 | The band above the Kitchen | 27 ÷ 3 × 5 = 45, as 45 : 75 = 3 : 5 |
   | 8, 9 | The band left of the Parlour, and within it | 75 + 15 = 90, 45 − 15 = 30 |
   | 10, 11 | Bedroom + Nursery + Parlour | 24 + 36 = 60, 60 + 48 = 108 |
   | 12 | All that lies left of those three | 108 × 3 = 324, as 30 : 90 = 1 : 3 |
   | 13, 14 | The Hall | 324 − 93 = 231, 231 − 90 = 141 |

2. **Measuring after one step can give the exact answer,** and a booklet's hint points to that step. On medium 34604, step 1 finds that the unknown room is 7 m wide. By that scale its depth measures 5.25, which rounds to 7 × 5 = 35 m², the answer. Rounding by the first step's scale works on at least 292 of 11,398 easy, medium and hard plans.
3. **Fractions and extended walls together can beat the grade.** Medium 16110 then takes five steps: 17 + 9 = 26, 26 × 5 ÷ 3 = 43⅓, 26 + 78 = 104, 25 × 104 ÷ 43⅓ = 60, and 60 − 25 = 35. That happened on 36 of 1,565 medium riddles, 47 of 4,847 hard ones and no easy one. None of them lost a clue that way, and fractions alone beat no grade. Fiendish wasn't tried.
4. **The key can break a ratio across lines.** In step 2 of easy 59171, one line ends "51 : 34 = 3 :", and the next is just "2."

### What was tried
- **Riddles:** 15,400 random numbers from 11,000 up, of which a tenth had up to 64 bits (4,986 easy, 1,565 medium, 4,847 hard and 4,002 fiendish). A separate full search, working from the SVG, found no chain of whole rooms shorter than any key. With walls extended, it found no spare clue at any grade, and no shortcut below the grade up to hard.
- **The fiendish grade:** a scratch copy with 100 times the search's limit made the slowest 600 again, and only 464352 changed. The other 3,402 weren't searched further.
- **Words against pictures:** in all 15,400, each clue and each step's result names the room, block or arrow that the pictures give it. No arrow lies along another, or under another's label.
- **Booklets:** 19, including ones that cross 2³² and 2⁶³, were rebuilt from single riddles with a separate test for twins. The lists, order, hints, page numbers, plans and steps all agreed.
- **Squares:** 4,000 easy, medium and hard numbers, of which 147 had narrowed rooms. No wall moved without need or could go back toward its place, and every plan passed a separate check on measuring. Only medium 130352 was refused.
- **Time:** no single riddle took 10 seconds, but there's little to spare. Run alone, fiendish 811792 took 6.0 to 8.0 seconds, and 5442, which took 4.5 in the review below, took 7.4 and 8.8.
- **Options and files:** odd spellings of numbers, odd folder names, a deleted or linked current folder, a pipe or a link in a picture's place, and a save that was cut short, which left the old picture whole.

## 2027-01-08, at b6e8467
One minor bug. No wrong answer, panic, unreadable label or slow run was found.

### Bug: `--out` refuses a linked folder
    mkdir work share && cd work && ln -s ../share book
    main --grade hard --seed 7 --out book

- **The right answer:** both pictures are saved in `book`, and the riddle is printed. This is README.md's own example, and the user named a folder that they may write to, as an editor would with a link to a shared drive.
- **What it did:** exited 1 and saved nothing, with `missing-room: "book": access is denied` and advice to edit package.stet. `--square` and `--booklet` do the same, as do the link's full path and a folder below it.

It happens when the link is inside the current folder and leads out of it. Naming the link's target works, and so does naming the same link from a folder that doesn't hold it.

### For the owner to decide
README.md or NOTES.md names each of these gaps, so none counts as a bug.

1. **A ruler can still give the exact answer,** though the sheet says that it won't help. On medium 0, take the scale from the Kitchen's 60 m². The Laundry measures 4.27 by 3.27, which rounds to 4 × 3 = 12 m², the answer. Some given area does that on 630 of 17,060 usual plans, and on 573 of their square ones. The reader can't tell which area to pick, and an earlier ticket accepted this.
2. **`--square` can move a wall a long way from its place in proportion.** Walls moved on half of the plans. The worst was hard 1023, where one belongs 686 pixels from the top and is drawn at 346, in a square of 1,001. The riddle is still right, and the run says nothing of the move.
3. **`--square` refused 8 of 25,060 numbers:** README.md's six, easy 9921 and medium 4867. For the four easy ones I tried every place for every wall, and no plan passes with the room sizes in NOTES.md, so a better search wouldn't help. Easy 2611 and 4382 would pass if their middle rooms could be 125 and 115 pixels wide.
4. **The next booklet can repeat a puzzle from the last.** `--booklet 2,0,0,0 --seed 1` says to start the next at 3, and that one has easy 3, a twin of easy 1.
5. **The grade of fiendish 4338 isn't confirmed.** The check stopped early on 100 of fiendish 3000 to 4999. A scratch copy with 300 times the limit ruled out a shortcut below the grade on 99, and stopped again on 4338 without finding one.

### What was tried
- **Riddles:** easy 0 to 9999, medium 0 to 4999, hard 0 to 1999, and fiendish 0 to 59 and 3000 to 4999, with and without `--square`. (The usual sheets of that last range came from the scratch copy.) A separate script solved each from its SVG alone, and checked the key's arithmetic, the scales, the gaps between walls and the labels. Every square house and diagram was square, with the usual rooms, clues and text. No number under 1000 among them had a spare clue.
- **Time:** fiendish 5000 to 10999 also ran with `--square`. The slowest run of all took 4.5 seconds (fiendish 5442), and a booklet of 80 took 26.
- **Pages:** Chromium measured 490 pages of four booklets, and 190 square keys. Nothing ran over a label, and the booklets kept their margins and 6 points. The largest easy plans found, 3735 and 6512, fit two to a page.
- **Options and files:** the largest number and the wrap to 0, wrong, repeated and clashing options, a file or a folder in the way, links, a full standard output, and eight runs at once into one new folder. If the key can't be saved, the run exits 1 and leaves the plan.
