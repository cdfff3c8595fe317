# Reviews

## 2027-01-08, at b6e8467
One minor bug. No wrong answer, panic, unreadable label or slow run was found.

### Bug: `--out` refuses a linked folder
    mkdir work share && cd work && ln -s ../share book
    main --grade hard --seed 7 --out book

- **The right answer:** both pictures are saved in `book`, and the riddle is printed. This is README.md's own example, and the user named a folder that they may write to, as an editor would with a link to a shared drive.
- **What it did:** exited 1 and saved nothing, with `missing-room: "book": access is denied` and advice to edit package.stet. `--square` and `--booklet` do the same, as do the link's full path and a folder below it.

It happens when the link is inside the current folder and leads out of it. Naming the link's target works, and so does naming the same link from a folder that doesn't hold it.

### For the owner to decide
README.md or NOTES.md names each of these gaps, so none counts as a bug.

1. **A ruler can still give the exact answer,** though the sheet says that it won't help. On medium 0, take the scale from the Kitchen's 60 m². The Laundry measures 4.27 by 3.27, which rounds to 4 × 3 = 12 m², the answer. Some given area does that on 630 of 17,060 usual plans, and on 573 of their square ones. The reader can't tell which area to pick, and an earlier ticket accepted this.
2. **`--square` can move a wall a long way from its place in proportion.** Walls moved on half of the plans. The worst was hard 1023, where one belongs 686 pixels from the top and is drawn at 346, in a square of 1,001. The riddle is still right, and the run says nothing of the move.
3. **`--square` refused 8 of 25,060 numbers:** README.md's six, easy 9921 and medium 4867. For the four easy ones I tried every place for every wall, and no plan passes with the room sizes in NOTES.md, so a better search wouldn't help. Easy 2611 and 4382 would pass if their middle rooms could be 125 and 115 pixels wide.
4. **The next booklet can repeat a puzzle from the last.** `--booklet 2,0,0,0 --seed 1` says to start the next at 3, and that one has easy 3, a twin of easy 1.
5. **The grade of fiendish 4338 isn't confirmed.** The check stopped early on 100 of fiendish 3000 to 4999. A scratch copy with 300 times the limit ruled out a shortcut below the grade on 99, and stopped again on 4338 without finding one.

### What was tried
- **Riddles:** easy 0 to 9999, medium 0 to 4999, hard 0 to 1999, and fiendish 0 to 59 and 3000 to 4999, with and without `--square`. (The usual sheets of that last range came from the scratch copy.) A separate script solved each from its SVG alone, and checked the key's arithmetic, the scales, the gaps between walls and the labels. Every square house and diagram was square, with the usual rooms, clues and text. No number under 1000 among them had a spare clue.
- **Time:** fiendish 5000 to 10999 also ran with `--square`. The slowest run of all took 4.5 seconds (fiendish 5442), and a booklet of 80 took 26.
- **Pages:** Chromium measured 490 pages of four booklets, and 190 square keys. Nothing ran over a label, and the booklets kept their margins and 6 points. The largest easy plans found, 3735 and 6512, fit two to a page.
- **Options and files:** the largest number and the wrap to 0, wrong, repeated and clashing options, a file or a folder in the way, links, a full standard output, and eight runs at once into one new folder. If the key can't be saved, the run exits 1 and leaves the plan.
