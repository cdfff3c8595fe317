#!/bin/sh
# A run that succeeds warns of each riddle it gives out whose check of the grade stopped early.
set -eu

# Takes the numbers to be warned of, and then the options. What's printed is left in a file.
expect_warned_of() {
  numbers=$1
  shift
  "$PROGRAM" "$@" > printed 2> warned
  for number in $numbers; do
    echo "missing-room: the grade of Fiendish No. $number is unconfirmed, as the search for a shortcut stopped early"
  done | diff - warned
}

# Takes the exit code, and then the options.
expect_no_warning_on_failure() {
  expected=$1 code=0
  shift
  "$PROGRAM" "$@" 2> warned || code=$?
  [ "$code" -eq "$expected" ]
  if grep unconfirmed warned >&2; then exit 1; fi
}

expect_warned_of 464352 --grade fiendish --seed 464352
diff - printed <<'END'
No. 464352 · Fiendish · 16 steps
What is the area of the Hall?

Given: the depth of the Kitchen is 3 m.
Given: the depth of Den + Larder + Laundry is 3 m.
Given: the area of the Nursery is 36 m².
Given: the area of the Kitchen is 27 m².
Given: the area of the Snug is 15 m².
Given: the area of the Lounge is 60 m².
Given: the area of the Parlour is 48 m².
Given: the area of the Library is 93 m².
Given: the area of the Bedroom is 24 m².
Given: the area of the Office is 15 m².
Given: the area of the Laundry is 9 m².

 1. The area of Lounge + Office: 60 + 15 = 75 m²
    The Lounge and the Office make one rectangle.
 2. The area of Den + Larder + Laundry: 9 × 5 = 45 m²
    The Office and Lounge + Office are equally deep, so their widths are in the ratio of their areas, 15 : 75 = 1 : 5. The Laundry and Den + Larder + Laundry run alongside them, so their areas are in the same ratio.
 3. The width of Den + Larder + Laundry: 45 ÷ 3 = 15 m
    It covers 45 m² and is 3 m deep.
 4. The area of the Den-to-Office block: 45 + 75 = 120 m²
    Den + Larder + Laundry and Lounge + Office make one rectangle.
 5. The depth of the Den-to-Office block: 120 ÷ 15 = 8 m
    It covers 120 m² and is 15 m wide (like Den + Larder + Laundry).
 6. The depth of the Snug: 8 − 3 = 5 m
    Take the depth of the Kitchen from the depth of the Den-to-Office block.
 7. The width of the Snug: 15 ÷ 5 = 3 m
    It covers 15 m² and is 5 m deep.
 8. The width of Library + Hall: 15 + 3 = 18 m
    Add the width of Den + Larder + Laundry to the width of the Snug.
 9. The area of Bedroom + Nursery: 24 + 36 = 60 m²
    The Bedroom and the Nursery make one rectangle.
10. The area of Bedroom + Nursery + Parlour: 60 + 48 = 108 m²
    Bedroom + Nursery and the Parlour make one rectangle.
11. The width of the Kitchen: 27 ÷ 3 = 9 m
    It covers 27 m² and is 3 m deep.
12. The width of Bedroom + Nursery + Parlour: 9 − 3 = 6 m
    Take the width of the Snug from the width of the Kitchen.
13. The depth of Bedroom + Nursery + Parlour: 108 ÷ 6 = 18 m
    It covers 108 m² and is 6 m wide.
14. The depth of Library + Hall: 18 − 5 = 13 m
    Take the depth of the Snug from the depth of Bedroom + Nursery + Parlour.
15. The area of Library + Hall: 18 × 13 = 234 m²
    It is 18 m wide and 13 m deep.
16. The area of the Hall: 234 − 93 = 141 m²
    Take the Library away from Library + Hall.

The area of the Hall is 141 m².
END

expect_warned_of 50 --square --grade fiendish --seed 50
diff - printed <<'END'
No. 50 · Fiendish · 17 steps
What is the area of the Snug?

Given: the width of Office + Den is 5 m.
Given: the width of Parlour + Ballroom is 11 m.
Given: the area of the Porch is 12 m².
Given: the area of the Den is 15 m².
Given: the area of the Office is 15 m².
Given: the area of the Ballroom is 88 m².
Given: the area of the Bedroom is 36 m².
Given: the area of the Kitchen is 30 m².
Given: the area of the Gallery is 49 m².
Given: the area of the Laundry is 11 m².
Given: the area of the Study is 16 m².
Given: the area of the Parlour is 55 m².
Given: the area of the Studio is 49 m².

 1. The area of Office + Den: 15 + 15 = 30 m²
    The Office and the Den make one rectangle.
 2. The area of Office + Bedroom + Den: 30 + 36 = 66 m²
    Office + Den and the Bedroom make one rectangle.
 3. The depth of Office + Den: 30 ÷ 5 = 6 m
    It covers 30 m² and is 5 m wide.
 4. The width of Office + Bedroom + Den: 66 ÷ 6 = 11 m
    It covers 66 m² and is 6 m deep (like Office + Den).
 5. The width of Snug + Porch + Kitchen: 11 + 11 = 22 m
    Add the width of Parlour + Ballroom to the width of Office + Bedroom + Den.
 6. The area of Laundry + Study: 11 + 16 = 27 m²
    The Laundry and the Study make one rectangle.
 7. The area of Gallery + Studio: 49 + 49 = 98 m²
    The Gallery and the Studio make one rectangle.
 8. The area of Parlour + Ballroom: 55 + 88 = 143 m²
    The Parlour and the Ballroom make one rectangle.
 9. The depth of Parlour + Ballroom: 143 ÷ 11 = 13 m
    It covers 143 m² and is 11 m wide.
10. The depth of Gallery + Studio: 13 − 6 = 7 m
    Take the depth of Office + Den from the depth of Parlour + Ballroom.
11. The width of Gallery + Studio: 98 ÷ 7 = 14 m
    It covers 98 m² and is 7 m deep.
12. The width of Laundry + Study: 14 − 11 = 3 m
    Take the width of Office + Bedroom + Den from the width of Gallery + Studio.
13. The depth of Laundry + Study: 27 ÷ 3 = 9 m
    It covers 27 m² and is 3 m wide.
14. The depth of Snug + Porch + Kitchen: 9 − 6 = 3 m
    Take the depth of Office + Den from the depth of Laundry + Study.
15. The area of Snug + Porch + Kitchen: 22 × 3 = 66 m²
    It is 22 m wide and 3 m deep.
16. The area of Porch + Kitchen: 12 + 30 = 42 m²
    The Porch and the Kitchen make one rectangle.
17. The area of the Snug: 66 − 42 = 24 m²
    Take Porch + Kitchen away from Snug + Porch + Kitchen.

The area of the Snug is 24 m².
END

expect_warned_of 50 --booklet 1,0,0,2 --seed 49
diff - printed <<'END'
Puzzle 1: No. 49 · Easy · 5 steps · Den 28 m²
Puzzle 2: No. 50 · Fiendish · 17 steps · Snug 24 m²
Puzzle 3: No. 49 · Fiendish · 18 steps · Parlour 42 m²
Next free number: 51
END

expect_warned_of '' --grade fiendish --seed 49 --out book/march
diff - printed <<'END'
No. 49 · Fiendish · 18 steps
What is the area of the Parlour?

Given: the depth of the Study is 3 m.
Given: the width of the Laundry is 4 m.
Given: the area of the Bedroom is 21 m².
Given: the area of the Library is 28 m².
Given: the area of the Kitchen is 27 m².
Given: the area of the Ballroom is 118 m².
Given: the area of the Study is 21 m².
Given: the area of the Snug is 15 m².
Given: the area of the Hall is 38 m².
Given: the area of the Office is 18 m².
Given: the area of the Studio is 36 m².
Given: the area of the Laundry is 14 m².
Given: the area of the Gallery is 78 m².

 1. The width of the Study: 21 ÷ 3 = 7 m
    It covers 21 m² and is 3 m deep.
 2. The area of Laundry + Library: 14 + 28 = 42 m²
    The Laundry and the Library make one rectangle.
 3. The width of Laundry + Library: 4 × 3 = 12 m
    The Laundry and Laundry + Library are equally deep, so their widths are in the ratio of their areas, 14 : 42 = 1 : 3.
 4. The width of the Snug: 12 − 7 = 5 m
    Take the width of the Study from the width of Laundry + Library.
 5. The depth of the Snug: 15 ÷ 5 = 3 m
    It covers 15 m² and is 5 m wide.
 6. The area of Office + Studio: 18 + 36 = 54 m²
    The Office and the Studio make one rectangle.
 7. The area of Office + Studio + Kitchen: 54 + 27 = 81 m²
    Office + Studio and the Kitchen make one rectangle.
 8. The area of the Office-to-Bedroom block: 81 + 21 = 102 m²
    Office + Studio + Kitchen and the Bedroom make one rectangle.
 9. The area of Ballroom + Hall: 118 + 38 = 156 m²
    The Ballroom and the Hall make one rectangle.
10. The area of Gallery + Laundry + Library: 78 + 42 = 120 m²
    The Gallery and Laundry + Library make one rectangle.
11. The depth of Gallery + Laundry + Library: 120 ÷ 12 = 10 m
    It covers 120 m² and is 12 m wide (like Laundry + Library).
12. The depth of Ballroom + Hall: 10 + 3 = 13 m
    Add the depth of Gallery + Laundry + Library to the depth of the Snug.
13. The width of Ballroom + Hall: 156 ÷ 13 = 12 m
    It covers 156 m² and is 13 m deep.
14. The width of the Office-to-Bedroom block: 5 + 12 = 17 m
    Add the width of the Snug to the width of Ballroom + Hall.
15. The depth of the Office-to-Bedroom block: 102 ÷ 17 = 6 m
    It covers 102 m² and is 17 m wide.
16. The depth of Parlour + Study: 3 + 6 = 9 m
    Add the depth of the Snug to the depth of the Office-to-Bedroom block.
17. The depth of the Parlour: 9 − 3 = 6 m
    Take the depth of the Study from the depth of Parlour + Study.
18. The area of the Parlour: 7 × 6 = 42 m²
    It is 7 m wide (like the Study) and 6 m deep.

The area of the Parlour is 42 m².
END

# The warnings follow the puzzles, and not the order in which they were taken.
expect_warned_of '120 118' --booklet 0,0,0,3 --seed 118
[ "$(grep '^Puzzle' printed | cut -d ' ' -f 4 | tr '\n' ' ')" = '120 118 119 ' ]

# A key or a page can't be saved, or the text can't be printed.
mkdir -p blocked/fiendish-50-key.svg blocked/booklet-50-0-0-0-1/page-003.svg
expect_no_warning_on_failure 1 --grade fiendish --seed 50 --out blocked
expect_no_warning_on_failure 1 --booklet 0,0,0,1 --seed 50 --out blocked
if [ -c /dev/full ]; then
  expect_no_warning_on_failure 101 --grade fiendish --seed 50 > /dev/full
  grep -qx "The program couldn't write its standard output." warned
fi
