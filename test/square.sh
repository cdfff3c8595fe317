#!/bin/sh
# A square riddle prints exactly this text, and saves two pictures whose house has this side.
set -eu
ulimit -t 10  # No run may take more than 10 seconds.

expect_square() {
  name=$1 side=$2
  shift 2
  "$PROGRAM" "$@" > printed < /dev/null
  diff - printed
  for sheet in plan key; do
    grep -qF "<rect x=\"0\" y=\"0\" width=\"$side\" height=\"$side\"" "$name-square-$sheet.svg"
  done
}

expect_square easy-1 573 --square --grade easy --seed 1 <<'END'
No. 1 · Easy · 5 steps
What is the area of the Porch?

Given: the depth of the Hall is 8 m.
Given: the width of Den + Porch is 3 m.
Given: the area of the Hall is 72 m².
Given: the area of the Den is 18 m².
Given: the area of the Nursery is 27 m².

 1. The area of Hall + Nursery: 72 + 27 = 99 m²
    The Hall and the Nursery make one rectangle.
 2. The width of the Hall: 72 ÷ 8 = 9 m
    It covers 72 m² and is 8 m deep.
 3. The depth of Hall + Nursery: 99 ÷ 9 = 11 m
    It covers 99 m² and is 9 m wide (like the Hall).
 4. The area of Den + Porch: 3 × 11 = 33 m²
    It is 3 m wide and 11 m deep (like Hall + Nursery).
 5. The area of the Porch: 33 − 18 = 15 m²
    Take the Den away from Den + Porch.

The area of the Porch is 15 m².
END

expect_square column/easy-25 412 --grade easy --seed 25 --square --out column <<'END'
No. 25 · Easy · 4 steps
What is the area of the Parlour?

Given: the width of the Library is 7 m.
Given: the width of Larder + Parlour + Pantry is 6 m.
Given: the area of the Larder is 21 m².
Given: the area of the Pantry is 28 m².
Given: the area of the Library is 84 m².

 1. The depth of the Library: 84 ÷ 7 = 12 m
    It covers 84 m² and is 7 m wide.
 2. The area of Larder + Parlour + Pantry: 6 × 12 = 72 m²
    It is 6 m wide and 12 m deep (like the Library).
 3. The area of Parlour + Pantry: 72 − 21 = 51 m²
    Take the Larder away from Larder + Parlour + Pantry.
 4. The area of the Parlour: 51 − 28 = 23 m²
    Take the Pantry away from Parlour + Pantry.

The area of the Parlour is 23 m².
END

expect_square easy-88 340 --grade easy --seed 88 --square <<'END'
No. 88 · Easy · 4 steps
What is the area of the Parlour?

Given: the depth of the Parlour is 6 m.
Given: the depth of the Studio is 6 m.
Given: the area of the Porch is 14 m².
Given: the area of the Nursery is 38 m².
Given: the area of the Studio is 57 m².

 1. The depth of the Nursery: 6 ÷ 3 × 2 = 4 m
    The Studio and the Nursery are equally wide, so their depths are in the ratio of their areas, 57 : 38 = 3 : 2.
 2. The distance between the Porch's bottom wall and the Studio's bottom wall: 6 − 4 = 2 m
    Take the depth of the Nursery from the depth of the Parlour.
 3. The depth of the Porch: 6 − 2 = 4 m
    Take the distance between the Porch's bottom wall and the Studio's bottom wall from the depth of the Studio.
 4. The area of the Parlour: 14 ÷ 2 × 3 = 21 m²
    The Porch and the Parlour are equally wide, so their areas are in the ratio of their depths, 4 : 6 = 2 : 3.

The area of the Parlour is 21 m².
END

expect_square medium-1 761 --square --seed 1 <<'END'
No. 1 · Medium · 8 steps
What is the area of the Office?

Given: the depth of the Kitchen is 5 m.
Given: the width of the Porch is 5 m.
Given: the width of the Gallery is 9 m.
Given: the area of the Kitchen is 55 m².
Given: the area of the Ballroom is 56 m².
Given: the area of the Gallery is 81 m².
Given: the area of the Porch is 15 m².

 1. The width of the Kitchen: 55 ÷ 5 = 11 m
    It covers 55 m² and is 5 m deep.
 2. The depth of the Gallery: 81 ÷ 9 = 9 m
    It covers 81 m² and is 9 m wide.
 3. The depth of the Office: 9 − 5 = 4 m
    Take the depth of the Kitchen from the depth of the Gallery.
 4. The depth of the Porch: 15 ÷ 5 = 3 m
    It covers 15 m² and is 5 m wide.
 5. The depth of the Ballroom: 4 + 3 = 7 m
    Add the depth of the Office to the depth of the Porch.
 6. The width of the Ballroom: 56 ÷ 7 = 8 m
    It covers 56 m² and is 7 m deep.
 7. The width of the Office: 11 − 8 = 3 m
    Take the width of the Ballroom from the width of the Kitchen.
 8. The area of the Office: 3 × 4 = 12 m²
    It is 3 m wide and 4 m deep.

The area of the Office is 12 m².
END

expect_square hard-6 691 --grade hard --square --seed 6 <<'END'
No. 6 · Hard · 14 steps
What is the area of the Bedroom?

Given: the depth of Lounge + Porch is 12 m.
Given: the depth of the house is 18 m.
Given: the area of the Office is 40 m².
Given: the area of the Laundry is 35 m².
Given: the area of the Larder is 15 m².
Given: the area of the Lounge is 54 m².
Given: the area of the Parlour is 44 m².
Given: the area of the Study is 52 m².
Given: the area of the Nursery is 44 m².
Given: the area of the Porch is 18 m².

 1. The area of Larder + Laundry: 15 + 35 = 50 m²
    The Larder and the Laundry make one rectangle.
 2. The area of Study + Parlour: 52 + 44 = 96 m²
    The Study and the Parlour make one rectangle.
 3. The depth of Study + Parlour: 18 − 12 = 6 m
    Take the depth of Lounge + Porch from the depth of the house.
 4. The width of Study + Parlour: 96 ÷ 6 = 16 m
    It covers 96 m² and is 6 m deep.
 5. The area of Lounge + Porch: 54 + 18 = 72 m²
    The Lounge and the Porch make one rectangle.
 6. The width of Lounge + Porch: 72 ÷ 12 = 6 m
    It covers 72 m² and is 12 m deep.
 7. The width of the Office: 16 − 6 = 10 m
    Take the width of Lounge + Porch from the width of Study + Parlour.
 8. The depth of the Office: 40 ÷ 10 = 4 m
    It covers 40 m² and is 10 m wide.
 9. The depth of Larder + Laundry: 4 + 6 = 10 m
    Add the depth of the Office to the depth of Study + Parlour.
10. The width of Larder + Laundry: 50 ÷ 10 = 5 m
    It covers 50 m² and is 10 m deep.
11. The width of Bedroom + Nursery: 5 + 10 = 15 m
    Add the width of Larder + Laundry to the width of the Office.
12. The depth of Bedroom + Nursery: 12 − 4 = 8 m
    Take the depth of the Office from the depth of Lounge + Porch.
13. The area of Bedroom + Nursery: 15 × 8 = 120 m²
    It is 15 m wide and 8 m deep.
14. The area of the Bedroom: 120 − 44 = 76 m²
    Take the Nursery away from Bedroom + Nursery.

The area of the Bedroom is 76 m².
END

expect_square fiendish-3 1074 --square --grade fiendish --seed 3 <<'END'
No. 3 · Fiendish · 18 steps
What is the area of the Hall?

Given: the depth of the Bedroom is 6 m.
Given: the width of Kitchen + Snug + Study is 8 m.
Given: the area of the Office is 15 m².
Given: the area of the Ballroom is 160 m².
Given: the area of the Parlour is 40 m².
Given: the area of the Larder is 12 m².
Given: the area of the Kitchen is 21 m².
Given: the area of the Lounge is 42 m².
Given: the area of the Library is 50 m².
Given: the area of the Bedroom is 18 m².
Given: the area of the Studio is 30 m².
Given: the area of the Study is 15 m².

 1. The width of the Bedroom: 18 ÷ 6 = 3 m
    It covers 18 m² and is 6 m deep.
 2. The area of Office + Bedroom: 15 + 18 = 33 m²
    The Office and the Bedroom make one rectangle.
 3. The depth of Office + Bedroom: 33 ÷ 3 = 11 m
    It covers 33 m² and is 3 m wide (like the Bedroom).
 4. The area of Parlour + Studio: 40 + 30 = 70 m²
    The Parlour and the Studio make one rectangle.
 5. The area of Snug + Study: 15 ÷ 3 × 7 = 35 m²
    The Studio and Parlour + Studio are equally wide, so their depths are in the ratio of their areas, 30 : 70 = 3 : 7. The Study and Snug + Study run alongside them, so their areas are in the same ratio.
 6. The area of Kitchen + Snug + Study: 21 + 35 = 56 m²
    The Kitchen and Snug + Study make one rectangle.
 7. The depth of Kitchen + Snug + Study: 56 ÷ 8 = 7 m
    It covers 56 m² and is 8 m wide.
 8. The depth of the Larder: 11 − 7 = 4 m
    Take the depth of Kitchen + Snug + Study from the depth of Office + Bedroom.
 9. The width of the Larder: 12 ÷ 4 = 3 m
    It covers 12 m² and is 4 m deep.
10. The width of the Hall: 3 + 3 = 6 m
    Add the width of the Bedroom to the width of the Larder.
11. The area of Library + Ballroom: 50 + 160 = 210 m²
    The Library and the Ballroom make one rectangle.
12. The area of the Lounge-to-Study block: 42 + 56 = 98 m²
    The Lounge and Kitchen + Snug + Study make one rectangle.
13. The area of the Lounge-to-Studio block: 98 + 70 = 168 m²
    The Lounge-to-Study block and Parlour + Studio make one rectangle.
14. The width of the Lounge-to-Studio block: 168 ÷ 7 = 24 m
    It covers 168 m² and is 7 m deep (like Kitchen + Snug + Study).
15. The width of Library + Ballroom: 24 − 3 = 21 m
    Take the width of the Larder from the width of the Lounge-to-Studio block.
16. The depth of Library + Ballroom: 210 ÷ 21 = 10 m
    It covers 210 m² and is 21 m wide.
17. The depth of the Hall: 10 − 4 = 6 m
    Take the depth of the Larder from the depth of Library + Ballroom.
18. The area of the Hall: 6 × 6 = 36 m²
    It is 6 m wide and 6 m deep.

The area of the Hall is 36 m².
END
