No. 25 · Easy · 4 steps
What is the area of the Parlour?

Given: the width of the Library is 7 m.
Given: the width of Larder + Parlour + Pantry is 6 m.
Given: the area of the Larder is 21 m².
Given: the area of the Pantry is 28 m².
Given: the area of the Library is 84 m².

 1. The depth of the Library: 84 ÷ 7 = 12 m
    It covers 84 m² and is 7 m wide.
 2. The area of Larder + Parlour + Pantry: 6 × 12 = 72 m²
    It is 6 m wide and 12 m deep (like the Library).
 3. The area of Parlour + Pantry: 72 − 21 = 51 m²
    Take the Larder away from Larder + Parlour + Pantry.
 4. The area of the Parlour: 51 − 28 = 23 m²
    Take the Pantry away from Parlour + Pantry.

The area of the Parlour is 23 m².

1529631455 11325 easy-25-key.svg
1888478739 3951 easy-25-plan.svg
3294084400 11346 easy-25-square-key.svg
1754057096 3954 easy-25-square-plan.svg
