No. 30 · Medium · 8 steps
What is the area of the Gallery?

Given: the depth of Snug + Porch is 3 m.
Given: the width of the house is 17 m.
Given: the area of the Snug is 18 m².
Given: the area of the Porch is 9 m².
Given: the area of the Library is 30 m².
Given: the area of the Study is 28 m².

 1. The area of Snug + Porch: 18 + 9 = 27 m²
    The Snug and the Porch make one rectangle.
 2. The width of Snug + Porch: 27 ÷ 3 = 9 m
    It covers 27 m² and is 3 m deep.
 3. The width of the Gallery: 17 − 9 = 8 m
    Take the width of Snug + Porch from the width of the house.
 4. The area of Library + Snug + Porch: 30 + 27 = 57 m²
    The Library and Snug + Porch make one rectangle.
 5. The area of Study + Laundry: 28 ÷ 2 × 3 = 42 m²
    The Snug and Snug + Porch are equally deep, so their widths are in the ratio of their areas, 18 : 27 = 2 : 3. The Study and Study + Laundry run alongside them, so their areas are in the same ratio.
 6. The area of the Library-to-Laundry block: 57 + 42 = 99 m²
    Library + Snug + Porch and Study + Laundry make one rectangle.
 7. The depth of the Library-to-Laundry block: 99 ÷ 9 = 11 m
    It covers 99 m² and is 9 m wide (like Snug + Porch).
 8. The area of the Gallery: 8 × 11 = 88 m²
    It is 8 m wide and 11 m deep (like the Library-to-Laundry block).

The area of the Gallery is 88 m².

740229096 23025 medium-30-key.svg
396489859 4486 medium-30-plan.svg
