No. 2 · Fiendish · 19 steps
What is the area of the Kitchen?

Given: the depth of the Porch is 4 m.
Given: the width of the house is 25 m.
Given: the area of the Laundry is 12 m².
Given: the area of the Hall is 25 m².
Given: the area of the Lounge is 28 m².
Given: the area of the Porch is 12 m².
Given: the area of the Gallery is 48 m².
Given: the area of the Studio is 40 m².
Given: the area of the Den is 18 m².
Given: the area of the Library is 35 m².
Given: the area of the Ballroom is 100 m².
Given: the area of the Study is 23 m².
Given: the area of the Nursery is 15 m².

 1. The area of Laundry + Porch: 12 + 12 = 24 m²
    The Laundry and the Porch make one rectangle.
 2. The area of Laundry + Gallery + Porch: 24 + 48 = 72 m²
    Laundry + Porch and the Gallery make one rectangle.
 3. The width of the Porch: 12 ÷ 4 = 3 m
    It covers 12 m² and is 4 m deep.
 4. The depth of Laundry + Porch: 24 ÷ 3 = 8 m
    It covers 24 m² and is 3 m wide (like the Porch).
 5. The width of Laundry + Gallery + Porch: 72 ÷ 8 = 9 m
    It covers 72 m² and is 8 m deep (like Laundry + Porch).
 6. The area of Nursery + Studio: 15 + 40 = 55 m²
    The Nursery and the Studio make one rectangle.
 7. The area of Nursery + Studio + Hall: 55 + 25 = 80 m²
    Nursery + Studio and the Hall make one rectangle.
 8. The width of Nursery + Studio + Hall: 25 − 9 = 16 m
    Take the width of Laundry + Gallery + Porch from the width of the house.
 9. The depth of Nursery + Studio + Hall: 80 ÷ 16 = 5 m
    It covers 80 m² and is 16 m wide.
10. The depth of the Den: 8 − 5 = 3 m
    Take the depth of Nursery + Studio + Hall from the depth of Laundry + Porch.
11. The width of the Den: 18 ÷ 3 = 6 m
    It covers 18 m² and is 3 m deep.
12. The width of the Lounge-to-Library block: 9 + 6 = 15 m
    Add the width of Laundry + Gallery + Porch to the width of the Den.
13. The width of the Ballroom: 16 − 6 = 10 m
    Take the width of the Den from the width of Nursery + Studio + Hall.
14. The depth of the Ballroom: 100 ÷ 10 = 10 m
    It covers 100 m² and is 10 m wide.
15. The depth of the Lounge-to-Library block: 10 − 3 = 7 m
    Take the depth of the Den from the depth of the Ballroom.
16. The area of the Lounge-to-Library block: 15 × 7 = 105 m²
    It is 15 m wide and 7 m deep.
17. The area of Lounge + Kitchen + Study: 105 − 35 = 70 m²
    Take the Library away from the Lounge-to-Library block.
18. The area of Kitchen + Study: 70 − 28 = 42 m²
    Take the Lounge away from Lounge + Kitchen + Study.
19. The area of the Kitchen: 42 − 23 = 19 m²
    Take the Study away from Kitchen + Study.

The area of the Kitchen is 19 m².

3960173789 64087 fiendish-2-key.svg
4266812164 6510 fiendish-2-plan.svg
4016185050 64203 fiendish-2-square-key.svg
4283854297 6516 fiendish-2-square-plan.svg
