No. 5 · Hard · 14 steps
What is the area of the Larder?

Given: the width of Kitchen + Laundry is 15 m.
Given: the width of the Gallery is 5 m.
Given: the area of the Gallery is 55 m².
Given: the area of the Lounge is 35 m².
Given: the area of the Parlour is 40 m².
Given: the area of the Studio is 49 m².
Given: the area of the Kitchen is 25 m².
Given: the area of the Laundry is 20 m².
Given: the area of the Pantry is 11 m².
Given: the area of the Nursery is 22 m².

 1. The area of Nursery + Pantry: 22 + 11 = 33 m²
    The Nursery and the Pantry make one rectangle.
 2. The area of Nursery + Gallery + Pantry: 33 + 55 = 88 m²
    Nursery + Pantry and the Gallery make one rectangle.
 3. The depth of the Gallery: 55 ÷ 5 = 11 m
    It covers 55 m² and is 5 m wide.
 4. The width of Nursery + Gallery + Pantry: 88 ÷ 11 = 8 m
    It covers 88 m² and is 11 m deep (like the Gallery).
 5. The width of the Lounge: 15 − 8 = 7 m
    Take the width of Nursery + Gallery + Pantry from the width of Kitchen + Laundry.
 6. The area of Kitchen + Laundry: 25 + 20 = 45 m²
    The Kitchen and the Laundry make one rectangle.
 7. The depth of Kitchen + Laundry: 45 ÷ 15 = 3 m
    It covers 45 m² and is 15 m wide.
 8. The depth of the Lounge: 35 ÷ 7 = 5 m
    It covers 35 m² and is 7 m wide.
 9. The depth of the Parlour: 3 + 5 = 8 m
    Add the depth of Kitchen + Laundry to the depth of the Lounge.
10. The width of the Parlour: 40 ÷ 8 = 5 m
    It covers 40 m² and is 8 m deep.
11. The width of Studio + Larder: 7 + 5 = 12 m
    Add the width of the Lounge to the width of the Parlour.
12. The depth of Studio + Larder: 11 − 5 = 6 m
    Take the depth of the Lounge from the depth of the Gallery.
13. The area of Studio + Larder: 12 × 6 = 72 m²
    It is 12 m wide and 6 m deep.
14. The area of the Larder: 72 − 49 = 23 m²
    Take the Studio away from Studio + Larder.

The area of the Larder is 23 m².

2124537443 44742 hard-5-key.svg
1596580807 5550 hard-5-plan.svg
1952468490 44815 hard-5-square-key.svg
579041800 5556 hard-5-square-plan.svg
