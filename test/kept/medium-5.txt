No. 5 · Medium · 7 steps
What is the area of the Laundry?

Given: the width of the Porch-to-Study block is 9 m.
Given: the depth of the Porch is 3 m.
Given: the area of the Porch is 12 m².
Given: the area of the Studio is 40 m².
Given: the area of the Kitchen is 30 m².
Given: the area of the Lounge is 48 m².

 1. The width of the Porch: 12 ÷ 3 = 4 m
    It covers 12 m² and is 3 m deep.
 2. The area of the Study: 30 ÷ 6 × 5 = 25 m²
    The Lounge and the Studio are equally wide, so their depths are in the ratio of their areas, 48 : 40 = 6 : 5. The Kitchen and the Study run alongside them, so their areas are in the same ratio.
 3. The area of Kitchen + Study: 30 + 25 = 55 m²
    The Kitchen and the Study make one rectangle.
 4. The width of Kitchen + Study: 9 − 4 = 5 m
    Take the width of the Porch from the width of the Porch-to-Study block.
 5. The depth of Kitchen + Study: 55 ÷ 5 = 11 m
    It covers 55 m² and is 5 m wide.
 6. The depth of the Laundry: 11 − 3 = 8 m
    Take the depth of the Porch from the depth of Kitchen + Study.
 7. The area of the Laundry: 4 × 8 = 32 m²
    It is 4 m wide (like the Porch) and 8 m deep.

The area of the Laundry is 32 m².

2409744268 22692 medium-5-key.svg
3605874355 4457 medium-5-plan.svg
