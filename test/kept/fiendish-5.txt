No. 5 · Fiendish · 17 steps
What is the area of the Office?

Given: the depth of the Laundry is 3 m.
Given: the width of Den + Larder is 9 m.
Given: the area of the Parlour is 40 m².
Given: the area of the Den is 24 m².
Given: the area of the Laundry is 12 m².
Given: the area of the Library is 48 m².
Given: the area of the Larder is 12 m².
Given: the area of the Hall is 99 m².
Given: the area of the Pantry is 12 m².
Given: the area of the Bedroom is 24 m².
Given: the area of the Studio is 48 m².
Given: the area of the Lounge is 36 m².

 1. The area of Lounge + Studio: 36 + 48 = 84 m²
    The Lounge and the Studio make one rectangle.
 2. The area of Bedroom + Library: 24 + 48 = 72 m²
    The Bedroom and the Library make one rectangle.
 3. The area of Bedroom + Library + Ballroom: 72 ÷ 3 × 7 = 168 m²
    The Lounge and Lounge + Studio are equally wide, so their depths are in the ratio of their areas, 36 : 84 = 3 : 7. Bedroom + Library and Bedroom + Library + Ballroom run alongside them, so their areas are in the same ratio.
 4. The area of the Lounge-to-Ballroom block: 84 + 168 = 252 m²
    Lounge + Studio and Bedroom + Library + Ballroom make one rectangle.
 5. The area of Den + Larder: 24 + 12 = 36 m²
    The Den and the Larder make one rectangle.
 6. The area of Pantry + Den + Larder: 12 + 36 = 48 m²
    The Pantry and Den + Larder make one rectangle.
 7. The area of the Pantry-to-Parlour block: 48 + 40 = 88 m²
    Pantry + Den + Larder and the Parlour make one rectangle.
 8. The depth of Den + Larder: 36 ÷ 9 = 4 m
    It covers 36 m² and is 9 m wide.
 9. The width of the Pantry-to-Parlour block: 88 ÷ 4 = 22 m
    It covers 88 m² and is 4 m deep (like Den + Larder).
10. The width of the Laundry: 12 ÷ 3 = 4 m
    It covers 12 m² and is 3 m deep.
11. The width of the Lounge-to-Ballroom block: 22 − 4 = 18 m
    Take the width of the Laundry from the width of the Pantry-to-Parlour block.
12. The depth of the Lounge-to-Ballroom block: 252 ÷ 18 = 14 m
    It covers 252 m² and is 18 m wide.
13. The depth of the Hall: 14 − 3 = 11 m
    Take the depth of the Laundry from the depth of the Lounge-to-Ballroom block.
14. The width of the Hall: 99 ÷ 11 = 9 m
    It covers 99 m² and is 11 m deep.
15. The width of the Office: 9 − 4 = 5 m
    Take the width of the Laundry from the width of the Hall.
16. The depth of the Office: 3 + 4 = 7 m
    Add the depth of the Laundry to the depth of Den + Larder.
17. The area of the Office: 5 × 7 = 35 m²
    It is 5 m wide and 7 m deep.

The area of the Office is 35 m².

534041176 57595 fiendish-5-key.svg
3118204108 6209 fiendish-5-plan.svg
