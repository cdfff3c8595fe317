No. 7 · Fiendish · 18 steps
What is the area of the Pantry?

Given: the depth of the Kitchen is 7 m.
Given: the width of the Gallery is 11 m.
Given: the area of the Kitchen is 35 m².
Given: the area of the Larder is 22 m².
Given: the area of the Snug is 20 m².
Given: the area of the Ballroom is 99 m².
Given: the area of the Hall is 77 m².
Given: the area of the Nursery is 25 m².
Given: the area of the Laundry is 12 m².
Given: the area of the Office is 26 m².
Given: the area of the Gallery is 77 m².
Given: the area of the Bedroom is 21 m².
Given: the area of the Lounge is 54 m².

 1. The area of Hall + Gallery: 77 + 77 = 154 m²
    The Hall and the Gallery make one rectangle.
 2. The depth of the Gallery: 77 ÷ 11 = 7 m
    It covers 77 m² and is 11 m wide.
 3. The width of Hall + Gallery: 154 ÷ 7 = 22 m
    It covers 154 m² and is 7 m deep (like the Gallery).
 4. The width of the Kitchen: 35 ÷ 7 = 5 m
    It covers 35 m² and is 7 m deep.
 5. The depth of the Nursery: 25 ÷ 5 = 5 m
    It covers 25 m² and is 5 m wide (like the Kitchen).
 6. The depth of Nursery + Kitchen: 5 + 7 = 12 m
    Add the depth of the Nursery to the depth of the Kitchen.
 7. The depth of the Snug: 12 − 7 = 5 m
    Take the depth of the Gallery from the depth of Nursery + Kitchen.
 8. The width of the Snug: 20 ÷ 5 = 4 m
    It covers 20 m² and is 5 m deep.
 9. The width of the Ballroom-to-Laundry block: 22 − 4 = 18 m
    Take the width of the Snug from the width of Hall + Gallery.
10. The width of the Lounge: 4 + 5 = 9 m
    Add the width of the Snug to the width of the Kitchen.
11. The depth of the Lounge: 54 ÷ 9 = 6 m
    It covers 54 m² and is 9 m wide.
12. The depth of the Ballroom-to-Laundry block: 5 + 6 = 11 m
    Add the depth of the Snug to the depth of the Lounge.
13. The area of the Ballroom-to-Laundry block: 18 × 11 = 198 m²
    It is 18 m wide and 11 m deep.
14. The area of Bedroom + Laundry: 21 + 12 = 33 m²
    The Bedroom and the Laundry make one rectangle.
15. The area of the Ballroom-to-Larder block: 198 − 33 = 165 m²
    Take Bedroom + Laundry away from the Ballroom-to-Laundry block.
16. The area of Pantry + Office + Larder: 165 − 99 = 66 m²
    Take the Ballroom away from the Ballroom-to-Larder block.
17. The area of Office + Larder: 26 + 22 = 48 m²
    The Office and the Larder make one rectangle.
18. The area of the Pantry: 66 − 48 = 18 m²
    Take Office + Larder away from Pantry + Office + Larder.

The area of the Pantry is 18 m².

3766766089 61641 fiendish-7-key.svg
3285785043 6541 fiendish-7-plan.svg
