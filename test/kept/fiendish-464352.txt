No. 464352 · Fiendish · 16 steps
What is the area of the Hall?

Given: the depth of the Kitchen is 3 m.
Given: the depth of Den + Larder + Laundry is 3 m.
Given: the area of the Nursery is 36 m².
Given: the area of the Kitchen is 27 m².
Given: the area of the Snug is 15 m².
Given: the area of the Lounge is 60 m².
Given: the area of the Parlour is 48 m².
Given: the area of the Library is 93 m².
Given: the area of the Bedroom is 24 m².
Given: the area of the Office is 15 m².
Given: the area of the Laundry is 9 m².

 1. The area of Lounge + Office: 60 + 15 = 75 m²
    The Lounge and the Office make one rectangle.
 2. The area of Den + Larder + Laundry: 9 × 5 = 45 m²
    The Office and Lounge + Office are equally deep, so their widths are in the ratio of their areas, 15 : 75 = 1 : 5. The Laundry and Den + Larder + Laundry run alongside them, so their areas are in the same ratio.
 3. The width of Den + Larder + Laundry: 45 ÷ 3 = 15 m
    It covers 45 m² and is 3 m deep.
 4. The area of the Den-to-Office block: 45 + 75 = 120 m²
    Den + Larder + Laundry and Lounge + Office make one rectangle.
 5. The depth of the Den-to-Office block: 120 ÷ 15 = 8 m
    It covers 120 m² and is 15 m wide (like Den + Larder + Laundry).
 6. The depth of the Snug: 8 − 3 = 5 m
    Take the depth of the Kitchen from the depth of the Den-to-Office block.
 7. The width of the Snug: 15 ÷ 5 = 3 m
    It covers 15 m² and is 5 m deep.
 8. The width of Library + Hall: 15 + 3 = 18 m
    Add the width of Den + Larder + Laundry to the width of the Snug.
 9. The area of Bedroom + Nursery: 24 + 36 = 60 m²
    The Bedroom and the Nursery make one rectangle.
10. The area of Bedroom + Nursery + Parlour: 60 + 48 = 108 m²
    Bedroom + Nursery and the Parlour make one rectangle.
11. The width of the Kitchen: 27 ÷ 3 = 9 m
    It covers 27 m² and is 3 m deep.
12. The width of Bedroom + Nursery + Parlour: 9 − 3 = 6 m
    Take the width of the Snug from the width of the Kitchen.
13. The depth of Bedroom + Nursery + Parlour: 108 ÷ 6 = 18 m
    It covers 108 m² and is 6 m wide.
14. The depth of Library + Hall: 18 − 5 = 13 m
    Take the depth of the Snug from the depth of Bedroom + Nursery + Parlour.
15. The area of Library + Hall: 18 × 13 = 234 m²
    It is 18 m wide and 13 m deep.
16. The area of the Hall: 234 − 93 = 141 m²
    Take the Library away from Library + Hall.

The area of the Hall is 141 m².
missing-room: the grade of Fiendish No. 464352 is unconfirmed, as the search for a shortcut stopped early

789730454 55028 fiendish-464352-key.svg
2538589909 6311 fiendish-464352-plan.svg
