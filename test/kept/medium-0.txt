No. 0 · Medium · 8 steps
What is the area of the Laundry?

Given: the depth of Laundry + Snug is 4 m.
Given: the width of the Bedroom is 6 m.
Given: the area of the Study is 22 m².
Given: the area of the Bedroom is 44 m².
Given: the area of the Kitchen is 60 m².
Given: the area of the Ballroom is 70 m².
Given: the area of the Snug is 16 m².

 1. The area of Study + Bedroom: 22 + 44 = 66 m²
    The Study and the Bedroom make one rectangle.
 2. The area of Kitchen + Study + Bedroom: 60 + 66 = 126 m²
    The Kitchen and Study + Bedroom make one rectangle.
 3. The width of Study + Bedroom: 6 ÷ 2 × 3 = 9 m
    The Bedroom and Study + Bedroom are equally deep, so their widths are in the ratio of their areas, 44 : 66 = 2 : 3.
 4. The depth of Kitchen + Study + Bedroom: 126 ÷ 9 = 14 m
    It covers 126 m² and is 9 m wide (like Study + Bedroom).
 5. The depth of the Ballroom: 14 − 4 = 10 m
    Take the depth of Laundry + Snug from the depth of Kitchen + Study + Bedroom.
 6. The width of the Ballroom: 70 ÷ 10 = 7 m
    It covers 70 m² and is 10 m deep.
 7. The area of Laundry + Snug: 7 × 4 = 28 m²
    It is 7 m wide (like the Ballroom) and 4 m deep.
 8. The area of the Laundry: 28 − 16 = 12 m²
    Take the Snug away from Laundry + Snug.

The area of the Laundry is 12 m².

272902734 23605 medium-0-key.svg
353281039 4588 medium-0-plan.svg
