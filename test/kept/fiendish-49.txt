No. 49 · Fiendish · 18 steps
What is the area of the Parlour?

Given: the depth of the Study is 3 m.
Given: the width of the Laundry is 4 m.
Given: the area of the Bedroom is 21 m².
Given: the area of the Library is 28 m².
Given: the area of the Kitchen is 27 m².
Given: the area of the Ballroom is 118 m².
Given: the area of the Study is 21 m².
Given: the area of the Snug is 15 m².
Given: the area of the Hall is 38 m².
Given: the area of the Office is 18 m².
Given: the area of the Studio is 36 m².
Given: the area of the Laundry is 14 m².
Given: the area of the Gallery is 78 m².

 1. The width of the Study: 21 ÷ 3 = 7 m
    It covers 21 m² and is 3 m deep.
 2. The area of Laundry + Library: 14 + 28 = 42 m²
    The Laundry and the Library make one rectangle.
 3. The width of Laundry + Library: 4 × 3 = 12 m
    The Laundry and Laundry + Library are equally deep, so their widths are in the ratio of their areas, 14 : 42 = 1 : 3.
 4. The width of the Snug: 12 − 7 = 5 m
    Take the width of the Study from the width of Laundry + Library.
 5. The depth of the Snug: 15 ÷ 5 = 3 m
    It covers 15 m² and is 5 m wide.
 6. The area of Office + Studio: 18 + 36 = 54 m²
    The Office and the Studio make one rectangle.
 7. The area of Office + Studio + Kitchen: 54 + 27 = 81 m²
    Office + Studio and the Kitchen make one rectangle.
 8. The area of the Office-to-Bedroom block: 81 + 21 = 102 m²
    Office + Studio + Kitchen and the Bedroom make one rectangle.
 9. The area of Ballroom + Hall: 118 + 38 = 156 m²
    The Ballroom and the Hall make one rectangle.
10. The area of Gallery + Laundry + Library: 78 + 42 = 120 m²
    The Gallery and Laundry + Library make one rectangle.
11. The depth of Gallery + Laundry + Library: 120 ÷ 12 = 10 m
    It covers 120 m² and is 12 m wide (like Laundry + Library).
12. The depth of Ballroom + Hall: 10 + 3 = 13 m
    Add the depth of Gallery + Laundry + Library to the depth of the Snug.
13. The width of Ballroom + Hall: 156 ÷ 13 = 12 m
    It covers 156 m² and is 13 m deep.
14. The width of the Office-to-Bedroom block: 5 + 12 = 17 m
    Add the width of the Snug to the width of Ballroom + Hall.
15. The depth of the Office-to-Bedroom block: 102 ÷ 17 = 6 m
    It covers 102 m² and is 17 m wide.
16. The depth of Parlour + Study: 3 + 6 = 9 m
    Add the depth of the Snug to the depth of the Office-to-Bedroom block.
17. The depth of the Parlour: 9 − 3 = 6 m
    Take the depth of the Study from the depth of Parlour + Study.
18. The area of the Parlour: 7 × 6 = 42 m²
    It is 7 m wide (like the Study) and 6 m deep.

The area of the Parlour is 42 m².

1233873950 61922 fiendish-49-key.svg
2669285517 6310 fiendish-49-plan.svg
