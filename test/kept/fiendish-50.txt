No. 50 · Fiendish · 17 steps
What is the area of the Snug?

Given: the width of Office + Den is 5 m.
Given: the width of Parlour + Ballroom is 11 m.
Given: the area of the Porch is 12 m².
Given: the area of the Den is 15 m².
Given: the area of the Office is 15 m².
Given: the area of the Ballroom is 88 m².
Given: the area of the Bedroom is 36 m².
Given: the area of the Kitchen is 30 m².
Given: the area of the Gallery is 49 m².
Given: the area of the Laundry is 11 m².
Given: the area of the Study is 16 m².
Given: the area of the Parlour is 55 m².
Given: the area of the Studio is 49 m².

 1. The area of Office + Den: 15 + 15 = 30 m²
    The Office and the Den make one rectangle.
 2. The area of Office + Bedroom + Den: 30 + 36 = 66 m²
    Office + Den and the Bedroom make one rectangle.
 3. The depth of Office + Den: 30 ÷ 5 = 6 m
    It covers 30 m² and is 5 m wide.
 4. The width of Office + Bedroom + Den: 66 ÷ 6 = 11 m
    It covers 66 m² and is 6 m deep (like Office + Den).
 5. The width of Snug + Porch + Kitchen: 11 + 11 = 22 m
    Add the width of Parlour + Ballroom to the width of Office + Bedroom + Den.
 6. The area of Laundry + Study: 11 + 16 = 27 m²
    The Laundry and the Study make one rectangle.
 7. The area of Gallery + Studio: 49 + 49 = 98 m²
    The Gallery and the Studio make one rectangle.
 8. The area of Parlour + Ballroom: 55 + 88 = 143 m²
    The Parlour and the Ballroom make one rectangle.
 9. The depth of Parlour + Ballroom: 143 ÷ 11 = 13 m
    It covers 143 m² and is 11 m wide.
10. The depth of Gallery + Studio: 13 − 6 = 7 m
    Take the depth of Office + Den from the depth of Parlour + Ballroom.
11. The width of Gallery + Studio: 98 ÷ 7 = 14 m
    It covers 98 m² and is 7 m deep.
12. The width of Laundry + Study: 14 − 11 = 3 m
    Take the width of Office + Bedroom + Den from the width of Gallery + Studio.
13. The depth of Laundry + Study: 27 ÷ 3 = 9 m
    It covers 27 m² and is 3 m wide.
14. The depth of Snug + Porch + Kitchen: 9 − 6 = 3 m
    Take the depth of Office + Den from the depth of Laundry + Study.
15. The area of Snug + Porch + Kitchen: 22 × 3 = 66 m²
    It is 22 m wide and 3 m deep.
16. The area of Porch + Kitchen: 12 + 30 = 42 m²
    The Porch and the Kitchen make one rectangle.
17. The area of the Snug: 66 − 42 = 24 m²
    Take Porch + Kitchen away from Snug + Porch + Kitchen.

The area of the Snug is 24 m².
missing-room: the grade of Fiendish No. 50 is unconfirmed, as the search for a shortcut stopped early

1428555446 56764 fiendish-50-key.svg
183757290 6297 fiendish-50-plan.svg
2877890538 56799 fiendish-50-square-key.svg
2397994891 6300 fiendish-50-square-plan.svg
