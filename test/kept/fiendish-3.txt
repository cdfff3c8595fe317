No. 3 · Fiendish · 18 steps
What is the area of the Hall?

Given: the depth of the Bedroom is 6 m.
Given: the width of Kitchen + Snug + Study is 8 m.
Given: the area of the Office is 15 m².
Given: the area of the Ballroom is 160 m².
Given: the area of the Parlour is 40 m².
Given: the area of the Larder is 12 m².
Given: the area of the Kitchen is 21 m².
Given: the area of the Lounge is 42 m².
Given: the area of the Library is 50 m².
Given: the area of the Bedroom is 18 m².
Given: the area of the Studio is 30 m².
Given: the area of the Study is 15 m².

 1. The width of the Bedroom: 18 ÷ 6 = 3 m
    It covers 18 m² and is 6 m deep.
 2. The area of Office + Bedroom: 15 + 18 = 33 m²
    The Office and the Bedroom make one rectangle.
 3. The depth of Office + Bedroom: 33 ÷ 3 = 11 m
    It covers 33 m² and is 3 m wide (like the Bedroom).
 4. The area of Parlour + Studio: 40 + 30 = 70 m²
    The Parlour and the Studio make one rectangle.
 5. The area of Snug + Study: 15 ÷ 3 × 7 = 35 m²
    The Studio and Parlour + Studio are equally wide, so their depths are in the ratio of their areas, 30 : 70 = 3 : 7. The Study and Snug + Study run alongside them, so their areas are in the same ratio.
 6. The area of Kitchen + Snug + Study: 21 + 35 = 56 m²
    The Kitchen and Snug + Study make one rectangle.
 7. The depth of Kitchen + Snug + Study: 56 ÷ 8 = 7 m
    It covers 56 m² and is 8 m wide.
 8. The depth of the Larder: 11 − 7 = 4 m
    Take the depth of Kitchen + Snug + Study from the depth of Office + Bedroom.
 9. The width of the Larder: 12 ÷ 4 = 3 m
    It covers 12 m² and is 4 m deep.
10. The width of the Hall: 3 + 3 = 6 m
    Add the width of the Bedroom to the width of the Larder.
11. The area of Library + Ballroom: 50 + 160 = 210 m²
    The Library and the Ballroom make one rectangle.
12. The area of the Lounge-to-Study block: 42 + 56 = 98 m²
    The Lounge and Kitchen + Snug + Study make one rectangle.
13. The area of the Lounge-to-Studio block: 98 + 70 = 168 m²
    The Lounge-to-Study block and Parlour + Studio make one rectangle.
14. The width of the Lounge-to-Studio block: 168 ÷ 7 = 24 m
    It covers 168 m² and is 7 m deep (like Kitchen + Snug + Study).
15. The width of Library + Ballroom: 24 − 3 = 21 m
    Take the width of the Larder from the width of the Lounge-to-Studio block.
16. The depth of Library + Ballroom: 210 ÷ 21 = 10 m
    It covers 210 m² and is 21 m wide.
17. The depth of the Hall: 10 − 4 = 6 m
    Take the depth of the Larder from the depth of Library + Ballroom.
18. The area of the Hall: 6 × 6 = 36 m²
    It is 6 m wide and 6 m deep.

The area of the Hall is 36 m².

790260274 60673 fiendish-3-key.svg
2759442728 6407 fiendish-3-plan.svg
1653825726 60759 fiendish-3-square-key.svg
2226969357 6415 fiendish-3-square-plan.svg
