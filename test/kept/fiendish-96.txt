No. 96 · Fiendish · 18 steps
What is the area of the Lounge?

Given: the depth of the Hall is 9 m.
Given: the depth of the house is 18 m.
Given: the area of the Office is 17 m².
Given: the area of the Study is 20 m².
Given: the area of the Pantry is 12 m².
Given: the area of the Parlour is 34 m².
Given: the area of the Laundry is 13 m².
Given: the area of the Gallery is 121 m².
Given: the area of the Library is 50 m².
Given: the area of the Hall is 78 m².
Given: the area of the Porch is 14 m².
Given: the area of the Bedroom is 52 m².
Given: the area of the Snug is 22 m².

 1. The area of Study + Laundry: 20 + 13 = 33 m²
    The Study and the Laundry make one rectangle.
 2. The area of Study + Gallery + Laundry: 33 + 121 = 154 m²
    Study + Laundry and the Gallery make one rectangle.
 3. The area of Bedroom + Hall: 52 + 78 = 130 m²
    The Bedroom and the Hall make one rectangle.
 4. The depth of Bedroom + Hall: 9 ÷ 3 × 5 = 15 m
    The Hall and Bedroom + Hall are equally wide, so their depths are in the ratio of their areas, 78 : 130 = 3 : 5.
 5. The area of Snug + Porch: 22 + 14 = 36 m²
    The Snug and the Porch make one rectangle.
 6. The area of Parlour + Office: 34 + 17 = 51 m²
    The Parlour and the Office make one rectangle.
 7. The area of Parlour + Office + Pantry: 51 + 12 = 63 m²
    Parlour + Office and the Pantry make one rectangle.
 8. The depth of Parlour + Office + Pantry: 18 − 15 = 3 m
    Take the depth of Bedroom + Hall from the depth of the house.
 9. The width of Parlour + Office + Pantry: 63 ÷ 3 = 21 m
    It covers 63 m² and is 3 m deep.
10. The area of Library + Bedroom + Hall: 50 + 130 = 180 m²
    The Library and Bedroom + Hall make one rectangle.
11. The width of Library + Bedroom + Hall: 180 ÷ 15 = 12 m
    It covers 180 m² and is 15 m deep (like Bedroom + Hall).
12. The width of Snug + Porch: 21 − 12 = 9 m
    Take the width of Library + Bedroom + Hall from the width of Parlour + Office + Pantry.
13. The depth of Snug + Porch: 36 ÷ 9 = 4 m
    It covers 36 m² and is 9 m wide.
14. The depth of Study + Gallery + Laundry: 15 − 4 = 11 m
    Take the depth of Snug + Porch from the depth of Bedroom + Hall.
15. The width of Study + Gallery + Laundry: 154 ÷ 11 = 14 m
    It covers 154 m² and is 11 m deep.
16. The width of the Lounge: 14 − 9 = 5 m
    Take the width of Snug + Porch from the width of Study + Gallery + Laundry.
17. The depth of the Lounge: 4 + 3 = 7 m
    Add the depth of Snug + Porch to the depth of Parlour + Office + Pantry.
18. The area of the Lounge: 5 × 7 = 35 m²
    It is 5 m wide and 7 m deep.

The area of the Lounge is 35 m².

3437040153 61400 fiendish-96-key.svg
3806855969 6513 fiendish-96-plan.svg
