No. 97 · Fiendish · 18 steps
What is the area of the Laundry?

Given: the depth of the house is 16 m.
Given: the depth of the Porch is 3 m.
Given: the area of the Hall is 95 m².
Given: the area of the Parlour is 39 m².
Given: the area of the Porch is 9 m².
Given: the area of the Larder is 9 m².
Given: the area of the Pantry is 12 m².
Given: the area of the Kitchen is 50 m².
Given: the area of the Nursery is 23 m².
Given: the area of the Study is 12 m².
Given: the area of the Den is 20 m².
Given: the area of the Library is 36 m².

 1. The area of Pantry + Larder: 12 + 9 = 21 m²
    The Pantry and the Larder make one rectangle.
 2. The area of Pantry + Larder + Porch: 21 + 9 = 30 m²
    Pantry + Larder and the Porch make one rectangle.
 3. The width of the Porch: 9 ÷ 3 = 3 m
    It covers 9 m² and is 3 m deep.
 4. The depth of Pantry + Larder + Porch: 30 ÷ 3 = 10 m
    It covers 30 m² and is 3 m wide (like the Porch).
 5. The depth of the Library: 16 − 10 = 6 m
    Take the depth of Pantry + Larder + Porch from the depth of the house.
 6. The width of the Library: 36 ÷ 6 = 6 m
    It covers 36 m² and is 6 m deep.
 7. The width of the Study: 6 − 3 = 3 m
    Take the width of the Porch from the width of the Library.
 8. The depth of the Study: 12 ÷ 3 = 4 m
    It covers 12 m² and is 3 m wide.
 9. The depth of Bedroom + Parlour: 4 + 6 = 10 m
    Add the depth of the Study to the depth of the Library.
10. The area of Bedroom + Parlour: 39 ÷ 3 × 5 = 65 m²
    The Parlour and Bedroom + Parlour are equally wide, so their areas are in the ratio of their depths, 6 : 10 = 3 : 5. The Parlour is 6 m deep (like the Library).
11. The area of Bedroom + Hall + Parlour: 65 + 95 = 160 m²
    Bedroom + Parlour and the Hall make one rectangle.
12. The width of Bedroom + Hall + Parlour: 160 ÷ 10 = 16 m
    It covers 160 m² and is 10 m deep (like Bedroom + Parlour).
13. The width of the Nursery-to-Kitchen block: 3 + 16 = 19 m
    Add the width of the Study to the width of Bedroom + Hall + Parlour.
14. The depth of the Nursery-to-Kitchen block: 10 − 4 = 6 m
    Take the depth of the Study from the depth of Pantry + Larder + Porch.
15. The area of the Nursery-to-Kitchen block: 19 × 6 = 114 m²
    It is 19 m wide and 6 m deep.
16. The area of Nursery + Den: 23 + 20 = 43 m²
    The Nursery and the Den make one rectangle.
17. The area of Laundry + Kitchen: 114 − 43 = 71 m²
    Take Nursery + Den away from the Nursery-to-Kitchen block.
18. The area of the Laundry: 71 − 50 = 21 m²
    Take the Kitchen away from Laundry + Kitchen.

The area of the Laundry is 21 m².

3326791609 61245 fiendish-97-key.svg
920850847 6402 fiendish-97-plan.svg
