No. 6 · Hard · 14 steps
What is the area of the Bedroom?

Given: the depth of Lounge + Porch is 12 m.
Given: the depth of the house is 18 m.
Given: the area of the Office is 40 m².
Given: the area of the Laundry is 35 m².
Given: the area of the Larder is 15 m².
Given: the area of the Lounge is 54 m².
Given: the area of the Parlour is 44 m².
Given: the area of the Study is 52 m².
Given: the area of the Nursery is 44 m².
Given: the area of the Porch is 18 m².

 1. The area of Larder + Laundry: 15 + 35 = 50 m²
    The Larder and the Laundry make one rectangle.
 2. The area of Study + Parlour: 52 + 44 = 96 m²
    The Study and the Parlour make one rectangle.
 3. The depth of Study + Parlour: 18 − 12 = 6 m
    Take the depth of Lounge + Porch from the depth of the house.
 4. The width of Study + Parlour: 96 ÷ 6 = 16 m
    It covers 96 m² and is 6 m deep.
 5. The area of Lounge + Porch: 54 + 18 = 72 m²
    The Lounge and the Porch make one rectangle.
 6. The width of Lounge + Porch: 72 ÷ 12 = 6 m
    It covers 72 m² and is 12 m deep.
 7. The width of the Office: 16 − 6 = 10 m
    Take the width of Lounge + Porch from the width of Study + Parlour.
 8. The depth of the Office: 40 ÷ 10 = 4 m
    It covers 40 m² and is 10 m wide.
 9. The depth of Larder + Laundry: 4 + 6 = 10 m
    Add the depth of the Office to the depth of Study + Parlour.
10. The width of Larder + Laundry: 50 ÷ 10 = 5 m
    It covers 50 m² and is 10 m deep.
11. The width of Bedroom + Nursery: 5 + 10 = 15 m
    Add the width of Larder + Laundry to the width of the Office.
12. The depth of Bedroom + Nursery: 12 − 4 = 8 m
    Take the depth of the Office from the depth of Lounge + Porch.
13. The area of Bedroom + Nursery: 15 × 8 = 120 m²
    It is 15 m wide and 8 m deep.
14. The area of the Bedroom: 120 − 44 = 76 m²
    Take the Nursery away from Bedroom + Nursery.

The area of the Bedroom is 76 m².

1468124494 45402 hard-6-key.svg
1106404179 5539 hard-6-plan.svg
2533156897 45440 hard-6-square-key.svg
1929278904 5541 hard-6-square-plan.svg
