No. 48 · Medium · 8 steps
What is the area of the Office?

Given: the width of Bedroom + Porch is 12 m.
Given: the depth of the house is 13 m.
Given: the area of the Study is 49 m².
Given: the area of the Porch is 21 m².
Given: the area of the Bedroom is 63 m².
Given: the area of the Kitchen is 64 m².
Given: the area of the Den is 28 m².

 1. The area of Bedroom + Porch: 63 + 21 = 84 m²
    The Bedroom and the Porch make one rectangle.
 2. The depth of Bedroom + Porch: 84 ÷ 12 = 7 m
    It covers 84 m² and is 12 m wide.
 3. The width of the Study: 49 ÷ 7 = 7 m
    It covers 49 m² and is 7 m deep (like Bedroom + Porch).
 4. The width of Den + Office + Kitchen: 12 + 7 = 19 m
    Add the width of Bedroom + Porch to the width of the Study.
 5. The depth of Den + Office + Kitchen: 13 − 7 = 6 m
    Take the depth of Bedroom + Porch from the depth of the house.
 6. The area of Den + Office + Kitchen: 19 × 6 = 114 m²
    It is 19 m wide and 6 m deep.
 7. The area of Den + Office: 114 − 64 = 50 m²
    Take the Kitchen away from Den + Office + Kitchen.
 8. The area of the Office: 50 − 28 = 22 m²
    Take the Den away from Den + Office.

The area of the Office is 22 m².

1009333118 23940 medium-48-key.svg
1538862519 4577 medium-48-plan.svg
