No. 1 · Medium · 8 steps
What is the area of the Office?

Given: the depth of the Kitchen is 5 m.
Given: the width of the Porch is 5 m.
Given: the width of the Gallery is 9 m.
Given: the area of the Kitchen is 55 m².
Given: the area of the Ballroom is 56 m².
Given: the area of the Gallery is 81 m².
Given: the area of the Porch is 15 m².

 1. The width of the Kitchen: 55 ÷ 5 = 11 m
    It covers 55 m² and is 5 m deep.
 2. The depth of the Gallery: 81 ÷ 9 = 9 m
    It covers 81 m² and is 9 m wide.
 3. The depth of the Office: 9 − 5 = 4 m
    Take the depth of the Kitchen from the depth of the Gallery.
 4. The depth of the Porch: 15 ÷ 5 = 3 m
    It covers 15 m² and is 5 m wide.
 5. The depth of the Ballroom: 4 + 3 = 7 m
    Add the depth of the Office to the depth of the Porch.
 6. The width of the Ballroom: 56 ÷ 7 = 8 m
    It covers 56 m² and is 7 m deep.
 7. The width of the Office: 11 − 8 = 3 m
    Take the width of the Ballroom from the width of the Kitchen.
 8. The area of the Office: 3 × 4 = 12 m²
    It is 3 m wide and 4 m deep.

The area of the Office is 12 m².

3591008935 27101 medium-1-key.svg
1551588691 5257 medium-1-plan.svg
285357307 27123 medium-1-square-key.svg
40026936 5264 medium-1-square-plan.svg
