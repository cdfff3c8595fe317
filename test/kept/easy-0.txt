No. 0 · Easy · 4 steps
What is the area of the Study?

Given: the width of Hall + Den is 5 m.
Given: the width of Parlour + Study is 8 m.
Given: the area of the Den is 25 m².
Given: the area of the Parlour is 40 m².
Given: the area of the Hall is 35 m².

 1. The area of Hall + Den: 35 + 25 = 60 m²
    The Hall and the Den make one rectangle.
 2. The depth of Hall + Den: 60 ÷ 5 = 12 m
    It covers 60 m² and is 5 m wide.
 3. The area of Parlour + Study: 8 × 12 = 96 m²
    It is 8 m wide and 12 m deep (like Hall + Den).
 4. The area of the Study: 96 − 40 = 56 m²
    Take the Parlour away from Parlour + Study.

The area of the Study is 56 m².

3223754193 11262 easy-0-key.svg
243336166 3943 easy-0-plan.svg
