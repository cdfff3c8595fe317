No. 1 · Easy · 5 steps
What is the area of the Porch?

Given: the depth of the Hall is 8 m.
Given: the width of Den + Porch is 3 m.
Given: the area of the Hall is 72 m².
Given: the area of the Den is 18 m².
Given: the area of the Nursery is 27 m².

 1. The area of Hall + Nursery: 72 + 27 = 99 m²
    The Hall and the Nursery make one rectangle.
 2. The width of the Hall: 72 ÷ 8 = 9 m
    It covers 72 m² and is 8 m deep.
 3. The depth of Hall + Nursery: 99 ÷ 9 = 11 m
    It covers 99 m² and is 9 m wide (like the Hall).
 4. The area of Den + Porch: 3 × 11 = 33 m²
    It is 3 m wide and 11 m deep (like Hall + Nursery).
 5. The area of the Porch: 33 − 18 = 15 m²
    Take the Den away from Den + Porch.

The area of the Porch is 15 m².

129215666 13689 easy-1-key.svg
3425408241 3930 easy-1-plan.svg
1544975298 13706 easy-1-square-key.svg
747319590 3930 easy-1-square-plan.svg
