No. 35 · Easy · 4 steps
What is the area of the Parlour?

Given: the width of Parlour + Bedroom + Snug is 10 m.
Given: the width of the Lounge is 4 m.
Given: the area of the Bedroom is 18 m².
Given: the area of the Lounge is 40 m².
Given: the area of the Snug is 22 m².

 1. The depth of the Lounge: 40 ÷ 4 = 10 m
    It covers 40 m² and is 4 m wide.
 2. The area of Parlour + Bedroom + Snug: 10 × 10 = 100 m²
    It is 10 m wide and 10 m deep (like the Lounge).
 3. The area of Bedroom + Snug: 18 + 22 = 40 m²
    The Bedroom and the Snug make one rectangle.
 4. The area of the Parlour: 100 − 40 = 60 m²
    Take Bedroom + Snug away from Parlour + Bedroom + Snug.

The area of the Parlour is 60 m².

1706556049 11410 easy-35-key.svg
2285257456 3948 easy-35-plan.svg
1654476415 11441 easy-35-square-key.svg
2074176745 3950 easy-35-square-plan.svg
