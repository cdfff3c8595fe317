No. 23 · Hard · 11 steps
What is the area of the Porch?

Given: the width of Ballroom + Porch is 15 m.
Given: the width of Pantry + Hall + Larder is 12 m.
Given: the area of the Lounge is 63 m².
Given: the area of the Snug is 21 m².
Given: the area of the Larder is 12 m².
Given: the area of the Den is 28 m².
Given: the area of the Ballroom is 93 m².
Given: the area of the Hall is 56 m².
Given: the area of the Pantry is 16 m².

 1. The area of Pantry + Larder: 16 + 12 = 28 m²
    The Pantry and the Larder make one rectangle.
 2. The area of Den + Office: 28 ÷ 4 × 7 = 49 m²
    The Pantry and Pantry + Larder are equally wide, so their depths are in the ratio of their areas, 16 : 28 = 4 : 7. The Den and Den + Office run alongside them, so their areas are in the same ratio.
 3. The area of Pantry + Hall + Larder: 28 + 56 = 84 m²
    Pantry + Larder and the Hall make one rectangle.
 4. The area of the Den-to-Hall block: 49 + 84 = 133 m²
    Den + Office and Pantry + Hall + Larder make one rectangle.
 5. The area of the Snug-to-Hall block: 21 + 133 = 154 m²
    The Snug and the Den-to-Hall block make one rectangle.
 6. The depth of Pantry + Hall + Larder: 84 ÷ 12 = 7 m
    It covers 84 m² and is 12 m wide.
 7. The width of the Snug-to-Hall block: 154 ÷ 7 = 22 m
    It covers 154 m² and is 7 m deep (like Pantry + Hall + Larder).
 8. The width of the Lounge: 22 − 15 = 7 m
    Take the width of Ballroom + Porch from the width of the Snug-to-Hall block.
 9. The depth of the Lounge: 63 ÷ 7 = 9 m
    It covers 63 m² and is 7 m wide.
10. The area of Ballroom + Porch: 15 × 9 = 135 m²
    It is 15 m wide and 9 m deep (like the Lounge).
11. The area of the Porch: 135 − 93 = 42 m²
    Take the Ballroom away from Ballroom + Porch.

The area of the Porch is 42 m².

1778626382 33283 hard-23-key.svg
2361195933 5440 hard-23-plan.svg
