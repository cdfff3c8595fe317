No. 42 · Medium · 8 steps
What is the area of the Studio?

Given: the width of the house is 19 m.
Given: the width of the Bedroom is 4 m.
Given: the area of the Laundry is 30 m².
Given: the area of the Bedroom is 32 m².
Given: the area of the Larder is 28 m².
Given: the area of the Pantry is 28 m².
Given: the area of the Office is 28 m².

 1. The area of Bedroom + Office: 32 + 28 = 60 m²
    The Bedroom and the Office make one rectangle.
 2. The area of Bedroom + Office + Laundry: 60 + 30 = 90 m²
    Bedroom + Office and the Laundry make one rectangle.
 3. The depth of the Bedroom: 32 ÷ 4 = 8 m
    It covers 32 m² and is 4 m wide.
 4. The depth of Bedroom + Office + Laundry: 8 ÷ 2 × 3 = 12 m
    Bedroom + Office and Bedroom + Office + Laundry are equally wide, so their depths are in the ratio of their areas, 60 : 90 = 2 : 3. Bedroom + Office is 8 m deep (like the Bedroom).
 5. The area of the house: 19 × 12 = 228 m²
    It is 19 m wide and 12 m deep (like Bedroom + Office + Laundry).
 6. The area of Larder + Pantry: 28 + 28 = 56 m²
    The Larder and the Pantry make one rectangle.
 7. The area of the Bedroom-to-Pantry block: 90 + 56 = 146 m²
    Bedroom + Office + Laundry and Larder + Pantry make one rectangle.
 8. The area of the Studio: 228 − 146 = 82 m²
    Take the Bedroom-to-Pantry block away from the house.

The area of the Studio is 82 m².

3201570559 21342 medium-42-key.svg
3278974315 4596 medium-42-plan.svg
1499084006 21383 medium-42-square-key.svg
964857153 4597 medium-42-square-plan.svg
