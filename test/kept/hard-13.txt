No. 13 · Hard · 10 steps
What is the area of the Parlour?

Given: the width of the Study is 6 m.
Given: the depth of Pantry + Porch is 9 m.
Given: the area of the Study is 26 m².
Given: the area of the Hall is 205 m².
Given: the area of the Porch is 17 m².
Given: the area of the Pantry is 10 m².
Given: the area of the Office is 14 m².
Given: the area of the Larder is 13 m².
Given: the area of the Studio is 52 m².
Given: the area of the Nursery is 23 m².

 1. The area of Pantry + Porch: 10 + 17 = 27 m²
    The Pantry and the Porch make one rectangle.
 2. The width of Pantry + Porch: 27 ÷ 9 = 3 m
    It covers 27 m² and is 9 m deep.
 3. The area of Studio + Larder: 52 + 13 = 65 m²
    The Studio and the Larder make one rectangle.
 4. The width of Studio + Larder: 6 ÷ 2 × 5 = 15 m
    The Study and Studio + Larder are equally deep, so their widths are in the ratio of their areas, 26 : 65 = 2 : 5.
 5. The width of the Pantry-to-Parlour block: 15 + 6 = 21 m
    Add the width of Studio + Larder to the width of the Study.
 6. The area of Pantry + Porch + Office: 27 + 14 = 41 m²
    Pantry + Porch and the Office make one rectangle.
 7. The area of the Pantry-to-Parlour block: 41 × 7 = 287 m²
    Pantry + Porch + Office and the Pantry-to-Parlour block are equally deep, so their areas are in the ratio of their widths, 3 : 21 = 1 : 7. Pantry + Porch + Office is 3 m wide (like Pantry + Porch).
 8. The area of Hall + Nursery + Parlour: 287 − 41 = 246 m²
    Take Pantry + Porch + Office away from the Pantry-to-Parlour block.
 9. The area of Nursery + Parlour: 246 − 205 = 41 m²
    Take the Hall away from Hall + Nursery + Parlour.
10. The area of the Parlour: 41 − 23 = 18 m²
    Take the Nursery away from Nursery + Parlour.

The area of the Parlour is 18 m².

434154917 30739 hard-13-key.svg
440046227 5550 hard-13-plan.svg
