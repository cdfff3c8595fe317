No. 59171 · Easy · 4 steps
What is the area of the Laundry?

Given: the depth of the Laundry is 4 m.
Given: the depth of the Library is 6 m.
Given: the area of the Office is 21 m².
Given: the area of the Parlour is 34 m².
Given: the area of the Library is 51 m².

 1. The distance between the Laundry's bottom wall and the Library's bottom wall: 6 − 4 = 2 m
    Take the depth of the Laundry from the depth of the Library.
 2. The depth of the Parlour: 6 ÷ 3 × 2 = 4 m
    The Library and the Parlour are equally wide, so their depths are in the ratio of their areas, 51 : 34 = 3 : 2.
 3. The depth of the Office: 2 + 4 = 6 m
    Add the distance between the Laundry's bottom wall and the Library's bottom wall to the depth of the Parlour.
 4. The area of the Laundry: 21 ÷ 3 × 2 = 14 m²
    The Office and the Laundry are equally wide, so their areas are in the ratio of their depths, 6 : 4 = 3 : 2.

The area of the Laundry is 14 m².

83207374 15269 easy-59171-key.svg
2049347483 3941 easy-59171-plan.svg
