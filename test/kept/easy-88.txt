No. 88 · Easy · 4 steps
What is the area of the Parlour?

Given: the depth of the Parlour is 6 m.
Given: the depth of the Studio is 6 m.
Given: the area of the Porch is 14 m².
Given: the area of the Nursery is 38 m².
Given: the area of the Studio is 57 m².

 1. The depth of the Nursery: 6 ÷ 3 × 2 = 4 m
    The Studio and the Nursery are equally wide, so their depths are in the ratio of their areas, 57 : 38 = 3 : 2.
 2. The distance between the Porch's bottom wall and the Studio's bottom wall: 6 − 4 = 2 m
    Take the depth of the Nursery from the depth of the Parlour.
 3. The depth of the Porch: 6 − 2 = 4 m
    Take the distance between the Porch's bottom wall and the Studio's bottom wall from the depth of the Studio.
 4. The area of the Parlour: 14 ÷ 2 × 3 = 21 m²
    The Porch and the Parlour are equally wide, so their areas are in the ratio of their depths, 4 : 6 = 2 : 3.

The area of the Parlour is 21 m².

1769398638 15263 easy-88-key.svg
575065406 3949 easy-88-plan.svg
4084189317 15277 easy-88-square-key.svg
575065406 3949 easy-88-square-plan.svg
