No. 18446744073709551615 · Easy · 4 steps
What is the area of the Parlour?

Given: the width of the Den is 6 m.
Given: the width of the Parlour is 6 m.
Given: the area of the Den is 22 m².
Given: the area of the Office is 33 m².
Given: the area of the Study is 57 m².

 1. The width of the Office: 6 ÷ 2 × 3 = 9 m
    The Den and the Office are equally deep, so their widths are in the ratio of their areas, 22 : 33 = 2 : 3.
 2. The distance between the Parlour's right wall and the Office's right wall: 9 − 6 = 3 m
    Take the width of the Parlour from the width of the Office.
 3. The width of the Study: 3 + 6 = 9 m
    Add the distance between the Parlour's right wall and the Office's right wall to the width of the Den.
 4. The area of the Parlour: 57 ÷ 3 × 2 = 38 m²
    The Study and the Parlour are equally deep, so their areas are in the ratio of their widths, 9 : 6 = 3 : 2.

The area of the Parlour is 38 m².

2108716687 15281 easy-18446744073709551615-key.svg
3687554280 3972 easy-18446744073709551615-plan.svg
