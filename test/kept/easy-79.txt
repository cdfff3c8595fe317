No. 79 · Easy · 5 steps
What is the area of the Hall?

Given: the depth of the house is 10 m.
Given: the width of the Study is 6 m.
Given: the area of the Study is 20 m².
Given: the area of the Pantry is 10 m².
Given: the area of the Nursery is 10 m².

 1. The area of Pantry + Study: 10 + 20 = 30 m²
    The Pantry and the Study make one rectangle.
 2. The area of Pantry + Study + Nursery: 30 + 10 = 40 m²
    Pantry + Study and the Nursery make one rectangle.
 3. The width of Pantry + Study + Nursery: 6 × 2 = 12 m
    The Study and Pantry + Study + Nursery are equally deep, so their widths are in the ratio of their areas, 20 : 40 = 1 : 2.
 4. The area of the house: 12 × 10 = 120 m²
    It is 12 m wide (like Pantry + Study + Nursery) and 10 m deep.
 5. The area of the Hall: 120 − 40 = 80 m²
    Take Pantry + Study + Nursery away from the house.

The area of the Hall is 80 m².

1787565401 13454 easy-79-key.svg
2954425025 3953 easy-79-plan.svg
