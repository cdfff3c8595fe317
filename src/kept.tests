// A number keeps its riddle in later versions. test/kept.sh does the same for the pictures.
import ./riddle
import ./wording

test "easy riddle 0 keeps its text" {
  expect wording.transcript(riddle.make(:easy, 0)) == """
    No. 0 · Easy · 4 steps
    What is the area of the Study?

    Given: the width of Hall + Den is 5 m.
    Given: the width of Parlour + Study is 8 m.
    Given: the area of the Den is 25 m².
    Given: the area of the Parlour is 40 m².
    Given: the area of the Hall is 35 m².

     1. The area of Hall + Den: 35 + 25 = 60 m²
        The Hall and the Den make one rectangle.
     2. The depth of Hall + Den: 60 ÷ 5 = 12 m
        It covers 60 m² and is 5 m wide.
     3. The area of Parlour + Study: 8 × 12 = 96 m²
        It is 8 m wide and 12 m deep (like Hall + Den).
     4. The area of the Study: 96 − 40 = 56 m²
        Take the Parlour away from Parlour + Study.

    The area of the Study is 56 m².
    """
}

test "easy riddle 1 keeps its text" {
  expect wording.transcript(riddle.make(:easy, 1)) == """
    No. 1 · Easy · 5 steps
    What is the area of the Porch?

    Given: the depth of the Hall is 8 m.
    Given: the width of Den + Porch is 3 m.
    Given: the area of the Hall is 72 m².
    Given: the area of the Den is 18 m².
    Given: the area of the Nursery is 27 m².

     1. The area of Hall + Nursery: 72 + 27 = 99 m²
        The Hall and the Nursery make one rectangle.
     2. The width of the Hall: 72 ÷ 8 = 9 m
        It covers 72 m² and is 8 m deep.
     3. The depth of Hall + Nursery: 99 ÷ 9 = 11 m
        It covers 99 m² and is 9 m wide (like the Hall).
     4. The area of Den + Porch: 3 × 11 = 33 m²
        It is 3 m wide and 11 m deep (like Hall + Nursery).
     5. The area of the Porch: 33 − 18 = 15 m²
        Take the Den away from Den + Porch.

    The area of the Porch is 15 m².
    """
}

test "medium riddle 0 keeps its text" {
  expect wording.transcript(riddle.make(:medium, 0)) == """
    No. 0 · Medium · 8 steps
    What is the area of the Laundry?

    Given: the depth of Laundry + Snug is 4 m.
    Given: the width of the Bedroom is 6 m.
    Given: the area of the Study is 22 m².
    Given: the area of the Bedroom is 44 m².
    Given: the area of the Kitchen is 60 m².
    Given: the area of the Ballroom is 70 m².
    Given: the area of the Snug is 16 m².

     1. The area of Study + Bedroom: 22 + 44 = 66 m²
        The Study and the Bedroom make one rectangle.
     2. The area of Kitchen + Study + Bedroom: 60 + 66 = 126 m²
        The Kitchen and Study + Bedroom make one rectangle.
     3. The width of Study + Bedroom: 6 ÷ 2 × 3 = 9 m
        The Bedroom and Study + Bedroom are equally deep, so their widths are in the ratio of their areas, 44 : 66 = 2 : 3.
     4. The depth of Kitchen + Study + Bedroom: 126 ÷ 9 = 14 m
        It covers 126 m² and is 9 m wide (like Study + Bedroom).
     5. The depth of the Ballroom: 14 − 4 = 10 m
        Take the depth of Laundry + Snug from the depth of Kitchen + Study + Bedroom.
     6. The width of the Ballroom: 70 ÷ 10 = 7 m
        It covers 70 m² and is 10 m deep.
     7. The area of Laundry + Snug: 7 × 4 = 28 m²
        It is 7 m wide (like the Ballroom) and 4 m deep.
     8. The area of the Laundry: 28 − 16 = 12 m²
        Take the Snug away from Laundry + Snug.

    The area of the Laundry is 12 m².
    """
}

test "medium riddle 5 keeps its text" {
  expect wording.transcript(riddle.make(:medium, 5)) == """
    No. 5 · Medium · 7 steps
    What is the area of the Laundry?

    Given: the width of the Porch-to-Study block is 9 m.
    Given: the depth of the Porch is 3 m.
    Given: the area of the Porch is 12 m².
    Given: the area of the Studio is 40 m².
    Given: the area of the Kitchen is 30 m².
    Given: the area of the Lounge is 48 m².

     1. The width of the Porch: 12 ÷ 3 = 4 m
        It covers 12 m² and is 3 m deep.
     2. The area of the Study: 30 ÷ 6 × 5 = 25 m²
        The Lounge and the Studio are equally wide, so their depths are in the ratio of their areas, 48 : 40 = 6 : 5. The Kitchen and the Study run alongside them, so their areas are in the same ratio.
     3. The area of Kitchen + Study: 30 + 25 = 55 m²
        The Kitchen and the Study make one rectangle.
     4. The width of Kitchen + Study: 9 − 4 = 5 m
        Take the width of the Porch from the width of the Porch-to-Study block.
     5. The depth of Kitchen + Study: 55 ÷ 5 = 11 m
        It covers 55 m² and is 5 m wide.
     6. The depth of the Laundry: 11 − 3 = 8 m
        Take the depth of the Porch from the depth of Kitchen + Study.
     7. The area of the Laundry: 4 × 8 = 32 m²
        It is 4 m wide (like the Porch) and 8 m deep.

    The area of the Laundry is 32 m².
    """
}

test "hard riddle 5 keeps its text" {
  expect wording.transcript(riddle.make(:hard, 5)) == """
    No. 5 · Hard · 14 steps
    What is the area of the Larder?

    Given: the width of Kitchen + Laundry is 15 m.
    Given: the width of the Gallery is 5 m.
    Given: the area of the Gallery is 55 m².
    Given: the area of the Lounge is 35 m².
    Given: the area of the Parlour is 40 m².
    Given: the area of the Studio is 49 m².
    Given: the area of the Kitchen is 25 m².
    Given: the area of the Laundry is 20 m².
    Given: the area of the Pantry is 11 m².
    Given: the area of the Nursery is 22 m².

     1. The area of Nursery + Pantry: 22 + 11 = 33 m²
        The Nursery and the Pantry make one rectangle.
     2. The area of Nursery + Gallery + Pantry: 33 + 55 = 88 m²
        Nursery + Pantry and the Gallery make one rectangle.
     3. The depth of the Gallery: 55 ÷ 5 = 11 m
        It covers 55 m² and is 5 m wide.
     4. The width of Nursery + Gallery + Pantry: 88 ÷ 11 = 8 m
        It covers 88 m² and is 11 m deep (like the Gallery).
     5. The width of the Lounge: 15 − 8 = 7 m
        Take the width of Nursery + Gallery + Pantry from the width of Kitchen + Laundry.
     6. The area of Kitchen + Laundry: 25 + 20 = 45 m²
        The Kitchen and the Laundry make one rectangle.
     7. The depth of Kitchen + Laundry: 45 ÷ 15 = 3 m
        It covers 45 m² and is 15 m wide.
     8. The depth of the Lounge: 35 ÷ 7 = 5 m
        It covers 35 m² and is 7 m wide.
     9. The depth of the Parlour: 3 + 5 = 8 m
        Add the depth of Kitchen + Laundry to the depth of the Lounge.
    10. The width of the Parlour: 40 ÷ 8 = 5 m
        It covers 40 m² and is 8 m deep.
    11. The width of Studio + Larder: 7 + 5 = 12 m
        Add the width of the Lounge to the width of the Parlour.
    12. The depth of Studio + Larder: 11 − 5 = 6 m
        Take the depth of the Lounge from the depth of the Gallery.
    13. The area of Studio + Larder: 12 × 6 = 72 m²
        It is 12 m wide and 6 m deep.
    14. The area of the Larder: 72 − 49 = 23 m²
        Take the Studio away from Studio + Larder.

    The area of the Larder is 23 m².
    """
}

test "easy riddle 59171 keeps its text" {
  expect wording.transcript(riddle.make(:easy, 59171)) == """
    No. 59171 · Easy · 4 steps
    What is the area of the Laundry?

    Given: the depth of the Laundry is 4 m.
    Given: the depth of the Library is 6 m.
    Given: the area of the Office is 21 m².
    Given: the area of the Parlour is 34 m².
    Given: the area of the Library is 51 m².

     1. The distance between the Laundry's bottom wall and the Library's bottom wall: 6 − 4 = 2 m
        Take the depth of the Laundry from the depth of the Library.
     2. The depth of the Parlour: 6 ÷ 3 × 2 = 4 m
        The Library and the Parlour are equally wide, so their depths are in the ratio of their areas, 51 : 34 = 3 : 2.
     3. The depth of the Office: 2 + 4 = 6 m
        Add the distance between the Laundry's bottom wall and the Library's bottom wall to the depth of the Parlour.
     4. The area of the Laundry: 21 ÷ 3 × 2 = 14 m²
        The Office and the Laundry are equally wide, so their areas are in the ratio of their depths, 6 : 4 = 3 : 2.

    The area of the Laundry is 14 m².
    """
}

test "easy riddle 79 keeps its text" {
  expect wording.transcript(riddle.make(:easy, 79)) == """
    No. 79 · Easy · 5 steps
    What is the area of the Hall?

    Given: the depth of the house is 10 m.
    Given: the width of the Study is 6 m.
    Given: the area of the Study is 20 m².
    Given: the area of the Pantry is 10 m².
    Given: the area of the Nursery is 10 m².

     1. The area of Pantry + Study: 10 + 20 = 30 m²
        The Pantry and the Study make one rectangle.
     2. The area of Pantry + Study + Nursery: 30 + 10 = 40 m²
        Pantry + Study and the Nursery make one rectangle.
     3. The width of Pantry + Study + Nursery: 6 × 2 = 12 m
        The Study and Pantry + Study + Nursery are equally deep, so their widths are in the ratio of their areas, 20 : 40 = 1 : 2.
     4. The area of the house: 12 × 10 = 120 m²
        It is 12 m wide (like Pantry + Study + Nursery) and 10 m deep.
     5. The area of the Hall: 120 − 40 = 80 m²
        Take Pantry + Study + Nursery away from the house.

    The area of the Hall is 80 m².
    """
}
