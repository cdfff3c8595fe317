fn listing_of(by_grade: List<Count>, seed: u64) -> Text {
  choose(Counts { by_grade }, seed).listing()
}

test "counts are read from easy to fiendish" {
  counts = Counts.read("20,3,0,01") else panic("they're valid")
  expect Grade.all.map(grade => counts.wanted(grade)) == [20, 3, 0, 1]
  expect "{counts}" == "20,3,0,1"
}

test "anything but four counts from 0 to 20, not all 0, is refused" {
  text = each(
    "",
    "1",
    "1,1,1",
    "1,1,1,1,1",
    "1,1,1,1,",
    "1,,1,1",
    "0,0,0,0",
    "0,0,0,21",
    "2,-1,0,0",
    "+1,0,0,0",
    "1, 1,1,1",
    "1.0,0,0,0",
    "a,b,c,d",
    "18446744073709551617,0,0,0",
  )
  expect Counts.read(text) is none
}

test "twins are passed over, and puzzles go by their steps and then the order taken" {
  expect listing_of([8, 0, 0, 0], 0) == """
    Puzzle 1: No. 0 · Easy · 4 steps · Study 56 m²
    Puzzle 2: No. 2 · Easy · 4 steps · Office 27 m²
    Puzzle 3: No. 4 · Easy · 4 steps · Kitchen 68 m²
    Puzzle 4: No. 8 · Easy · 4 steps · Hall 55 m²
    Puzzle 5: No. 1 · Easy · 5 steps · Porch 15 m²
    Puzzle 6: No. 5 · Easy · 5 steps · Larder 20 m²
    Puzzle 7: No. 6 · Easy · 5 steps · Lounge 92 m²
    Puzzle 8: No. 9 · Easy · 5 steps · Porch 30 m²
    Passed over: Easy No. 3, a twin of No. 1
    Passed over: Easy No. 7, a twin of No. 2
    Next free number: 10
    """
}

test "each grade starts from the seed, and the next free number follows the furthest" {
  set_time_limit(120s)
  expect listing_of([2, 2, 1, 1], 4) == """
    Puzzle 1: No. 4 · Easy · 4 steps · Kitchen 68 m²
    Puzzle 2: No. 5 · Easy · 5 steps · Larder 20 m²
    Puzzle 3: No. 5 · Medium · 7 steps · Laundry 32 m²
    Puzzle 4: No. 4 · Medium · 8 steps · Bedroom 39 m²
    Puzzle 5: No. 4 · Hard · 13 steps · Parlour 45 m²
    Puzzle 6: No. 4 · Fiendish · 18 steps · Porch 25 m²
    Next free number: 6
    """
}

test "a medium twin is passed over too" {
  expect listing_of([0, 4, 0, 0], 22) == """
    Puzzle 1: No. 24 · Medium · 6 steps · Snug 18 m²
    Puzzle 2: No. 26 · Medium · 7 steps · Ballroom 74 m²
    Puzzle 3: No. 22 · Medium · 8 steps · Snug 30 m²
    Puzzle 4: No. 23 · Medium · 8 steps · Office 15 m²
    Passed over: Medium No. 25, a twin of No. 22
    Next free number: 27
    """
}

test "after the largest number comes 0" {
  expect listing_of([3, 2, 0, 0], 18446744073709551614) == """
    Puzzle 1: No. 18446744073709551614 · Easy · 4 steps · Larder 15 m²
    Puzzle 2: No. 18446744073709551615 · Easy · 4 steps · Parlour 38 m²
    Puzzle 3: No. 0 · Easy · 4 steps · Study 56 m²
    Puzzle 4: No. 18446744073709551614 · Medium · 7 steps · Nursery 9 m²
    Puzzle 5: No. 18446744073709551615 · Medium · 8 steps · Snug 12 m²
    Next free number: 1
    """
}

test "there are 20 easy riddles with no twins among them" {
  expect listing_of([20, 0, 0, 0], 100) == """
    Puzzle 1: No. 129 · Easy · 3 steps · Snug 52 m²
    Puzzle 2: No. 101 · Easy · 4 steps · Study 33 m²
    Puzzle 3: No. 102 · Easy · 4 steps · Nursery 51 m²
    Puzzle 4: No. 105 · Easy · 4 steps · Gallery 39 m²
    Puzzle 5: No. 107 · Easy · 4 steps · Hall 26 m²
    Puzzle 6: No. 111 · Easy · 4 steps · Porch 18 m²
    Puzzle 7: No. 113 · Easy · 4 steps · Hall 33 m²
    Puzzle 8: No. 118 · Easy · 4 steps · Studio 18 m²
    Puzzle 9: No. 123 · Easy · 4 steps · Pantry 22 m²
    Puzzle 10: No. 127 · Easy · 4 steps · Den 26 m²
    Puzzle 11: No. 100 · Easy · 5 steps · Larder 9 m²
    Puzzle 12: No. 103 · Easy · 5 steps · Den 16 m²
    Puzzle 13: No. 104 · Easy · 5 steps · Den 72 m²
    Puzzle 14: No. 108 · Easy · 5 steps · Library 55 m²
    Puzzle 15: No. 109 · Easy · 5 steps · Lounge 78 m²
    Puzzle 16: No. 112 · Easy · 5 steps · Studio 17 m²
    Puzzle 17: No. 114 · Easy · 5 steps · Gallery 49 m²
    Puzzle 18: No. 116 · Easy · 5 steps · Nursery 35 m²
    Puzzle 19: No. 120 · Easy · 5 steps · Den 22 m²
    Puzzle 20: No. 122 · Easy · 5 steps · Library 57 m²
    Passed over: Easy No. 106, a twin of No. 105
    Passed over: Easy No. 110, a twin of No. 109
    Passed over: Easy No. 115, a twin of No. 102
    Passed over: Easy No. 117, a twin of No. 105
    Passed over: Easy No. 119, a twin of No. 112
    Passed over: Easy No. 121, a twin of No. 112
    Passed over: Easy No. 124, a twin of No. 114
    Passed over: Easy No. 125, a twin of No. 120
    Passed over: Easy No. 126, a twin of No. 114
    Passed over: Easy No. 128, a twin of No. 105
    Next free number: 130
    """
}
