import ./riddle

test "a wall goes to the nearest pixel, and a half goes up" {
  expect scaled([0, 101, 102, 103, 106, 400], 500) == [0, 126, 128, 129, 133, 500]
}

test "easy 1 is stretched down the page" {
  usual = riddle.make(:easy, 1).drawn
  expect usual.xs.last() == 573 and usual.ys == [0, 291, 348, 458]
  expect stretched(usual) == Plan { ..usual, ys: [0, 364, 435, 573] }
}

test "easy 25 is stretched across the page" {
  usual = riddle.make(:easy, 25).drawn
  expect usual.xs.last() == 292 and usual.ys.last() == 412
  expect stretched(usual).xs.last() == 412 and stretched(usual).ys == usual.ys
}

test "easy 88 is square already" {
  usual = riddle.make(:easy, 88).drawn
  expect stretched(usual) == usual
}
