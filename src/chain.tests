import ./samples { area, depth, width }

fn accepts(rule: Rule, inputs: [Fact], found: Fact) -> Bool {
  Step { rule, inputs, found }.follows()
}

test "each rule takes the right number, and no other" {
  error = each(-1, 0, 1)
  is_right = error == 0
  corner = area(0, 0, 1, 1, 20)
  expect accepts(:multiply, [width(0, 1, 4), depth(0, 1, 5)], area(0, 0, 1, 1, 20 + error))
    == is_right
  expect accepts(:divide, [corner, depth(0, 1, 5)], width(0, 1, 4 + error)) == is_right
  expect accepts(:add, [width(0, 1, 4), width(1, 3, 5)], width(0, 3, 9 + error)) == is_right
  expect accepts(:subtract, [area(0, 0, 1, 2, 50), corner], area(0, 1, 1, 2, 30 + error))
    == is_right
  expect accepts(:scale, [corner, area(0, 1, 1, 2, 30), depth(0, 1, 6)], depth(1, 2, 9 + error))
    == is_right
}

test "a division that leaves a remainder is refused" {
  expect not accepts(:divide, [area(0, 0, 1, 1, 21), depth(0, 1, 5)], width(0, 1, 4))
}

test "right arithmetic about the wrong walls is refused" {
  corner = area(0, 0, 1, 1, 20)
  expect not accepts(:multiply, [width(1, 2, 4), depth(0, 1, 5)], corner)
  expect not accepts(:add, [width(0, 1, 4), width(2, 3, 5)], width(0, 3, 9))
  expect not accepts(:add, [width(0, 1, 4), depth(1, 3, 5)], width(0, 3, 9))
  expect not accepts(:add, [corner, area(1, 0, 2, 2, 30)], area(0, 0, 2, 2, 50))
  expect not accepts(:scale, [corner, area(0, 1, 2, 2, 30), depth(0, 1, 6)], depth(1, 2, 9))
}

test "a chain has to be in order, and to use all that it has" {
  clues = [area(0, 0, 1, 1, 20), width(0, 1, 4), width(1, 2, 7)]
  first = Step { rule: :divide, inputs: clues[..2], found: depth(0, 1, 5) }
  second = Step { rule: :multiply, inputs: [clues[2], first.found], found: area(1, 0, 2, 1, 35) }
  idle = Step { rule: :add, inputs: clues[1..], found: width(0, 2, 11) }
  expect is_sound(clues, [first, second]) and is_lean(clues, [first, second])
  expect not is_sound(clues, [second, first])
  expect not is_sound(clues[1..], [first, second])
  expect not is_lean(clues, [first])
  expect not is_lean(clues, [first, idle, second])
}

test "a chain can't be padded by finding a fact again" {
  clues = [area(0, 0, 1, 1, 20), width(0, 1, 4), width(1, 2, 7)]
  first = Step { rule: :divide, inputs: clues[..2], found: depth(0, 1, 5) }
  back = Step { rule: :divide, inputs: [clues[0], first.found], found: clues[1] }
  last = Step { rule: :multiply, inputs: [clues[2], first.found], found: area(1, 0, 2, 1, 35) }
  expect not is_lean(clues, [first, first, last])
  expect not is_lean(clues, [first, back, first, last])
  expect not is_lean([clues[0], clues[1], clues[2], first.found], [first, last])
}
