// One room on the left, and two on the right.
fn three_rooms() -> Plan {
  Plan([rect(0, 0, 4, 9), rect(4, 0, 10, 3), rect(4, 3, 10, 9)])
}

test "walls are numbered in order, and rooms go back where they were" {
  plan = three_rooms()
  expect plan.xs == [0, 4, 10] and plan.ys == [0, 3, 9]
  expect plan.rooms == [rect(0, 0, 1, 2), rect(1, 0, 2, 1), rect(1, 1, 2, 2)]
  expect plan.place(plan.rooms[2]) == rect(4, 3, 10, 9)
  expect plan.place(plan.outline()).area() == 90
}

test "a block never cuts through a room" {
  plan = three_rooms()
  expect Set.of(blocks(plan.rooms)) == Set.of(plan.rooms + [rect(1, 0, 2, 2), plan.outline()])
  expect blocks(plan.rooms).size == 5
}
