import ./maker
import ./puzzle { Grade }

test "a wall goes to the nearest pixel, and a half goes up" {
  expect scaled([0, 101, 102, 103, 106, 400], 500) == [0, 126, 128, 129, 133, 500]
}

test "easy 1 is stretched down the page" {
  usual = maker.make(:easy, 1).drawn
  expect usual.xs.last() == 573 and usual.ys == [0, 291, 348, 458]
  expect stretched(usual) == Plan { ..usual, ys: [0, 364, 435, 573] }
}

test "easy 25 is stretched across the page" {
  usual = maker.make(:easy, 25).drawn
  expect usual.xs.last() == 292 and usual.ys.last() == 412
  expect stretched(usual).xs.last() == 412 and stretched(usual).ys == usual.ys
}

test "easy 88 is square already" {
  usual = maker.make(:easy, 88).drawn
  expect stretched(usual) == usual
}

test "the walls stay in proportion if that fools a ruler" {
  made = maker.make(:easy, u64(each(1, 25, 88)))
  expect redraw(made.drawn, made.puzzle) == stretched(made.drawn)
}

test "easy 7 could be measured once it's stretched, so its walls move a little" {
  made = maker.make(:easy, 7)
  even = stretched(made.drawn)
  expect even.xs == [0, 143, 358] and even.ys == [0, 160, 238, 358]
  expect not fools_ruler(even, made.puzzle)
  expect redraw(made.drawn, made.puzzle)
    == Plan { ..even, xs: [0, 146, 358], ys: [0, 156, 241, 358] }
}

test "no square plan of easy 2611 is found that fools a ruler" {
  made = maker.make(:easy, 2611)
  expect redraw(made.drawn, made.puzzle) is none
}

fn offset_rooms() -> Plan {
  Plan([
    plan.rect(0, 0, 200, 250),
    plan.rect(200, 0, 500, 250),
    plan.rect(0, 250, 300, 500),
    plan.rect(300, 250, 500, 500),
  ])
}

test "a wall stays 28 pixels from the next, and leaves rooms 136 wide and 100 deep" {
  floor = offset_rooms()
  (axis, wall, least, most) =
    each((Axis.across, 1, 136, 272), (Axis.across, 2, 228, 364), (Axis.down, 1, 100, 400))
  for at in -10..510 {
    expect (with_wall_at(floor, axis, wall, at, []) is not none) == (least <= at <= most)
  }
}

test "a room that may be narrow can be 100 pixels wide" {
  floor = offset_rooms()
  expect with_wall_at(floor, :across, 1, 100, [floor.rooms[0]]) is not none
  expect with_wall_at(floor, :across, 1, 99, [floor.rooms[0]]) is none
  expect with_wall_at(floor, :across, 1, 135, floor.rooms[1..]) is none
}

test "a room is narrowed only if nothing is found otherwise" {
  (seed, is_narrowed) = each((0, false), (5, false), (35, true), (61, true), (68, true))
  made = maker.make(:easy, u64(seed))
  floor = redraw(made.drawn, made.puzzle) else panic("it can be drawn square")
  expect fools_ruler(floor, made.puzzle)
  expect floor.rooms.any(room => floor.place(room).x.length() < 136) == is_narrowed
}

test "no wall that has moved could go a pixel back" (grade: Grade, seed: u64) {
  set_time_limit(120s)
  made = maker.make(grade, seed, draft_count: 1)
  floor = redraw(made.drawn, made.puzzle) else return
  expect fools_ruler(floor, made.puzzle)
  for axis in Axis.all {
    for wall, home in stretched(made.drawn).walls(axis) {
      at = floor.walls(axis)[wall]
      if at != home
          and with_wall_at(floor, axis, wall, at + (home - at).sign(), []) is some(nearer) {
        expect not fools_ruler(nearer, made.puzzle)
      }
    }
  }
}

test "the Bedroom of medium 42 may not be narrowed, since its depth is shown inside it" {
  made = maker.make(:medium, 42)
  expect rooms_without_depth_arrows(made.drawn, made.puzzle)
    == made.drawn.rooms.filter(room => made.name_of(room) != "Bedroom")
}
