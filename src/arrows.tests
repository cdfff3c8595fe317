import ./maker
import ./puzzle { Grade }
import ./samples { small_riddle, width }

test "overlapping lengths take different margins or tiers" {
  lengths = [width(0, 3, 10), width(0, 1, 4), width(1, 3, 6), width(0, 2, 7)]
  expect arrange(small_riddle().drawn, lengths).map(arrow => (arrow.fact.value, arrow.level))
    == [(4, -28), (7, 248), (6, -28), (10, -56)]
}

test "a clue's arrow is in its own room, or beside an outer wall that both of its walls reach" {
  made = maker.make(each(Grade.all), u64(each(0..15)), draft_count: 1)
  house = made.drawn.place(made.drawn.outline())
  for arrow in arrange(made.drawn, made.puzzle.clues) {
    edge = house.side(arrow.axis.other()).to
    expect match arrow.place {
      :inside(room) => made.drawn.place(room).side(arrow.axis) == arrow.ends
      :near_margin => arrow.walls == (0, 0)
      :far_margin => arrow.walls == (edge, edge)
    }
  }
}

test "no arrow runs over another's line or label" {
  made = maker.make(each(Grade.all), u64(each(0..15)), draft_count: 1)
  placed = arrange(made.drawn, made.puzzle.clues + made.puzzle.steps.map(step => step.found))
  for a in placed {
    for b in placed {
      if a == b or a.axis != b.axis or (a.level - b.level).abs() >= 24 { continue }
      expect not a.ends.overlaps(b.ends)
        and not a.ends.overlaps(b.label)
        and not a.label.overlaps(b.label)
    }
  }
}
