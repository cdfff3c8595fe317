import ./maker
import ./plan { Plan, rect }
import ./puzzle { Grade }
import ./samples { area, depth, width }
import ./viewer

fn alone(figure: Figure) -> Text { svg.document("Plan", figure.size, figure.content) }

fn expect_same_and_legible(made: Riddle, steps: [Step]) {
  usual = viewer.view(alone(floor_plan(made, steps)))
  for lettering in usual_lettering..=largest_lettering {
    sheet = alone(floor_plan(made, steps, lettering))
    expect viewer.view(sheet) == usual
    expect viewer.smallest_font(sheet) == lettering
    viewer.expect_legible(sheet)
  }
}

test "a key's plan says the same with larger letters, and can still be read" {
  set_time_limit(120s)
  made = maker.make(each(Grade.all), u64(each(0..10)), draft_count: 1)
  expect_same_and_legible(made, made.puzzle.steps)
}

test "the smallest room has space for a long name, its area and two arrows" {
  // No wall of a pinwheel's middle room reaches the same margin as the one opposite, so its arrows
  // go inside it. The puzzle is only there to be drawn, and isn't true of this house.
  drawn = Plan([
    rect(0, 0, 272, 100),
    rect(272, 0, 408, 200),
    rect(0, 100, 136, 300),
    rect(136, 100, 272, 200),
    rect(136, 200, 408, 300),
  ])
  donor = maker.make(:easy, 2)
  made = Riddle(
    1,
    drawn,
    donor.puzzle,
    drawn,
    ["Den", "Hall", "Study", "Bedroom", "Porch"],
    shortcut_search: :ruled_out,
  )

  // The house's area isn't drawn, so these first steps only give the badges two digits.
  found = List.filled(19, area(0, 0, 3, 3, 999))
    + [width(1, 2, 20), depth(1, 2, 20), area(1, 1, 2, 2, 100)]
  expect_same_and_legible(made, found.map(fact => Step { rule: :add, inputs: [], found: fact }))
}
