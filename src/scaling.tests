import ./maker
import ./paper { Part }
import ./printer
import ./sheets

fn fit_of(x: Int, y: Int) -> (Int, Bool, Int)? {
  chosen = try fit(Point { x, y }, Point { x: 900, y: 1200 })
  (chosen.percent, chosen.is_sideways, chosen.lettering)
}

test "as a plan grows it shrinks, gets larger letters, lies sideways and is then refused" {
  expect fit_of(400, 300) == (125, false, 11)
  expect fit_of(900, 700) == (100, false, 11)
  expect fit_of(1340, 900) == (67, false, 16)
  expect fit_of(1350, 900) == (88, true, 13)
  expect fit_of(1800, 900) is none
}

test "a plan is the riddle's own and ready to print, whichever way it has to fit" {
  made = maker.make(:medium, 464)
  (width, height, is_sideways) =
    each((paper.body.x, 600, false), (710, 600, false), (350, 710, true))
  var part = Part(1)
  part.add(plan_within(Point { x: width, y: height }, made, made.puzzle.steps))
  page = part.pages()[0]
  printer.expect_ready(page, 1)

  [cutting] = printer.take_apart(page).plans else panic("not one plan")
  expect cutting.is_sideways == is_sideways
  cutting.expect_same_as(sheets.key_sheet(made))
}
