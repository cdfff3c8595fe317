// Lays out a single riddle's two sheets: the puzzle and its key.
import markup
import ./cards { gutter }
import ./drawing { Figure }
import ./riddle { Riddle }
import ./svg { Font, Point }
import ./wording

const margin = 36
const heading_height = 112
const narrowest_page = 620
const card_width = 540

pub fn plan_sheet(made: Riddle) -> Text {
  figure = drawing.floor_plan(made, [])
  width = max(figure.size.x + 2 * margin, narrowest_page)
  footer =
    svg.text(Point { x: width / 2, y: 20 }, wording.not_to_scale, Font { size: 13, colour: :grey })
  page(made, wording.question(made), figure, Figure {
    size: Point { x: width, y: 24 },
    content: footer,
  })
}

// The plan with its values filled in and numbered, above two columns of steps.
pub fn key_sheet(made: Riddle) -> Text {
  steps = made.puzzle.steps
  figure = drawing.floor_plan(made, steps)
  width = max(figure.size.x, 2 * card_width) + 2 * margin
  split = steps.size.ceil_div(2)
  left = cards.column(made, 0, split, card_width)
  right = cards.column(made, split, steps.size, card_width)
  content = Html.join([
    svg.moved(Point { x: width / 2 - card_width, y: 12 }, left.content),
    svg.moved(Point { x: width / 2 + gutter, y: 12 }, right.content),
  ])
  footer = Figure { size: Point { x: width, y: max(left.size.y, right.size.y) }, content }
  page(made, wording.key_heading(made), figure, footer)
}

// Puts the heading above the plan and `footer` below it, on a page that's as wide as `footer`.
fn page(made: Riddle, subtitle: Str, floor: Figure, footer: Figure) -> Text {
  title = wording.title
  width = footer.size.x
  footer_top = heading_height + floor.size.y
  content = Html.join([
    svg.text(Point { x: margin, y: 42 }, title, Font { size: 26, is_bold: true, anchor: :start }),
    svg.line([Point { x: margin, y: 64 }, Point { x: width - margin, y: 64 }], :ink),
    svg.text(Point { x: margin, y: 84 }, subtitle, Font { size: 17, anchor: :start }),
    svg.text(Point { x: width - margin, y: 84 }, wording.caption(made), Font {
      size: 12,
      colour: :grey,
      anchor: :end,
    }),
    svg.moved(Point { x: (width - floor.size.x) / 2, y: heading_height }, floor.content),
    svg.moved(Point { x: 0, y: footer_top }, footer.content),
  ])
  svg.document(title, Point { x: width, y: footer_top + footer.size.y + margin }, content)
}
