// Lays out the pages.
import markup
import ./drawing { Figure }
import ./riddle { Riddle }
import ./svg { Font, Point }
import ./wording

const margin = 36
const heading_height = 112
const narrowest_page = 620

pub fn plan_sheet(made: Riddle) -> Text {
  figure = drawing.floor_plan(made)
  width = max(figure.size.x + 2 * margin, narrowest_page)
  footer = svg.text(
    Point { x: width / 2, y: 20 },
    "Not to scale, so a ruler won't help. Every room is a rectangle. You need no fractions.",
    Font { size: 13, colour: :grey },
  )
  page(made, wording.question(made), figure, Figure {
    size: Point { x: width, y: 24 },
    content: footer,
  })
}

// Puts the heading above the plan and `footer` below it, on a page that's as wide as `footer`.
fn page(made: Riddle, subtitle: Str, floor: Figure, footer: Figure) -> Text {
  title = "The Missing Room Area"
  width = footer.size.x
  footer_top = heading_height + floor.size.y
  content = Html.join([
    svg.text(Point { x: margin, y: 42 }, title, Font { size: 26, is_bold: true, anchor: :start }),
    svg.line([Point { x: margin, y: 64 }, Point { x: width - margin, y: 64 }], :ink),
    svg.text(Point { x: margin, y: 84 }, subtitle, Font { size: 17, anchor: :start }),
    svg.text(Point { x: width - margin, y: 84 }, wording.caption(made), Font {
      size: 12,
      colour: :grey,
      anchor: :end,
    }),
    svg.moved(Point { x: (width - floor.size.x) / 2, y: heading_height }, floor.content),
    svg.moved(Point { x: 0, y: footer_top }, footer.content),
  ])
  svg.document(title, Point { x: width, y: footer_top + footer.size.y + margin }, content)
}
