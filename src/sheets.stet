// Lays out the pages.
import markup
import ./diagrams
import ./drawing { Figure }
import ./lines
import ./riddle { Riddle }
import ./svg { Font, Point }
import ./wording

const margin = 36
const heading_height = 112
const narrowest_page = 620
const card_width = 540
const gutter = 16

pub fn plan_sheet(made: Riddle) -> Text {
  figure = drawing.floor_plan(made, [])
  width = max(figure.size.x + 2 * margin, narrowest_page)
  footer =
    svg.text(Point { x: width / 2, y: 20 }, wording.not_to_scale, Font { size: 13, colour: :grey })
  page(made, wording.question(made), figure, Figure {
    size: Point { x: width, y: 24 },
    content: footer,
  })
}

// The plan with its values filled in and numbered, above two columns of steps.
pub fn key_sheet(made: Riddle) -> Text {
  steps = made.puzzle.steps
  figure = drawing.floor_plan(made, steps)
  width = max(figure.size.x, 2 * card_width) + 2 * margin
  split = steps.size.ceil_div(2)
  (left, right) = (column(made, 0, split), column(made, split, steps.size))
  content = Html.join([
    svg.moved(Point { x: width / 2 - card_width, y: 12 }, left.content),
    svg.moved(Point { x: width / 2 + gutter, y: 12 }, right.content),
  ])
  footer = Figure { size: Point { x: width, y: max(left.size.y, right.size.y) }, content }
  page(made, wording.key_heading(made), figure, footer)
}

fn column(made: Riddle, from: Size, to: Size) -> Figure {
  var cards = List<Html>(), y = 0
  for index in from..to {
    next = card(made, index, card_width)
    cards.push(svg.moved(Point { x: 0, y }, next.content))
    y += next.size.y
  }

  Figure { size: Point { x: card_width, y }, content: Html.join(cards) }
}

// The steps in rows of two, for a page that may end after any row.
pub fn card_rows(made: Riddle, width: Int) -> List<Figure> {
  half = (width + gutter) / 2
  cards = List.filled_by(made.puzzle.steps.size, index => card(made, index, half))
  cards.chunks(2).map(pair => {
    var row = Figure { size: Point { x: width, y: 0 }, content: "" }
    for at, next in pair {
      row.content.add(svg.moved(Point { x: at * half, y: 0 }, next.content))
      row.size.y = max(row.size.y, next.size.y)
    }

    row
  })
}

fn card(made: Riddle, index: Size, width: Int) -> Figure {
  diagram_size = diagrams.size(made)

  // Three letters take up to 19 pixels.
  letters_per_line = (width - gutter - 22 - diagram_size.x) * 3 / 19
  step = made.puzzle.steps[index]
  words = wording.explain(made, step)
  var picture =
    svg.line([Point { x: 0, y: 0 }, Point { x: width - gutter, y: 0 }], :grey, is_dotted: true)
  picture.add(drawing.badge(Point { x: 9, y: 20 }, index))
  picture.add(svg.moved(Point { x: 22, y: 6 }, diagrams.of_step(made, step)))

  var y = 20
  for (paragraph, font) in [
    (words.goal, Font { size: 12, is_bold: true, anchor: :start }),
    (words.reason, Font { size: 12, anchor: :start }),
    (words.sum, Font { size: 15, colour: :found, is_bold: true, anchor: :start }),
  ] {
    for line in lines.wrap(paragraph, letters_per_line) {
      picture.add(svg.text(Point { x: 22 + diagram_size.x, y }, line, font))
      y += 15
    }

    y += 4
  }

  Figure { size: Point { x: width, y: max(y, diagram_size.y + 6) }, content: picture }
}

// Puts the heading above the plan and `footer` below it, on a page that's as wide as `footer`.
fn page(made: Riddle, subtitle: Str, floor: Figure, footer: Figure) -> Text {
  title = wording.title
  width = footer.size.x
  footer_top = heading_height + floor.size.y
  content = Html.join([
    svg.text(Point { x: margin, y: 42 }, title, Font { size: 26, is_bold: true, anchor: :start }),
    svg.line([Point { x: margin, y: 64 }, Point { x: width - margin, y: 64 }], :ink),
    svg.text(Point { x: margin, y: 84 }, subtitle, Font { size: 17, anchor: :start }),
    svg.text(Point { x: width - margin, y: 84 }, wording.caption(made), Font {
      size: 12,
      colour: :grey,
      anchor: :end,
    }),
    svg.moved(Point { x: (width - floor.size.x) / 2, y: heading_height }, floor.content),
    svg.moved(Point { x: 0, y: footer_top }, footer.content),
  ])
  svg.document(title, Point { x: width, y: footer_top + footer.size.y + margin }, content)
}
