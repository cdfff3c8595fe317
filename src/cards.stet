// Draws each step of a key as a card, with its number, its diagram and its words. A key sheet has
// them in columns, and a booklet in rows.
import markup
import ./diagrams
import ./drawing { Figure, badge_radius }
import ./lines
import ./riddle { Riddle }
import ./svg { Font, Point }
import ./wording

// The blank strip at the right of each card.
pub const gutter = 16

// The diagram is right of the badge, and the words are right of the diagram.
const diagram_corner = Point { x: 22, y: 6 }

// The middle of the first line of words, and of the badge.
const first_line = 20
const line_height = 15
const paragraph_gap = 4

const goal_font = Font { size: 12, is_bold: true, anchor: :start }
const reason_font = Font { size: 12, anchor: :start }
const sum_font = Font { size: 15, colour: :found, is_bold: true, anchor: :start }

// Some of the steps, one below another.
pub fn column(made: Riddle, from: Size, to: Size, width: Int) -> Figure {
  var cards = List<Html>(), y = 0
  for index in from..to {
    next = card(made, index, width)
    cards.push(svg.moved(Point { x: 0, y }, next.content))
    y += next.size.y
  }

  Figure { size: Point { x: width, y }, content: Html.join(cards) }
}

// The steps in rows of two, for a page that may end after any row.
pub fn rows(made: Riddle, width: Int) -> List<Figure> {
  half = (width + gutter) / 2
  cards = List.filled_by(made.puzzle.steps.size, index => card(made, index, half))
  cards.chunks(2).map(pair => {
    var row = Figure { size: Point { x: width, y: 0 }, content: "" }
    for at, next in pair {
      row.content.add(svg.moved(Point { x: at * half, y: 0 }, next.content))
      row.size.y = max(row.size.y, next.size.y)
    }

    row
  })
}

// Three letters take up to 19 pixels.
fn letters_within(width: Int) -> Int { width * 3 / 19 }

fn card(made: Riddle, index: Size, width: Int) -> Figure {
  step = made.puzzle.steps[index]
  (words_left, right) = (diagram_corner.x + diagrams.size(made).x, width - gutter)
  var picture = svg.line([Point { x: 0, y: 0 }, Point { x: right, y: 0 }], :grey, is_dotted: true)
  picture.add(drawing.badge(Point { x: badge_radius, y: first_line }, index))
  picture.add(svg.moved(diagram_corner, diagrams.of_step(made, step)))

  words = wording.explain(made, step)
  var y = first_line
  for (paragraph, font) in [
    (words.goal, goal_font),
    (words.reason, reason_font),
    (words.sum, sum_font),
  ] {
    for line in lines.wrap(paragraph, letters_within(right - words_left)) {
      picture.add(svg.text(Point { x: words_left, y }, line, font))
      y += line_height
    }

    y += paragraph_gap
  }

  diagram_bottom = diagram_corner.y + diagrams.size(made).y
  Figure { size: Point { x: width, y: max(y, diagram_bottom) }, content: picture }
}
