// Fills numbered A4 pages from the top down.
import markup
import ./drawing { Figure }
import ./svg { Font, Point }
import ./wording

pub const units_per_mm = 5

const a4 = Point { x: 210, y: 297 }

// The two extra units keep the edges of strokes and letters out of the blank 15 mm.
const margin = 15 * units_per_mm + 2
const footer_height = 30

// The space inside the margins, and above the page's number.
pub const body = Point {
  x: a4.x * units_per_mm - 2 * margin,
  y: a4.y * units_per_mm - 2 * margin - footer_height,
}

// A run of pages, of which the last is still being filled.
pub type Part { first_page: Int, finished: List<Text>, content: Html, filled: Int }

pub fn Part.new(first_page: Int) -> Part {
  Part { first_page, finished: [], content: "", filled: 0 }
}

pub fn Part.page_number(self) -> Int { @first_page + @finished.size }

pub fn Part.has_space_for(self, figure: Figure) -> Bool {
  figure.size.x <= body.x and @filled + figure.size.y <= body.y
}

pub fn Part.add(edit self, figure: Figure) {
  require @has_space_for(figure)

  @content.add(svg.moved(Point { x: margin, y: margin + @filled }, figure.content))
  @filled += figure.size.y
}

pub fn Part.turn_page(edit self) {
  @finished.push(@current_page())
  @content = ""
  @filled = 0
}

// Each page as an SVG file.
pub fn Part.pages(self) -> List<Text> { @finished + [@current_page()] }

fn Part.current_page(self) -> Text {
  y = margin + body.y + footer_height - 10
  font = Font { size: 16, colour: :grey, anchor: :end }
  content = Html.join([
    @content,
    svg.text(Point { x: margin, y }, wording.title, Font { ..font, anchor: :start }),
    svg.text(Point { x: margin + body.x, y }, "Page {@page_number()}", font),
  ])
  size = Point { x: a4.x * units_per_mm, y: a4.y * units_per_mm }
  svg.document(wording.title, size, content, millimetres: a4)
}
