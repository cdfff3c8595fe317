// The few shapes that the sheets are made of. They use plain attributes and no style sheet, since
// page layout programs differ in how much CSS they read.
import markup

pub table Colour | code: Str {
  ink            | "#22303c"
  grey           | "#66727d"
  paper          | "#ffffff"
  floor          | "#f7f4ec"
  unknown        | "#ffe28a"
  found          | "#c2410c"
  found_tint     | "#fdc9a6"
  used           | "#1d62b0"
  used_tint      | "#a9cbee"
  second_tint    | "#cfe3f7"
}

// The tests tell what a box is from its border's width alone (viewer.tests), so no two may be
// equal.
pub table Border | width: Int {
  fill_only      | 0
  small_room     | 1  // in a step's diagram
  room           | 2
  house          | 5
}

pub data Point { x: Int, y: Int }
pub type Anchor = start | middle | end
pub data Font { size: Int, colour: Colour = :ink, is_bold: Bool = false, anchor: Anchor = :middle }

// `at.y` is the middle of the letters, and not their baseline.
pub fn text(at: Point, words: Str, font: Font) -> Html {
  weight = if font.is_bold { "bold" } else { "normal" }
  """
    <text x="{at.x}" y="{at.y + font.size * 36 / 100}" text-anchor="{font.anchor.name}"
      font-size="{font.size}" font-weight="{weight}" fill="{font.colour.code}">{words}</text>

    """
}

pub fn line(points: [Point], colour: Colour, width: Int = 1, is_dotted: Bool = false) -> Html {
  path = points.map(point => "{point.x},{point.y}").join(" ")
  dashes = if is_dotted { "2 3" } else { "none" }
  """
    <polyline points="{path}" fill="none"
      stroke="{colour.code}" stroke-width="{width}" stroke-dasharray="{dashes}"/>

    """
}

pub fn box(corner: Point, size: Point, fill: Colour?, border: Border) -> Html {
  """
    <rect x="{corner.x}" y="{corner.y}" width="{size.x}" height="{size.y}"
      fill="{fill?.code else "none"}" stroke="{Colour.ink.code}" stroke-width="{border.width}"/>

    """
}

pub fn disc(centre: Point, radius: Int, fill: Colour) -> Html {
  "<circle cx=\"{centre.x}\" cy=\"{centre.y}\" r=\"{radius}\" fill=\"{fill.code}\"/>\n"
}

pub fn moved(to: Point, content: Html) -> Html {
  "<g transform=\"translate({to.x} {to.y})\">\n{content}</g>\n"
}

pub fn turned_and_scaled(degrees: Int, percent: Int, content: Html) -> Html {
  "<g transform=\"rotate({degrees}) scale({F64(percent) / 100.0})\">\n{content}</g>\n"
}

// Without a size on paper, each unit is a pixel.
pub fn document(title: Str, size: Point, content: Html, millimetres: Point? = none) -> Text {
  (shown, unit) = if millimetres is some(paper) { (paper, "mm") } else { (size, "") }
  page: Html = """
    <svg xmlns="http://www.w3.org/2000/svg" width="{shown.x}{unit}" height="{shown.y}{unit}"
      viewBox="0 0 {size.x} {size.y}" font-family="Helvetica, Arial, sans-serif">
    <title>{title}</title>
    {box(Point { x: 0, y: 0 }, size, :paper, :fill_only)}{content}</svg>

    """
  page.xml()
}
