// Looks at a booklet's page as a printer would, in millimetres. It shares no code with the modules
// that lay pages out.
import ./plan { Axis, Rect, rect }
import ./viewer { attribute, words }

// The box around all that's drawn. The first shape is the white paper itself.
fn inked(sheet: Str) -> Rect {
  var points = List<(Int, Int)>()
  for shape in viewer.shapes(sheet)[1..] {
    points += shape.points
    if shape.tag == "text" or shape.tag == "circle" {
      ink = shape.ink()
      points += [(ink.x.from, ink.y.from), (ink.x.to, ink.y.to)]
    }
  }

  viewer.box_around(points)
}

fn expect_readable(sheet: Str, mm_per_unit: F64) {
  viewer.expect_legible(sheet)
  expect F64(viewer.smallest_font(sheet)) * mm_per_unit >= 6.0 * 25.4 / 72.0
}

// A plan that has been lifted off its page, as a sheet of its own.
pub data Cutting { sheet: Text, scale: F64, is_sideways: Bool }

// In `rest`, a diagonal line stands in for each plan.
pub data Page { rest: Text, plans: List<Cutting> }

fn Cutting.stand_in(self) -> Text {
  ink = inked(@sheet)
  ends = [(ink.x.from, ink.y.from), (ink.x.to, ink.y.to)].map(corner => {
    (x, y) = ((F64(corner.0) * @scale).round(), (F64(corner.1) * @scale).round())
    if @is_sideways { "{y},{-x}" } else { "{x},{y}" }
  })

  "<polyline id=\"plan\" points=\"{ends.join(" ")}\"/>"
}

// Where the group ends that's open at the start of `text`.
fn end_of_group(text: Str) -> Size {
  var depth = 1, at = 0
  for element in text.split('<') {
    if element.starts_with("g ") { depth += 1 } else if element.starts_with("/g>") { depth -= 1 }
    if depth == 0 { return at - 1 }
    at += element.size + 1
  }

  panic("a group isn't closed")
}

pub fn take_apart(page: Str) -> Page {
  (before, some(group)) = page.cut_text("<g transform=\"rotate(")
    else return Page { rest: page, plans: [] }
  (transform, some(inside)) = group.cut_text(")\">") else panic("no end to the tag")
  (degrees, some(scale)) = transform.cut_text(") scale(") else panic("no scale")
  expect degrees == "0" or degrees == "-90"

  end = end_of_group(inside)
  blank =
    `<svg viewBox="0 0 9999 9999"><rect x="0" y="0" width="9999" height="9999" fill="#ffffff"/>`
  cutting = Cutting {
    sheet: "{blank}{inside[..end]}</svg>",
    scale: scale.to_float() else panic("not one scale for both directions"),
    is_sideways: degrees != "0",
  }

  after = take_apart(inside[end..].trim_prefix("</g>"))
  Page { rest: "{before}{cutting.stand_in()}{after.rest}", plans: [cutting] + after.plans }
}

// The page is A4, shows its number, keeps 15 mm blank at each edge, and can be read.
pub fn expect_ready(page: Str, number: Int) {
  expect attribute(page, "width") == "210mm" and attribute(page, "height") == "297mm"
  expect attribute(page, "viewBox") == "0 0 1050 1485"
  Page { rest, plans } = take_apart(page)
  expect words(rest).filter(label => label.starts_with("Page ")) == ["Page {number}"]
  expect rect(75, 75, 1050 - 75, 1485 - 75).contains(inked(rest))
  expect_readable(rest, 0.2)

  lines = viewer.shapes(rest).filter(shape => shape.tag == "rect" or shape.tag == "polyline")
  for stand_in in lines.filter(line => line.has("id", "plan")) {
    expect lines.filter(line => line.crosses(stand_in.bounds())) == [stand_in]
  }

  for cutting in plans {
    expect_readable(cutting.sheet, 0.2 * cutting.scale)
    seen = viewer.view(cutting.sheet).seen
    for axis in Axis.all {
      walls = seen.walls(axis)
      for at in 1..walls.size {
        expect F64(walls[at] - walls[at - 1]) * 0.2 * cutting.scale >= 3.0
      }
    }
  }
}

// The plan has the same walls, names and values, in the same places, as the one on `sheet`.
pub fn Cutting.expect_same_as(self, sheet: Str) {
  (shown, own) = (viewer.view(@sheet), viewer.view(sheet))
  expect viewer.View { ..shown, seen: own.seen } == own and shown.seen.rooms == own.seen.rooms
  for axis in Axis.all {
    (walls, own_walls) = (shown.seen.walls(axis), own.seen.walls(axis))
    expect walls.map(at => at - walls[0]) == own_walls.map(at => at - own_walls[0])
  }
}
