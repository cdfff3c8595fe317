// Looks at a booklet's page as a printer would, in millimetres. It shares no code with the modules
// that lay pages out.
import ./plan { Rect, rect }
import ./viewer { Shape, attribute }

// The words of each label, in order.
pub fn words(sheet: Str) -> List<Text> {
  viewer.shapes(sheet).filter(shape => shape.tag == "text").map(shape => shape.words)
}

// The box around all that's drawn. The first shape is the white paper itself.
fn inked(sheet: Str) -> Rect {
  var points = List<(Int, Int)>()
  for shape in viewer.shapes(sheet)[1..] {
    points += shape.points
    if shape.tag == "text" or shape.tag == "circle" {
      ink = shape.ink()
      points += [(ink.x.from, ink.y.from), (ink.x.to, ink.y.to)]
    }
  }

  (xs, ys) = (points.map(point => point.0).sorted(), points.map(point => point.1).sorted())
  rect(xs[0], ys[0], xs[xs.size - 1], ys[ys.size - 1])
}

fn expect_readable(sheet: Str, mm_per_unit: F64) {
  viewer.expect_legible(sheet)
  expect F64(viewer.smallest_font(sheet)) * mm_per_unit >= 6.0 * 25.4 / 72.0
}

// The page is A4, shows its number, keeps 15 mm blank at each edge, and can be read.
pub fn expect_ready(page: Str, number: Int) {
  expect attribute(page, "width") == "210mm" and attribute(page, "height") == "297mm"
  expect attribute(page, "viewBox") == "0 0 1050 1485"
  expect words(page).filter(label => label.starts_with("Page ")) == ["Page {number}"]
  expect rect(75, 75, 1050 - 75, 1485 - 75).contains(inked(page))
  expect_readable(page, 0.2)
}
