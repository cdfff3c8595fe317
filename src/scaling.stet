// Fits a riddle's plan into a space on paper, so that it can still be read.
import ./chain { Step }
import ./drawing { Figure, Lettering, largest_lettering, usual_lettering }
import ./paper { units_per_mm }
import ./riddle { Riddle }
import ./svg { Point }

// In hundredths of the paper's units. There are 72 points in 25.4 mm.
const six_points = (6 * 2540 * units_per_mm).ceil_div(72)

const least_percent = six_points.ceil_div(largest_lettering)

// At this scale, a plan is about as large as on its own sheet.
const most_percent = 125

data Fit { percent: Int, is_sideways: Bool, lettering: Lettering, size: Point }

// Returns none if the plan would be too small to read, even sideways.
fn fit(size: Point, space: Point) -> Fit? {
  require size.x > 0, size.y > 0
  claim if result is some(chosen) {
    (width, height) = if chosen.is_sideways { (size.y, size.x) } else { (size.x, size.y) }
    width * chosen.percent <= 100 * chosen.size.x <= 100 * space.x
      and height * chosen.percent <= 100 * chosen.size.y <= 100 * space.y
  }

  // The smallest letters are at least 6 points, and 28 pixels between walls are at least 3 mm.
  claim if result is some(chosen) {
    chosen.lettering * chosen.percent * 72 >= 6 * 2540 * units_per_mm
      and 28 * chosen.percent >= 300 * units_per_mm
  }

  // A plan that's at most 1.49 times the size of its space, either way round, is never refused.
  claim if 100 * size.x <= 149 * space.x and 100 * size.y <= 149 * space.y { result is not none }
  claim if 100 * size.y <= 149 * space.x and 100 * size.x <= 149 * space.y { result is not none }

  for is_sideways in [false, true] {
    (width, height) = if is_sideways { (size.y, size.x) } else { (size.x, size.y) }
    percent =
      min(min(percent_to_fit(width, space.x), percent_to_fit(height, space.y)), most_percent)
    if percent < least_percent { continue }
    return Fit {
      percent,
      is_sideways,
      lettering: max(six_points.ceil_div(percent), usual_lettering),
      size: Point { x: (width * percent).ceil_div(100), y: (height * percent).ceil_div(100) },
    }
  }

  none
}

fn percent_to_fit(length: Int, space: Int) -> Int {
  require length > 0
  claim if length * least_percent <= 100 * space { result >= least_percent }

  100 * space / length
}

// The plan with `steps` filled in. It's centred across `space`, and takes only the height it needs.
pub fn plan_within(space: Point, made: Riddle, steps: [Step]) -> Figure {
  // Larger letters don't make a plan any larger.
  chosen = fit(drawing.floor_plan(made, steps).size, space)
    else panic("the plan of riddle {made.seed} is too large to print")
  floor = drawing.floor_plan(made, steps, chosen.lettering)

  // Turning a plan to the left takes its top left corner to the bottom left.
  (degrees, y) = if chosen.is_sideways { (-90, chosen.size.y) } else { (0, 0) }
  corner = Point { x: (space.x - chosen.size.x) / 2, y }
  Figure {
    size: Point { x: space.x, y: chosen.size.y },
    content: svg.moved(corner, svg.turned_and_scaled(degrees, chosen.percent, floor.content)),
  }
}
