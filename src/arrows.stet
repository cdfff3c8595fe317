// Finds a place on the drawing for each length's arrow. Everything here is in pixels, apart from
// the wall numbers in a fact.
import ./facts { Fact }
import ./plan { Axis, Plan, Rect, Span }

// The near margin is above or to the left of the plan.
pub type Place = near_margin | far_margin | inside(Rect)

pub data Arrow {
  fact: Fact,
  axis: Axis,
  place: Place,
  ends: Span,
  label: Span,
  level: Int,         // Where the arrow lies along the other axis.
  walls: (Int, Int),  // The nearest points of its two walls, along the other axis.
}

// Labels are upright, so they need more space across the page than down it.
table Spacing | label: Size | inset: Int | tier: Int {
  across      | 76          | 17         | 28
  down        | 48          | 25         | 46
}

fn spacing(axis: Axis) -> Spacing {
  if axis is :across { :across } else { :down }
}

// Adds an arrow for each length among the facts, and leaves the earlier arrows where they are.
pub fn arrange(drawn: Plan, shown: [Fact], take earlier: List<Arrow> = []) -> List<Arrow> {
  // Short arrows go first, so that they lie closest to the plan.
  for fact in shown.sorted_by(fact => facts.size_on(drawn, fact.quantity)) {
    :length(axis, span) = fact.quantity else continue
    earlier.push(best_arrow(drawn, fact, axis, span, earlier))
  }

  earlier
}

// An arrow goes beside an outer wall if both of its walls reach that, or else in a room that it
// spans. Failing both, it goes in a margin, and dotted lines lead to it through the rooms.
fn best_arrow(drawn: Plan, fact: Fact, axis: Axis, span: Span, others: [Arrow]) -> Arrow {
  ends = Span { from: drawn.walls(axis)[span.from], to: drawn.walls(axis)[span.to] }
  label = label_span(axis, ends)
  (first, second) = (drawn.wall_extent(axis, span.from), drawn.wall_extent(axis, span.to))
  edge = drawn.place(drawn.outline()).side(axis.other()).to
  near_detour = first.from + second.from
  far_detour = 2 * edge - first.to - second.to

  if min(near_detour, far_detour) > 0
      and drawn.rooms.first_where(room => room.side(axis) == span) is some(room) {
    level = drawn.place(room).side(axis.other()).from + spacing(axis).inset
    return Arrow { fact, axis, place: :inside(room), ends, label, level, walls: (level, level) }
  }

  at_edge = Arrow {
    fact,
    axis,
    place: :near_margin,
    ends,
    label,
    level: 0,
    walls: (first.from, second.from),
  }

  near = moved_clear(at_edge, others)
  far = moved_clear(
    Arrow { ..at_edge, place: :far_margin, level: edge, walls: (first.to, second.to) },
    others,
  )
  if (near_detour, -near.level) <= (far_detour, far.level - edge) { near } else { far }
}

// A label that doesn't fit in the middle of its arrow goes just past the end.
fn label_span(axis: Axis, ends: Span) -> Span {
  size = spacing(axis).label
  from = if ends.length() >= size + 24 { (ends.from + ends.to - size) / 2 } else { ends.to }
  Span { from, to: from + size }
}

fn Arrow.footprint(self) -> Span { Span { from: @ends.from, to: max(@ends.to, @label.to) } }

// Moves an arrow outward from the plan's edge, to the first tier that has space for it.
fn moved_clear(take arrow: Arrow, others: [Arrow]) -> Arrow {
  outward = spacing(arrow.axis).tier * if arrow.place is :near_margin { -1 } else { 1 }
  rivals = others.filter(
    other => other.axis == arrow.axis and other.footprint().overlaps(arrow.footprint())
  )
  arrow.level += outward
  while rivals.any(other => other.level == arrow.level) { arrow.level += outward }
  arrow
}
