// Lays out a booklet's pages.
import markup
import ./drawing { Figure }
import ./paper { Part, body }
import ./riddle { Riddle }
import ./scaling
import ./sheets
import ./svg { Font, Point }
import ./wording

const heading_height = 84

// The space below a plan.
const gap = 12

// Some pages, and the number of the page on which each puzzle's share of them begins.
data Section { pages: List<Text>, starts: List<Int> }

fn keys(riddles: [Riddle], first_page: Int) -> Section {
  var part = Part(first_page), starts = List<Int>()
  for index, made in riddles {
    floor = scaling.plan_within(space_for_plan(body.y), made, made.puzzle.steps)
    opening = above_plan(heading(index, made, wording.key_heading(made)), floor)
    if not part.has_space_for(opening) { part.turn_page() }
    starts.push(part.page_number())
    part.add(opening)

    for row in sheets.card_rows(made, body.x) {
      if not part.has_space_for(row) {
        part.turn_page()
        part.add(heading(index, made, "Key, continued"))
      }

      part.add(row)
    }
  }

  Section { pages: part.pages(), starts }
}

fn heading(index: Size, made: Riddle, subtitle: Str) -> Figure {
  name_font = Font { size: 26, is_bold: true, anchor: :start }
  caption_font = Font { size: 16, colour: :grey, anchor: :end }
  content = Html.join([
    svg.text(Point { x: 0, y: 26 }, wording.puzzle_name(index), name_font),
    svg.text(Point { x: body.x, y: 30 }, wording.caption(made), caption_font),
    svg.line([Point { x: 0, y: 46 }, Point { x: body.x, y: 46 }], :ink),
    svg.text(Point { x: 0, y: 64 }, subtitle, Font { size: 20, anchor: :start }),
  ])
  Figure { size: Point { x: body.x, y: heading_height }, content }
}

fn space_for_plan(height: Int) -> Point { Point { x: body.x, y: height - heading_height - gap } }

fn above_plan(top: Figure, floor: Figure) -> Figure {
  Figure {
    size: Point { x: body.x, y: top.size.y + floor.size.y + gap },
    content: Html.join([top.content, svg.moved(Point { x: 0, y: top.size.y }, floor.content)]),
  }
}
