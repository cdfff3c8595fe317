// Lays out a booklet's pages.
import markup
import ./cards
import ./drawing { Figure }
import ./paper { Part, body }
import ./riddle { Riddle }
import ./scaling
import ./svg { Font, Point }
import ./wording

const heading_height = 84
const note_height = 28

// The space below a plan.
const gap = 12

const title_font = Font { size: 26, is_bold: true, anchor: :start }
const aside_font = Font { size: 16, colour: :grey, anchor: :end }

// Some pages, and the number of the page on which each puzzle's share of them begins.
data Section { pages: List<Text>, starts: List<Int> }

// Each page as an SVG file: the puzzles, the hints and then the keys.
pub fn lay_out(riddles: [Riddle]) -> List<Text> {
  require not riddles.is_empty()

  groups = group_by_page(riddles)
  hint_section = hints(riddles, groups.size + 1)
  key_section = keys(riddles, groups.size + hint_section.pages.size + 1)
  puzzles(riddles, groups, hint_section.starts, key_section.starts)
    + hint_section.pages
    + key_section.pages
}

// Which puzzles are on each page. Only easy ones share.
fn group_by_page(riddles: [Riddle]) -> List<List<Size>> {
  var groups = List<List<Size>>()
  for index, made in riddles {
    if edit groups.last() is some(group)
        and group is [other]
        and is_easy(riddles[other])
        and is_easy(made) {
      group.push(index)
    } else {
      groups.push([index])
    }
  }

  groups
}

fn is_easy(made: Riddle) -> Bool { made.puzzle.grade is :easy }

fn puzzles(
  riddles: [Riddle],
  groups: [List<Size>],
  hint_pages: [Int],
  key_pages: [Int],
) -> List<Text> {
  var part = Part(1)
  for at, group in groups {
    if at > 0 { part.turn_page() }
    for index in group {
      made = riddles[index]
      var top = heading(index, made, wording.question(made))
      pointers = "Hint on page {hint_pages[index]}. Key on page {key_pages[index]}."
      top.content.add(svg.text(Point { x: body.x, y: 66 }, pointers, aside_font))
      floor = scaling.plan_within(space_for_plan((body.y - note_height) / group.size), made, [])
      part.add(above_plan(top, floor))
    }

    part.add(line_of_text(wording.not_to_scale, Font { size: 16, colour: :grey }, note_height))
  }

  part.pages()
}

fn hints(riddles: [Riddle], first_page: Int) -> Section {
  var part = Part(first_page), starts = List<Int>()
  title = line_of_text("Hints", title_font, 52)
  part.add(title)
  for index, made in riddles {
    hint = line_of_text(
      "{wording.puzzle_name(index)}: {wording.hint(made)}",
      Font { size: 16, anchor: :start },
      40,
    )
    if not part.has_space_for(hint) {
      part.turn_page()
      part.add(title)
    }

    starts.push(part.page_number())
    part.add(hint)
  }

  Section { pages: part.pages(), starts }
}

fn keys(riddles: [Riddle], first_page: Int) -> Section {
  var part = Part(first_page), starts = List<Int>()
  for index, made in riddles {
    floor = scaling.plan_within(space_for_plan(body.y), made, made.puzzle.steps)
    opening = above_plan(heading(index, made, wording.key_heading(made)), floor)
    if not part.has_space_for(opening) { part.turn_page() }
    starts.push(part.page_number())
    part.add(opening)

    for row in cards.rows(made, body.x) {
      if not part.has_space_for(row) {
        part.turn_page()
        part.add(heading(index, made, "Key, continued"))
      }

      part.add(row)
    }
  }

  Section { pages: part.pages(), starts }
}

fn line_of_text(words: Str, font: Font, height: Int) -> Figure {
  x = match font.anchor {
    :start => 0
    :middle => body.x / 2
    :end => body.x
  }

  Figure {
    size: Point { x: body.x, y: height },
    content: svg.text(Point { x, y: height / 2 }, words, font),
  }
}

fn heading(index: Size, made: Riddle, subtitle: Str) -> Figure {
  content = Html.join([
    svg.text(Point { x: 0, y: 26 }, wording.puzzle_name(index), title_font),
    svg.text(Point { x: body.x, y: 30 }, wording.caption(made), aside_font),
    svg.line([Point { x: 0, y: 46 }, Point { x: body.x, y: 46 }], :ink),
    svg.text(Point { x: 0, y: 64 }, subtitle, Font { size: 20, anchor: :start }),
  ])
  Figure { size: Point { x: body.x, y: heading_height }, content }
}

fn space_for_plan(height: Int) -> Point { Point { x: body.x, y: height - heading_height - gap } }

fn above_plan(top: Figure, floor: Figure) -> Figure {
  Figure {
    size: Point { x: body.x, y: top.size.y + floor.size.y + gap },
    content: Html.join([top.content, svg.moved(Point { x: 0, y: top.size.y }, floor.content)]),
  }
}
