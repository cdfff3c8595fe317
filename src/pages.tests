import ./cards
import ./printer { Cutting }
import ./puzzle { Grade }
import ./viewer { Shape }

// All that's on a page between one "Puzzle 3" and the next, or the footer.
data Entry { page: Int, name: Text, shapes: List<Shape>, plans: List<Cutting> }

fn level(shape: Shape) -> Int { shape.points[0].1 }

fn entries(pages: [Text], first_page: Int) -> List<Entry> {
  var found = List<Entry>()
  for at, page in pages {
    printer.Page { rest, plans } = printer.take_apart(page)
    shapes = viewer.shapes(rest)
    stand_ins = shapes.filter(shape => shape.has("id", "plan"))
    limits =
      shapes.filter(shape => shape.words.starts_with("Puzzle ") or shape.words.starts_with("Page "))
    expect limits.size >= 2 and shapes[1..].all(shape => level(shape) >= level(limits[0]))
    for next in 1..limits.size {
      own = shapes.filter(shape => level(limits[next - 1]) <= level(shape) < level(limits[next]))
      found.push(Entry {
        page: first_page + at,
        name: limits[next - 1].words,
        plans: own.filter_map(shape => plans[try stand_ins.find(shape)]),
        shapes: own,
      })
    }
  }

  found
}

fn Entry.words(self) -> List<Text> {
  @shapes.filter(shape => shape.tag == "text").map(shape => shape.words)
}

// Returns the page on which each key begins.
fn expect_keys(riddles: [Riddle], pages: [Text], first_page: Int) -> List<Int> {
  found = entries(pages, first_page)
  runs = found.chunks_by(entry => entry.name).list()
  expect runs.map(run => run[0].name) == List.filled_by(riddles.size, at => "Puzzle {at + 1}")
  for index, made in riddles {
    run = runs[index]
    expect run[0].words()[1..3] == [wording.caption(made), "Key: {wording.conclusion(made)}"]
    expect run[0].plans.size == 1 and run[1..].all(entry => entry.plans.is_empty())
    run[0].plans[0].expect_same_as(sheets.key_sheet(made))

    var step = 0
    for entry in run {
      badges = entry.shapes.filter(shape => shape.tag == "circle")
      for badge in badges.sorted_by(badge => (level(badge), badge.points[0].0)) {
        cards.expect_step(badge.group(entry.shapes), made, step)
        step += 1
      }
    }

    expect step == made.puzzle.steps.size
  }

  runs.map(run => run[0].page)
}

test "keys share pages and run on, with their plans and steps whole and under their own names" {
  set_time_limit(120s)
  riddles = Grade.all.flat_map(
    grade => List.filled_by(4, seed => riddle.make(grade, u64(seed), draft_count: 1))
  )
  section = keys(riddles, 5)
  expect expect_keys(riddles, section.pages, 5) == section.starts
  for at, page in section.pages { printer.expect_ready(page, 5 + at) }

  found = entries(section.pages, 5)
  expect found.size > riddles.size and found.size > section.pages.size
}
