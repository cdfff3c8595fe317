import ./card_viewer
import ./maker
import ./printer { Cutting }
import ./puzzle { Grade }
import ./sheets
import ./viewer { Shape }

// All that's on a page between one "Puzzle 3" and the next, or the footer.
data Entry { page: Int, name: Text, shapes: List<Shape>, plans: List<Cutting> }

fn level(shape: Shape) -> Int { shape.points[0].1 }

fn entries(pages: [Text], first_page: Int) -> List<Entry> {
  var found = List<Entry>()
  for at, page in pages {
    printer.Page { rest, plans } = printer.take_apart(page)
    shapes = viewer.shapes(rest)
    stand_ins = shapes.filter(shape => shape.has("id", "plan"))
    limits =
      shapes.filter(shape => shape.words.starts_with("Puzzle ") or shape.words.starts_with("Page "))
    expect limits.size >= 2 and shapes[1..].all(shape => level(shape) >= level(limits[0]))
    for next in 1..limits.size {
      own = shapes.filter(shape => level(limits[next - 1]) <= level(shape) < level(limits[next]))
      found.push(Entry {
        page: first_page + at,
        name: limits[next - 1].words,
        plans: own.filter_map(shape => plans[try stand_ins.find(shape)]),
        shapes: own,
      })
    }
  }

  found
}

fn Entry.words(self) -> List<Text> { viewer.words_in(@shapes) }

// Returns the page on which each key begins.
fn expect_keys(riddles: [Riddle], pages: [Text], first_page: Int) -> List<Int> {
  found = entries(pages, first_page)
  runs = found.chunks_by(entry => entry.name).list()
  expect runs.map(run => run[0].name) == List.filled_by(riddles.size, at => "Puzzle {at + 1}")
  for index, made in riddles {
    run = runs[index]
    expect run[0].words()[1..3] == [wording.caption(made), "Key: {wording.conclusion(made)}"]
    expect run[0].plans.size == 1 and run[1..].all(entry => entry.plans.is_empty())
    run[0].plans[0].expect_same_as(sheets.key_sheet(made))

    var step = 0
    for entry in run {
      badges = entry.shapes.filter(shape => shape.tag == "circle")
      for badge in badges.sorted_by(badge => (level(badge), badge.points[0].0)) {
        card_viewer.expect_step(badge.group(entry.shapes), made, step)
        step += 1
      }
    }

    expect step == made.puzzle.steps.size
  }

  runs.map(run => run[0].page)
}

test "keys share pages and run on, with their plans and steps whole and under their own names" {
  set_time_limit(120s)
  riddles = Grade.all.flat_map(
    grade => List.filled_by(4, seed => maker.make(grade, u64(seed), draft_count: 1))
  )
  section = keys(riddles, 5)
  expect expect_keys(riddles, section.pages, 5) == section.starts
  for at, page in section.pages { printer.expect_ready(page, 5 + at) }

  found = entries(section.pages, 5)
  expect found.size > riddles.size and found.size > section.pages.size
}

// Returns the page of each hint. Those pages may have nothing else on them.
fn expect_hints(riddles: [Riddle], pages: [Text], first_page: Int) -> List<Int> {
  var found = List<(Text, Int)>()
  for at, page in pages {
    words = viewer.words(page)
    expect words[0] == "Hints" and words.size > 3
    found += words[1..words.size - 2].map(hint => (hint, first_page + at))
  }

  expect found.size == riddles.size
  for index, made in riddles {
    goal = wording.explain(made, made.puzzle.steps[0]).goal
    expect found[index].0 == "Puzzle {index + 1}: First find the {goal.trim_prefix("The ")}."
    expect not goal.bytes.any(letter => letter.is_digit())
  }

  found.map(hint => hint.1)
}

// Reads a whole booklet, and follows each puzzle to its hint and its key.
fn expect_booklet(riddles: [Riddle]) {
  pages = lay_out(riddles)
  for at, page in pages { printer.expect_ready(page, at + 1) }
  hints_from = pages.find_where(page => page.contains("First find")) else panic("no hints")
  keys_from = pages.find_where(page => page.contains("Key: ")) else panic("no keys")
  hint_pages = expect_hints(riddles, pages[hints_from..keys_from], hints_from + 1)
  key_pages = expect_keys(riddles, pages[keys_from..], keys_from + 1)

  found = entries(pages[..hints_from], 1)
  easy = riddles.count(made => made.puzzle.grade == :easy)
  expect found.size == riddles.size
  for index, made in riddles {
    entry = found[index]
    expect entry.page == 1 + if index < easy { index / 2 } else { index - easy / 2 }
    var expected: List<Text> = [
      "Puzzle {index + 1}",
      wording.caption(made),
      wording.question(made),
      "Hint on page {hint_pages[index]}. Key on page {key_pages[index]}.",
    ]
    if found.get(index + 1)?.page != entry.page { expected.push(wording.not_to_scale) }
    expect entry.words() == expected and entry.plans.size == 1
    entry.plans[0].expect_same_as(sheets.plan_sheet(made))
  }
}

type Few = Int where 0 <= it <= 3

test "each puzzle appears once, with only its clues, and names the pages of its hint and key" (
  counts: [Few; 4],
  seed: u64,
) {
  set_time_limit(120s)
  riddles = Grade.all.flat_map(
    grade => List.filled_by(
      counts[Int(grade)],
      at => maker.make(grade, seed +% u64(at), draft_count: 1),
    )
  )
  if not riddles.is_empty() { expect_booklet(riddles) }
}

test "hints run on to a second page, after an odd number of easy puzzles" {
  set_time_limit(120s)
  riddles = List.filled_by(
    33,
    at => maker.make(
      if at < 31 { :easy } else { :medium },
      u64.max_value() - u64(at),
      draft_count: 1,
    ),
  )
  expect hints(riddles, 1).pages.size == 2
  expect_booklet(riddles)
}

test "a hint names what the first step finds" {
  expect viewer.words(lay_out([maker.make(:easy, 1)])[1])
    .has("Puzzle 1: First find the area of Hall + Nursery.")
}

test "the tallest and widest easy plans fit two to a page" {
  expect_booklet([1378, 236, 747, 768].map(seed => maker.make(:easy, u64(seed))))
}

test "the largest fiendish plans fit their pages" {
  set_time_limit(240s)
  expect_booklet([maker.make(:fiendish, u64(each(5318, 5775, 5889)))])
}
