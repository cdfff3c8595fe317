// These read the cards on a key sheet, and pages.tests reads those in a booklet.
import ./card_viewer
import ./maker
import ./puzzle { Grade }
import ./sheets { key_sheet }
import ./viewer

test "the key's cards are numbered in reading order, each with its own step's words and diagram" {
  made = maker.make(each(Grade.all), u64(each(0..10)), draft_count: 1)
  card_viewer.expect_key(key_sheet(made), made)
}

test "any key's cards are whole, with no line ending in a ratio or a sum" (
  grade: Grade,
  seed: u64,
) {
  set_time_limit(120s)
  made = maker.make(grade, seed, draft_count: 1)
  card_viewer.expect_key(key_sheet(made), made)
}

test "the keys of easy 59171 and 79 move a ratio and a length whole to the next line" {
  (seed, line) = each((59171, "51 : 34 = 3 : 2."), (79, "10 m deep."))
  expect viewer.words(key_sheet(maker.make(:easy, u64(seed)))).has(line)
}
