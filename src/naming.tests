import ./maker
import ./puzzle { Grade }

test "every room has a name of its own" {
  grade = each(Grade.all)
  made = maker.make(grade, 1, draft_count: 1)
  expect Set.of(made.names).size == grade.room_count
  expect made.names.all(name => room_names.has(name))
}

test "a room that's drawn larger has a grander name, whatever its real size" {
  made = maker.make(each(Grade.all), u64(each(0..5)), draft_count: 1)
  by_name = made.drawn.rooms.sorted_by(
    room => room_names.find(made.name_of(room)) else panic("it's listed")
  )
  expect by_name.map(room => made.drawn.place(room).area()).is_sorted()
}
