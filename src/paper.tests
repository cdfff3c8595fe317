import ./printer
import ./viewer

fn panel(name: Str, height: Int) -> Figure {
  size = Point { x: body.x, y: height }
  label = svg.text(Point { x: 100, y: 20 }, name, Font { size: 12 })
  Figure {
    size,
    content: Html.join([svg.box(Point { x: 0, y: 0 }, size, :floor, :small_room), label]),
  }
}

test "a page that's filled to the brim keeps its margins and its number clear" {
  var part = Part(7)
  part.add(panel("first", 100))
  expect not part.has_space_for(panel("too tall", body.y - 99))
  part.add(panel("second", body.y - 100))
  part.turn_page()
  part.add(panel("third", body.y))
  expect part.page_number() == 8

  pages = part.pages()
  expect pages.map(page => viewer.words(page).join(", "))
    == ["first, second, The Missing Room Area, Page 7", "third, The Missing Room Area, Page 8"]
  for at, page in pages { printer.expect_ready(page, 7 + at) }
}
