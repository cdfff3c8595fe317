// A reader of the printed words, who knows only where each named room is. It shares no code with
// wording.stet, and fails on any sentence that it doesn't know or that isn't true of the rooms.
import ./chain { Rule, Step }
import ./facts { Fact, Quantity }
import ./plan { Axis, Rect, Span, rect }
import ./riddle { Riddle }

pub type Reader { rooms: Map<Text, Rect>, known: Map<Text, Fact> = Map() }

pub fn Reader.new(made: Riddle) -> Reader {
  var rooms = Map<Text, Rect>()
  for at, room in made.drawn.rooms { rooms[made.names[at]] = room }
  Reader { rooms }
}

// Returns what stands for each _ in the pattern, or nothing if the text doesn't match it.
pub fn blanks(pattern: Str, text: Str) -> List<Text> {
  pieces = pattern.split('_').list()
  var rest = text.strip_prefix(pieces[0]) else return []
  rest = rest.strip_suffix(pieces[pieces.size - 1]) else return []
  var found = List<Text>()
  for piece in pieces[1..pieces.size - 1] {
    (blank, some(after)) = rest.cut_text(piece) else return []
    found.push(blank)
    rest = after
  }

  found.push(rest)
  found
}

fn Reader.room(self, name: Str) -> Rect { @rooms.get(name) else panic("no room is called {name}") }

fn around(rooms: [Rect]) -> Rect {
  xs = rooms.flat_map(room => [room.x.from, room.x.to]).sorted()
  ys = rooms.flat_map(room => [room.y.from, room.y.to]).sorted()
  rect(xs[0], ys[0], xs[xs.size - 1], ys[ys.size - 1])
}

// The rooms that a name stands for have to fill a rectangle.
fn Reader.block(self, name: Str) -> Rect {
  var rooms = @rooms.values()
  if blanks("the _-to-_ block", name) is [first, last] {
    (top_left, bottom_right) = (@room(first), @room(last))
    between = rect(top_left.x.from, top_left.y.from, bottom_right.x.to, bottom_right.y.to)
    rooms.retain(room => between.overlaps(room))
    expect around(rooms) == between
  } else if name != "the house" {
    rooms = name.trim_prefix("the ").split_text(" + ").map(each_name => @room(each_name))
  }

  expect Set.of(rooms).size == rooms.size and rooms.sum(room => room.area()) == around(rooms).area()
  around(rooms)
}

fn Reader.wall(self, name: Str) -> (Axis, Size) {
  [owner, side] = blanks("the _'s _ wall", name) else panic("not a wall: {name}")
  room = @room(owner)
  match side {
    "left" => (:across, room.x.from)
    "right" => (:across, room.x.to)
    "top" => (:down, room.y.from)
    "bottom" => (:down, room.y.to)
    else => panic("not a wall: {name}")
  }
}

pub fn Reader.quantity(self, words: Str) -> Quantity {
  if blanks("the distance between _ and _", words) is [first, second] {
    ((axis, from), (other_axis, to)) = (@wall(first), @wall(second))
    expect axis == other_axis
    return :length(axis, Span { from, to })
  }

  match blanks("the _ of _", words) {
    ["area", name] => :area(@block(name))
    ["width", name] => :length(:across, @block(name).x)
    ["depth", name] => :length(:down, @block(name).y)
    else => panic("not a quantity: {words}")
  }
}

// Takes in a statement, such as that "the width of the Den" is "4 m".
pub fn Reader.learn(edit self, words: Str, amount: Str) -> Fact {
  quantity = @quantity(words)
  [number, unit] = blanks("_ _", amount) else panic("not an amount: {amount}")
  expect unit == if quantity is :area(_) { "m²" } else { "m" }
  fact = Fact { quantity, value: number.to_int() else panic("not a whole number: {number}") }
  @known[words] = fact
  fact
}

// A reader can only look a fact up by the name that it was given before.
fn Reader.recall(self, words: Str) -> Fact {
  @known.get(words) else panic("{words} isn't known yet")
}

// Reads "4 m deep" or "4 m deep (like the Den)", said of the named block.
fn Reader.side(self, name: Str, phrase: Str) -> Fact {
  (size, like) = phrase.cut_text(" (like ")
  noun = if size.ends_with("wide") { "width" } else { "depth" }
  side = @recall("the {noun} of {like?.trim_suffix(")") else name}")
  expect side.quantity == @quantity("the {noun} of {name}")
  expect size == "{side.value} m {if noun == "width" { "wide" } else { "deep" }}"
  side
}

// Recalls a measurement of the named block, unless the next of `notes` says where it comes from.
fn Reader.look_up(self, noun: Str, name: Str, edit notes: List<Text>) -> Fact {
  if noun == "area" or notes.is_empty() or not notes[0].starts_with("{name} is ") {
    return @recall("the {noun} of {name}")
  }

  side = @side(name, notes.remove(0).trim_prefix("{name} is "))
  expect side.quantity == @quantity("the {noun} of {name}")
  side
}

// Returns the three facts of a ratio, and what they lead to.
fn Reader.proportion(self, reason: Str) -> (List<Fact>, Quantity) {
  var notes = reason.trim_suffix(".").split_text(". ").map(note => Text(note))
  sentence = notes.remove(0)
  [a, b, equally, sought, given, ratio] = blanks(
    "_ and _ are equally _, so their _s are in the ratio of their _s, _",
    sentence,
  ) else panic("not a reason: {reason}")
  (shared_side, other_side) = if equally == "wide" {
    ("width", "depth")
  } else {
    ("depth", "width")
  }

  expect equally == "wide" or equally == "deep"
  expect @quantity("the {shared_side} of {a}") == @quantity("the {shared_side} of {b}")
  expect Set.of([sought, given]) == Set.of([Text("area"), Text(other_side)])

  var inputs = [a, b].map(name => @look_up(given, name, edit notes))
  (x, y) = (inputs[0].value, inputs[1].value)
  common = x.gcd(y)
  expect ratio == if common == 1 { "{x} : {y}" } else { "{x} : {y} = {x / common} : {y / common}" }
  if not notes.any(note => note.contains(" run alongside ")) {
    inputs.push(@look_up(sought, a, edit notes))
    expect notes.is_empty()
    return (inputs, @quantity("the {sought} of {b}"))
  }

  [second_sentence] = notes else panic("not a reason: {reason}")
  [c, d] = blanks(
    "_ and _ run alongside them, so their areas are in the same ratio",
    second_sentence,
  ) else panic("not a reason: {reason}")
  expect @quantity("the {shared_side} of {c}") == @quantity("the {shared_side} of {d}")
  expect @quantity("the {other_side} of {c}") == @quantity("the {other_side} of {a}")
  expect @quantity("the {other_side} of {d}") == @quantity("the {other_side} of {b}")
  (inputs + [@recall("the area of {c}")], @quantity("the area of {d}"))
}

fn Reader.reasoning(self, goal: Str, reason: Str) -> (Rule, List<Fact>) {
  it_names = goal.cut_text(" of ").1 else ""
  if blanks("It is _ and _.", reason) is [width, depth] {
    return (:multiply, [@side(it_names, width), @side(it_names, depth)])
  }

  if blanks("It covers _ m² and is _.", reason) is [number, side] {
    area = @recall("the area of {it_names}")
    expect number == "{area.value}"
    return (:divide, [area, @side(it_names, side)])
  }

  if blanks("_ and _ make one rectangle.", reason) is [a, b] {
    return (:add, [@recall("the area of {a}"), @recall("the area of {b}")])
  }

  if blanks("Take _ away from _.", reason) is [part, whole] {
    return (:subtract, [@recall("the area of {whole}"), @recall("the area of {part}")])
  }

  if blanks("Add _ to _.", reason) is [a, b] { return (:add, [@recall(a), @recall(b)]) }
  if blanks("Take _ from _.", reason) is [part, whole] {
    return (:subtract, [@recall(whole), @recall(part)])
  }

  (inputs, sought) = @proportion(reason)
  expect sought == @quantity(goal)
  (:scale, inputs)
}

// Rebuilds a step from its words, using only what has been learned so far.
pub fn Reader.step(edit self, goal: Str, sum: Str, reason: Str) -> Step {
  (rule, inputs) = @reasoning(goal, reason)
  [working, amount] = blanks("_ = _", sum) else panic("not a sum: {sum}")
  (a, b) = (inputs[0].value, inputs[1].value)
  match rule {
    :multiply => { expect working == "{a} × {b}" }
    :divide => { expect working == "{a} ÷ {b}" }
    :add => { expect working == "{a} + {b}" }
    :subtract => { expect working == "{a} − {b}" }
    :scale => { expect working.starts_with("{inputs[2].value} ") }
  }

  Step { rule, inputs, found: @learn(goal, amount) }
}
