// Short ways to write facts in tests. The arguments are wall numbers, and then the value.
import ./facts { Fact, Value }
import ./plan { Span, rect }

pub fn width(from: Size, to: Size, value: Value) -> Fact {
  Fact { quantity: :length(:across, Span { from, to }), value }
}

pub fn depth(from: Size, to: Size, value: Value) -> Fact {
  Fact { quantity: :length(:down, Span { from, to }), value }
}

pub fn area(left: Size, top: Size, right: Size, bottom: Size, value: Value) -> Fact {
  Fact { quantity: :area(rect(left, top, right, bottom)), value }
}
