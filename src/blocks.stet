// The cells that a decision is about.
import ./grids { Point }
import ./values { Value }

// A part of one axis. A range's ends may be in either order, and needn't be breakpoints.
pub type Span = all | only(Value) | range(Value, Value)

pub Span is Shown, FromText {
  misfit = "must be a number, all, or a range such as -20..37.5"

  fn text(self) -> Text {
    match self {
      :all => "all"
      :only(value) => "{value}"
      :range(first, last) => "{first}..{last}"
    }
  }

  fn read(text: Str) -> Span? {
    if text == "all" { return :all }
    if text.contains("...") { return none }  // 1...5 could end at 5 or at .5.
    (first, some(last)) = text.cut_text("..") else return :only(try Value.read(text))
    :range(try Value.read(first), try Value.read(last))
  }
}

fn Span.has(self, value: Value) -> Bool {
  match self {
    :all => true
    :only(only) => value == only
    :range(a, b) => min(a.units, b.units) <= value.units <= max(a.units, b.units)
  }
}

pub data Block { speeds: Span, loads: Span }

pub Block is Shown {
  fn text(self) -> Text { "speed {@speeds} and load {@loads}" }
}

pub fn Block.has(self, point: Point) -> Bool {
  claim result == (covers(@speeds, point.speed) and covers(@loads, point.load))

  @speeds.has(point.speed) and @loads.has(point.load)
}

spec fn covers(span: Span, value: Value) -> Bool {
  match span {
    :all => true
    :only(only) => value == only
    :range(a, b) => a.units <= value.units <= b.units or b.units <= value.units <= a.units
  }
}
