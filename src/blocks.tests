// Returns the breakpoints of one axis that the text selects.
fn selected(text: Str) -> Text? {
  span = try Span.read(text)
  axis: List<Text> = ["-20", "0", "0.5", "37.5", "1000"]
  axis.filter(number => Value.read(number) is some(value) and span.has(value)).join(" ")
}

test selected {
  "all"         => "-20 0 0.5 37.5 1000"
  "37.50"       => "37.5"
  "1e3"         => "1000"
  "7"           => ""
  "-20..37.5"   => "-20 0 0.5 37.5"
  "37.5..-20"   => "-20 0 0.5 37.5"
  "-19.9..37.4" => "0 0.5"
  "-30..-10.5"  => "-20"
  ".5..1e3"     => "0.5 37.5 1000"
  "0..0"        => "0"
  "1..5"        => ""
}

test "anything else is refused" {
  text = each("", "..", "1..", "..5", "1...5", "1....5", "1..2..3", "all..5", "ALL", "1-5", "1..x")
  expect Span.read(text) is none
}

test "a span reads back from its text" (span: Span) { expect Span.read("{span}") == span }
