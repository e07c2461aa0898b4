fn reread(text: Str) -> Text? { Value.read(text).map(value => "{value}") }

test reread {
  "12.50"                   => "12.5"
  " -3 "                    => "-3"
  "+.5"                     => "0.5"
  "100."                    => "100"
  "-0.0"                    => "0"
  "1.25E-3"                 => "0.00125"
  "2e+3"                    => "2000"
  "14.700000000000001"      => "14.700000000000001"
  "999999999999999"         => "999999999999999"
  "1e-20"                   => "0.00000000000000000001"
  "1.000000000000000000000" => "1"
}

test "anything that isn't an exact number is refused" {
  text =
    each("", ".", "-", "-+1", "1.2.3", "1,5", "1e", "e3", "nan", "1 2", "1e15", "1e-21", "1e99999")
  expect Value.read(text) is none
}

test "a value reads back from its text" (value: Value) { expect Value.read("{value}") == value }
