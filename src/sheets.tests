fn problem(text: Str) -> Text {
  _ = Sheet.read(text) catch e { return e.reason }
  "none"
}

test "speeds go across, and loads go down" {
  grid = Sheet.read("load/rpm,1000,2000\n80,1,2.5\n20,3,-4\n").grid
  expect "{grid.axes.speeds} {grid.axes.loads} {grid.rows}"
    == "[1000, 2000] [80, 20] [[1, 2.5], [3, -4]]"
}

test problem {
  ""                  => "it needs a row of speeds, and a row for each load"
  ",1,2\n"            => "it needs a row of speeds, and a row for each load"
  "x\n1\n"            => "it needs a row of speeds, and a row for each load"
  ",1,2\n5,1\n"       => "row 2 doesn't have one value for each speed"
  ",1,2\n\n5,1,2,3\n" => "row 3 doesn't have one value for each speed"
  ",1,2\n5,1,\n"      => "row 2, column 3 isn't a number of at most 15 digits and 20 decimal places"
  ",1,1.0\n5,1,2\n"   => "its speeds have to rise or fall, with no repeats"
  ",1\n5,0\n7,0\n6,0" => "its loads have to rise or fall, with no repeats"
  ",1\n5,\"0\n"       => "a quote isn't closed, on line 2"
  ",1\n5,0\n,\n"      => "none"
}

test "a rewrite changes only the cells that get new values" {
  parent = Sheet.read(",1000,2000\n20, 1.50,2\n80,3,4.0")
  variant = Sheet.read("\u{feff}\"a, b\",1e3,2000\r\n\r\n20, 1.00,2.00\r\n,,\r\n80,9,\"0\"")
  wanted = Sheet.read(",1000,2000\n20,1.5,2\n80,9,4").grid
  expect variant.rewritten(wanted, parent).text
    == "\u{feff}\"a, b\",1e3,2000\r\n\r\n20, 1.50,2.00\r\n,,\r\n80,9,\"4.0\""
}

test "a rewrite can write any value that the parent doesn't have" (value: Value) {
  sheet = Sheet.read(",1\n5,7\n")
  wanted = Grid { axes: sheet.grid.axes, rows: [[value]] }
  expect sheet.rewritten(wanted, sheet).text == ",1\n5,{value}\n"
}

test "a rewrite finds its cell however the two files are laid out" {
  ending = each("\n", "\r\n")
  gap = each("", ending, " , {ending}")
  corner = each("", "\"load{ending}rpm\"")
  spelling = each("7", "\"7\"", " 7\t", "\"7\n\"", "+0.7E1")
  start = "{each("", "\u{feff}")}{gap}{corner},1,2{ending}{gap}5,1,2{ending}{gap}6,3,"
  variant = Sheet.read("{start}{each("4", "\"4\"")}{each("", ending)}")
  parent = Sheet.read(",1,2\n5,1,2\n\n6,3,{spelling}")
  rewritten = variant.rewritten(parent.grid, parent).text
  expect rewritten.starts_with(start) and Sheet.read(rewritten).grid == parent.grid
}
