fn summary(rows: Str) -> Text {
  manifest = Manifest.read("table,parent,max_step\n{rows}") catch e { return e.reason }
  manifest.tables.map(entry => "{entry.name} {entry.parent else -1} {entry.max_step}").join("; ")
}

test "parents come first, and pass on their max_step" {
  expect summary("c,b,\n,,\nd,a,\n b , a ,1.5\na,,4") == "a -1 4; d 0 4; b 0 1.5; c 2 1.5"
}

test summary {
  ""                  => ""
  "a,,"               => "the base table a needs a max_step"
  "a,,-1"             => "the max_step of a isn't a number of 0 or more"
  "a,,big"            => "the max_step of a isn't a number of 0 or more"
  "a,,1\na,,2"        => "a is listed twice"
  "a,b,1"             => "b, the parent of a, isn't listed"
  "a,a,1"             => "the parents of a go around in a circle"
  "a,,1\nb,c,\nc,b,"  => "the parents of b go around in a circle"
  "spark/base.csv,,0" => "spark/base.csv -1 0"
}

fn ceilings(rows: Str) -> Text {
  manifest = Manifest.read("table,parent,max_step,ceiling\n{rows}") catch e { return e.reason }
  manifest.tables.map(entry => entry.ceiling.map(value => "{value}") else "none").join(" ")
}

test ceilings {
  "a,,1,31.50\n,,,\nb,a,,\nc,a,, " => "31.5 none none"
  "b,a,, -2 \na,,1,0"              => "0 -2"
  "a,,1,\nb,a,,high"               => "the ceiling of b isn't a number"
  "a,,1,1e15"                      => "the ceiling of a isn't a number"
  "a,,1,\n,,,30"                   => "`` can't name a table"
}

test "a list with no column for ceilings has none" {
  text = each("table,parent,max_step\na,,1", "table,parent,max_step,notes\na,,1,30 or so")
  expect Manifest.read(text).tables[0].ceiling is none
}

// A column that a person adds to a list of two tables, whose names are numbers.
data Column { heading: Str, cells: [Str; 2] }

test "wherever it is, no number is passed over unless there's a column for ceilings" {
  var columns: List<Column> = [
    Column { heading: "table", cells: ["1", "2"] },
    Column { heading: " parent", cells: ["", "1"] },
    Column { heading: "max_step ", cells: ["5", ""] },
  ]

  first = Column {
    heading: each("ceiling", " ceiling\t", "Ceiling", "\"ceiling\n\"", "", "7"),
    cells: ["", "30"],
  }

  second = Column {
    heading: each("year", ""),
    cells: each(["", " "], ["new", "3 of 4"], [" -.5e1 ", ""], ["new", "0"]),
  }

  columns.insert(each(0..=3), first)
  columns.insert(each(0..=4), second)
  var text = each("", "\u{feff}") + columns.map(column => column.heading).join(",")
  for row in 0..2 {
    text.add("\r\n{columns.map(column => column.cells[row]).join(",")}")
  }

  if first.heading.trim() == "ceiling" {
    expect Manifest.read(text).tables.map(entry => entry.ceiling) == [none, Value.read("30")]
    return
  }

  has_two = second.cells.has(" -.5e1 ") or second.cells.has("0")
  at = columns.find_where(column => column == first or (has_two and column == second))
    else panic("it was inserted")
  reason = Manifest.read(text).tables[0].name catch e { e.reason }
  expect reason == "column {at + 1} has a number, but no column is headed ceiling"
}

test "a number counts in a row that names no table, and a heading isn't one" {
  expect Manifest.read("table,parent,max_step,\na,,1,\n,,,30") fails Invalid { .. }
  expect Manifest.read("table,parent,max_step,2026\na,,1,").tables.size == 1
}

test "a table can't be outside the folder, or be one of calflow's files" {
  name = each(
    "",
    "/a",
    "../a",
    "./a",
    "a//b",
    "a/",
    "calflow.csv",
    "calflow-review.csv",
    ".calflow/x",
    "a/.calflow-draft",
  )
  expect summary("{name},,1") == "`{name}` can't name a table"
}

// A table's own limit is its number. Returns none if its parents go in a circle or give it no
// limit.
fn plain_limit(parents: [Int?], has_limits: [Bool], table_number: Int) -> Int? {
  var line: List<Int> = [table_number]
  while parents[line[line.size - 1]] is some(parent) {
    if line.has(parent) { return none }
    line.push(parent)
  }

  line.first_where(number => has_limits[number])
}

test "every list of three tables is read as it's written, unless it has a circle or lacks a limit" {
  parents: List<Int?> = List.filled_by(3, _ => each(none, some(0), some(1), some(2)))
  has_limits = List.filled_by(3, _ => each(true, false))
  parent_names = parents.map(parent => parent.map(number => "t{number}"))
  var text = "table,parent,max_step\n"
  for number, parent in parent_names {
    text.add("t{number},{parent else ""},{if has_limits[number] { "{number}" } else { "" }}\n")
  }

  limits = List.filled_by(3, number => plain_limit(parents, has_limits, number))
  if limits.has(none) {
    expect Manifest.read(text) fails Invalid { .. }
    return
  }

  tables = Manifest.read(text).tables
  by_name = tables.sorted_by(entry => entry.name[..])
  expect by_name.map(entry => entry.name) == ["t0", "t1", "t2"]
  expect by_name.map(entry => entry.parent.map(index => tables[index].name)) == parent_names
  expect by_name.map(entry => "{entry.max_step}".to_int()) == limits
}

// A parent that's past the end of the list stands for none.
type Parent = Int where 0 <= it <= 11
type Parents = List<Parent> where it.size <= 9

// The review list has this order too.
test "the next table is always the first row whose parent has had its turn" (parents: Parents) {
  var rows = ""
  for number, parent in parents {
    rows.add("t{number},{if parent < parents.size { "t{parent}" } else { "" }},1\n")
  }

  var order = List<Int>(), waiting = List.filled_by(parents.size, number => number)
  while waiting.first() is some(first) {
    ready = waiting.find_where(
      number => parents[number] >= parents.size or order.has(parents[number])
    ) else {
      expect summary(rows) == "the parents of t{first} go around in a circle"
      return
    }

    order.push(waiting.remove(ready))
  }

  expect summary(rows)
    == order.map(number => "t{number} {order.find(parents[number]) else -1} 1").join("; ")
}
