import ./samples { grid }

// Follows each (variant, parent) in turn, and describes the last record. An override is shown with
// its base, as in 7/5, or as 7/new if it has none.
fn after(passes: [(Str, Str)], ceiling: Str = "") -> Text {
  var record: Record? = none
  for (own, parent) in passes {
    record = follow(record, grid(own), grid(parent), Value.read(ceiling)) else record
  }

  last = record else return "held"
  last.rows.map(row => row.map(cell => describe(cell)).join(" ")).join("; ")
}

fn describe(cell: Cell) -> Text {
  match cell.origin {
    :overridden(some(base)) => "{cell.value}/{base}"
    :overridden(none) => "{cell.value}/new"
    :inherited(_) => "{cell.value}"
  }
}

test "in a new variant, the cells that differ are overrides" {
  expect after([(",1,2\n9,5.0,7", ",1,2\n9,5,6")]) == "5 7/6"
}

test "a parent's change reaches only the inherited cells" {
  expect after([(",1,2\n9,5,7", ",1,2\n9,5,6"), (",1,2\n9,5,7", ",1,2\n9,50,60")]) == "50 7/6"
}

test "an edit wins over a change to the parent at the same time" {
  expect after([(",1\n9,5", ",1\n9,5"), (",1\n9,7", ",1\n9,6")]) == "7/5"
}

test "an edit is an override even if it matches the parent" {
  expect after([(",1\n9,5", ",1\n9,5"), (",1\n9,6", ",1\n9,6"), (",1\n9,6", ",1\n9,8")]) == "6/5"
}

test "a stale editor's value is an override against the base that it showed" {
  passes = [
    (",1\n9,5", ",1\n9,5"),
    (",1\n9,5", ",1\n9,6"),
    (",1\n9,6", ",1\n9,7"),
    (",1\n9,5", ",1\n9,7"),
  ]

  expect after(passes) == "5/5"
}

test "a table with other speeds or loads is held" {
  expect after([(each(",1,3\n9,5,5", ",1,2\n8,5,5", ",2,1\n9,5,5", ",1\n9,5"), ",1,2\n9,5,5")])
    == "held"
}

test "cells keep their origins when a breakpoint is added to both tables" {
  passes = [(",1,4\n9,5,7", ",1,4\n9,5,6"), (",1,2,3,4\n9,5,2,0,7", ",1,2,3,4\n9,1,2,3,4")]
  expect after(passes) == "1 2 0/new 7/6"
}

test "a new cell follows if it has the parent's value or the one that it would inherit" {
  pass = (",1,2,3,4,5\n9,34,30,32,30,28", ",1,2,3,4,5\n9,34,34,34,28,28")
  expect after([pass], ceiling: "30") == "30 30 32/30 30/28 28"
  expect after([(",0\n9,1", ",0\n9,1"), pass], ceiling: "30") == "30 30 32/new 30/new 28"
}

// Gives speeds to a variant that has tuned 6 to 7 at speed 2, and follows at 1 and 3.
fn with_speeds(speeds: Str, own: Str, parent: Str) -> Text {
  tuned = (",1,2,3\n9,5,7,8", ",1,2,3\n9,5,6,8")
  after([tuned, (",{speeds}\n9,{own}", ",{speeds}\n9,{parent}")])
}

test with_speeds {
  // A breakpoint in another column is a new one, if the axis has both lost and gained.
  "2,3,4", "5,7,8", "5,6,8"       => "5 7/new 8"
  "0,1,2", "5,7,8", "5,6,8"       => "5 7/new 8"
  "2,3,4", "7,8,9", "6,1,9"       => "7/6 8/new 9"
  "2,3,4", "4,8,9", "6,8,9"       => "4/new 8 9"
  "4,2,1", "8,4,5", "8,6,1"       => "8 4/6 5/new"
  // It isn't after only adding, only dropping or reversing.
  "0,1,2,3", "1,5,4,8", "1,2,6,3" => "1 2 4/6 3"
  "2,3", "4,8", "6,3"             => "4/6 3"
  "3,2,1", "8,4,5", "3,6,2"       => "3 4/6 2"
}
