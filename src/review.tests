import ./samples { as_listed, grid }

test "an override is listed only if its base has moved" {
  own = grid(",1000,2000,3000\n20,1,7,8")
  record =
    flow.follow(none, own, grid(",1000,2000,3000\n20,1,2,3"), none) else panic("the axes match")
  expect as_listed(overrides_to_review(record, grid(",1000,2000,3000\n20,9,2,3.5")))
    == ["t,base moved,3000,20,kept 8 while the base went from 3 to 3.5"]
}

fn over(text: Str, ceiling: Str) -> List<Text> {
  as_listed(over_ceiling(grid(text), Value.read(ceiling)))
}

test "cells above the ceiling are listed row by row, and those at it aren't" {
  expect over(",1000,2000\n80,30,36\n20,30.00000000000000000001,-40", "30.0") == [
    "t,over ceiling,2000,80,36 is more than 30",
    "t,over ceiling,1000,20,30.00000000000000000001 is more than 30",
  ]
}

test "a negative value above the ceiling can't run as a formula" {
  expect over(",1000,2000\n20,-1,-3", "-2")
    == [`"t","over ceiling","1000","20","'-1 is more than -2"`]
}

test "a table's name can't run as a formula" {
  expect to_csv([Item { name: "=1+1", finding: :held("why") }]).contains("'=1+1")
}
