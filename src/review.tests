import ./samples { grid }

fn listed(findings: [Finding]) -> List<Text> {
  to_csv(findings.map(finding => Item { name: "t", finding })).lines()[1..].map(line => Text(line))
}

fn steps(text: Str, limit: Str) -> List<Text> {
  max_step = Value.read(limit) else panic("that's a number")
  listed(abrupt_steps(grid(text), max_step).map(step => Finding.abrupt_step(step, max_step)))
}

test "an override is listed only if its base has moved" {
  own = grid(",1000,2000,3000\n20,1,7,8")
  record =
    flow.follow(none, own, grid(",1000,2000,3000\n20,1,2,3"), none) else panic("the axes match")
  expect listed(overrides_to_review(record, grid(",1000,2000,3000\n20,9,2,3.5")))
    == ["t,base moved,3000,20,kept 8 while the base went from 3 to 3.5"]
}

test "steps are found along both axes, up and down, but not diagonally" {
  expect steps(",1000,2000\n20,0,5\n40,-2,2", "2.5") == [
    "t,abrupt step,1000,20,from 0 to 5 at speed 2000 and load 20 is more than 2.5",
    // The writer quotes a row that has a minus sign in its text.
    `"t","abrupt step","1000","40","from -2 to 2 at speed 2000 and load 40 is more than 2.5"`,
    "t,abrupt step,2000,20,from 5 to 2 at speed 2000 and load 40 is more than 2.5",
  ]
  expect steps(",1,2\n1,0,2\n2,2,4", "2").is_empty()
}

test "a step of exactly the limit isn't abrupt" {
  expect steps(",1,2\n1,0.1,0.4", "0.3").is_empty()
  expect steps(",1,2\n1,0.1,0.40000000000000000001", "0.3").size == 1
}

test "the widest step doesn't overflow" {
  expect steps(",1,2\n1,-999999999999999,999999999999999", "0").size == 1
}

fn over(text: Str, ceiling: Str) -> List<Text> {
  listed(over_ceiling(grid(text), Value.read(ceiling)))
}

test "cells above the ceiling are listed row by row, and those at it aren't" {
  expect over(",1000,2000\n80,30,36\n20,30.00000000000000000001,-40", "30.0") == [
    "t,over ceiling,2000,80,36 is more than 30",
    "t,over ceiling,1000,20,30.00000000000000000001 is more than 30",
  ]
}

test "a negative value above the ceiling can't run as a formula" {
  expect over(",1000,2000\n20,-1,-3", "-2")
    == [`"t","over ceiling","1000","20","'-1 is more than -2"`]
}

test "a table's name can't run as a formula" {
  expect to_csv([Item { name: "=1+1", finding: :held("why") }]).contains("'=1+1")
}
