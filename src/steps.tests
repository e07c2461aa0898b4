import ./review { Finding }
import ./samples { as_listed, grid }

fn abrupt(text: Str, limit: Str) -> List<Text> {
  max_step = Value.read(limit) else panic("that's a number")
  as_listed(abrupt_steps(grid(text), max_step).map(step => Finding.abrupt_step(step, max_step)))
}

test "steps are found along both axes, up and down, but not diagonally" {
  expect abrupt(",1000,2000\n20,0,5\n40,-2,2", "2.5") == [
    "t,abrupt step,1000,20,from 0 to 5 at speed 2000 and load 20 is more than 2.5",
    // The writer quotes a row that has a minus sign in its text.
    `"t","abrupt step","1000","40","from -2 to 2 at speed 2000 and load 40 is more than 2.5"`,
    "t,abrupt step,2000,20,from 5 to 2 at speed 2000 and load 40 is more than 2.5",
  ]
  expect abrupt(",1,2\n1,0,2\n2,2,4", "2").is_empty()
}

test "a step of exactly the limit isn't abrupt" {
  expect abrupt(",1,2\n1,0.1,0.4", "0.3").is_empty()
  expect abrupt(",1,2\n1,0.1,0.40000000000000000001", "0.3").size == 1
}

test "the widest step doesn't overflow" {
  expect abrupt(",1,2\n1,-999999999999999,999999999999999", "0").size == 1
}
