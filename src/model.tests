// Runs generated edits through the whole program, and through a plain model of the spec.
import server/scenarios { run_command }
import ./helpers { family, review_rows, save, sync, values_in, with_family }

with scenarios

// A place in the family, in which each table is a variant of the one before it.
type Level = Int where 0 <= it <= 2
type Column = Int where 0 <= it <= 2

// With so few values, edits often match the parent or undo each other. The largest makes a step.
table Setting | number: Int {
  low         | 1
  high        | 2
  spike       | 52
}

data Edit { level: Level, column: Column, setting: Setting }
type Edits = List<Edit> where it.size <= 4

// `saves` is all that's saved between two passes.
type Step = saves(Edits) | keep(Level, Column) | inherit(Level, Column)
type Steps = List<Step> where it.size <= 8

// `base` is none unless the cell is an override. `replaced` has what the watcher overwrote.
data ModelCell { number: Int, base: Int? = none, replaced: List<Int> = [] }

data Model { tables: List<List<ModelCell>> }

fn Model.save_edits(edit self, edits: [Edit]) {
  var numbers = @tables.map(cells => cells.map(cell => cell.number))
  for change in edits { numbers[change.level][change.column] = change.setting.number }

  for level, member in family {
    save(member, numbers[level].map(number => "{number}").join(","))
    for column, number in numbers[level] {
      above = @tables[max(level - 1, 0)][column].number
      edit cell = @tables[level][column]
      if number != cell.number and member != :base and cell.base is none {
        if cell.replaced.has(number) and number == above { continue }  // It's left to `flow_into`.
        cell.base = if cell.replaced.has(number) { number } else { cell.number }
      }

      cell.number = number
    }

    if member != :base { @flow_into(level) }
  }
}

fn Model.flow_into(edit self, level: Int) {
  for column in 0..3 {
    above = @tables[level - 1][column].number
    edit cell = @tables[level][column]
    if cell.base is none and cell.number != above {
      cell.replaced.push(cell.number)
      cell.number = above
    }
  }
}

fn Model.decide(edit self, command: Str, level: Level, column: Column) {
  name = family[level].file
  result = run_command("{command} cal {name} {speed(column)} 20")
  cell = @tables[level][column]
  expect result.exit_code == if cell.base is none { 1 } else { 0 }
  if cell.base is none { return }
  base = if command == "keep" { some(@tables[level - 1][column].number) } else { none }
  @tables[level][column] = ModelCell { number: cell.number, base }
}

fn speed(column: Int) -> Int { (column + 1) * 1000 }

fn Model.review(self) -> List<Text> {
  var rows = List<Text>()
  for level, cells in @tables {
    name = family[level].file
    for column, cell in cells {
      was = cell.base else continue
      now = @tables[level - 1][column].number
      detail = "kept {cell.number} while the base went from {was} to {now}"
      if was != now { rows.push("{name},base moved,{speed(column)},20,{detail}") }
    }

    for column in 0..2 {
      (left, right) = (cells[column].number, cells[column + 1].number)
      detail = "from {left} to {right} at speed {speed(column + 1)} and load 20 is more than 50"
      if (left - right).abs() > 50 { rows.push("{name},abrupt step,{speed(column)},20,{detail}") }
    }
  }

  rows
}

test "the tables and the review list match a plain model" (steps: Steps) {
  with_family(() => {
    var model = Model {
      tables: List.filled(3, List.filled_by(3, at => ModelCell { number: at + 1 })),
    }

    for step in steps {
      match step {
        :saves(edits) => {
          model.save_edits(edits)
          sync()
        }
        :keep(level, column) => model.decide("keep", level, column)
        :inherit(level, column) => model.decide("inherit", level, column)
      }

      for level in 1..3 { model.flow_into(level) }
      expect review_rows() == model.review()
      for level, member in family {
        expect values_in(member) == model.tables[level].map(cell => "{cell.number}").join(",")
      }
    }
  })
}
