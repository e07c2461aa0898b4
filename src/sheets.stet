// A table's file: CSV with the speeds along the first row, and the loads down the first column.
import csv
import ./grids { Axes, Grid }
import ./values { Value }

pub type Sheet {
  pub readonly text: Text,
  pub readonly grid: Grid<Value>,
  // The rows below the speeds, as they're written.
  lines: List<Line>,
}

data Line { row_number: Size, cells: List<Text> }

pub data Malformed { reason: Text }

pub fn Sheet.read(text: Str) -> Sheet {
  all_lines = read_lines(text) catch e { fail Malformed { reason: "{e}" } }
  if all_lines.size < 2 or all_lines[0].cells.size < 2 {
    fail Malformed { reason: "it needs a row of speeds, and a row for each load" }
  }

  speeds = all_lines[0].numbers(from: 1)
  lines = all_lines[1..]
  var loads = List<Value>(), rows = List<List<Value>>()
  for line in lines {
    if line.cells.size != speeds.size + 1 {
      fail Malformed { reason: "row {line.row_number} doesn't have one value for each speed" }
    }

    var numbers = line.numbers(from: 0)
    loads.push(numbers.remove(0))
    rows.push(numbers)
  }

  check_order(speeds, "speeds")
  check_order(loads, "loads")
  Sheet { text, grid: Grid { axes: Axes { speeds, loads }, rows }, lines }
}

// Leaves out blank rows, which a spreadsheet saves as a line of commas.
fn read_lines(text: Str) -> List<Line> {
  var reader = csv.reader(text, ','), lines = List<Line>()
  while reader.next() {
    if reader.row.all(cell => cell.is_blank()) { continue }
    lines.push(Line { row_number: reader.row_number, cells: reader.row })
  }

  lines
}

fn Line.numbers(self, from: Size) -> List<Value> {
  var numbers = List<Value>()
  for column in from..@cells.size {
    number = Value.read(@cells[column]) else fail Malformed {
      reason: "row {@row_number}, column {column + 1} isn't {values.description}",
    }

    numbers.push(number)
  }

  numbers
}

// With the breakpoints in order, each names one row or column, and adjacent cells are neighbors.
fn check_order(axis: [Value], name: Str) {
  rises = every at in 1..axis.size { axis[at - 1].units < axis[at].units }
  falls = every at in 1..axis.size { axis[at - 1].units > axis[at].units }
  if not rises and not falls {
    fail Malformed { reason: "its {name} have to rise or fall, with no repeats" }
  }
}

// Returns this sheet with `wanted` for its values. Each one that changes is spelled as it is in
// `parent`, or plainly if it's a ceiling instead. All else stays as it's written, byte for byte.
pub fn Sheet.rewritten(self, wanted: Grid<Value>, parent: Sheet) -> Sheet {
  require wanted.axes == @grid.axes, parent.grid.axes == @grid.axes
  claim result.grid == wanted

  var changes = List<csv.Change>()
  for row, line in @lines {
    for column, value in wanted.rows[row] {
      if value == @grid.rows[row][column] { continue }
      is_parents = value == parent.grid.rows[row][column]
      spelling = if is_parents { parent.lines[row].cells[column + 1] } else { "{value}" }
      changes.push(:set(line.row_number, column + 1, spelling))
    }
  }

  sheet = Sheet.read(csv.with_changes(@text, csv.Writer.for_programs(','), changes)) catch _ {
    panic("a sheet can still be read after its numbers are replaced")
  }

  if sheet.grid != wanted { panic("every new value reads back as it's written") }
  sheet
}
