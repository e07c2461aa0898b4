// Steps between two neighboring cells, and finding the abrupt ones.
import ./blocks { Block }
import ./grids { Grid, Point, Position }
import ./values { Value }

pub data End { at: Point, value: Value }
pub data Step { from: End, to: End }

fn End.of(grid: Grid<Value>, row: Size, column: Size) -> End {
  require row < grid.axes.loads.size, column < grid.axes.speeds.size
  claim result.at == grid.axes.point(row, column) and result.value == grid.rows[row][column]

  End { at: grid.axes.point(row, column), value: grid.rows[row][column] }
}

// The same step, as it's written in a table whose axis runs the other way.
pub fn Step.reversed(self) -> Step { Step { from: @to, to: @from } }

pub fn Step.is_among(self, steps: Set<Step>) -> Bool { steps.has(self) or steps.has(@reversed()) }

pub fn Step.touches(self, block: Block) -> Bool {
  claim result == [@from, @to].any(end => block.has(end.at))

  block.has(@from.at) or block.has(@to.at)
}

// Whether the grid has both cells, with these values, as neighbors.
pub fn Step.is_in(self, grid: Grid<Value>) -> Bool {
  claim result
    == (grid.get(@from.at) == @from.value
      and grid.get(@to.at) == @to.value
      and grid.axes.find(@from.at) is some(a)
      and grid.axes.find(@to.at) is some(b)
      and (comes_next(a, b) or comes_next(b, a)))

  from = grid.axes.find(@from.at) else return false
  to = grid.axes.find(@to.at) else return false
  (from.row - to.row).abs() + (from.column - to.column).abs() == 1
    and grid.rows[from.row][from.column] == @from.value
    and grid.rows[to.row][to.column] == @to.value
}

spec fn comes_next(at: Position, next: Position) -> Bool {
  (next.row == at.row and next.column == at.column + 1)
    or (next.row == at.row + 1 and next.column == at.column)
}

// The way to a cell's next neighbor.
table Direction | rows: Size | columns: Size {
  next_speed    | 0          | 1
  next_load     | 1          | 0
}

// Returns each pair of neighbors that differ by more than `limit`.
pub fn abrupt_steps(grid: Grid<Value>, limit: Value) -> List<Step> {
  claim every at: Position, next: Position {
    if step_between(grid, at, next, limit) is some(step) { result.has(step) }
  }

  claim every step in result {
    any at: Position, next: Position { step_between(grid, at, next, limit) == step }
  }

  steps_along(grid, :next_speed, limit) + steps_along(grid, :next_load, limit)
}

spec fn step_between(grid: Grid<Value>, at: Position, next: Position, limit: Value) -> Step? {
  if not (comes_next(at, next) and is_abrupt(grid, at, next.row, next.column, limit)) {
    return none
  }

  Step { from: End.of(grid, at.row, at.column), to: End.of(grid, next.row, next.column) }
}

fn steps_along(grid: Grid<Value>, direction: Direction, limit: Value) -> List<Step> {
  step_positions(grid, direction, limit).map(at => {
    (row, column) = (at.row + direction.rows, at.column + direction.columns)
    Step { from: End.of(grid, at.row, at.column), to: End.of(grid, row, column) }
  })
}

fn step_positions(grid: Grid<Value>, direction: Direction, limit: Value) -> List<Position> {
  claim every at: Position {
    result.has(at) == match direction {
      :next_speed => is_abrupt(grid, at, at.row, at.column + 1, limit)
      :next_load => is_abrupt(grid, at, at.row + 1, at.column, limit)
    }
  }

  grid.axes.positions().filter(at => {
    (row, column) = (at.row + direction.rows, at.column + direction.columns)
    row < grid.axes.loads.size
      and column < grid.axes.speeds.size
      and (grid.rows[row][column].units - grid.rows[at.row][at.column].units).abs() > limit.units
  })
}

spec fn is_abrupt(grid: Grid<Value>, at: Position, row: Int, column: Int, limit: Value) -> Bool {
  if not grid.axes.has(at)
      or not (0 <= row < grid.rows.size and 0 <= column < grid.rows[row].size) {
    return false
  }

  (here, there) = (grid.rows[at.row][at.column].units, grid.rows[row][column].units)
  here > there + limit.units or there > here + limit.units
}
