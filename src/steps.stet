// A step between two neighboring cells.
import ./blocks { Block }
import ./grids { Grid, Point, Position }
import ./values { Value }

pub data End { at: Point, value: Value }
pub data Step { from: End, to: End }

pub fn End.of(grid: Grid<Value>, row: Size, column: Size) -> End {
  require row < grid.axes.loads.size, column < grid.axes.speeds.size
  claim result.at == grid.axes.point(row, column) and result.value == grid.rows[row][column]

  End { at: grid.axes.point(row, column), value: grid.rows[row][column] }
}

// The same step, as it's written in a table whose axis runs the other way.
pub fn Step.reversed(self) -> Step { Step { from: @to, to: @from } }

pub fn Step.is_among(self, steps: Set<Step>) -> Bool { steps.has(self) or steps.has(@reversed()) }

pub fn Step.touches(self, block: Block) -> Bool {
  claim result == [@from, @to].any(end => block.has(end.at))

  block.has(@from.at) or block.has(@to.at)
}

// Whether the grid has both cells, with these values, as neighbors.
pub fn Step.is_in(self, grid: Grid<Value>) -> Bool {
  claim result
    == (grid.get(@from.at) == @from.value
      and grid.get(@to.at) == @to.value
      and grid.axes.find(@from.at) is some(a)
      and grid.axes.find(@to.at) is some(b)
      and (comes_next(a, b) or comes_next(b, a)))

  from = grid.axes.find(@from.at) else return false
  to = grid.axes.find(@to.at) else return false
  (from.row - to.row).abs() + (from.column - to.column).abs() == 1
    and grid.rows[from.row][from.column] == @from.value
    and grid.rows[to.row][to.column] == @to.value
}

spec fn comes_next(at: Position, next: Position) -> Bool {
  (next.row == at.row and next.column == at.column + 1)
    or (next.row == at.row + 1 and next.column == at.column)
}
