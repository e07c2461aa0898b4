// A step between two neighboring cells.
import ./grids { Grid, Point }
import ./values { Value }

pub data End { at: Point, value: Value }
pub data Step { from: End, to: End }

pub fn End.of(grid: Grid<Value>, row: Size, column: Size) -> End {
  require row < grid.axes.loads.size, column < grid.axes.speeds.size
  claim result.at == grid.axes.point(row, column) and result.value == grid.rows[row][column]

  End { at: grid.axes.point(row, column), value: grid.rows[row][column] }
}
