// The shape of an engine table: a row for each load, and a column for each speed.
import ./values { Value }

pub data Axes { speeds: List<Value>, loads: List<Value> }

pub data Grid<T> { axes: Axes, rows: List<List<T>> }
  where rows.size == axes.loads.size and every row in rows { row.size == axes.speeds.size }

// A cell's place on the axes. Unlike a row and a column, it survives a new breakpoint.
pub data Point { speed: Value, load: Value }

pub fn Point.in_words(self) -> Text { "speed {@speed} and load {@load}" }

// A cell's place in one grid.
pub data Position { row: Size, column: Size }

pub fn Axes.point(self, row: Size, column: Size) -> Point {
  require row < @loads.size, column < @speeds.size
  claim result.load == @loads[row] and result.speed == @speeds[column]

  Point { speed: @speeds[column], load: @loads[row] }
}

pub fn Axes.find(self, point: Point) -> Position? {
  claim (result is none) == not (@loads.has(point.load) and @speeds.has(point.speed))
  claim if result is some(at) {
    @loads[at.row] == point.load and @speeds[at.column] == point.speed
  }

  Position { row: try @loads.find(point.load), column: try @speeds.find(point.speed) }
}

pub fn Grid.get(self, point: Point) -> read T? {
  claim (result is none) == (@axes.find(point) is none)
  claim if @axes.find(point) is some(at) {
    result is some(cell) and identical(cell, @rows[at.row][at.column])
  }

  position = try @axes.find(point)
  @rows[position.row][position.column]
}

// Returns every position, a row at a time.
pub fn Axes.positions(self) -> List<Position> {
  claim every at: Position { result.has(at) == @has(at) }

  var positions = List<Position>()
  for row in 0..@loads.size {
    for column in 0..@speeds.size { positions.push(Position { row, column }) }
  }

  positions
}

pub fn Axes.has(self, at: Position) -> Bool { at.row < @loads.size and at.column < @speeds.size }
