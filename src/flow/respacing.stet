// Which of a record's cells is which of its table's, once the axes may have changed.
//
// An axis counts as respaced if it has both lost and gained a breakpoint. A breakpoint on such an
// axis has shifted if it's now in another row or column.
part of flow

// The spec of `look_up_cell`. A cell is known by its speed and load. But if its breakpoint has
// shifted, the record may be of another cell, so that's only believed of an override that still has
// its value.
pub spec fn known_cell(record: Record?, own: Grid<Value>, row: Size, column: Size) -> Cell? {
  was = try record
  at = try was.axes.find(own.axes.point(row, column))
  cell = was.rows[at.row][at.column]
  if cell.origin is :overridden(_) and cell.value == own.rows[row][column] { return cell }
  if at.column != column and has_lost_and_gained(was.axes.speeds, own.axes.speeds) { return none }
  if at.row != row and has_lost_and_gained(was.axes.loads, own.axes.loads) { return none }
  cell
}

// Returns none for a cell that counts as new.
fn look_up_cell(
  record: Record?,
  own: Grid<Value>,
  respaced: RespacedAxes,
  row: Size,
  column: Size,
) -> read Cell? {
  require row < own.axes.loads.size, column < own.axes.speeds.size
  claim if respaced == RespacedAxes.since(record, own.axes) {
    result == known_cell(record, own, row, column)
  }

  was = try record
  at = try was.axes.find(own.axes.point(row, column))
  cell = was.rows[at.row][at.column]
  has_shifted = (respaced.speeds and at.column != column) or (respaced.loads and at.row != row)
  is_same_override = cell.origin is :overridden(_) and cell.value == own.rows[row][column]
  if has_shifted and not is_same_override { return none }
  cell
}

// Which of a table's two axes are respaced. It takes too long to work out again for each cell.
data RespacedAxes { speeds: Bool, loads: Bool }

fn RespacedAxes.since(record: Record?, axes: Axes) -> RespacedAxes {
  was = record else return RespacedAxes { speeds: false, loads: false }
  RespacedAxes {
    speeds: is_axis_respaced(was.axes.speeds, axes.speeds),
    loads: is_axis_respaced(was.axes.loads, axes.loads),
  }
}

// The spec of `is_axis_respaced`.
spec fn has_lost_and_gained(was: [Value], now: [Value]) -> Bool {
  (any value in was { not now.has(value) }) and any value in now { not was.has(value) }
}

fn is_axis_respaced(was: [Value], now: [Value]) -> Bool {
  claim result == has_lost_and_gained(was, now)

  was != now and was.any(value => not now.has(value)) and now.any(value => not was.has(value))
}

// The lemmas below leave out an axis that was only extended, cut or reversed, and one that repeats
// a breakpoint, which no sheet does.
spec fn is_unchanged_or_respaced(was: [Value], now: [Value]) -> Bool {
  if was == now {
    return every at, value in was { was.find(value) == at }
  }

  has_lost_and_gained(was, now)
}

// Whatever the new headings are, a tuned value that differs from the parent's stays in its cell.
pub proof fn respacing_keeps_a_tuned_value(
  was: Record,
  own: Grid<Value>,
  parent: Grid<Value>,
  ceiling: Value?,
  at: grids.Position,
) {
  require own.axes == parent.axes, own.axes.has(at), was.axes.has(at)
  require is_unchanged_or_respaced(was.axes.speeds, own.axes.speeds)
  require is_unchanged_or_respaced(was.axes.loads, own.axes.loads)
  require was.rows[at.row][at.column].origin is :overridden(_)
  require own.rows[at.row][at.column] != parent.rows[at.row][at.column]

  claim follow(was, own, parent, ceiling) is some(next)
    and next.rows[at.row][at.column].value == own.rows[at.row][at.column]

  claim adopt(was, own, parent, ceiling) is some(next) and {
    next.rows[at.row][at.column].origin is :overridden(_)
      or own.rows[at.row][at.column] == base_of(parent.rows[at.row][at.column], ceiling)
  }
}

// And an untouched cell goes on following, unless its value was tuned at its new speed and load.
pub proof fn respacing_makes_no_override(
  was: Record,
  own: Grid<Value>,
  parent: Grid<Value>,
  ceiling: Value?,
  at: grids.Position,
) {
  require own.axes == parent.axes, own.axes.has(at), was.axes.has(at)
  require is_unchanged_or_respaced(was.axes.speeds, own.axes.speeds)
  require is_unchanged_or_respaced(was.axes.loads, own.axes.loads)
  require was.rows[at.row][at.column].origin is :inherited(_)
  require was.rows[at.row][at.column].value == own.rows[at.row][at.column]
  require own.rows[at.row][at.column] == base_of(parent.rows[at.row][at.column], ceiling)
  require if was.get(own.axes.point(at.row, at.column)) is some(there) {
    there.origin is :inherited(_) or there.value != own.rows[at.row][at.column]
  }

  claim follow(was, own, parent, ceiling) is some(next)
    and next.rows[at.row][at.column].origin is :inherited(_)

  claim adopt(was, own, parent, ceiling) is some(next) and {
    cell = next.rows[at.row][at.column]
    cell.origin is :inherited(_) and cell.value == own.rows[at.row][at.column]
  }
}
