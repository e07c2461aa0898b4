// The rules for what a variant inherits. Nothing here touches a file.
//
// A variant's record holds each cell as the watcher last saw or wrote it. So a cell that differs
// from the record was edited by a person, and an inherited cell that differs from its base is
// due a change. Both compare states and not events, which makes a second pass harmless. An edit
// makes an override, unless it only undoes an update that the cell's base has undone too.
//
// A cell's base is what it would inherit: its parent's value, or its table's ceiling if that's
// smaller. `base` is always today's, and `against` is the one that an override was tuned against.
part flow/respacing

import ./grids { Axes, Grid }
import ./values { Value }

pub type Origin =
  | inherited(earlier: List<Value>)  // the latest values that the watcher replaced here
  // The base that this was tuned against. An override at a new breakpoint has none until
  // it's reviewed, so no value of the parent's takes it off the review list.
  | overridden(base: Value?)

pub data Cell { value: Value, origin: Origin }
pub type Record = Grid<Cell>

// How many updates of one cell can be undone, or missed by an editor, and still be recognized.
const remembered_values = 16

fn base_of(parent: Value, ceiling: Value?) -> Value {
  claim result.units == min(parent.units, (ceiling else parent).units)

  if ceiling is some(limit) and limit.units < parent.units { limit } else { parent }
}

// Returns the base of each of a variant's cells.
pub fn bases(parent: Grid<Value>, ceiling: Value?) -> Grid<Value> {
  claim result.axes == parent.axes
  claim every row, numbers in parent.rows {
    every column, value in numbers { result.rows[row][column] == base_of(value, ceiling) }
  }

  Grid {
    axes: parent.axes,
    rows: parent.rows.map(row => row.map(value => base_of(value, ceiling))),
  }
}

// Returns a variant's next record, whose values are what its file should hold. `own` is what the
// file holds now. Returns none if the table has to be held.
pub fn follow(record: Record?, own: Grid<Value>, parent: Grid<Value>, ceiling: Value?) -> Record? {
  claim (result is none) == (own.axes != parent.axes)
  claim if result is some(next) {
    next.axes == own.axes and every row in 0..own.axes.loads.size {
      every column in 0..own.axes.speeds.size {
        (value, above) = (own.rows[row][column], parent.rows[row][column])
        was = known_cell(record, own, row, column) else first_seen(record, value, above, ceiling)
        obeys_rules(was, value, base_of(above, ceiling), next.rows[row][column])
      }
    }
  }

  map_cells(record, own, parent, ceiling, (was, value, base) => next_cell(was, value, base))
}

// Returns the record on the table's axes, with the cells that it lacked. It takes in no edit and
// no change to a base, which are left for `follow`. Returns none if the table has to be held.
pub fn adopt(record: Record?, own: Grid<Value>, parent: Grid<Value>, ceiling: Value?) -> Record? {
  claim (result is none) == (own.axes != parent.axes)
  claim if result is some(next) {
    next.axes == own.axes and every row in 0..own.axes.loads.size {
      every column in 0..own.axes.speeds.size {
        cell = next.rows[row][column]
        if known_cell(record, own, row, column) is some(was) {
          cell == was
        } else {
          cell == first_seen(record, own.rows[row][column], parent.rows[row][column], ceiling)
        }
      }
    }
  }

  map_cells(record, own, parent, ceiling, (was, _, _) => was)
}

// Returns a record on the table's axes, or none if they aren't the parent's. `make` is given what's
// known of each cell, the value that the file has there, and its base.
inline fn map_cells(
  record: Record?,
  own: Grid<Value>,
  parent: Grid<Value>,
  ceiling: Value?,
  make: fn(Cell, Value, Value) -> Cell,
) -> Record? {
  if own.axes != parent.axes { return none }
  respaced = RespacedAxes.since(record, own.axes)
  rows = List.filled_by(own.axes.loads.size, row => {
    List.filled_by(own.axes.speeds.size, column => {
      (value, above) = (own.rows[row][column], parent.rows[row][column])
      was = look_up_cell(record, own, respaced, row, column)
        else new_cell(record, value, above, ceiling)
      make(was, value, base_of(above, ceiling))
    })
  })

  Record { axes: own.axes, rows }
}

// Returns the record with every edit that the file has. This and `with_undos` are for a table whose
// update may have to wait, so no cell gets a value that the file doesn't hold.
pub fn with_edits(record: Record, own: Grid<Value>, bases: Grid<Value>) -> Record {
  require record.axes == own.axes, bases.axes == own.axes
  claim is_taken_in(record, own, bases, with_tuning: true, now: result)

  take_in(record, own, bases, (_, _, _) => true)
}

// Returns the record with just those of the file's edits that are undos.
pub fn with_undos(record: Record, own: Grid<Value>, bases: Grid<Value>) -> Record {
  require record.axes == own.axes, bases.axes == own.axes
  claim is_taken_in(record, own, bases, with_tuning: false, now: result)

  take_in(record, own, bases, (cell, value, base) => is_undo(cell, value, base))
}

// `is_chosen` is given each edited cell, the value that the file has there, and its base.
inline fn take_in(
  record: Record,
  own: Grid<Value>,
  bases: Grid<Value>,
  is_chosen: fn(Cell, Value, Value) -> Bool,
) -> Record {
  rows = List.filled_by(own.axes.loads.size, row => {
    List.filled_by(own.axes.speeds.size, column => {
      cell = record.rows[row][column]
      (value, base) = (own.rows[row][column], bases.rows[row][column])
      is_taken = value != cell.value and is_chosen(cell, value, base)
      if is_taken { next_cell(cell, value, base) } else { cell }
    })
  })

  Record { axes: own.axes, rows }
}

pub spec fn is_taken_in(
  was: Record,
  own: Grid<Value>,
  bases: Grid<Value>,
  with_tuning: Bool,
  now: Record,
) -> Bool {
  now.axes == own.axes
    and was.axes == own.axes
    and bases.axes == own.axes
    and every row in 0..own.axes.loads.size {
      every column in 0..own.axes.speeds.size {
        (cell, next) = (was.rows[row][column], now.rows[row][column])
        (value, base) = (own.rows[row][column], bases.rows[row][column])
        if value != cell.value and (with_tuning or not is_tuned(cell, value, base)) {
          next.value == value and obeys_rules(cell, value, base, next)
        } else {
          next == cell
        }
      }
    }
}

// A cell that the record doesn't have counts as tuned if it has neither the parent's value nor its
// base. That base is remembered only in a newly listed variant.
spec fn first_seen(record: Record?, own: Value, parent: Value, ceiling: Value?) -> Cell {
  differs = own != parent and own != base_of(parent, ceiling)
  origin: Origin = match (differs, record) {
    (false, _) => :inherited([])
    (true, none) => :overridden(base_of(parent, ceiling))
    (true, some(_)) => :overridden(none)
  }

  Cell { value: own, origin }
}

fn new_cell(record: Record?, own: Value, parent: Value, ceiling: Value?) -> Cell {
  claim result == first_seen(record, own, parent, ceiling)

  base = base_of(parent, ceiling)
  if own == parent or own == base { return Cell { value: own, origin: :inherited([]) } }
  Cell { value: own, origin: :overridden(if record is none { base } else { none }) }
}

spec fn obeys_rules(was: Cell, own: Value, base: Value, next: Cell) -> Bool {
  if is_tuned(was, own, base) {
    next.value == own and next.origin is :overridden(against) and against == tuned_against(was, own)
  } else {
    next.value == base and next.origin is :inherited(earlier) and earlier == replaced(was, base)
  }
}

spec fn is_tuned(was: Cell, own: Value, base: Value) -> Bool {
  :inherited(earlier) = was.origin else return true
  own != was.value and not (own == base and earlier.has(own))
}

// An override's base stays put until someone reviews it, so no move is forgotten. A new one's base
// is the value that its engineer saw.
spec fn tuned_against(cell: Cell, own: Value) -> Value? {
  match cell.origin {
    :overridden(against) => against
    :inherited(earlier) => if earlier.has(own) { own } else { cell.value }
  }
}

// What an inherited cell has to remember. The 16 is from NOTES.md, and is written out so that it
// checks `remembered_values`.
spec fn replaced(cell: Cell, base: Value) -> [Value] {
  :inherited(earlier) = cell.origin else return []
  if cell.value == base { return earlier }
  history = earlier + [cell.value]
  history[max(history.size - 16, 0)..]
}

fn next_cell(cell: Cell, own: Value, base: Value) -> Cell {
  claim obeys_rules(cell, own, base, result)

  match cell.origin {
    :overridden(against) => Cell { value: own, origin: :overridden(against) }
    :inherited(earlier) if own != cell.value and not is_undo(cell, own, base) => {
      // An editor that was open during an update puts an earlier value back. Its user never saw the
      // base move, so the base is the one that they did see, and the cell comes up for review.
      Cell { value: own, origin: :overridden(if earlier.has(own) { own } else { cell.value }) }
    }
    :inherited(earlier) if cell.value != base => {
      history = earlier.last_items(remembered_values - 1) + [cell.value]
      Cell { value: base, origin: :inherited(history) }
    }
    :inherited(_) => cell
  }
}

fn is_undo(cell: Cell, own: Value, base: Value) -> Bool {
  own == base and cell.origin is :inherited(earlier) and earlier.has(own)
}

// What an engineer can do with an override.
pub type Choice = keep | inherit

// Returns an override after an engineer has made a choice. Its value is still the one in the
// file, and `follow` changes that if it's to be inherited.
pub fn after_choice(cell: Cell, base: Value, choice: Choice) -> Cell {
  claim next_cell(result, cell.value, base).value == if choice is :keep { cell.value } else { base }

  // A kept override is listed again only when the base leaves the value that was reviewed.
  claim if choice is :keep {
    every later_base: Value {
      next_cell(result, cell.value, later_base).origin == :overridden(base)
    }
  }

  Cell { ..cell, origin: if choice is :keep { :overridden(base) } else { :inherited([]) } }
}

pub fn values_of(record: Record) -> Grid<Value> {
  claim result.axes == record.axes
  claim every row, cells in record.rows {
    every column, cell in cells { result.rows[row][column] == cell.value }
  }

  Grid { axes: record.axes, rows: record.rows.map(row => row.map(cell => cell.value)) }
}

pub fn override_count(record: Record) -> Int {
  record.rows.sum(row => row.count(cell => cell.origin is :overridden(_)))
}

// Running an update again changes nothing, and doesn't take its own write for an edit.
pub proof fn second_pass_changes_nothing(was: Cell, own: Value, base: Value) {
  claim next_cell(next_cell(was, own, base), next_cell(was, own, base).value, base)
    == next_cell(was, own, base)
}

// Only a new cell that has the parent's value, above the ceiling, is due a first update.
pub proof fn a_new_cell_needs_no_update(
  record: Record?,
  own: Value,
  parent: Value,
  ceiling: Value?,
) {
  require own != parent or own == base_of(parent, ceiling)

  claim next_cell(new_cell(record, own, parent, ceiling), own, base_of(parent, ceiling))
    == new_cell(record, own, parent, ceiling)
}

// Whatever was remembered, a cell that's left above the ceiling is an override, and calflow didn't
// put it there.
pub proof fn nothing_is_written_above_the_ceiling(
  record: Record?,
  own: Grid<Value>,
  parent: Grid<Value>,
  ceiling: Value,
  at: grids.Position,
) {
  require own.axes == parent.axes, own.axes.has(at)

  claim follow(record, own, parent, ceiling) is some(next) and {
    cell = next.rows[at.row][at.column]
    cell.value.units <= ceiling.units
      or (cell.origin is :overridden(_) and cell.value == own.rows[at.row][at.column])
  }
}

// No ceiling costs an engineer a tuned value, whether it's an override already or a fresh edit.
pub proof fn no_ceiling_changes_a_tuned_cell(
  record: Record,
  own: Grid<Value>,
  parent: Grid<Value>,
  ceiling: Value,
  at: grids.Position,
) {
  require own.axes == parent.axes, own.axes.has(at)
  require known_cell(record, own, at.row, at.column) is some(was)
    and (was.origin is :overridden(_) or was.value != own.rows[at.row][at.column])

  claim follow(record, own, parent, ceiling) is some(next)
    and next.rows[at.row][at.column].value == own.rows[at.row][at.column]
}

// An edit can be recorded while its table's update waits. The record then matches the file, and the
// update comes out as it would have.
pub proof fn edits_can_be_recorded_first(was: Cell, own: Value, base: Value) {
  require own != was.value

  claim next_cell(was, own, base).value == own
  claim next_cell(next_cell(was, own, base), own, base) == next_cell(was, own, base)
}

// A person's edit outlasts whatever its base does, at the time and afterward, unless it's an undo.
pub proof fn an_edit_lasts(was: Cell, edited: Value, base: Value, later_base: Value) {
  require edited != was.value
  require edited != base or not (was.origin is :inherited(earlier) and earlier.has(edited))

  claim next_cell(next_cell(was, edited, base), edited, later_base).value == edited
}

// An edit doesn't hide a move of the base in the same pass, unless the cell ends up at that base.
pub proof fn an_edit_hides_no_move(was: Cell, edited: Value, base: Value) {
  require was.origin is :inherited(_), edited != was.value, base != was.value, edited != base

  claim next_cell(was, edited, base).origin is :overridden(against) and against != base
}

// An editor that saves its stale copy over an update doesn't undo that update unnoticed.
pub proof fn a_stale_save_is_noticed(was: Cell, base: Value) {
  require was.origin is :inherited(_), base != was.value

  claim next_cell(next_cell(was, was.value, base), was.value, base).origin == :overridden(was.value)
}

// An update can be undone, since the value that it replaces is remembered. Putting a cell and its
// base back to any such value is just like putting back only the base, so the cell goes on
// following.
pub proof fn an_undone_cell_follows(was: Cell, base: Value, undone: Value, later_base: Value) {
  require was.origin is :inherited(_)

  claim if base != was.value { remembers(next_cell(was, was.value, base), was.value) }
  claim if remembers(was, undone) {
    next_cell(was, undone, undone) == next_cell(was, was.value, undone)
      and next_cell(next_cell(was, undone, undone), undone, later_base).value == later_base
  }
}

spec fn remembers(cell: Cell, value: Value) -> Bool {
  cell.origin is :inherited(earlier) and earlier.has(value)
}
