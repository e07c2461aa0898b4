// An engineer's decision about one override.
import ./flow { Decision, Record }
import ./grids { Grid, Point, Position }
import ./pass
import ./review
import ./sheets { Sheet }
import ./store { Store }
import ./values { Value }

pub data Refused { reason: Text }

pub Refused is Shown {
  fn text(self) -> Text { @reason }
}

// This only changes the record. Run a pass before it, to notice any edits, and another after it, to
// carry it out. Returns a line that says what was decided.
pub fn apply(files: Store, name: Str, point: Point, decision: Decision) -> Text {
  claim if succeeds { Store.save_record(_, name) returned _ }

  // What's saved is the table's own record, up to date with its file, and decided against its
  // parent.
  claim before Store.save_record(_, saved_name, saved) {
    saved_name == name
      and last Store.record(_, name) returned some(was)
      and (any read_grid(_, own) returned grid { own == name and grid == flow.values_of(was) })
      and any read_grid(_, above) returned grid {
        pass.is_parent(above, name) and is_decided(was, grid, point, decision, saved)
      }
  }

  listed = pass.read_manifest(files)
  index = listed.find(name) else fail Refused { reason: "{name} isn't a listed table" }
  parent_index = listed.tables[index].parent else fail Refused { reason: "{name} is a base table" }
  parent_name = listed.tables[parent_index].name
  (own, parent) = (read_grid(files, name), read_grid(files, parent_name))

  // If the record is behind the file, or about other axes, the decision might hit the wrong value.
  var record = files.record(name) else fail not_ready(name)
  if flow.values_of(record) != own or own.axes != parent.axes { fail not_ready(name) }

  place = "speed {point.speed} and load {point.load}"
  at = own.axes.find(point) else fail Refused { reason: "{name} has no cell at {place}" }
  (cell, base) = (record.rows[at.row][at.column], parent.rows[at.row][at.column])
  if cell.origin is not :overridden(_) {
    fail Refused { reason: "{name} has no override at {place}" }
  }

  record.rows[at.row][at.column] = flow.decided(cell, base, decision)
  files.save_record(name, record)
  match decision {
    :keep => "{name} keeps {cell.value} at {place}, where {parent_name} has {base}"
    :inherit => "{name} gives up {cell.value} at {place}, and inherits {base} from {parent_name}"
  }
}

// The override at `point` keeps its value and is off the review list, and no other cell changes.
spec fn is_decided(
  was: Record,
  parent: Grid<Value>,
  point: Point,
  decision: Decision,
  now: Record,
) -> Bool {
  at = was.axes.find(point) else return false
  if now.axes != was.axes or parent.axes != was.axes { return false }
  (tuned, cell) = (was.rows[at.row][at.column], now.rows[at.row][at.column])
  tuned.origin is :overridden(_)
    and cell.value == tuned.value
    and (cell.origin is :overridden(_)) == (decision is :keep)
    and review.move_at(now, parent, at) is none
    and every other: Position {
      if was.axes.has(other) and other != at {
        now.rows[other.row][other.column] == was.rows[other.row][other.column]
      }
    }
}

fn read_grid(files: Store, name: Str) -> Grid<Value> {
  Sheet.read(files.read(name).text).grid catch _ { fail not_ready(name) }
}

fn not_ready(name: Str) -> Refused { Refused { reason: "{name} is held, open or being saved" } }
