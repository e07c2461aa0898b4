// An engineer's decision about one override.
import ./flow { Decision }
import ./grids { Grid, Point }
import ./pass
import ./sheets { Sheet }
import ./store { Store }
import ./values { Value }

pub data Refused { reason: Text }

pub Refused is Shown {
  fn text(self) -> Text { @reason }
}

// This only changes the record. Run a pass before it, to notice any edits, and another after it, to
// carry it out. Returns a line that says what was decided.
pub fn apply(files: Store, name: Str, point: Point, decision: Decision) -> Text {
  listed = pass.read_manifest(files)
  index = listed.find(name) else fail Refused { reason: "{name} isn't a listed table" }
  parent_index = listed.tables[index].parent else fail Refused { reason: "{name} is a base table" }
  parent_name = listed.tables[parent_index].name
  (own, parent) = (read_grid(files, name), read_grid(files, parent_name))

  // If the record is behind the file, or about other axes, the decision might hit the wrong value.
  var record = files.record(name) else fail not_ready(name)
  if flow.values_of(record) != own or own.axes != parent.axes { fail not_ready(name) }

  place = "speed {point.speed} and load {point.load}"
  at = own.axes.find(point) else fail Refused { reason: "{name} has no cell at {place}" }
  (cell, base) = (record.rows[at.row][at.column], parent.rows[at.row][at.column])
  if cell.origin is not :overridden(_) {
    fail Refused { reason: "{name} has no override at {place}" }
  }

  record.rows[at.row][at.column] = flow.decided(cell, base, decision)
  files.save_record(name, record)
  match decision {
    :keep => "{name} keeps {cell.value} at {place}, where {parent_name} has {base}"
    :inherit => "{name} gives up {cell.value} at {place}, and inherits {base} from {parent_name}"
  }
}

fn read_grid(files: Store, name: Str) -> Grid<Value> {
  Sheet.read(files.read(name).text).grid catch _ { fail not_ready(name) }
}

fn not_ready(name: Str) -> Refused { Refused { reason: "{name} is held, open or being saved" } }
