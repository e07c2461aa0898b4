// The review list: what an engineer has to look at, because the watcher won't decide it.
import csv
import ./flow { Record }
import ./grids { Grid, Point, Position }
import ./manifest
import ./steps { Step }
import ./values { Value }

pub type Finding =
  | base_moved(at: Point, tuned: Value, was: Value, now: Value)
  | new_override(at: Point, tuned: Value, now: Value)
  | abrupt_step(step: Step, limit: Value)
  | accepted_step(step: Step, limit: Value, accepted_in: Text)
  | over_ceiling(at: Point, value: Value, ceiling: Value)
  | held(reason: Text)
  | rescued(file: Text)

pub data Item { name: Text, finding: Finding }

// Returns the overrides whose base is no longer the value that they were tuned against, and those
// at a new breakpoint, which have no such value yet.
pub fn overrides_to_review(record: Record, bases: Grid<Value>) -> List<Finding> {
  require record.axes == bases.axes
  claim every at: Position {
    if override_finding_at(record, bases, at) is some(finding) { result.has(finding) }
  }

  claim every finding in result {
    any at: Position { override_finding_at(record, bases, at) == finding }
  }

  positions_to_review(record, bases).map(at => {
    cell = record.rows[at.row][at.column]
    (point, now) = (record.axes.point(at.row, at.column), bases.rows[at.row][at.column])
    :overridden(base) = cell.origin else panic("only an override has a base")
    was = base else return Finding.new_override(point, cell.value, now)
    Finding.base_moved(point, cell.value, was, now)
  })
}

pub spec fn override_finding_at(record: Record, bases: Grid<Value>, at: Position) -> Finding? {
  if not (record.axes.has(at) and bases.axes.has(at)) { return none }
  (cell, now) = (record.rows[at.row][at.column], bases.rows[at.row][at.column])
  point = record.axes.point(at.row, at.column)
  match cell.origin {
    :overridden(none) => :new_override(at: point, tuned: cell.value, now: now)
    :overridden(some(was)) if was != now =>
      :base_moved(at: point, tuned: cell.value, was: was, now: now)
    else => none
  }
}

// A known variant's cell never stops following its parent unannounced at a new breakpoint,
// whichever step comes to it first, and whatever the parent has by the time that the list is made.
pub proof fn a_new_override_is_listed(
  was: Record,
  own: Grid<Value>,
  parent: Grid<Value>,
  ceiling: Value?,
  later: Grid<Value>,
  at: Position,
) {
  require own.axes == parent.axes, own.axes == later.axes, own.axes.has(at)
  require flow.known_cell(was, own, at.row, at.column) is none
  require own.rows[at.row][at.column] != parent.rows[at.row][at.column]
  require own.rows[at.row][at.column] != flow.bases(parent, ceiling).rows[at.row][at.column]

  claim flow.adopt(was, own, parent, ceiling) is some(next)
    and override_finding_at(next, later, at) is not none
  claim flow.follow(was, own, parent, ceiling) is some(next)
    and override_finding_at(next, later, at) is not none
}

fn positions_to_review(record: Record, bases: Grid<Value>) -> List<Position> {
  require record.axes == bases.axes
  claim every at: Position {
    result.has(at)
      == (record.axes.has(at)
        and record.rows[at.row][at.column].origin is :overridden(base)
        and base != bases.rows[at.row][at.column])
  }

  record.axes.positions().filter(at => {
    origin = record.rows[at.row][at.column].origin
    origin is :overridden(base) and base != bases.rows[at.row][at.column]
  })
}

// Returns the cells that are above `ceiling`, a row at a time.
pub fn over_ceiling(grid: Grid<Value>, ceiling: Value?) -> List<Finding> {
  claim every at: Position {
    if excess_at(grid, ceiling, at) is some(finding) { result.has(finding) }
  }

  claim every finding in result {
    any at: Position { excess_at(grid, ceiling, at) == finding }
  }

  limit = ceiling else return []
  grid.axes.positions().filter(at => grid.rows[at.row][at.column].units > limit.units).map(at => {
    Finding.over_ceiling(grid.axes.point(at.row, at.column), grid.rows[at.row][at.column], limit)
  })
}

pub spec fn excess_at(grid: Grid<Value>, ceiling: Value?, at: Position) -> Finding? {
  if not grid.axes.has(at) { return none }
  (value, limit) = (grid.rows[at.row][at.column], try ceiling)
  if value.units <= limit.units { return none }
  Finding.over_ceiling(grid.axes.point(at.row, at.column), value, limit)
}

pub fn summary(items: [Item]) -> Text {
  if items.is_empty() { return "nothing to review" }
  "{items.size.with_noun("item", "items")} to review in {manifest.review_file_name}"
}

// Returns the list as CSV, which is safe to open in a spreadsheet.
pub fn to_csv(items: [Item]) -> Text {
  var writer = csv.Writer.for_people(',', line_ending: :lf)
  writer.write_row(["table", "kind", "speed", "load", "detail"])
  for item in items { writer.write_row([item.name] + columns(item.finding)) }
  writer.take_text()
}

fn columns(finding: Finding) -> List<Text> {
  match finding {
    :base_moved(at, tuned, was, now) => {
      [
        "base moved",
        "{at.speed}",
        "{at.load}",
        "kept {tuned} while the base went from {was} to {now}",
      ]
    }
    :new_override(at, tuned, now) => {
      detail = "kept {tuned} at a new breakpoint where the base has {now}"
      ["new override", "{at.speed}", "{at.load}", detail]
    }
    :abrupt_step(step, limit) => step_columns("abrupt step", step, limit)
    :accepted_step(step, limit, name) => step_columns("accepted in {name}", step, limit)
    :over_ceiling(at, value, ceiling) => {
      ["over ceiling", "{at.speed}", "{at.load}", "{value} is more than {ceiling}"]
    }
    :held(reason) => ["held", "", "", reason]
    :rescued(file) => ["rescued", "", "", "two saves met an update: merge {file} and delete it"]
  }
}

fn step_columns(kind: Str, step: Step, limit: Value) -> List<Text> {
  (from, to) = (step.from, step.to)
  detail = "from {from.value} to {to.value} at {to.at.in_words()} is more than {limit}"
  [kind, "{from.at.speed}", "{from.at.load}", detail]
}
