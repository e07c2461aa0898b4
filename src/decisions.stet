// An engineer's decision about a block of one table. There are four: `keep` and `inherit` are the
// choices for its overrides, and `accept` and `reopen` are for its abrupt steps.
import ./blocks { Block }
import ./flow { Choice, Record }
import ./grids { Axes, Grid, Position }
import ./manifest { Manifest }
import ./pass
import ./review { Item }
import ./sheets { Sheet }
import ./steps { Step }
import ./store { Contents, Store }
import ./values { Value }

pub data Refused { reason: Text }

pub Refused is Shown {
  fn text(self) -> Text { @reason }
}

// This only changes the record. Run a pass before it, to notice any edits, and another after it, to
// carry it out. Returns a line for each override, which says what was decided.
pub fn keep_or_inherit(files: Store, name: Str, block: Block, choice: Choice) -> List<Text> {
  claim if succeeds { Store.save_record(_, name) returned _ }
  claim Store.save_record.calls.size <= 1
  claim never uses Store.save_acceptances

  // What's saved is the table's own record, up to date with its file, and decided against its
  // parent and its ceiling.
  claim before Store.save_record(_, saved_name, saved) {
    saved_name == name
      and last Store.record(_, name) returned some(was)
      and (any read_grid(_, own) returned grid { own == name and grid == flow.values_of(was) })
      and any read_grid(_, above) returned grid {
        any ceiling: Value? {
          pass.inherits(name, above, ceiling)
            and is_choice_made(was, flow.bases(grid, ceiling), block, choice, saved)
        }
      }
  }

  listed = pass.read_manifest(files)
  index = find_table(listed, name)
  parent_index = listed.tables[index].parent else fail Refused { reason: "{name} is a base table" }
  parent_name = listed.tables[parent_index].name
  (own, parent) = (read_grid(files, name), read_grid(files, parent_name))

  // If the record is behind the file, or about other axes, the decision might hit the wrong value.
  record = files.record(name) else fail not_ready(name)
  if flow.values_of(record) != own or own.axes != parent.axes { fail not_ready(name) }

  overrides = overrides_in(record, block)
  if overrides.is_empty() { fail nothing_in(name, own.axes, block, "override") }

  bases = flow.bases(parent, listed.tables[index].ceiling)
  files.save_record(name, with_choice(record, bases, block, choice))
  overrides.map(at => {
    place = own.axes.point(at.row, at.column).in_words()
    tuned = own.rows[at.row][at.column]
    (above, base) = (parent.rows[at.row][at.column], bases.rows[at.row][at.column])
    match choice {
      :keep => "{name} keeps {tuned} at {place}, where {parent_name} has {above}"
      :inherit => "{name} gives up {tuned} at {place}, and inherits {base} from {parent_name}"
    }
  })
}

fn overrides_in(record: Record, block: Block) -> List<Position> {
  claim every at: Position { result.has(at) == is_selected(record, block, at) }

  record.axes.positions().filter(at => {
    record.rows[at.row][at.column].origin is :overridden(_)
      and block.has(record.axes.point(at.row, at.column))
  })
}

spec fn is_selected(record: Record, block: Block, at: Position) -> Bool {
  record.axes.has(at)
    and block.has(record.axes.point(at.row, at.column))
    and record.rows[at.row][at.column].origin is :overridden(_)
}

fn with_choice(record: Record, bases: Grid<Value>, block: Block, choice: Choice) -> Record {
  require record.axes == bases.axes
  claim is_choice_made(record, bases, block, choice, result)

  rows = List.filled_by(record.axes.loads.size, row => {
    List.filled_by(record.axes.speeds.size, column => {
      cell = record.rows[row][column]
      if cell.origin is :overridden(_) and block.has(record.axes.point(row, column)) {
        flow.after_choice(cell, bases.rows[row][column], choice)
      } else {
        cell
      }
    })
  })

  Record { axes: record.axes, rows }
}

// Each override in the block keeps its value and is off the review list, and no other cell changes.
spec fn is_choice_made(
  was: Record,
  bases: Grid<Value>,
  block: Block,
  choice: Choice,
  now: Record,
) -> Bool {
  now.axes == was.axes and bases.axes == was.axes and every at: Position {
    if is_selected(was, block, at) {
      cell = now.rows[at.row][at.column]
      cell.value == was.rows[at.row][at.column].value
        and (cell.origin is :overridden(_)) == (choice is :keep)
        and review.override_finding_at(now, bases, at) is none
    } else {
      not was.axes.has(at) or now.rows[at.row][at.column] == was.rows[at.row][at.column]
    }
  }
}

// Accepts the table's steps that touch the block and are among `items`, which a pass has just
// listed. Returns a line for each.
pub fn accept(files: Store, name: Str, block: Block, items: [Item]) -> List<Text> {
  claim if succeeds { Store.save_acceptances(_, name) returned _ }
  claim Store.save_acceptances.calls.size <= 1
  claim never uses Store.save_record
  claim before Store.save_acceptances(_, saved_name, saved) {
    saved_name == name and last Store.acceptances(_, name) returned was and every step: Step {
      saved.has(step) == (was.has(step) or (step.touches(block) and is_listed(items, name, step)))
    }
  }

  grid = grid_for_steps(files, name)
  chosen = listed_steps(items, name).filter(step => step.touches(block))
  if chosen.is_empty() { fail nothing_in(name, grid.axes, block, "listed step") }
  if not chosen.all(step => step.is_in(grid)) { fail not_ready(name) }

  var acceptances = files.acceptances(name)
  acceptances.extend(chosen)
  files.save_acceptances(name, acceptances)
  chosen.map(step => "{name} accepts {described(step)}")
}

// Ends the table's own acceptances that touch the block. Returns a line for each.
pub fn reopen(files: Store, name: Str, block: Block) -> List<Text> {
  claim if succeeds { Store.save_acceptances(_, name) returned _ }
  claim Store.save_acceptances.calls.size <= 1
  claim never uses Store.save_record
  claim before Store.save_acceptances(_, saved_name, saved) {
    saved_name == name and last Store.acceptances(_, name) returned was and every step: Step {
      saved.has(step) == (was.has(step) and not step.touches(block))
    }
  }

  grid = grid_for_steps(files, name)
  acceptances = files.acceptances(name)

  // A limit of 0 gives the list's order, and includes the steps that today's limit allows.
  chosen = steps.abrupt_steps(grid, Value { units: 0 })
    .filter(step => step.touches(block) and step.is_among(acceptances))
  if chosen.is_empty() {
    fail nothing_in(name, grid.axes, block, "acceptance of its own")
  }

  files.save_acceptances(name, acceptances.filter(step => not step.touches(block)))
  chosen.map(step => "{name} reopens {described(step)}")
}

spec fn is_listed(items: [Item], name: Str, step: Step) -> Bool {
  any item in items {
    item.name == name and item.finding is :abrupt_step(found, _) and found == step
  }
}

fn listed_steps(items: [Item], name: Str) -> List<Step> {
  claim every step: Step { result.has(step) == is_listed(items, name, step) }

  items.filter_map(item => {
    if item.name == name and item.finding is :abrupt_step(step, _) { some(step) } else { none }
  })
}

fn described(step: Step) -> Text {
  (from, to) = (step.from, step.to)
  "the step from {from.value} at {from.at.in_words()} to {to.value} at {to.at.in_words()}"
}

fn nothing_in(name: Str, axes: Axes, block: Block, wanted: Str) -> Refused {
  has_cell = axes.positions().any(at => block.has(axes.point(at.row, at.column)))
  Refused { reason: "{name} has no {if has_cell { wanted } else { "cell" }} at {block}" }
}

fn find_table(listed: Manifest, name: Str) -> Size {
  listed.find(name) else fail Refused { reason: "{name} isn't a listed table" }
}

fn read_grid(files: Store, name: Str) -> Grid<Value> { grid_in(contents_of(files, name), name) }

// An open table's steps may not be final, so no decision is made about them.
fn grid_for_steps(files: Store, name: Str) -> Grid<Value> {
  _ = find_table(pass.read_manifest(files), name)
  contents = contents_of(files, name)
  if contents.is_open { fail not_ready(name) }
  grid_in(contents, name)
}

fn contents_of(files: Store, name: Str) -> Contents {
  files.read(name) catch _ { fail not_ready(name) }
}

fn grid_in(contents: Contents, name: Str) -> Grid<Value> {
  Sheet.read(contents.text).grid catch _ { fail not_ready(name) }
}

fn not_ready(name: Str) -> Refused { Refused { reason: "{name} is held, open or being saved" } }
