// One pass over a folder, which brings every variant up to date with its parent.
import io
import ./flow
import ./grids { Grid, Position }
import ./manifest { Manifest }
import ./review { Finding, Item }
import ./sheets { Sheet }
import ./steps { Step }
import ./store { Store }
import ./triage { Accepted }
import ./values { Value }

// A table, and what the pass has found out about it so far.
data Visit {
  name: Text,
  sheet: Sheet?,
  is_open: Bool = false,
  acceptances: Set<Step> = Set(),  // its own, or empty if it's held because of them
  findings: List<Finding> = [],
}

// Lists the table as held, and so keeps it from being replaced. The pass goes on with the others.
fn Visit.hold(edit self, reason: Str) { @findings.push(:held(reason)) }

fn Visit.is_held(self) -> Bool { @findings.any(finding => finding is :held(_)) }

// Why an update that's due can't be made yet.
table Wait  | reason: Str {
  open      | "its update waits until another program closes it"
  foreign   | "its update waits because it belongs to another user"
  read_only | "its update waits until it's writable"
}

// `items` is the review list, which the pass has also saved.
pub type Report { pub readonly items: List<Item>, tables: List<Accepted> }

// Returns the abrupt steps that are left off the review list, in its order.
pub fn Report.accepted(self) -> List<Item> {
  @tables.flat_map(accepted => accepted.steps.map((step, acceptor) => {
    entry = accepted.entry
    Item { name: entry.name, finding: :accepted_step(step, entry.max_step, acceptor) }
  }))
}

pub fn run(files: Store) -> Report {
  claim before Visit.adopt(visit, _, above, ceiling) { inherits(visit.name, above.name, ceiling) }
  claim before Visit.follow(visit, _, above, ceiling) { inherits(visit.name, above.name, ceiling) }

  // There's only one intent, so the next update would wipe out that of one which failed.
  claim before Store.update {
    after Store.update failed { Store.settle returned _ }
  }

  // A table or a folder that can't be read doesn't keep the review list from being saved.
  claim Store.save_review called
    or read_manifest failed
    or Visit.adopt failed
    or Store.settle failed

  tables = read_manifest(files).tables
  var visits = tables.map(entry => Visit.start(files, entry.name))
  for edit visit in visits { visit.check_acceptances(files) }

  // This comes before any update, so that a fresh copy is compared with what it was copied from.
  for index, entry in tables {
    if entry.parent is some(parent) { visits[index].adopt(files, visits[parent], entry.ceiling) }
  }

  var items = List<Item>(), accepted = List<Accepted>()
  for index, entry in tables {
    invariant visits.size == tables.size
      and every at, visit in visits { visit.name == tables[at].name }

    if entry.parent is some(parent) {
      visits.edit_two(
        index,
        parent,
        (visit, above) => visit.follow(files, above, entry.ceiling),
      ) catch e {
        visits[index].hold("{e}")
        files.settle()
      }
    }

    from_above = if entry.parent is some(parent) { accepted.get(parent) } else { none }
    (listed, left_off) = visits[index].items(entry, from_above)
    items.append(listed)
    accepted.push(left_off)
  }

  for place in Set.of(tables.map(entry => Text(store.folder_of(entry.name)))) {
    items.append(rescued_items(files, place, tables))
  }

  files.save_review(review.to_csv(items))
  Report { items, tables: accepted }
}

fn rescued_items(files: Store, place: Str, tables: [manifest.Table]) -> List<Item> {
  var saves = files.rescued(place) catch e {
    reason = "it can't be searched for rescued saves: {e.reason}"
    return [Item { name: "./{place}", finding: :held(reason) }]
  }

  // The list says to delete the file, so it mustn't be one of the tables.
  saves.retain(((_, file)) => not tables.any(entry => entry.name == file))
  saves.map(((name, file)) => Item { name, finding: :rescued(file) })
}

// calflow.csv gives the variant this parent and this ceiling.
pub spec fn inherits(variant: Str, parent: Str, ceiling: Value?) -> Bool {
  any read_manifest(_) returned listed {
    any entry in listed.tables {
      entry.name == variant
        and entry.ceiling == ceiling
        and entry.parent is some(index)
        and listed.tables[index].name == parent
    }
  }
}

// Nothing flows without the manifest. The review list says so, since that's where engineers look.
pub fn read_manifest(files: Store) -> Manifest {
  Manifest.read(files.read(manifest.file_name).text) catch e {
    item = Item { name: manifest.file_name, finding: :held("no table is updated: {e}") }
    files.save_review(review.to_csv([item]))
    fail e
  }
}

fn Visit.start(files: Store, name: Str) -> Visit {
  claim result.name == name

  {
    contents = files.read(name)
    Visit { name, sheet: Sheet.read(contents.text), is_open: contents.is_open }
  } catch e {
    reason = match e {
      io.Error { reason: :changed, .. } => "it's still being written"
      io.Error(error) => "{error.reason}"
      sheets.Malformed(malformed) => malformed.reason
    }

    var visit = Visit { name, sheet: none }
    visit.hold("it can't be read: {reason}")
    visit
  }
}

// Loads the table's acceptances, and ends those of steps that it no longer has.
fn Visit.check_acceptances(edit self, files: Store) {
  claim @name == old @name
  claim before Store.save_acceptances(_, name, saved) {
    name == old @name
      and not old @is_open
      and (old @sheet) is some(own)
      and last Store.acceptances(_, name) returned was
      and every step: Step { saved.has(step) == (was.has(step) and step.is_in(own.grid)) }
  }

  own = @sheet else return
  {
    recorded = files.acceptances(@name)
    standing = recorded.filter(step => step.is_in(own.grid))

    // What an open table holds may not be final.
    if standing.size < recorded.size and not @is_open { files.save_acceptances(@name, standing) }
    @acceptances = standing
  } catch e {
    @hold("{e}")
  }
}

// Records the cells of a new variant, or those at a new breakpoint. The ones that have neither the
// parent's value nor their base are overrides.
fn Visit.adopt(self, files: Store, parent: Visit, ceiling: Value?) {
  own = @sheet else return
  source = parent.sheet else return

  var was: flow.Record? = none
  if files.has_record(@name) {
    // An open table may lack rows that are still to be written, whose overrides mustn't be dropped.
    if @is_open { return }
    {
      if files.recorded_axes(@name) == own.grid.axes { return }
      was = files.record(@name)
    } catch _ {
      return  // `follow` reports a record that can't be read.
    }
  }

  record = flow.adopt(was, own.grid, source.grid, ceiling) else return
  files.save_record(@name, record)
  Log.line("found {@name} with overrides: {flow.override_count(record)}")
}

// Brings a variant and its record up to date with its parent, or holds it.
fn Visit.follow(edit self, files: Store, parent: Visit, ceiling: Value?) {
  claim @name == old @name
  claim before Store.update(_, name, old_text, new_text, next) {
    is_next_record(old self, parent, ceiling, name, next)
      and last Store.is_read_only(_, name) returned false
      and (old @sheet)?.text == old_text
      and last Sheet.read(new_text) returned written
      and written.grid == flow.values_of(next)
  }

  claim before Store.save_record(_, name, next) {
    is_next_record(old self, parent, ceiling, name, next)
      or is_waiting_record(old self, parent, ceiling, name, next)
  }

  // A record that ran ahead of its file would make the cells that missed an update look tuned.
  claim before Store.save_record(_, name, next) {
    io.Folder.swap returned _
      or ((old @sheet) is some(own) and flow.values_of(next) == own.grid)
      or is_waiting_record(old self, parent, ceiling, name, next)
  }

  own = @sheet else return
  source = parent.sheet else return @hold("its parent {parent.name} can't be read")
  record = files.record(@name)
  next = flow.follow(record, own.grid, source.grid, ceiling)
    else return @hold("its axes differ from those of {parent.name}")

  bases = flow.bases(source.grid, ceiling)
  @findings.append(review.overrides_to_review(next, bases))

  wanted = flow.values_of(next)
  if wanted != own.grid {
    wait = @reason_to_wait(files)
    @record_edits_first(files, record, bases, wait)
    if wait is some(until) { return @hold(until.reason) }
    if @is_held() { return }
    @sheet = @replace(files, own, source, next, wanted)
    Log.line("updated {@name} from {parent.name}")
  } else if @is_open {
    return  // Its edits are recorded once it's closed, and so known to be whole.
  } else if record != next {
    files.save_record(@name, next)
  }

  log_overrides(@name, record, next)
}

fn Visit.reason_to_wait(self, files: Store) -> Wait? {
  if @is_open { return :open }
  if files.is_foreign(@name) { return :foreign }
  if files.is_read_only(@name) { return :read_only }
  none
}

// Records the edits that can't be left to an update, which may wait or fail.
fn Visit.record_edits_first(
  self,
  files: Store,
  record: flow.Record?,
  bases: Grid<Value>,
  wait: Wait?,
) {
  own = @sheet else return
  was = record else return
  if was.axes != own.grid.axes { return }

  edited = match wait {
    // What it holds may not be final.
    some(:open) => return
    // People go on tuning another user's table while it waits.
    some(:foreign) => flow.with_edits(was, own.grid, bases)
    // An undo would look tuned once the base moved again.
    some(:read_only) | none => flow.with_undos(was, own.grid, bases)
  }

  if edited != was { files.save_record(@name, edited) }
}

// Gives the table the `wanted` values, which are those of its `next` record, and ends the
// acceptances of the steps that this changes. Returns the new sheet.
fn Visit.replace(
  self,
  files: Store,
  own: Sheet,
  source: Sheet,
  next: flow.Record,
  wanted: Grid<Value>,
) -> Sheet {
  updated = own.rewritten(wanted, source)
  ended = @acceptances.filter(step => not step.is_in(wanted))
  files.update(@name, own.text, updated.text, next, ended)
  updated
}

fn log_overrides(name: Str, was: flow.Record?, now: flow.Record) {
  count = flow.override_count(now)
  if count != (was.map(record => flow.override_count(record)) else 0) {
    Log.line("overrides in {name}: {count}")
  }
}

// The table isn't open, and `next` is what the rules make of its record, its file, its parent and
// its ceiling.
spec fn is_next_record(
  visit: Visit,
  parent: Visit,
  ceiling: Value?,
  name: Str,
  next: flow.Record,
) -> Bool {
  name == visit.name
    and not visit.is_open
    and visit.sheet is some(own)
    and parent.sheet is some(source)
    and last Store.record(_, name) returned was
    and flow.follow(was, own.grid, source.grid, ceiling) == next
}

// The table isn't open, and `next` is its record with no change but the file's undos, or all of its
// edits if it's another user's.
spec fn is_waiting_record(
  visit: Visit,
  parent: Visit,
  ceiling: Value?,
  name: Str,
  next: flow.Record,
) -> Bool {
  name == visit.name
    and not visit.is_open
    and visit.sheet is some(own)
    and parent.sheet is some(source)
    and last Store.record(_, name) returned some(was)
    and last Store.is_foreign(_, name) returned is_foreign
    and flow.is_taken_in(was, own.grid, flow.bases(source.grid, ceiling), is_foreign, next)
}

// Returns the table's part of the review list, and the steps that are left off it.
fn Visit.items(self, entry: manifest.Table, above: read Accepted?) -> (List<Item>, Accepted) {
  // No hold or acceptance keeps a cell that's above the ceiling off the list.
  claim every at: Position {
    if @sheet is some(sheet) and review.excess_at(sheet.grid, entry.ceiling, at) is some(finding) {
      result.0.has(Item { name: @name, finding })
    }
  }

  abrupt = if @sheet is some(sheet) { steps.abrupt_steps(sheet.grid, entry.max_step) } else { [] }
  (listed, accepted) = triage.divide(entry, abrupt, @acceptances, above)
  var findings = @findings + listed.map(step => Finding.abrupt_step(step, entry.max_step))
  if @sheet is some(sheet) {
    findings.append(review.over_ceiling(sheet.grid, entry.ceiling))
  }

  (findings.map(finding => Item { name: @name, finding }), accepted)
}
