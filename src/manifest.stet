// calflow.csv, which lists a folder's tables and says which each is a variant of.
import csv
import ./values { Value }

pub const file_name = "calflow.csv"
pub const review_file_name = "calflow-review.csv"
pub const state_folder = ".calflow"

// `name` is a path inside the folder, and `parent` is an index into the manifest's tables.
pub data Table { name: Text, parent: Size?, max_step: Value, ceiling: Value? }

pub type Manifest { pub readonly tables: List<Table>, indexes: Map<Text, Size> }
  claim every name, index in @indexes { index < @tables.size and @tables[index].name == name }

  // Parents come first, so one pass carries a change all the way down, and there are no cycles.
  claim every index, entry in @tables {
    if entry.parent is some(parent) { parent < index }
  }

pub data Invalid { reason: Text }

pub Invalid is Shown {
  fn text(self) -> Text { "{file_name}: {@reason}" }
}

data Row { name: Text, parent: Text?, max_step: Text?, ceiling: Text? }
Row is csv.Csv { name as "table" }

const heading_padding = ascii_set(" \t")  // what `trim_cells` removes

pub fn Manifest.read(text: Str) -> Manifest {
  options = csv.RecordOptions { allow_missing: ["ceiling"], trim_cells: true }
  var rows = csv.decode<Row>(text, ',', options) catch e { fail Invalid { reason: "{e}" } }
  rows.retain(row => row != Row { name: "", parent: none, max_step: none, ceiling: none })
  manifest = Manifest.of(rows)
  check_ignored_columns(csv.rows(text, ',') catch e { fail Invalid { reason: "{e}" } })
  manifest
}

// The column for ceilings is optional, so a slip in its heading would turn them all off unnoticed.
// `lines` have been decoded, so there's a row of headings, and the others are as long.
fn check_ignored_columns(lines: [List<Text>]) {
  headings = lines[0].map(heading => Text(heading.trim_chars(heading_padding)))
  if headings.has("ceiling") { return }
  for column, heading in headings {
    if csv.column_names<Row>().has(heading) { continue }
    if lines[1..].any(cells => Value.read(cells[column]) is not none) {
      fail Invalid { reason: "column {column + 1} has a number, but no column is headed ceiling" }
    }
  }
}

fn Manifest.of(rows: [Row]) -> Manifest {
  // No listed table is dropped, and none is added.
  claim if succeeds {
    result.tables.size == rows.size and every row in rows { has_row(result.tables, row) }
  }

  claim if succeeds { has_no_repeat(rows) }

  check_names(rows)
  turns = turns_of(rows)
  ordered = rows.sorted_by(row => turns.get(row.name) else rows.size)
  var manifest = Manifest { tables: [], indexes: Map() }
  for at, row in ordered {
    invariant manifest.tables.size == at
      and every earlier in 0..at { has_row(manifest.tables, ordered[earlier]) }

    if not manifest.has_parent_of(row) {
      fail Invalid { reason: "the parents of {row.name} go around in a circle" }
    }

    manifest.add(row)
  }

  manifest
}

// Numbers the tables, so that the next is always the first row whose parent has had its turn. One
// whose parents go around in a circle gets none.
fn turns_of(rows: [Row]) -> Map<Text, Int> {
  var ready = Heap<Int>(), variants = Map<Text, List<Int>>()
  for at, row in rows {
    if row.parent is some(parent) {
      variants.get_or_insert(parent, []).push(at)
    } else {
      ready.push(at, is_earlier)
    }
  }

  var turns = Map<Text, Int>()
  while ready.pop(is_earlier) is some(at) {
    turns[rows[at].name] = turns.size
    for variant in variants.get(rows[at].name) else continue { ready.push(variant, is_earlier) }
  }

  turns
}

fn is_earlier(a: Int, b: Int) -> Bool { a < b }

spec fn has_no_repeat(rows: [Row]) -> Bool {
  every at, row in rows {
    every earlier in 0..at { rows[earlier].name != row.name }
  }
}

spec fn has_row(tables: [Table], row: Row) -> Bool {
  any entry in tables { matches_row(tables, entry, row) }
}

// A table has the parent that its row names, its own row's ceiling, and the row's step limit or
// else that parent's.
spec fn matches_row(tables: [Table], entry: Table, row: Row) -> Bool {
  parent = if entry.parent is some(index) { tables.get(index) } else { none }
  entry.name == row.name
    and parent?.name == row.parent
    and has_ceiling_of(entry, row)
    and if row.max_step is some(text) {
      Value.read(text) == entry.max_step
    } else {
      parent?.max_step == entry.max_step
    }
}

spec fn has_ceiling_of(entry: Table, row: Row) -> Bool {
  text = row.ceiling else return entry.ceiling is none
  entry.ceiling is not none and entry.ceiling == Value.read(text)
}

pub fn Manifest.find(self, name: Str) -> Size? { @indexes.get(name) }

fn Manifest.has_parent_of(self, row: Row) -> Bool {
  if row.parent is some(name) { @find(name) is not none } else { true }
}

fn Manifest.add(edit self, row: Row) {
  proved require @has_parent_of(row)
  claim if succeeds {
    @tables.size == (old @tables).size + 1 and has_row(@tables, row)
  }

  claim every earlier: Row {
    if has_row(old @tables, earlier) { has_row(@tables, earlier) }
  }

  parent = if row.parent is some(name) { @find(name) } else { none }
  max_step = if row.max_step is some(text) {
    read_step(text)
      else fail Invalid { reason: "the max_step of {row.name} isn't a number of 0 or more" }
  } else {
    @tables[
      parent else fail Invalid { reason: "the base table {row.name} needs a max_step" }
    ].max_step
  }

  ceiling = row.ceiling.map(text => {
    Value.read(text) else fail Invalid { reason: "the ceiling of {row.name} isn't a number" }
  })

  @indexes[row.name] = @tables.size
  @tables.push(Table { name: row.name, parent, max_step, ceiling })
}

fn read_step(text: Str) -> Value? {
  step = try Value.read(text)
  if step.units >= 0 { step } else { none }
}

fn check_names(rows: [Row]) {
  claim if succeeds { has_no_repeat(rows) }

  var names = Set<Text>()
  for at, row in rows {
    invariant has_no_repeat(rows[..at]) and every earlier in 0..at { names.has(rows[earlier].name) }

    if not can_name_table(row.name) { fail Invalid { reason: "`{row.name}` can't name a table" } }
    if names.has(row.name) { fail Invalid { reason: "{row.name} is listed twice" } }
    names.add(row.name)
  }

  for row in rows {
    if row.parent is some(parent) and not names.has(parent) {
      fail Invalid { reason: "{parent}, the parent of {row.name}, isn't listed" }
    }
  }
}

// A table is inside the folder, has just one spelling, and isn't one of calflow's own files.
fn can_name_table(name: Str) -> Bool {
  name != file_name
    and name != review_file_name
    and name.split('/')
      .all(part => part is not "" | "." | ".." and not part.starts_with(state_folder))
}
