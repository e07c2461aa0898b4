// What the tests that run the whole program share. They run it on the folder cal/, which has one
// of two sets of tables:
//
// - The family is base, its variant sport, and sport's variant track. Each has one load.
// - The fleet is for what such a chain can't show. It also has eco, a variant of base in sport's
//   subfolder, and each table has two loads.
//
// A table's values are written with a slash between its rows, as in 1,2,3/4,5,6.
import codec
import csv
import file_details
import io
import sha256
import sim
import server/scenarios { CommandResult, read_file, run_command, write_file }
import ./main

pub table Member | file: Str {
  base           | "base.csv"
  sport          | "cars/sport.csv"
  eco            | "cars/eco.csv"
  track          | "track.csv"
}

pub fn Member.path(self) -> Text { "cal/{@file}" }

pub const family: List<Member> = [:base, :sport, :track]

pub const family_listing = """
  table,parent,max_step
  base.csv,,50
  cars/sport.csv,base.csv,
  track.csv,cars/sport.csv,

  """

pub const fleet_listing = """
  table,parent,max_step
  base.csv,,50
  cars/sport.csv,base.csv,
  cars/eco.csv,base.csv,
  track.csv,cars/sport.csv,

  """

// The folder has only its calflow.csv, and calflow hasn't run.
pub fn with_listing(listing: Str, scene: fn()) {
  scenarios.run(main.main, autostart: false, () => {
    write_file("cal/calflow.csv", listing)
    scene()
  })
}

// Every table starts as 1,2,3, and calflow has seen them.
pub fn with_family(scene: fn()) {
  with_listing(family_listing, () => {
    for member in family { save(member, "1,2,3") }
    sync()
    scene()
  })
}

// Every table starts as 1,2,3/4,5,6, and calflow has seen them.
pub fn with_fleet(scene: fn()) {
  with_listing(fleet_listing, () => {
    for member in Member.all { save(member, "1,2,3/4,5,6") }
    sync()
    scene()
  })
}

// In the fleet, sport has tuned its second cell, and an edit of the whole base is waiting to flow
// down.
pub fn with_update_due(scene: fn()) {
  with_fleet(() => {
    save(:sport, "1,9,3/4,5,6")
    sync()
    save(:base, "4,5,6/7,8,0")
    in_folder(folder => folder.sync_tree())
    scene()
  })
}

// After `with_update_due`, a write that had become an override would miss this edit of the base.
pub fn expect_no_new_override() {
  save(:base, "7,8,0/1,2,3")
  sync()
  expect all_values() == "7,8,0/1,2,3 | 7,9,0/1,2,3 | 7,8,0/1,2,3 | 7,9,0/1,2,3"
  expect review_rows()
    == ["cars/sport.csv,base moved,2000,20,kept 9 while the base went from 2 to 8"]
}

// The family has three loads. sport's 14 is tuned, and its 13 is listed. Then the speed 2000
// becomes 3000, and 3000 becomes 4000.
pub fn after_shifting_the_speeds(scene: fn()) {
  with_listing(family_listing, () => {
    save(:base, "10,12,14/10,12,14/10,12,11", loads: "20,50,80")
    for member in [Member.sport, :track] {
      save(member, "10,14,14/10,12,14/10,13,11", loads: "20,50,80")
    }

    expect_output("sync cal", [to_review(0)])
    save(:base, "10,12,14/10,12,14/10,11,11", loads: "20,50,80")
    expect_output("sync cal", [to_review(1)])

    save(:base, "10,12,14/10,12,14/10,11,11", speeds: "1000,3000,4000", loads: "20,50,80")
    for member in [Member.sport, :track] {
      save(member, "10,14,14/10,12,14/10,13,11", speeds: "1000,3000,4000", loads: "20,50,80")
    }

    expect_output("sync cal", [to_review(2)])
    scene()
  })
}

const usual_speeds = "1000,2000,3000"
const usual_loads = "20,80"

// A table with one row has only the first of the loads.
pub fn table_text(values: Str, speeds: Str = usual_speeds, loads: Str = usual_loads) -> Text {
  row_headings = loads.split(',').list()
  var text = "load/rpm,{speeds}\n"
  for at, row in values.split('/').list() { text.add("{row_headings[at]},{row}\n") }
  text
}

pub fn save(member: Member, values: Str, speeds: Str = usual_speeds, loads: Str = usual_loads) {
  write_file(member.path(), table_text(values, speeds, loads))
}

// This is for a table with the usual axes.
pub fn values_in(member: Member) -> Text {
  text = read_file(member.path()) else return "missing"
  text.trim_prefix("load/rpm,{usual_speeds}\n20,").trim().replace("\n80,", "/")
}

// The values of each member that the folder has.
pub fn all_values() -> Text {
  present = Member.all.filter(member => read_file(member.path()) is not none)
  present.map(member => values_in(member)).join(" | ")
}

// Does something in the folder, as one of its users.
pub fn in_folder<T: Owned>(action: fn(io.Folder) -> T fails io.Error) -> T {
  action(io.Folder.open_to_edit("cal")) catch e { panic("{e}") }
}

// `name` is inside the folder.
pub fn set_mode(name: Str, mode: Int) {
  folder: Path = "cal"
  path = folder.inside(name) else panic("it's in the folder")
  file_details.chmod(path, mode) catch e { panic("{e}") }
}

// This doesn't call the program's own function, so a change to the name, which would lose every
// existing folder's records, fails a test.
pub fn record_file(member: Member) -> Text { ".calflow/{codec.hex(sha256.sha256(member.file))}" }

pub type SaveStyle = in_place | by_rename

// Changes one cell, as an editor that has just loaded the table would.
pub fn tune(member: Member, row: Int, column: Int, value: Int, style: SaveStyle) {
  var rows = values_in(member).split('/').map(line => line.split(',').map(cell => Text(cell)))
  rows[row][column] = "{value}"
  text = table_text(rows.map(cells => cells.join(",")).join("/"))
  match style {
    :in_place => write_file(member.path(), text)
    :by_rename => in_folder(folder => folder.save(member.file, text, durable: false))
  }
}

// An editor has the table open for writing until the result is dropped.
pub fn open_editor(member: Member) -> io.File {
  in_folder(folder => folder.open_to_write(member.file))
}

pub fn sync(exit_code: Int = 0) { expect run_command("sync cal").exit_code == exit_code }

const last_operation = 500

// Runs `sync`, and has the test try `interruption` before each of its file operations in turn,
// numbered from 1. Returns none if the run was over by then.
pub fn interrupt_sync<T>(interruption: concurrent fn(Int) -> T) -> T? {
  operation = each(1..=last_operation)
  (_, result) = sim.pause_at_file_operation(
    operation,
    1m,
    () => run_command("sync cal"),
    _ => interruption(operation),
  )

  if operation == last_operation { expect result is none }  // So no operation was left out.
  result
}

pub fn expect_output(command: Str, lines: [Text], exit_code: Int = 0) {
  result = run_command(command)
  expect result.stdout == lines.map(line => "{line}\n").join("")
  expect result.exit_code == exit_code
}

// The last line that a command prints.
pub fn to_review(count: Int) -> Text {
  match count {
    0 => "nothing to review"
    1 => "1 item to review in calflow-review.csv"
    else => "{count} items to review in calflow-review.csv"
  }
}

pub fn refusal(reason: Str) -> CommandResult {
  CommandResult { exit_code: 1, stderr: "calflow: {reason}\n" }
}

// The review list's rows, without its header and without the quotes that its writer may add.
pub fn review_rows() -> List<Text> {
  text = read_file("cal/calflow-review.csv") else panic("every pass leaves a review list")
  rows = csv.rows(text, ',') catch e { panic("{e}") }
  rows[1..].map(cells => cells.join(","))
}
