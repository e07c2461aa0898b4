// A wider folder than the family's, for what a chain of one-row tables can't show. base has the
// variants sport and eco, which share a folder, and sport has the variant track. Each table has two
// loads, and its values are written as in 1,2,3/4,5,6.
import file_details
import io
import server/scenarios { read_file, write_file }
import ./family { review_rows, sync }
import ./main

pub const listing = """
  table,parent,max_step
  base.csv,,50
  cars/sport.csv,base.csv,
  cars/eco.csv,base.csv,
  track.csv,cars/sport.csv,

  """

pub table Member | file: Str {
  base           | "base.csv"
  sport          | "cars/sport.csv"
  eco            | "cars/eco.csv"
  track          | "track.csv"
}

pub fn Member.path(self) -> Text { "cal/{@file}" }

const heading = "load/rpm,1000,2000,3000\n20,"
const second_load = "\n80,"

pub fn table_text(values: Str) -> Text { "{heading}{values.replace("/", second_load)}\n" }

// Every table starts as 1,2,3/4,5,6, and calflow has seen them.
pub fn with_fleet(scene: fn()) {
  scenarios.run(main.main, autostart: false, () => {
    write_file("cal/calflow.csv", listing)
    for member in Member.all { save(member, "1,2,3/4,5,6") }
    sync()
    scene()
  })
}

// Does something in the folder, as one of its users.
pub fn in_folder<T: Owned>(action: fn(io.Folder) -> T fails io.Error) -> T {
  action(io.Folder.open_to_edit("cal")) catch e { panic("{e}") }
}

pub fn save(member: Member, values: Str) { write_file(member.path(), table_text(values)) }

pub fn set_mode(member: Member, mode: Int) {
  folder: Path = "cal"
  path = folder.inside(member.file) else panic("it's in the folder")
  file_details.chmod(path, mode) catch e { panic("{e}") }
}

// An editor has the table open for writing until the result is dropped.
pub fn open_editor(member: Member) -> io.File {
  in_folder(folder => folder.open_to_write(member.file))
}

pub fn values_in(member: Member) -> Text {
  (read_file(member.path()) else "missing").trim_prefix(heading).trim().replace(second_load, "/")
}

pub fn all_values() -> Text { Member.all.map(member => values_in(member)).join(" | ") }

// sport has tuned its second cell, and an edit of the whole base is waiting to flow down.
pub fn with_update_due(scene: fn()) {
  with_fleet(() => {
    save(:sport, "1,9,3/4,5,6")
    sync()
    save(:base, "4,5,6/7,8,0")
    in_folder(folder => folder.sync_tree())
    scene()
  })
}

// A write that had become an override would miss this edit of the whole base.
pub fn expect_no_new_override() {
  save(:base, "7,8,0/1,2,3")
  sync()
  expect all_values() == "7,8,0/1,2,3 | 7,9,0/1,2,3 | 7,8,0/1,2,3 | 7,9,0/1,2,3"
  expect review_rows()
    == ["cars/sport.csv,base moved,2000,20,kept 9 while the base went from 2 to 8"]
}
