// A wider folder than the family's, for what a chain of one-row tables can't show. base has the
// variants sport and eco, which share a folder and so a draft's name, and sport has the variant
// track. Each table has two loads, and its values are written as in 1,2,3/4,5,6.
import io
import server/scenarios { read_file, write_file }
import ./family { sync }
import ./main

pub const listing = """
  table,parent,max_step
  base.csv,,50
  cars/sport.csv,base.csv,
  cars/eco.csv,base.csv,
  track.csv,cars/sport.csv,

  """

pub table Member | file: Str {
  base           | "base.csv"
  sport          | "cars/sport.csv"
  eco            | "cars/eco.csv"
  track          | "track.csv"
}

pub fn Member.path(self) -> Text { "cal/{@file}" }

const heading = "load/rpm,1000,2000,3000\n20,"
const second_load = "\n80,"

pub fn table_text(values: Str) -> Text { "{heading}{values.replace("/", second_load)}\n" }

// Every table starts as 1,2,3/4,5,6, and calflow has seen them.
pub fn with_fleet(scene: fn()) {
  scenarios.run(main.main, autostart: false, () => {
    write_file("cal/calflow.csv", listing)
    for member in Member.all { save(member, "1,2,3/4,5,6") }
    sync()
    scene()
  })
}

// Does something in the folder, as one of its users.
pub fn in_folder<T: Owned>(action: fn(io.Folder) -> T fails io.Error) -> T {
  action(io.Folder.open_to_edit("cal")) catch e { panic("{e}") }
}

pub fn save(member: Member, values: Str) { write_file(member.path(), table_text(values)) }

// An editor has the table open for writing until the result is dropped.
pub fn open_editor(member: Member) -> io.File {
  in_folder(folder => folder.open_to_write(member.file))
}

pub fn values_in(member: Member) -> Text {
  (read_file(member.path()) else "missing").trim_prefix(heading).trim().replace(second_load, "/")
}

pub fn all_values() -> Text { Member.all.map(member => values_in(member)).join(" | ") }
