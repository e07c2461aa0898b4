// A folder of tables for the tests that run the whole program: base, its variant sport, and sport's
// variant track. Each has one load and three speeds.
import csv
import server/scenarios { read_file, run_command, write_file }
import ./main

pub const listing =
  "table,parent,max_step\nbase.csv,,50\ncars/sport.csv,base.csv,\ntrack.csv,cars/sport.csv,\n"

pub table Member | path: Str {
  base           | "cal/base.csv"
  sport          | "cal/cars/sport.csv"
  track          | "cal/track.csv"
}

const heading = "load/rpm,1000,2000,3000\n20,"

pub fn table_text(values: Str) -> Text { "{heading}{values}\n" }

// Every table starts as 1,2,3, and calflow has seen them.
pub fn with_family(scene: fn()) {
  scenarios.run(main.main, autostart: false, () => {
    write_file("cal/calflow.csv", listing)
    for member in Member.all { save(member, "1,2,3") }
    sync()
    scene()
  })
}

pub fn save(member: Member, values: Str) { write_file(member.path, table_text(values)) }

pub fn sync(exit_code: Int = 0) { expect run_command("sync cal").exit_code == exit_code }

pub fn values_in(member: Member) -> Text {
  (read_file(member.path) else "missing").trim_prefix(heading).trim()
}

pub fn all_values() -> Text { Member.all.map(member => values_in(member)).join(" | ") }

// The review list's rows, without its header and without the quotes that its writer may add.
pub fn review_rows() -> List<Text> {
  text = read_file("cal/calflow-review.csv") else panic("every pass leaves a review list")
  rows = csv.rows(text, ',') catch e { panic("{e}") }
  rows[1..].map(cells => cells.join(","))
}
