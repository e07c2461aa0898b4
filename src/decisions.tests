import server/scenarios { CommandResult, remove_file, run_command, write_file }
import ./family { review_rows, sync }
import ./fleet { all_values, listing, open_editor, save, values_in, with_fleet }

with scenarios

fn refusal(name: Str) -> CommandResult {
  CommandResult { exit_code: 1, stderr: "calflow: {name} is held, open or being saved\n" }
}

test "a decision is about the cell at its own load, and the parent's value there" {
  with_fleet(() => {
    save(:sport, "1,9,3/4,8,6")
    save(:base, "1,12,3/4,15,6")
    expect run_command("keep cal cars/sport.csv 2000 80").stdout.lines()[0]
      == "cars/sport.csv keeps 8 at speed 2000 and load 80, where base.csv has 15"
    expect review_rows()
      == ["cars/sport.csv,base moved,2000,20,kept 9 while the base went from 2 to 12"]

    expect run_command("inherit cal cars/sport.csv 2000 80").stdout.lines()[0]
      == "cars/sport.csv gives up 8 at speed 2000 and load 80, and inherits 15 from base.csv"
    expect all_values() == "1,12,3/4,15,6 | 1,9,3/4,15,6 | 1,12,3/4,15,6 | 1,9,3/4,15,6"
  })
}

test "a decision waits while the table has an edit that isn't recorded yet" {
  with_fleet(() => {
    save(:eco, "1,2,3/4,8,6")
    save(:base, "1,2,3/4,15,6")
    sync()
    {
      _editor = open_editor(:eco)
      save(:eco, "1,2,3/4,7,6")
      expect run_command("{each("keep", "inherit")} cal cars/eco.csv 2000 80")
        == refusal("cars/eco.csv")
    }

    sync()
    expect values_in(:eco) == "1,2,3/4,7,6"
    expect review_rows()
      == ["cars/eco.csv,base moved,2000,80,kept 7 while the base went from 5 to 15"]
  })
}

test "a decision needs a record of the table, and a parent that can be read" {
  with_fleet(() => {
    save(:eco, "1,2,3/4,8,6")
    write_file("cal/rally.csv", ",2000\n80,8\n")
    write_file("cal/calflow.csv", "{listing}rally.csv,base.csv,\n")
    sync(exit_code: 3)
    expect run_command("keep cal rally.csv 2000 80") == refusal("rally.csv")

    remove_file("cal/base.csv")
    expect run_command("keep cal cars/eco.csv 2000 80") == refusal("base.csv")
  })
}
