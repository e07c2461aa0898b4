// The main job, and mistakes in starting it. Like every test that imports helpers.tests, these run
// the real main on a simulated machine.
import server/scenarios { CommandResult, run_command, write_file }
import ./helpers { all_values, refusal, review_rows, save, sync, with_family }

with scenarios

test "a change flows down to the variants of variants" {
  with_family(() => {
    save(:base, "1,2.50,3")
    expect run_command("sync cal") == CommandResult {
      stdout: "nothing to review\n",
      stderr: "updated cars/sport.csv from base.csv\nupdated track.csv from cars/sport.csv\n",
    }

    expect all_values() == "1,2.50,3 | 1,2.50,3 | 1,2.50,3"

    // Those writes weren't taken for edits, so the next change flows too.
    save(:base, "1,4,3")
    sync()
    expect all_values() == "1,4,3 | 1,4,3 | 1,4,3"
  })
}

test "an override stays, flows to its own variants, and is listed when its base moves" {
  with_family(() => {
    save(:sport, "1,9,3")
    sync()
    expect review_rows().is_empty()

    save(:base, "4,5,6")
    expect run_command("sync cal").stdout == "1 item to review in calflow-review.csv\n"
    expect all_values() == "4,5,6 | 4,9,6 | 4,9,6"
    expect review_rows()
      == ["cars/sport.csv,base moved,2000,20,kept 9 while the base went from 2 to 5"]
  })
}

test "a step that an update makes beside an override is listed" {
  with_family(() => {
    save(:track, "1,2,4")
    save(:base, "60,60,3")
    sync()
    save(:base, "60,60,60")
    sync()
    expect review_rows() == [
      "track.csv,base moved,3000,20,kept 4 while the base went from 3 to 60",
      "track.csv,abrupt step,2000,20,from 60 to 4 at speed 3000 and load 20 is more than 50",
    ]
  })
}

test "mistakes in the command or the manifest" {
  with_family(() => {
    expect run_command("").exit_code == 2
    expect run_command("sync cal/cars")
      == refusal("\"cal/cars/calflow.csv\": no such file or folder")

    write_file("cal/calflow.csv", "table,parent,max_step\nbase.csv,,\n")
    expect run_command("sync cal")
      == refusal("calflow.csv: the base table base.csv needs a max_step")

    expect review_rows() == [
      "calflow.csv,held,,,no table is updated: calflow.csv: the base table base.csv needs a max_step",
    ]
  })
}
