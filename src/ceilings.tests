// Tables that have a ceiling.
import server/scenarios { CommandResult, run_command, write_file }
import ./family { all_values, review_rows, save, sync, with_family }

with scenarios

fn set_ceilings(base: Str = "", sport: Str = "", track: Str = "") {
  rows =
    "base.csv,,50,{base}\ncars/sport.csv,base.csv,,{sport}\ntrack.csv,cars/sport.csv,,{track}\n"
  write_file("cal/calflow.csv", "table,parent,max_step,ceiling\n{rows}")
}

test "a base's cells above its ceiling are listed after its steps, and flow down as they are" {
  with_family(() => {
    set_ceilings(base: "33")
    save(:base, "34,33,90")
    sync()
    expect all_values() == "34,33,90 | 34,33,90 | 34,33,90"
    step = "abrupt step,2000,20,from 33 to 90 at speed 3000 and load 20 is more than 50"
    over: List<Text> = [
      "base.csv,over ceiling,1000,20,34 is more than 33",
      "base.csv,over ceiling,3000,20,90 is more than 33",
    ]
    expect review_rows()
      == ["base.csv,{step}", over[0], over[1], "cars/sport.csv,{step}", "track.csv,{step}"]

    expect run_command("accept cal base.csv all all").exit_code == 0
    expect review_rows() == over
    expect run_command("accept cal base.csv all all") == CommandResult {
      exit_code: 1,
      stderr: "calflow: base.csv has no listed step at speed all and load all\n",
    }
  })
}

test "nothing is updated while a ceiling isn't a number" {
  with_family(() => {
    set_ceilings(track: "high")
    save(:base, "4,5,6")
    problem = "calflow.csv: the ceiling of track.csv isn't a number"
    expect run_command("sync cal") == CommandResult { exit_code: 1, stderr: "calflow: {problem}\n" }
    expect all_values() == "4,5,6 | 1,2,3 | 1,2,3"
    expect review_rows() == ["calflow.csv,held,,,no table is updated: {problem}"]
  })
}
