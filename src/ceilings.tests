// Tables that have a ceiling.
import server/scenarios { CommandResult, read_file, run_command, write_file }
import ./helpers {
  all_values, expect_output, in_folder, refusal, review_rows, save, sync, table_text, to_review,
  values_in, with_family, with_listing,
}

with scenarios

fn set_ceilings(base: Str = "", sport: Str = "", track: Str = "") {
  rows =
    "base.csv,,50,{base}\ncars/sport.csv,base.csv,,{sport}\ntrack.csv,cars/sport.csv,,{track}\n"
  write_file("cal/calflow.csv", "table,parent,max_step,ceiling\n{rows}")
}

test "a base's cells above its ceiling are listed after its steps, and flow down as they are" {
  with_family(() => {
    set_ceilings(base: "33")
    save(:base, "34,33,90")
    sync()
    expect all_values() == "34,33,90 | 34,33,90 | 34,33,90"
    step = "abrupt step,2000,20,from 33 to 90 at speed 3000 and load 20 is more than 50"
    over: List<Text> = [
      "base.csv,over ceiling,1000,20,34 is more than 33",
      "base.csv,over ceiling,3000,20,90 is more than 33",
    ]
    expect review_rows()
      == ["base.csv,{step}", over[0], over[1], "cars/sport.csv,{step}", "track.csv,{step}"]

    expect run_command("accept cal base.csv all all").exit_code == 0
    expect review_rows() == over
    expect run_command("accept cal base.csv all all")
      == refusal("base.csv has no listed step at speed all and load all")
  })
}

test "nothing is updated while a ceiling isn't a number" {
  with_family(() => {
    set_ceilings(track: "high")
    save(:base, "4,5,6")
    problem = "calflow.csv: the ceiling of track.csv isn't a number"
    expect run_command("sync cal") == refusal(problem)
    expect all_values() == "4,5,6 | 1,2,3 | 1,2,3"
    expect review_rows() == ["calflow.csv,held,,,no table is updated: {problem}"]
  })
}

test "a misspelled heading doesn't turn the ceilings off unnoticed" {
  heading = each("Ceiling", "celing", "")
  with_listing("table,parent,max_step,{heading}\nbase.csv,,50,\ncity.csv,base.csv,,30\n", () => {
    for name in ["base", "city"] { write_file("cal/{name}.csv", table_text("20,28,34")) }

    problem = "calflow.csv: column 4 has a number, but no column is headed ceiling"
    expect run_command("sync cal") == refusal(problem)
    expect review_rows() == ["calflow.csv,held,,,no table is updated: {problem}"]
  })
}

test "a variant is lowered to its ceiling, and rises again when that's raised or removed" {
  with_family(() => {
    save(:base, "28.0,30.0,34.0")
    sync()
    set_ceilings(sport: "29.50")
    expect run_command("sync cal") == CommandResult {
      stdout: "nothing to review\n",
      stderr: "updated cars/sport.csv from base.csv\nupdated track.csv from cars/sport.csv\n",
    }

    expect all_values() == "28.0,30.0,34.0 | 28.0,29.5,29.5 | 28.0,29.5,29.5"

    set_ceilings(sport: "3e1", track: "-2")
    sync()
    expect all_values() == "28.0,30.0,34.0 | 28.0,30.0,30 | -2,-2,-2"

    set_ceilings()
    sync()
    expect all_values() == "28.0,30.0,34.0 | 28.0,30.0,34.0 | 28.0,30.0,34.0"
  })
}

test "a tuned cell above the ceiling stays, flows down, and is listed" {
  with_family(() => {
    save(:sport, "1,35,3")
    if each(true, false) { sync() }
    set_ceilings(sport: "30")
    save(:base, "40,2,3")
    sync()
    expect all_values() == "40,2,3 | 30,35,3 | 30,35,3"
    expect review_rows() == ["cars/sport.csv,over ceiling,2000,20,35 is more than 30"]
  })
}

test "an override's base moves with the ceiling, and not with a parent that stays above it" {
  with_family(() => {
    save(:base, "1,2,34")
    sync()
    save(:sport, "1,2,27")
    set_ceilings(sport: "30")
    sync()
    expect review_rows()
      == ["cars/sport.csv,base moved,3000,20,kept 27 while the base went from 34 to 30"]

    set_ceilings(sport: "34")
    save(:base, "1,2,36")
    sync()
    expect review_rows().is_empty()
  })
}

test "a stale save over a lowered cell is listed as a moved base too" {
  with_family(() => {
    set_ceilings(sport: "2")
    sync()
    save(:sport, "1,2,3")
    sync()
    expect review_rows() == [
      "cars/sport.csv,base moved,3000,20,kept 3 while the base went from 3 to 2",
      "cars/sport.csv,over ceiling,3000,20,3 is more than 2",
    ]
  })
}

test "a held variant isn't lowered, and its cells above the ceiling are listed" {
  with_family(() => {
    set_ceilings(sport: "2")
    if each(true, false) { write_file("cal/base.csv", ",1000\n20,1\n") } else { save(:base, "") }
    sync(exit_code: 3)
    expect review_rows().last() == "cars/sport.csv,over ceiling,3000,20,3 is more than 2"
    expect values_in(:sport) == "1,2,3"

    save(:base, "1,2,3")
    sync()
    expect all_values() == "1,2,3 | 1,2,2 | 1,2,2"
  })
}

test "whatever fails, a lowered cell doesn't become an override" {
  with_family(() => {
    set_ceilings(sport: "1.5")
    in_folder(folder => folder.sync_tree())
    _ = simulate(() => run_command("sync cal"))
    if each(true, false) {
      sync()
      expect all_values() == "1,2,3 | 1,1.5,1.5 | 1,1.5,1.5"
    }

    set_ceilings()
    sync()
    expect all_values() == "1,2,3 | 1,2,3 | 1,2,3" and review_rows().is_empty()
  })
}

test "keep leaves an override above the ceiling on the list, and inherit lowers it" {
  with_family(() => {
    save(:sport, "1,35,3")
    sync()
    set_ceilings(sport: "30")
    save(:base, "1,40,3")
    expect_output("keep cal cars/sport.csv all all", [
      "cars/sport.csv keeps 35 at speed 2000 and load 20, where base.csv has 40",
      to_review(1),
    ])
    expect review_rows() == ["cars/sport.csv,over ceiling,2000,20,35 is more than 30"]

    expect_output("inherit cal cars/sport.csv all all", [
      "cars/sport.csv gives up 35 at speed 2000 and load 20, and inherits 30 from base.csv",
      to_review(0),
    ])
    expect all_values() == "1,40,3 | 1,30,3 | 1,30,3"
  })
}

fn city_listing(base: Str, city: Str) -> Text {
  rows = "base.csv,,50,{base}\ncity.csv,base.csv,,{city}\nvan.csv,city.csv,,\n"
  "table,parent,max_step,ceiling\n{rows}"
}

test "a city variant's ceiling is set, raised and removed, with decisions along the way" {
  with_listing(city_listing("", "30"), () => {
    for name in ["base", "city"] {
      write_file("cal/{name}.csv", table_text("20,28,34/10,30,32"))
    }

    write_file("cal/van.csv", table_text("20,28,25/10,30,32"))
    expect_output("sync cal", [to_review(1)])
    expect_output("keep cal van.csv all all", [
      "van.csv keeps 25 at speed 3000 and load 20, where city.csv has 30",
      to_review(0),
    ])

    save(:base, "20,28,36/10,30,33")
    write_file("cal/city.csv", table_text("20,28,30/10,30,27"))
    expect_output("sync cal", [to_review(0)])
    expect_output("keep cal city.csv all all", [
      "city.csv keeps 27 at speed 3000 and load 80, where base.csv has 33",
      to_review(0),
    ])

    write_file("cal/calflow.csv", city_listing("", "31.50"))
    expect_output("inherit cal city.csv all all", [
      "city.csv gives up 27 at speed 3000 and load 80, and inherits 31.5 from base.csv",
      to_review(1),
    ])
    expect read_file("cal/van.csv") == table_text("20,28,25/10,30,31.5")

    write_file("cal/calflow.csv", city_listing("33", ""))
    expect_output("keep cal van.csv all all", [
      "van.csv keeps 25 at speed 3000 and load 20, where city.csv has 36",
      to_review(1),
    ])
    expect review_rows() == ["base.csv,over ceiling,3000,20,36 is more than 33"]

    write_file("cal/calflow.csv", city_listing("", "high"))
    expect run_command("sync cal") == refusal("calflow.csv: the ceiling of city.csv isn't a number")
  })
}

test "a new variant under a negative ceiling has only the overrides that were tuned" {
  with_listing("table,parent,max_step,ceiling\nbase.csv,,5,\ncold.csv,base.csv,,-2\n", () => {
    speeds = "1000,2000,3000,4000"
    save(:base, "-4,0,8,9", speeds)
    write_file("cal/cold.csv", table_text("-4,-2,8,-3", speeds))
    expect_output("inherit cal cold.csv all all", [
      "cold.csv gives up -3 at speed 4000 and load 20, and inherits -2 from base.csv",
      to_review(1),
    ])
    expect read_file("cal/cold.csv") == table_text("-4,-2,-2,-2", speeds)
  })
}

test "keep leaves a new variant's cell over its ceiling listed, but not its own variant's copy" {
  with_listing(city_listing("", "30"), () => {
    save(:base, "28,32,34")
    for name in ["city", "van"] { write_file("cal/{name}.csv", table_text("28,32,33")) }
    expect_output("keep cal city.csv all all", [
      "city.csv keeps 33 at speed 3000 and load 20, where base.csv has 34",
      to_review(1),
    ])
    expect read_file("cal/van.csv") == table_text("28,30,33")
    expect review_rows() == ["city.csv,over ceiling,3000,20,33 is more than 30"]
  })
}
