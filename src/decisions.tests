import server/scenarios { remove_file, run_command, write_file }
import ./helpers {
  all_values, expect_output, fleet_listing, in_folder, open_editor, refusal, review_rows, save,
  sync, values_in, with_family, with_fleet,
}

with scenarios

test "keep takes an override off the list until its base moves again" {
  with_family(() => {
    save(:sport, "1,9,3")
    save(:base, "1,5,3")
    expect run_command("keep cal cars/sport.csv 2e3 20").stdout
      == "cars/sport.csv keeps 9 at speed 2000 and load 20, where base.csv has 5\nnothing to review\n"

    save(:base, "1,6,3")
    sync()
    expect review_rows()
      == ["cars/sport.csv,base moved,2000,20,kept 9 while the base went from 5 to 6"]
  })
}

test "inherit gives up an override, and the parent's value flows down" {
  with_family(() => {
    save(:sport, "1,9,8")
    expect run_command("inherit cal cars/sport.csv 2000 20").exit_code == 0
    expect all_values() == "1,2,3 | 1,2,8 | 1,2,8"

    save(:base, "4,5,6")
    sync()
    expect all_values() == "4,5,6 | 4,5,8 | 4,5,8"
  })
}

test "a decision has to name an override of a variant that isn't held" {
  with_family(() => {
    write_file("cal/track.csv", ",2000\n20,7\n")
    (arguments, message) = each(
      ("other.csv 2000 20", "other.csv isn't a listed table"),
      ("base.csv 2000 20", "base.csv is a base table"),
      ("cars/sport.csv 2000 -20", "cars/sport.csv has no cell at speed 2000 and load -20"),
      ("cars/sport.csv 2000 20", "cars/sport.csv has no override at speed 2000 and load 20"),
      ("track.csv 2000 20", "track.csv is held, open or being saved"),
    )
    expect run_command("inherit cal {arguments}") == refusal(message)
  })
}

test "a decision is about the cell at its own load, and the parent's value there" {
  with_fleet(() => {
    save(:sport, "1,9,3/4,8,6")
    save(:base, "1,12,3/4,15,6")
    expect run_command("keep cal cars/sport.csv 2000 80").stdout.lines()[0]
      == "cars/sport.csv keeps 8 at speed 2000 and load 80, where base.csv has 15"
    expect review_rows()
      == ["cars/sport.csv,base moved,2000,20,kept 9 while the base went from 2 to 12"]

    expect run_command("inherit cal cars/sport.csv 2000 80").stdout.lines()[0]
      == "cars/sport.csv gives up 8 at speed 2000 and load 80, and inherits 15 from base.csv"
    expect all_values() == "1,12,3/4,15,6 | 1,9,3/4,15,6 | 1,12,3/4,15,6 | 1,9,3/4,15,6"
  })
}

test "a decision waits while the table has an edit that isn't recorded yet" {
  with_fleet(() => {
    save(:eco, "1,2,3/4,8,6")
    save(:base, "1,2,3/4,15,6")
    sync()
    {
      _editor = open_editor(:eco)
      save(:eco, "1,2,3/4,7,6")
      expect run_command("{each("keep", "inherit")} cal cars/eco.csv 2000 80")
        == refusal("cars/eco.csv is held, open or being saved")
    }

    sync()
    expect values_in(:eco) == "1,2,3/4,7,6"
    expect review_rows()
      == ["cars/eco.csv,base moved,2000,80,kept 7 while the base went from 5 to 15"]
  })
}

test "a decision needs a record of the table, and a parent that can be read" {
  with_fleet(() => {
    save(:eco, "1,2,3/4,8,6")
    write_file("cal/rally.csv", ",2000\n80,8\n")
    write_file("cal/calflow.csv", "{fleet_listing}rally.csv,base.csv,\n")
    sync(exit_code: 3)
    expect run_command("keep cal rally.csv 2000 80")
      == refusal("rally.csv is held, open or being saved")

    remove_file("cal/base.csv")
    expect run_command("keep cal cars/eco.csv 2000 80")
      == refusal("base.csv is held, open or being saved")
  })
}

test "keep decides each override in a block, listed or not, row by row" {
  with_fleet(() => {
    save(:sport, "7,2,9/4,8,6")
    save(:base, "11,2,3/4,15,6")
    expect run_command("keep cal cars/sport.csv 3500..1500 all").stdout.lines() == [
      "cars/sport.csv keeps 9 at speed 3000 and load 20, where base.csv has 3",
      "cars/sport.csv keeps 8 at speed 2000 and load 80, where base.csv has 15",
      "1 item to review in calflow-review.csv",
    ]
    expect review_rows()
      == ["cars/sport.csv,base moved,1000,20,kept 7 while the base went from 1 to 11"]

    // The block's other cells still follow the base.
    save(:base, "0,0,0/0,0,0")
    sync()
    expect values_in(:sport) == "7,0,9/0,8,0"
  })
}

test "inherit gives up each override in a block, and no other" {
  with_fleet(() => {
    save(:sport, "7,2,9/4,8,6")
    expect run_command("inherit cal cars/sport.csv all -20..37.5").stdout.lines() == [
      "cars/sport.csv gives up 7 at speed 1000 and load 20, and inherits 1 from base.csv",
      "cars/sport.csv gives up 9 at speed 3000 and load 20, and inherits 3 from base.csv",
      "nothing to review",
    ]
    expect all_values() == "1,2,3/4,5,6 | 1,2,3/4,8,6 | 1,2,3/4,5,6 | 1,2,3/4,8,6"
  })
}

test "a block has to be well formed, and have an override" {
  with_fleet(() => {
    save(:track, "1,2,3/4,8,6")
    command = "{each("keep", "inherit")} cal track.csv"
    for block in ["1.. all", "1...5 all", "all 1...5", "all"] {
      expect_output("{command} {block}", [], exit_code: 2)
    }

    sync()
    (block, lack) = each(
      ("all 0..79", "override at speed all and load 0..79"),
      ("1..5 80", "cell at speed 1..5 and load 80"),
    )
    expect run_command("{command} {block}") == refusal("track.csv has no {lack}")
  })
}

test "whatever fails, a block's overrides are all decided or none is" {
  with_fleet(() => {
    save(:eco, "7,8,9/4,10,6")
    save(:base, "0,0,0/0,0,0")
    sync()
    in_folder(folder => folder.sync_tree())
    (command, outcome) = each(("keep", "7,8,9/0,10,0"), ("inherit", "7,0,0/0,0,0"))
    result = simulate(() => run_command("{command} cal cars/eco.csv 2000..3000 all"))

    sync()
    if review_rows().size == 4 {
      expect result.exit_code != 0 and values_in(:eco) == "7,8,9/0,10,0"
    } else {
      expect review_rows().size == 1 and values_in(:eco) == outcome
    }
  })
}
