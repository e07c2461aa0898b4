// Accepting abrupt steps.
import tasks
import server/scenarios { power_loss, remove_file, run_command, write_file }
import ./helpers {
  Member, all_values, fleet_listing, in_folder, open_editor, record_file, refusal, review_rows,
  save, set_mode, sync, values_in, with_fleet,
}

with scenarios

// The first column has a step at each load.
const stepped = "60,2,3/70,5,6"

fn with_steps(scene: fn()) {
  with_fleet(() => {
    save(:base, stepped)
    sync()
    scene()
  })
}

fn accept(member: Member, block: Str = "all all", exit_code: Int = 0) {
  expect run_command("accept cal {member.file} {block}").exit_code == exit_code
}

// The table's steps on the review list, as in "60 to 2, 70 to 5".
fn listed(member: Member) -> Text {
  rows = review_rows().filter(row => row.starts_with("{member.file},abrupt step,"))
  rows.map(row => Text(row.cut_last_text("from ").1?.cut_text(" at ").0 else "")).join(", ")
}

test "accept takes each step with a cell in the block off the list, and changes no cell" {
  with_fleet(() => {
    save(:eco, "1,60,3/4,5,70")
    expect run_command("accept cal cars/eco.csv 1500..2500 20").stdout.lines() == [
      "cars/eco.csv accepts the step from 1 at speed 1000 and load 20 to 60 at speed 2000 and load 20",
      "cars/eco.csv accepts the step from 60 at speed 2000 and load 20 to 3 at speed 3000 and load 20",
      "cars/eco.csv accepts the step from 60 at speed 2000 and load 20 to 5 at speed 2000 and load 80",
      "2 items to review in calflow-review.csv",
    ]
    expect listed(:eco) == "5 to 70, 3 to 70"

    save(:base, "0,0,0/0,0,0")
    sync()
    expect all_values() == "0,0,0/0,0,0 | 0,0,0/0,0,0 | 0,60,0/0,0,70 | 0,0,0/0,0,0"
  })
}

test "an acceptance ends for good when a value differs, or its cells are no longer neighbors" {
  with_steps(() => {
    accept(:base)
    (text, ended) = each(
      (",1000,2000,3000\n20,59,2,3\n80,70,5,6\n", "60 to 2"),
      (",1000,2000,3000\n20,60,2,3\n80,70,30,6\n", "70 to 5"),
      (",1000,2000,3000\n20,60,2,3\n", "70 to 5"),
      (",1000,1500,2000,3000\n20,60,2,2,3\n80,70,5,5,6\n", "60 to 2, 70 to 5"),
    )
    write_file("cal/base.csv", text)
    _ = run_command("sync cal")
    save(:base, stepped)
    sync()
    expect listed(:base) == ended
  })
}

test "an acceptance outlasts a new spelling, a breakpoint elsewhere and a reversed axis" {
  with_steps(() => {
    accept(:base)
    write_file("cal/base.csv", ",3000,2500,2e3,1000\n80,6,5,5,70.0\n50,9,9,20,65\n20,3,2,2.00,60\n")
    sync(exit_code: 3)
    expect listed(:base) == ""
  })
}

test "an acceptance outlasts other limits and parents, and its table being away" {
  with_steps(() => {
    accept(:track)
    match each(0..5) {
      0 => remove_file(Member.track.path())
      1 => save(:track, "nonsense")
      2 => write_file("cal/calflow.csv", "table,parent,max_step\n")
      3 => write_file("cal/calflow.csv", "table,parent,max_step\ntrack.csv,,100\n")
      else =>
        write_file("cal/calflow.csv", fleet_listing.replace(",cars/sport.csv,", ",base.csv,20"))
    }

    _ = run_command("sync cal")
    expect listed(:track) == ""
    write_file("cal/calflow.csv", fleet_listing)
    save(:track, stepped)
    sync()
    expect listed(:track) == ""
  })
}

test "while a table is open, a changed step is listed, but its acceptance doesn't end" {
  with_steps(() => {
    accept(:base)
    {
      _editor = open_editor(:base)
      save(:base, "61,2,3/70,5,6")
      sync()
      expect listed(:base) == "61 to 2"
      save(:base, stepped)
    }

    sync()
    expect listed(:base) == ""
  })
}

test "accept needs a listed step, in a table that's listed, readable and closed" {
  with_steps(() => {
    accept(:base, "all 20")
    remove_file(Member.eco.path())
    _editor = open_editor(:track)
    (arguments, reason) = each(
      ("other.csv all all", "other.csv isn't a listed table"),
      ("cars/eco.csv all all", "cars/eco.csv is held, open or being saved"),
      ("track.csv all all", "track.csv is held, open or being saved"),
      ("base.csv 1500 20", "base.csv has no cell at speed 1500 and load 20"),
      ("base.csv 1000 20", "base.csv has no listed step at speed 1000 and load 20"),
      ("base.csv 3000 all", "base.csv has no listed step at speed 3000 and load all"),
    )
    expect run_command("accept cal {arguments}") == refusal(reason)
  })
}

test "accept and reopen work on a table that's held for any other reason" {
  with_steps(() => {
    match each(0..4) {
      0 => remove_file(Member.base.path())
      1 => save(:base, "1,2,3")
      2 => write_file("cal/{record_file(:eco)}", "nonsense")
      else => {
        set_mode(Member.eco.file, 0o444)
        save(:base, "1,2,3/4,5,6")
      }
    }

    accept(:eco, "1000 20", exit_code: 3)
    expect listed(:eco) == "70 to 5"
    expect run_command("reopen cal cars/eco.csv all all").exit_code == 3
    expect listed(:eco) == "60 to 2, 70 to 5"
  })
}

test "whatever fails, a block's steps are all accepted or none is" {
  with_steps(() => {
    in_folder(folder => folder.sync_tree())
    result = simulate(() => run_command("accept cal base.csv all all"))
    power_loss()
    sync()
    expect listed(:base) == "" or (listed(:base) == "60 to 2, 70 to 5" and result.stdout == "")
  })
}

test "decisions at the same time are all recorded" {
  with_steps(() => {
    loads = ["20", "80"]
    _ = simulate(only: [], () => tasks.map(loads, load => accept(:base, "all {load}")))
    expect listed(:base) == ""
  })
}

test "an update ends the acceptance of a step that it changes, but not while it waits" {
  with_steps(() => {
    accept(:eco)
    waits = each(false, true)
    if waits { set_mode(Member.eco.file, 0o444) }
    save(:base, "59,2,3/70,5,6")
    sync(exit_code: if waits { 3 } else { 0 })

    set_mode(Member.eco.file, 0o644)
    for member in [Member.base, :eco] { save(member, stepped) }
    sync()
    expect listed(:eco) == if waits { "" } else { "60 to 2" }
  })
}

test "whatever fails, an update ends an acceptance just if it replaced the table" {
  with_steps(() => {
    accept(:track)
    save(:sport, "59,2,3/70,5,6")
    in_folder(folder => folder.sync_tree())
    _ = simulate(() => run_command("sync cal"))

    was_replaced = values_in(:track) != stepped
    save(:sport, stepped)
    if was_replaced { save(:track, stepped) }
    sync()
    expect listed(:track) == if was_replaced { "60 to 2" } else { "" }
  })
}

test "damaged acceptances hold only their own table, until they're deleted" {
  with_steps(() => {
    save(:eco, "60,2,9/70,5,6")
    accept(:eco)
    file = "{record_file(:eco)}.accepted"
    write_file("cal/{file}", "nonsense")
    save(:base, "60,2,4/70,5,7")
    expect run_command("accept cal cars/eco.csv all all").stderr.ends_with("{file} is damaged\n")
    expect review_rows().has("cars/eco.csv,held,,,{file} is damaged")
    expect review_rows().any(row => row.starts_with("cars/eco.csv,base moved,3000,20"))
    expect listed(:eco) == "60 to 2, 70 to 5"
    expect values_in(:eco) == "60,2,9/70,5,6" and values_in(:track) == "60,2,4/70,5,7"

    remove_file("cal/{file}")
    accept(:eco)
    expect values_in(:eco) == "60,2,9/70,5,7"
  })
}

test "acceptances that are damaged after a crash don't stop the recovery" {
  with_steps(() => {
    accept(:eco)
    save(:base, "59,2,3/70,5,6")
    _ = simulate(only: [:crash], () => run_command("sync cal"))
    write_file("cal/{record_file(:eco)}.accepted", "nonsense")
    sync(exit_code: 3)
    expect values_in(:track) == "59,2,3/70,5,6"
  })
}

test "an acceptance flows to the variants that have the same step, for as long as it lasts" {
  with_steps(() => {
    save(:eco, "61,2,3/70,5,6")
    accept(:base)
    expect Member.all.map(member => listed(member)) == ["", "", "61 to 2", ""]

    // track has the base's step again, but its own parent doesn't.
    save(:sport, "62,2,3/70,5,6")
    sync()
    for member in [Member.eco, :track] { save(member, stepped) }
    sync()
    expect Member.all.map(member => listed(member)) == ["", "62 to 2", "", "60 to 2"]

    save(:base, "1,2,3/70,5,6")
    sync()
    expect listed(:eco) == "60 to 2"
  })
}

test "an acceptance stops at a smaller limit, whatever the limits below it" {
  with_steps(() => {
    (limit, left) = each(("49.9", "60 to 2, 70 to 5"), ("50", ""), ("55", ""))
    text = fleet_listing.replace("sport.csv,base.csv,", "sport.csv,base.csv,{limit}")
    write_file("cal/calflow.csv", text.replace(",cars/sport.csv,", ",cars/sport.csv,55"))
    accept(:base)
    expect Member.all.map(member => listed(member)) == ["", left, "", left]
  })
}

test "an acceptance flows past differing axes, but not past a parent that can't be read" {
  with_steps(() => {
    accept(:base)
    write_file(Member.sport.path(), ",2000,1000\n20,2,60\n")
    sync(exit_code: 3)
    expect listed(:sport) == "" and listed(:track) == "70 to 5"

    remove_file(Member.sport.path())
    sync(exit_code: 3)
    expect listed(:track) == "60 to 2, 70 to 5"
  })
}

test "reopen ends the acceptances with a cell in the block, even of a step within today's limit" {
  with_steps(() => {
    accept(:base)
    write_file("cal/calflow.csv", fleet_listing.replace("50", each("50", "100")))
    lines = run_command("reopen cal base.csv 2000 50..90").stdout.lines().map(line => Text(line))
    expect lines[..lines.size - 1] == [
      "base.csv reopens the step from 70 at speed 1000 and load 80 to 5 at speed 2000 and load 80",
    ]

    write_file("cal/calflow.csv", fleet_listing)
    sync()
    expect Member.all.all(member => listed(member) == "70 to 5")
  })
}

test "reopening a parent's step leaves a variant's own acceptance, but it has none of what flowed" {
  with_steps(() => {
    accept(:base, "all 20")
    accept(:sport)
    expect run_command("reopen cal base.csv all all").exit_code == 0
    expect listed(:sport) == "60 to 2" and listed(:track) == "60 to 2"
  })
}

test "reopen needs an acceptance of the table's own, which has to be listed, readable and closed" {
  with_steps(() => {
    for member in [Member.track, :eco, :base] { accept(member) }
    save(:eco, "nonsense")
    _editor = open_editor(:track)
    (arguments, reason) = each(
      ("other.csv all all", "other.csv isn't a listed table"),
      ("cars/eco.csv all all", "cars/eco.csv is held, open or being saved"),
      ("track.csv all all", "track.csv is held, open or being saved"),
      ("base.csv 3000 all", "base.csv has no acceptance of its own at speed 3000 and load all"),
      (
        "cars/sport.csv 1000 20",
        "cars/sport.csv has no acceptance of its own at speed 1000 and load 20",
      ),
    )
    expect run_command("reopen cal {arguments}") == refusal(reason)
  })
}

test "whatever fails, a block's steps are all reopened or none is" {
  with_steps(() => {
    accept(:base)
    in_folder(folder => folder.sync_tree())
    result = simulate(() => run_command("reopen cal base.csv all all"))
    power_loss()
    sync()
    expect listed(:base) == "60 to 2, 70 to 5" or (listed(:base) == "" and result.stdout == "")
  })
}
