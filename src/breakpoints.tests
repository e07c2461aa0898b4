// Variants that gain a speed or a load, or whose breakpoints are respaced.
import server/scenarios { read_file, remove_file, run_command, write_file }
import ./helpers {
  Member, after_shifting_the_speeds, expect_output, family, family_listing, in_folder, review_rows,
  save, sync, table_text, to_review, with_family, with_listing,
}

with scenarios

// sport's 13 was listed at speed 2000. That has become 2100, in the save that took the base's 9
// to 7.
fn after_respacing(scene: fn()) {
  with_listing(family_listing, () => {
    save(:base, "10,12/8,9", speeds: "1000,2000")
    for member in [Member.sport, :track] { save(member, "10,13/8,9", speeds: "1000,2000") }
    expect_output("sync cal", [to_review(0)])
    save(:base, "10,11/8,9", speeds: "1000,2000")
    expect_output("sync cal", [to_review(1)])

    save(:base, "10,11/8,7", speeds: "1000,2100")
    for member in [Member.sport, :track] { save(member, "10,13/8,9", speeds: "1000,2100") }
    scene()
  })
}

fn new_override(member: Member, load: Int, tuned: Int, base: Int) -> Text {
  detail = "kept {tuned} at a new breakpoint where the base has {base}"
  "{member.file},new override,2100,{load},{detail}"
}

test "an override at a new breakpoint is listed until it's decided about" {
  after_respacing(() => {
    expect_output("sync cal", [to_review(2)])
    expect review_rows() == [
      "cars/sport.csv,new override,2100,20,kept 13 at a new breakpoint where the base has 11",
      "cars/sport.csv,new override,2100,80,kept 9 at a new breakpoint where the base has 7",
    ]

    save(:base, "10,13/8,7", speeds: "1000,2100")
    save(:sport, "10,13/8,6", speeds: "1000,2100")
    expect_output("sync cal", [to_review(2)])
    expect review_rows() == [new_override(:sport, 20, 13, 13), new_override(:sport, 80, 6, 7)]

    expect_output("keep cal cars/sport.csv 2100 20", [
      "cars/sport.csv keeps 13 at speed 2100 and load 20, where base.csv has 13",
      to_review(1),
    ])
    expect_output("inherit cal cars/sport.csv 2100 80", [
      "cars/sport.csv gives up 6 at speed 2100 and load 80, and inherits 7 from base.csv",
      to_review(0),
    ])
    expect read_file("cal/track.csv") == table_text("10,13/8,7", speeds: "1000,2100")

    save(:base, "10,14/9,10/8,7", speeds: "1000,2100", loads: "20,50,80")
    save(:sport, "10,13/9,10/8,7", speeds: "1000,2100", loads: "20,50,80")
    save(:track, "10,13/9,12/8,7", speeds: "1000,2100", loads: "20,50,80")
    expect_output("sync cal", [to_review(2)])
    rows = [
      "cars/sport.csv,base moved,2100,20,kept 13 while the base went from 13 to 14",
      new_override(:track, 50, 12, 10),
    ]
    expect review_rows() == rows

    // A newly listed variant's overrides aren't listed.
    write_file("cal/calflow.csv", "{family_listing}cars/eco.csv,base.csv,\n")
    save(:eco, "9,14/9,8/8,7", speeds: "1000,2100", loads: "20,50,80")
    expect_output("sync cal", [to_review(2)])
    expect review_rows() == rows
  })
}

test "a new override outlasts a hold, and goes with its breakpoint" {
  after_respacing(() => {
    sync()
    if each(true, false) {
      remove_file("cal/base.csv")
    } else {
      save(:base, "10/8", speeds: "1000")
    }

    sync(exit_code: 3)

    save(:base, "10,13/8,9", speeds: "1000,2100")
    sync()
    expect review_rows() == [new_override(:sport, 20, 13, 13), new_override(:sport, 80, 9, 9)]

    for member in family { save(member, "8,9", speeds: "1000,2100", loads: "80") }
    sync()
    expect review_rows() == [new_override(:sport, 80, 9, 9)]
  })
}

test "whatever fails, a new override is listed, even beside a cell that's updated" {
  after_respacing(() => {
    save(:base, "12,11/8,7", speeds: "1000,2100")
    in_folder(folder => folder.sync_tree())
    _ = simulate(() => run_command("sync cal"))

    sync()
    expect review_rows() == [new_override(:sport, 20, 13, 11), new_override(:sport, 80, 9, 7)]
    expect read_file("cal/track.csv") == table_text("12,13/8,9", speeds: "1000,2100")
  })
}

test "a column that's copied from a parent that's due an update inherits that update" {
  with_family(() => {
    copied = ",1000,2000,3000,4000\n20,1,2,3,8\n"
    write_file("cal/base.csv", copied)
    write_file("cal/cars/sport.csv", copied)
    sync(exit_code: 3)

    edited = ",1000,2000,3000,4000\n20,1,2,3,9\n"
    write_file("cal/track.csv", copied)
    write_file("cal/base.csv", edited)
    sync()
    expect read_file("cal/track.csv") == edited
  })
}

test "respacing onto a speed that the table had keeps tuned cells, and the rest go on following" {
  after_shifting_the_speeds(() => {
    expect review_rows() == [
      "cars/sport.csv,new override,3000,20,kept 14 at a new breakpoint where the base has 12",
      "cars/sport.csv,new override,3000,80,kept 13 at a new breakpoint where the base has 11",
    ]

    save(:base, "10,12,15/10,13,14/10,11,11", speeds: "1000,3000,4000", loads: "20,50,80")
    expect_output("keep cal cars/sport.csv all all", [
      "cars/sport.csv keeps 14 at speed 3000 and load 20, where base.csv has 12",
      "cars/sport.csv keeps 13 at speed 3000 and load 80, where base.csv has 11",
      to_review(0),
    ])
    expect read_file("cal/track.csv")
      == table_text("10,14,15/10,13,14/10,13,11", speeds: "1000,3000,4000", loads: "20,50,80")
  })
}

test "when a load is dropped and another added, a shifted cell that's due an update is an override" {
  after_shifting_the_speeds(() => {
    speeds = "1000,3000,4000"
    expect run_command("keep cal cars/sport.csv all all").exit_code == 0
    save(:track, "11,14,14/10,12,14/10,13,11", speeds, loads: "20,50,80")
    expect run_command("keep cal track.csv all all").exit_code == 0

    loads = "20,80,110"
    save(:base, "10,12,16/9,11,11/8,8,8", speeds, loads)
    save(:sport, "10,14,14/10,13,11/8,8,8", speeds, loads)
    save(:track, "11,14,14/10,13,11/8,8,8", speeds, loads)
    expect_output("inherit cal cars/sport.csv 1000 all", [
      "cars/sport.csv gives up 10 at speed 1000 and load 80, and inherits 9 from base.csv",
      to_review(0),
    ])
  })
}

test "a stale save stays listed when the loads are reversed, and gives way to a hold" {
  with_listing("table,parent,max_step\ncars/sport.csv,base.csv,\nbase.csv,,5\n", () => {
    stale = "load/rpm,1e3,2000\r\n80,8.0,9\r\n20,10,13.50\r\n"
    speeds = "1000,2000"
    save(:base, "8,9/10,12.5", speeds, loads: "80,20")
    write_file(Member.sport.path(), stale)
    expect_output("keep cal cars/sport.csv 2e3 all", [
      "cars/sport.csv keeps 13.5 at speed 2000 and load 20, where base.csv has 12.5",
      to_review(0),
    ])

    save(:base, "7,9/10,12.5", speeds, loads: "80,20")
    expect_output("sync cal", [to_review(0)])
    write_file(Member.sport.path(), stale)
    expect_output("sync cal", [to_review(1)])

    save(:base, "10,12.5/7,9", speeds)
    save(:sport, "10,13.5/8,9", speeds)
    expect_output("sync cal", [to_review(1)])
    expect review_rows()
      == ["cars/sport.csv,base moved,1000,80,kept 8 while the base went from 8 to 7"]

    write_file(Member.base.path(), "load/rpm,1000,2000\n20,10,n/a\n80,7,9\n")
    write_file("{Member.sport.path()}.rescued-1", stale)
    expect_output("sync cal", [to_review(3)], exit_code: 3)
  })
}
