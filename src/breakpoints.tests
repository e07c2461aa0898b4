// Variants that gain a speed or a load, or whose breakpoints are respaced.
import codec
import sha256
import server/scenarios { read_file, remove_file, run_command, write_file }
import ./helpers { in_folder, review_rows, sync }
import ./main

with scenarios

const listing = "table,parent,max_step\nbase.csv,,50\nsport.csv,base.csv,\ntrack.csv,sport.csv,\n"

// `text` is the speeds and then each load's row, with slashes between them.
fn table_text(text: Str) -> Text { "load/rpm,{text.replace("/", "\n")}\n" }

fn save(name: Str, text: Str) { write_file("cal/{name}.csv", table_text(text)) }

fn output_of(command: Str) -> Text {
  result = run_command(command)
  expect result.exit_code == 0
  result.stdout
}

const two_items = "2 items to review in calflow-review.csv\n"

// sport's 13 was listed at speed 2000. That has become 2100, in the save that took the base's 9
// to 7.
fn after_respacing(scene: fn()) {
  scenarios.run(main.main, autostart: false, () => {
    write_file("cal/calflow.csv", listing)
    save("base", "1000,2000/20,10,12/80,8,9")
    for name in ["sport", "track"] { save(name, "1000,2000/20,10,13/80,8,9") }
    expect output_of("sync cal") == "nothing to review\n"
    save("base", "1000,2000/20,10,11/80,8,9")
    expect output_of("sync cal") == "1 item to review in calflow-review.csv\n"

    save("base", "1000,2100/20,10,11/80,8,7")
    for name in ["sport", "track"] { save(name, "1000,2100/20,10,13/80,8,9") }
    scene()
  })
}

fn new_override(name: Str, load: Int, tuned: Int, base: Int) -> Text {
  detail = "kept {tuned} at a new breakpoint where the base has {base}"
  "{name}.csv,new override,2100,{load},{detail}"
}

test "an override at a new breakpoint is listed until it's decided about" {
  after_respacing(() => {
    expect output_of("sync cal") == two_items
    expect review_rows() == [
      "sport.csv,new override,2100,20,kept 13 at a new breakpoint where the base has 11",
      "sport.csv,new override,2100,80,kept 9 at a new breakpoint where the base has 7",
    ]

    save("base", "1000,2100/20,10,13/80,8,7")
    save("sport", "1000,2100/20,10,13/80,8,6")
    expect output_of("sync cal") == two_items
    expect review_rows() == [new_override("sport", 20, 13, 13), new_override("sport", 80, 6, 7)]

    expect output_of("keep cal sport.csv 2100 20").lines() == [
      "sport.csv keeps 13 at speed 2100 and load 20, where base.csv has 13",
      "1 item to review in calflow-review.csv",
    ]
    expect output_of("inherit cal sport.csv 2100 80").lines() == [
      "sport.csv gives up 6 at speed 2100 and load 80, and inherits 7 from base.csv",
      "nothing to review",
    ]
    expect read_file("cal/track.csv") == table_text("1000,2100/20,10,13/80,8,7")

    save("base", "1000,2100/20,10,14/50,9,10/80,8,7")
    save("sport", "1000,2100/20,10,13/50,9,10/80,8,7")
    save("track", "1000,2100/20,10,13/50,9,12/80,8,7")
    expect output_of("sync cal") == two_items
    rows = [
      "sport.csv,base moved,2100,20,kept 13 while the base went from 13 to 14",
      new_override("track", 50, 12, 10),
    ]
    expect review_rows() == rows

    // A newly listed variant's overrides aren't listed.
    write_file("cal/calflow.csv", "{listing}eco.csv,base.csv,\n")
    save("eco", "1000,2100/20,9,14/50,9,8/80,8,7")
    expect output_of("sync cal") == two_items
    expect review_rows() == rows
  })
}

test "a new override outlasts a hold, and goes with its breakpoint" {
  after_respacing(() => {
    sync()
    if each(true, false) { remove_file("cal/base.csv") } else { save("base", "1000/20,10/80,8") }
    sync(exit_code: 3)

    save("base", "1000,2100/20,10,13/80,8,9")
    sync()
    expect review_rows() == [new_override("sport", 20, 13, 13), new_override("sport", 80, 9, 9)]

    for name in ["base", "sport", "track"] { save(name, "1000,2100/80,8,9") }
    sync()
    expect review_rows() == [new_override("sport", 80, 9, 9)]
  })
}

test "whatever fails, a new override is listed, even beside a cell that's updated" {
  after_respacing(() => {
    save("base", "1000,2100/20,12,11/80,8,7")
    in_folder(folder => folder.sync_tree())
    _ = simulate(() => run_command("sync cal"))

    sync()
    expect review_rows() == [new_override("sport", 20, 13, 11), new_override("sport", 80, 9, 7)]
    expect read_file("cal/track.csv") == table_text("1000,2100/20,12,13/80,8,9")
  })
}

// sport's 14 is tuned, and its 13 is listed. Then 2000 becomes 3000, and 3000 becomes 4000.
fn after_shifting_the_speeds(scene: fn()) {
  scenarios.run(main.main, autostart: false, () => {
    write_file("cal/calflow.csv", listing)
    tuned = "20,10,14,14/50,10,12,14/80,10,13,11"
    save("base", "1000,2000,3000/20,10,12,14/50,10,12,14/80,10,12,11")
    for name in ["sport", "track"] { save(name, "1000,2000,3000/{tuned}") }
    expect output_of("sync cal") == "nothing to review\n"
    save("base", "1000,2000,3000/20,10,12,14/50,10,12,14/80,10,11,11")
    expect output_of("sync cal") == "1 item to review in calflow-review.csv\n"

    save("base", "1000,3000,4000/20,10,12,14/50,10,12,14/80,10,11,11")
    for name in ["sport", "track"] { save(name, "1000,3000,4000/{tuned}") }
    expect output_of("sync cal") == two_items
    scene()
  })
}

test "respacing onto a speed that the table had keeps tuned cells, and the rest go on following" {
  after_shifting_the_speeds(() => {
    expect review_rows() == [
      "sport.csv,new override,3000,20,kept 14 at a new breakpoint where the base has 12",
      "sport.csv,new override,3000,80,kept 13 at a new breakpoint where the base has 11",
    ]

    save("base", "1000,3000,4000/20,10,12,15/50,10,13,14/80,10,11,11")
    expect output_of("keep cal sport.csv all all").lines() == [
      "sport.csv keeps 14 at speed 3000 and load 20, where base.csv has 12",
      "sport.csv keeps 13 at speed 3000 and load 80, where base.csv has 11",
      "nothing to review",
    ]
    expect read_file("cal/track.csv")
      == table_text("1000,3000,4000/20,10,14,15/50,10,13,14/80,10,13,11")
  })
}

test "after respacing, a change can be undone in every table, and a load dropped and another added" {
  after_shifting_the_speeds(() => {
    save("base", "1000,3000,4000/20,10,12,15/50,10,12,14/80,10,11,11")
    expect output_of("keep cal sport.csv all all").ends_with("nothing to review\n")

    save("base", "1000,3000,4000/20,10,12,14/50,10,12,14/80,10,11,11")
    save("sport", "1000,3000,4000/20,10,14,14/50,10,12,14/80,10,13,11")
    save("track", "1000,3000,4000/20,11,14,14/50,10,12,14/80,10,13,11")
    expect output_of("keep cal track.csv all all").lines() == [
      "track.csv keeps 11 at speed 1000 and load 20, where sport.csv has 10",
      "nothing to review",
    ]

    save("base", "1000,3000,4000/20,10,12,16/80,9,11,11/110,8,8,8")
    save("sport", "1000,3000,4000/20,10,14,14/80,10,13,11/110,8,8,8")
    save("track", "1000,3000,4000/20,11,14,14/80,10,13,11/110,8,8,8")
    expect output_of("inherit cal sport.csv 1000 all").lines() == [
      "sport.csv gives up 10 at speed 1000 and load 80, and inherits 9 from base.csv",
      "nothing to review",
    ]
  })
}

// A build in which every override had a base saved this for 4,9,8. The 4 had replaced a 1, and the
// others were tuned against 2 and 3.
const older_record = "81fc01828e4baf9982339dfcba634431303030443230303044333030306142323061"
  + "a30230439491c1d4c96141314134c1234341324139c1234341334138"

test "an older build's record keeps its overrides and review items, and gains none" {
  scenarios.run(main.main, autostart: false, () => {
    write_file("cal/calflow.csv", listing)
    record = codec.from_hex(older_record) else panic("that's hex")
    write_file("cal/.calflow/{codec.hex(sha256.sha256("sport.csv"))}", record)
    save("base", "1000,2000,3000/20,6,5,3")
    for name in ["sport", "track"] { save(name, "1000,2000,3000/20,4,9,8") }
    sync()
    expect read_file("cal/sport.csv") == table_text("1000,2000,3000/20,6,9,8")
    expect review_rows() == ["sport.csv,base moved,2000,20,kept 9 while the base went from 2 to 5"]
  })
}
