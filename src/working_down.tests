// A review list that's worked down with each command in turn.
import server/scenarios { run_command, write_file }
import ./main

with scenarios

const header = "table,kind,speed,load,detail"

// `rows` has slashes between them.
fn save(name: Str, rows: Str) { write_file("cal/{name}.csv", "{rows.replace("/", "\n")}\n") }

fn expect_output(command: Str, lines: [Text], exit_code: Int = 0) {
  result = run_command(command)
  expect result.stdout == lines.map(line => "{line}\n").join("")
  expect result.exit_code == exit_code
}

fn left(count: Int) -> Text { "{count} items to review in calflow-review.csv" }

test "a lowered column is accepted, and a tuned block is kept and then given up" {
  scenarios.run(main.main, autostart: false, () => {
    save(
      "calflow",
      "table,parent,max_step/base.csv,,5/sport.csv,base.csv,/eco.csv,base.csv,4/track.csv,sport.csv,",
    )
    for name in ["base", "eco"] {
      save(name, ",1000,2000,3000/20,4,12,14/50,4,11,13/80,6,9,11")
    }

    for name in ["sport", "track"] { save(name, ",1000,2000,3000/20,4,12,14/50,4,11,13/80,6,8,7") }
    expect_output("accepted cal", [header])
    expect_output("accept cal base.csv 1000 all", [
      "base.csv accepts the step from 4 at speed 1000 and load 20 to 12 at speed 2000 and load 20",
      "base.csv accepts the step from 4 at speed 1000 and load 50 to 11 at speed 2000 and load 50",
      left(4),
    ])
    expect_output("accept cal sport.csv 3500..1500 80", [
      "sport.csv accepts the step from 13 at speed 3000 and load 50 to 7 at speed 3000 and load 80",
      left(2),
    ])

    save("base", ",1000,2000,3000/20,4,12,14/50,4,10,13/80,6,10,12")
    expect_output("accepted cal", [
      header,
      "base.csv,accepted in base.csv,1000,20,from 4 to 12 at speed 2000 and load 20 is more than 5",
      "sport.csv,accepted in base.csv,1000,20,from 4 to 12 at speed 2000 and load 20 is more than 5",
      "sport.csv,accepted in sport.csv,3000,50,from 13 to 7 at speed 3000 and load 80 is more than 5",
      "track.csv,accepted in base.csv,1000,20,from 4 to 12 at speed 2000 and load 20 is more than 5",
      "track.csv,accepted in sport.csv,3000,50,from 13 to 7 at speed 3000 and load 80 is more than 5",
    ])

    save("base", ",1000,2000,3000/20,4,12,14/50,4,11,13/80,6,10,12")
    expect_output("keep cal sport.csv all 60..80", [
      "sport.csv keeps 8 at speed 2000 and load 80, where base.csv has 10",
      "sport.csv keeps 7 at speed 3000 and load 80, where base.csv has 12",
      left(5),
    ])
    expect_output("inherit cal sport.csv 2000..3000 all", [
      "sport.csv gives up 8 at speed 2000 and load 80, and inherits 10 from base.csv",
      "sport.csv gives up 7 at speed 3000 and load 80, and inherits 12 from base.csv",
      left(5),
    ])
    expect_output("reopen cal sport.csv all all", [], exit_code: 1)
    expect_output("reopen cal base.csv 2000 20..50", [
      "base.csv reopens the step from 4 at speed 1000 and load 20 to 12 at speed 2000 and load 20",
      left(8),
    ])

    save("calflow", "table,parent,max_step/base.csv,,5/sport.csv,base.csv,")
    save("base", ",1000,2000/40,20,21/0,12.5,13/-20,2,3")
    save("sport", ",1000,2100/40,17,18/0,12.50,13/-20,2,3")
    expect_output(
      "accept cal base.csv all -30..-10.5",
      [
        "base.csv accepts the step from 12.5 at speed 1000 and load 0 to 2 at speed 1000 and load -20",
        "base.csv accepts the step from 13 at speed 2000 and load 0 to 3 at speed 2000 and load -20",
        left(4),
      ],
      exit_code: 3,
    )
    expect run_command("accepted cal").exit_code == 3

    save("calflow", "nonsense")
    expect_output("accepted cal", [], exit_code: 1)
  })
}
