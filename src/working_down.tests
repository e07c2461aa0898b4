// A review list that's worked down with each command in turn.
import server/scenarios { run_command, write_file }
import ./helpers { Member, expect_output, save, to_review, with_listing }

with scenarios

const listing = """
  table,parent,max_step
  base.csv,,5
  cars/sport.csv,base.csv,
  cars/eco.csv,base.csv,4
  track.csv,cars/sport.csv,

  """

const header = "table,kind,speed,load,detail"

test "a lowered column is accepted, and a tuned block is kept and then given up" {
  with_listing(listing, () => {
    for member in [Member.base, :eco] { save(member, "4,12,14/4,11,13/6,9,11", loads: "20,50,80") }

    for member in [Member.sport, :track] {
      save(member, "4,12,14/4,11,13/6,8,7", loads: "20,50,80")
    }

    expect_output("accepted cal", [header])
    expect_output("accept cal base.csv 1000 all", [
      "base.csv accepts the step from 4 at speed 1000 and load 20 to 12 at speed 2000 and load 20",
      "base.csv accepts the step from 4 at speed 1000 and load 50 to 11 at speed 2000 and load 50",
      to_review(4),
    ])
    expect_output("accept cal cars/sport.csv 3500..1500 80", [
      "cars/sport.csv accepts the step from 13 at speed 3000 and load 50 to 7 at speed 3000 and load 80",
      to_review(2),
    ])

    save(:base, "4,12,14/4,10,13/6,10,12", loads: "20,50,80")
    expect_output("accepted cal", [
      header,
      "base.csv,accepted in base.csv,1000,20,from 4 to 12 at speed 2000 and load 20 is more than 5",
      "cars/sport.csv,accepted in base.csv,1000,20,from 4 to 12 at speed 2000 and load 20 is more than 5",
      "cars/sport.csv,accepted in cars/sport.csv,3000,50,from 13 to 7 at speed 3000 and load 80 is more than 5",
      "track.csv,accepted in base.csv,1000,20,from 4 to 12 at speed 2000 and load 20 is more than 5",
      "track.csv,accepted in cars/sport.csv,3000,50,from 13 to 7 at speed 3000 and load 80 is more than 5",
    ])

    save(:base, "4,12,14/4,11,13/6,10,12", loads: "20,50,80")
    expect_output("keep cal cars/sport.csv all 60..80", [
      "cars/sport.csv keeps 8 at speed 2000 and load 80, where base.csv has 10",
      "cars/sport.csv keeps 7 at speed 3000 and load 80, where base.csv has 12",
      to_review(5),
    ])
    expect_output("inherit cal cars/sport.csv 2000..3000 all", [
      "cars/sport.csv gives up 8 at speed 2000 and load 80, and inherits 10 from base.csv",
      "cars/sport.csv gives up 7 at speed 3000 and load 80, and inherits 12 from base.csv",
      to_review(5),
    ])
    expect_output("reopen cal cars/sport.csv all all", [], exit_code: 1)
    expect_output("reopen cal base.csv 2000 20..50", [
      "base.csv reopens the step from 4 at speed 1000 and load 20 to 12 at speed 2000 and load 20",
      to_review(8),
    ])

    write_file("cal/calflow.csv", "table,parent,max_step\nbase.csv,,5\ncars/sport.csv,base.csv,\n")
    save(:base, "20,21/12.5,13/2,3", speeds: "1000,2000", loads: "40,0,-20")
    save(:sport, "17,18/12.50,13/2,3", speeds: "1000,2100", loads: "40,0,-20")
    expect_output(
      "accept cal base.csv all -30..-10.5",
      [
        "base.csv accepts the step from 12.5 at speed 1000 and load 0 to 2 at speed 1000 and load -20",
        "base.csv accepts the step from 13 at speed 2000 and load 0 to 3 at speed 2000 and load -20",
        to_review(4),
      ],
      exit_code: 3,
    )
    expect run_command("accepted cal").exit_code == 3

    write_file("cal/calflow.csv", "nonsense")
    expect_output("accepted cal", [], exit_code: 1)
  })
}
