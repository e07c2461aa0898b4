// Tables that are put back as they were, as from version control.
import unix { FakeProcess }
import server/scenarios { read_file }
import ./helpers {
  Member, after_shifting_the_speeds, all_values, expect_output, family, review_rows, save, set_mode,
  sync, table_text, to_review, values_in, with_family,
}
import ./users { set_owner, with_owners }

with scenarios, Process = FakeProcess {}

// The base's 2 has become 21 in every table.
fn after_a_change(scene: fn()) {
  with_family(() => {
    save(:base, "1,21,3")
    sync()
    scene()
  })
}

test "a change that's undone in the base, and in any of its variants, leaves them all following" {
  after_a_change(() => {
    for member in family {
      if member == :base or each(true, false) { save(member, "1,2,3") }
    }

    sync()
    save(:base, "1,22,3")
    sync()
    expect all_values() == "1,22,3 | 1,22,3 | 1,22,3" and review_rows().is_empty()
  })
}

test "a variant that's put back in an earlier pass than its parent has an override" {
  after_a_change(() => {
    for member in [Member.sport, :base] {
      save(member, "1,2,3")
      sync()
    }

    save(:base, "1,22,3")
    sync()
    expect all_values() == "1,22,3 | 1,2,3 | 1,2,3"
    expect review_rows()
      == ["cars/sport.csv,base moved,2000,20,kept 2 while the base went from 2 to 22"]
  })
}

test "an undo counts while the table's update waits, and a stale value beside it isn't one" {
  is_foreign = each(true, false)
  with_owners(:ann, :ann, () => {
    save(:base, "1,21,31/4,5,6")
    sync()
    save(:base, "7,2,31/4,5,6")
    save(:sport, "1,2,3/4,5,6")
    if is_foreign { set_owner(:sport, :bob) } else { set_mode(Member.sport.file, 0o444) }
    sync(exit_code: 3)

    if is_foreign { set_owner(:sport, :ann) } else { set_mode(Member.sport.file, 0o644) }
    save(:base, "7,22,32/4,5,6")
    sync()
    expect values_in(:sport) == "7,22,3/4,5,6"
  })
}

test "an undo is recognized for up to 16 updates of the cell" {
  with_family(() => {
    updates = each(16, 17)
    for count in 1..=updates {
      save(:base, "1,{2 + count},3")
      sync()
    }

    for member in family { save(member, "1,2,3") }
    sync()
    save(:base, "1,40,3")
    sync()
    followed = if updates == 16 { "1,40,3" } else { "1,2,3" }
    expect all_values() == "1,40,3 | {followed} | {followed}"
  })
}

test "after respacing, a change can be undone in every table, beside a new edit" {
  after_shifting_the_speeds(() => {
    (speeds, loads) = ("1000,3000,4000", "20,50,80")
    save(:base, "10,12,15/10,12,14/10,11,11", speeds, loads)
    expect_output("keep cal cars/sport.csv all all", [
      "cars/sport.csv keeps 14 at speed 3000 and load 20, where base.csv has 12",
      "cars/sport.csv keeps 13 at speed 3000 and load 80, where base.csv has 11",
      to_review(0),
    ])

    save(:base, "10,12,14/10,12,14/10,11,11", speeds, loads)
    save(:sport, "10,14,14/10,12,14/10,13,11", speeds, loads)
    save(:track, "11,14,14/10,12,14/10,13,11", speeds, loads)
    expect_output("keep cal track.csv all all", [
      "track.csv keeps 11 at speed 1000 and load 20, where cars/sport.csv has 10",
      to_review(0),
    ])

    save(:base, "10,12,16/10,12,14/10,11,11", speeds, loads)
    expect_output("sync cal", [to_review(0)])
    expect read_file("cal/track.csv") == table_text("11,14,16/10,12,14/10,13,11", speeds, loads)
  })
}
