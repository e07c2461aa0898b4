// Tables that are put back as they were, as from version control.
import server/scenarios
import ./family { Member, all_values, review_rows, save, sync, with_family }

with scenarios

// The base's 2 has become 21 in every table.
fn after_a_change(scene: fn()) {
  with_family(() => {
    save(:base, "1,21,3")
    sync()
    scene()
  })
}

test "a change that's undone in the base, and in any of its variants, leaves them all following" {
  after_a_change(() => {
    for member in Member.all {
      if member == :base or each(true, false) { save(member, "1,2,3") }
    }

    sync()
    save(:base, "1,22,3")
    sync()
    expect all_values() == "1,22,3 | 1,22,3 | 1,22,3" and review_rows().is_empty()
  })
}

test "a variant that's put back in an earlier pass than its parent has an override" {
  after_a_change(() => {
    for member in [Member.sport, :base] {
      save(member, "1,2,3")
      sync()
    }

    save(:base, "1,22,3")
    sync()
    expect all_values() == "1,22,3 | 1,2,3 | 1,2,3"
    expect review_rows()
      == ["cars/sport.csv,base moved,2000,20,kept 2 while the base went from 2 to 22"]
  })
}
