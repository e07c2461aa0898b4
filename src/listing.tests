// Which tables calflow.csv lists, in what order, and under which parents.
import server/scenarios { read_file, run_command, write_file }
import ./helpers {
  all_values, expect_output, family_listing, refusal, save, sync, table_text, to_review,
  with_family, with_listing,
}

with scenarios

test "a copy that's listed while its parent is due an update inherits that update" {
  with_family(() => {
    write_file("cal/rally.csv", table_text("1,2,7"))
    write_file("cal/calflow.csv", "{family_listing}rally.csv,cars/sport.csv,\n")
    save(:base, "4,5,6")
    expect run_command("sync cal").stderr.starts_with("found rally.csv with overrides: 1\n")
    expect read_file("cal/rally.csv") == table_text("4,5,7")
  })
}

test "a variant keeps its overrides while it's unlisted, and under a new parent" {
  with_family(() => {
    save(:sport, "1,9,3")
    save(:track, "1,2,7")
    sync()
    write_file("cal/calflow.csv", "table,parent,max_step\nbase.csv,,50\n")
    save(:base, "4,5,7")
    sync()
    write_file("cal/calflow.csv", "table,parent,max_step\nbase.csv,,50\ntrack.csv,base.csv,\n")
    save(:base, "4,5,6")
    sync()
    expect all_values() == "4,5,6 | 1,9,3 | 4,5,7"
  })
}

test "variants may be listed before their parents, and other columns are ignored" {
  listing = """
    table,parent,max_step,year,ceiling
    a_van.csv,city.csv,,2026,
    city.csv,base.csv,,2025,30
    base.csv,,50,2024,

    """

  with_listing(listing, () => {
    for name in ["base", "city"] { write_file("cal/{name}.csv", table_text("20,28,34")) }
    write_file("cal/a_van.csv", table_text("20,28,25"))
    expect_output("keep cal a_van.csv all all", [
      "a_van.csv keeps 25 at speed 3000 and load 20, where city.csv has 30",
      to_review(0),
    ])
  })
}

test "parents that go around in a circle are refused" {
  listing = "table,parent,max_step\nbase.csv,,50\ncity.csv,van.csv,\nvan.csv,city.csv,\n"
  with_listing(listing, () => {
    expect run_command("sync cal")
      == refusal("calflow.csv: the parents of city.csv go around in a circle")
  })
}
