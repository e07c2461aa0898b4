// Tables that are left as they are, and listed, until something is put right.
import file_details
import server/scenarios { read_file, remove_file, write_file }
import ./helpers {
  Member, all_values, family_listing, record_file, review_rows, save, set_mode, sync, values_in,
  with_family,
}

with scenarios

test "a table with other axes is held, and catches up once they match" {
  with_family(() => {
    save(:sport, "1,9,3")
    sync()
    write_file("cal/base.csv", ",1000,2000,3000,4000\n20,5,6,7,8\n")
    sync(exit_code: 3)
    expect values_in(:sport) == "1,9,3"
    expect review_rows() == ["cars/sport.csv,held,,,its axes differ from those of base.csv"]

    write_file("cal/cars/sport.csv", ",1000,2000,3000,4000\n20,1,9,3,8\n")
    sync(exit_code: 3)
    expect read_file("cal/cars/sport.csv") == ",1000,2000,3000,4000\n20,5,9,7,8\n"
    expect values_in(:track) == "1,9,3"
  })
}

test "a table that's missing or broken holds its variants, and keeps its overrides" {
  with_family(() => {
    save(:sport, "1,9,3")
    sync()
    remove_file("cal/cars/sport.csv")
    save(:base, "1,2")
    sync(exit_code: 3)
    expect review_rows() == [
      "base.csv,held,,,it can't be read: row 2 doesn't have one value for each speed",
      "cars/sport.csv,held,,,it can't be read: no such file or folder",
      "track.csv,held,,,its parent cars/sport.csv can't be read",
    ]

    save(:sport, "1,9,3")
    save(:base, "4,5,6")
    sync()
    expect all_values() == "4,5,6 | 4,9,6 | 4,9,6"
  })
}

test "a table in a folder that can't be listed doesn't stop the review list" {
  with_family(() => {
    place = "x".repeat(300)
    write_file("cal/calflow.csv", "{family_listing}{place}/rally.csv,base.csv,\n")
    save(:track, "1,2,4")
    save(:base, "1,2,5")
    sync(exit_code: 3)
    reason = "the path or the operation is invalid"
    expect review_rows() == [
      "track.csv,base moved,3000,20,kept 4 while the base went from 3 to 5",
      "{place}/rally.csv,held,,,it can't be read: {reason}",
      "./{place}/,held,,,it can't be searched for rescued saves: {reason}",
    ]
  })
}

test "a read-only variant is held" {
  with_family(() => {
    set_mode(Member.track.file, 0o444)
    save(:base, "4,2,3")
    sync(exit_code: 3)
    expect all_values() == "4,2,3 | 4,2,3 | 1,2,3"
    expect review_rows() == ["track.csv,held,,,its update waits until it's writable"]
  })
}

test "a variant that anyone may write to isn't read-only, and keeps its mode" {
  with_family(() => {
    mode = each(0o644, 0o464, 0o446)
    set_mode(Member.track.file, mode)
    save(:base, "4,2,3")
    sync()
    expect values_in(:track) == "4,2,3"
    details = file_details.metadata("cal/track.csv", follow: false) catch e { panic("{e}") }
    expect details is some(file) and (file.mode & 0o777) == mode
  })
}

test "a variant whose record is damaged is held" {
  with_family(() => {
    record = record_file(:track)
    write_file("cal/{record}", "nonsense")
    save(:base, "4,5,6")
    sync(exit_code: 3)
    expect all_values() == "4,5,6 | 4,5,6 | 1,2,3"
    expect review_rows() == ["track.csv,held,,,{record} is damaged"]
  })
}
