// Folders that an earlier build has run in.
import codec
import server/scenarios { read_file, write_file }
import ./helpers {
  Member, family_listing, record_file, review_rows, save, sync, table_text, with_listing,
}

with scenarios

// A build in which every override had a base saved this for 4,9,8. The 4 had replaced a 1, and the
// others were tuned against 2 and 3.
const older_record = "81fc01828e4baf9982339dfcba634431303030443230303044333030306142323061"
  + "a30230439491c1d4c96141314134c1234341324139c1234341334138"

test "an older build's record keeps its overrides and review items, and gains none" {
  with_listing(family_listing, () => {
    record = codec.from_hex(older_record) else panic("that's hex")
    write_file("cal/{record_file(:sport)}", record)
    save(:base, "6,5,3")
    for member in [Member.sport, :track] { save(member, "4,9,8") }
    sync()
    expect read_file("cal/cars/sport.csv") == table_text("6,9,8")
    expect review_rows()
      == ["cars/sport.csv,base moved,2000,20,kept 9 while the base went from 2 to 5"]
  })
}
