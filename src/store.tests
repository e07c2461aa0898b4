import system { FakeDisk }
import ./sheets { Sheet }

with Fs, Disk, FileInfo, FileControl = FakeDisk.new()

const before = ",1\n9,5\n"
const after = ",1\n9,6\n"

fn record_of(text: Str) -> Record {
  grid = Sheet.read(text).grid
  flow.follow(none, grid, grid) else panic("a table has its own axes")
}

fn with_store<E>(work: fn(Store) fails E) {
  folder = io.Folder.open_to_edit("cal")
  work(Store.open(folder))
}

fn set_up() {
  io.make_folders("cal/spark")
  io.save("cal/calflow.csv", "")
  io.save("cal/spark/t", before)
  with_store(store => store.save_record("spark/t", record_of(before)))
}

test "a table and its record change together, whenever the power fails" {
  set_up()
  changes = each(0..=40)
  Disk.power_loss_after = changes
  var has_finished = true
  with_store(store => store.update("spark/t", after, record_of(after))) catch _ {
    has_finished = false
  }

  Disk.restart(each(0..10))

  if changes == 40 { expect has_finished }  // So no step was left out.
  with_store(store => {
    text = store.read_text("spark/t")
    expect text == after or (text == before and not has_finished)
    expect store.record("spark/t") == record_of(text)
  })
}

test "a damaged record isn't taken for a missing one" {
  set_up()
  Fs.files["cal/{record_file("spark/t")}"].truncate(9)
  with_store(store => {
    expect store.record("spark/t") fails Damaged { .. }
    expect store.record("other") is none
  })
}
