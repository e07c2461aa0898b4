import system { FakeDisk }
import unix { FakeProcess }
import ./sheets { Sheet }

with Fs, Disk, FileInfo, FileControl = FakeDisk.new(), Process = FakeProcess {}

const before = ",1\n9,5\n"
const after = ",1\n9,6\n"

fn draft_path() -> Path {
  folder: Path = "cal"
  folder.inside(draft_file("spark/t")) else panic("it's in the folder")
}

fn record_of(text: Str) -> Record {
  grid = Sheet.read(text).grid
  flow.follow(none, grid, grid, none) else panic("a table has its own axes")
}

fn with_store<E>(work: fn(Store) fails E) {
  folder = io.Folder.open_to_edit("cal")
  work(Store.open(folder))
}

fn set_up() {
  io.make_folders("cal/spark")
  io.save("cal/calflow.csv", "")
  io.save("cal/spark/t", before)
  with_store(store => store.save_record("spark/t", record_of(before)))
}

test "a table and its record change together, whenever the power fails" {
  set_up()
  Fs.supports_swaps = each(true, false)
  changes = each(0..=40)
  Disk.power_loss_after = changes
  var has_finished = true
  with_store(store => store.update("spark/t", before, after, record_of(after))) catch _ {
    has_finished = false
  }

  Disk.restart(each(0..10))

  if changes == 40 { expect has_finished }  // So no step was left out.
  with_store(store => {
    text = store.read("spark/t").text
    expect text == after or (text == before and not has_finished)
    expect store.record("spark/t") == record_of(text)
  })
}

test "a power cut doesn't undo a save that has been recorded" {
  set_up()
  if each(true, false) {
    io.save("cal/spark/t", after, durable: false)
  } else {
    io.open_to_write("cal/spark/t").write_at(0, after)
  }

  with_store(store => store.save_record("spark/t", record_of(after)))
  Disk.restart(each(0..10))
  expect io.read_text("cal/spark/t") == after
}

test "a table that was saved after it was read isn't replaced, even on a disk that can't swap" {
  set_up()
  Fs.supports_swaps = each(true, false)
  io.save("cal/spark/t", "tuned")
  with_store(store => {
    expect store.update("spark/t", before, after, record_of(after)) fails io.Error {
      reason: :changed,
      ..,
    }

    store.settle()
    expect store.read("spark/t").text == "tuned" and store.record("spark/t") == record_of(before)
  })
}

test "with no draft, a table that was replaced within one tick of the disk's clock counts as updated" {
  set_up()
  io.save("cal/spark/t", after)
  modified = io.stat("cal/spark/t")?.modified
  draft = draft_file("spark/t")
  intent = Intent { name: "spark/t", before, after, record: record_of(after), modified, draft }
  io.save("cal/.calflow/intent", bytes.encode(intent))
  with_store(store => { expect store.record("spark/t") == record_of(after) })
}

test "a damaged record isn't taken for a missing one" {
  set_up()
  Fs.files["cal/{record_file("spark/t")}"].truncate(9)
  with_store(store => {
    expect store.record("spark/t") fails Damaged { .. }
    expect store.record("other") is none
  })
}

// Leaves things as a crash does just after a swap that displaced `saved`.
fn crash_after_displacing(saved: Str) {
  set_up()
  io.save("cal/spark/t", after)
  io.save(draft_path(), saved)
  draft = draft_file("spark/t")
  intent = Intent { name: "spark/t", before, after, record: record_of(after), draft }
  io.save("cal/.calflow/intent", bytes.encode(intent))
}

test "a displaced save is put back, even if the power fails meanwhile" {
  crash_after_displacing("tuned")
  Disk.power_loss_after = each(0..20)
  with_store(_ => {}) catch _ {}
  Disk.restart(each(0..10))
  with_store(store => {
    expect store.read("spark/t").text == "tuned" and store.record("spark/t") == record_of(before)
    expect store.rescued("spark/").is_empty()
  })
}

test "a save that an older build left displaced, in the directory's one draft, is put back" {
  set_up()
  io.save("cal/spark/t", after)
  io.save("cal/spark/.calflow-draft", "tuned")
  intent = Intent { name: "spark/t", before, after, record: record_of(after) }
  io.save("cal/.calflow/intent", bytes.encode(intent))
  with_store(store => {
    expect store.read("spark/t").text == "tuned" and store.record("spark/t") == record_of(before)
  })

  expect io.list_names("cal/spark") == ["t"]
}

test "a file that a writer opened just before the swap is put back" {
  crash_after_displacing(before)
  writer = io.open_to_write(draft_path())
  with_store(_ => {})
  writer.add("8,0\n")
  expect io.read_text("cal/spark/t") == "{before}8,0\n"
}

test "a displaced save is set aside if the table has been saved again" {
  crash_after_displacing("first")
  io.save("cal/spark/t", "second")
  io.save("cal/spark/t.rescued-1", "older")
  with_store(store => {
    expect store.read("spark/t").text == "second" and store.record("spark/t") == record_of(after)
    expect store.rescued("spark/").map(((name, file)) => "{name} {store.read(file).text}")
      == ["spark/t older", "spark/t first"]
  })
}

test "a displaced save is put back once its folder returns, even if the power fails meanwhile" {
  crash_after_displacing("tuned")
  io.rename("cal/spark", "cal/aside")
  with_store(store => {
    io.rename("cal/aside", "cal/spark")

    // It's back too late for this run, which mustn't go by a record that may be behind.
    expect store.record("spark/t") fails io.Error { reason: :changed, .. }
  })

  Disk.power_loss_after = each(0..25)
  with_store(_ => {}) catch _ {}
  Disk.restart(each(0..10))
  with_store(store => {
    expect store.read("spark/t").text == "tuned" and store.record("spark/t") == record_of(before)
  })
}

test "nothing is done while the intent is damaged" {
  crash_after_displacing("tuned")
  Fs.files["cal/.calflow/intent"].truncate(9)
  expect with_store(_ => {}) fails Damaged { .. }
  expect io.read_text(draft_path()) == "tuned"
}

test "a displaced save is set aside if the table has been deleted" {
  crash_after_displacing("tuned")
  io.remove("cal/spark/t")
  with_store(store => {
    expect store.rescued("spark/") == [("spark/t", "spark/t.rescued-1")]
    expect store.rescued("gone/").is_empty()
    expect store.read("spark/t.rescued-1").text == "tuned"
  })
}
