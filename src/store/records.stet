// Each table's record and acceptances, which are kept in .calflow/.
part of store

data Saved { record: Record }
Saved is Bytes { is_saved = true }

// A Saved whose cells aren't decoded, which is most of the cost of reading one.
data Outline { record: GridOutline }
data GridOutline { axes: Axes }
Outline is Bytes
GridOutline is Bytes { removed = ["rows"] }

// These are apart from the record, since a base table has none, and a held table's may be damaged.
data Acceptances { steps: Set<Step> }
Acceptances is Bytes { is_saved = true }

pub fn Store.has_record(self, name: Str) -> Bool { @folder.exists(record_file(name)) }

pub fn Store.recorded_axes(self, name: Str) -> Axes? {
  (try @load<Outline>(record_file(name))).record.axes
}

// Fails with `changed` while the table's update is waiting to be settled.
pub fn Store.record(self, name: Str) -> Record? {
  if @folder.exists(waiting_file(name)) { fail @folder.error(name, :changed) }
  (try @load<Saved>(record_file(name))).record
}

// Records what a person has saved in a table.
pub fn Store.save_record(self, name: Str, record: Record) {
  // Editors seldom sync. If a power cut undid a save that we had recorded, that would look like an
  // edit.
  @sync_table(name)
  @folder.save(record_file(name), bytes.encode(Saved { record }))
}

// Returns the steps that were accepted in this table itself.
pub fn Store.acceptances(self, name: Str) -> Set<Step> {
  saved = @load<Acceptances>(acceptances_file(name)) else return Set()
  saved.steps
}

pub fn Store.save_acceptances(self, name: Str, steps: Set<Step>) {
  @folder.save(acceptances_file(name), bytes.encode(Acceptances { steps }))
}

// A file that can't be decoded is an error. Starting over would turn overrides back into guesses.
fn Store.load<T: Bytes<bytes.Anywhere> + Owned>(self, path: Str) -> T? {
  saved = @folder.read(path) catch io.Error { reason: :missing, .. } { return none }
  bytes.try_decode<T>(saved) else fail Damaged { path }
}

pub data Damaged { path: Text }

pub Damaged is Shown {
  fn text(self) -> Text { "{@path} is damaged" }
}
