// A folder of tables, and the records that calflow keeps in its .calflow/.
//
// A variant's file and its record have to change together, or the watcher would take its own write
// for an edit. So an update has four steps, and each is durable before the next:
//
// 1. The new table is written to a hidden draft beside the old one.
// 2. The new record is written to .calflow/intent.
// 3. The draft is renamed over the table.
// 4. `settle` saves the record if step 3 happened, and clears up.
//
// After a crash, only step 4 is run. It tells by the draft and not by the table, which someone may
// have edited since. An update that didn't reach step 3 is dropped, and the pass works it out
// afresh.
import bytes { Bytes }
import codec
import io
import sha256
import ./flow { Record }
import ./manifest { review_file_name, state_folder }

const intent_file = "{state_folder}/intent"

data Saved { record: Record }
Saved is Bytes { is_saved = true }

data Intent { name: Text, record: Record }
Intent is Bytes { is_saved = true }

// Other runs wait for as long as this is held.
pub type Store { folder: read io.Folder, lock: io.Lock }

// Waits for its turn, and then settles any update that was interrupted.
pub fn Store.open(folder: io.Folder) -> Store {
  // A folder that was named by mistake is left untouched.
  if not folder.exists(manifest.file_name) { fail folder.error(manifest.file_name, :missing) }
  store = Store { folder, lock: folder.lock() }
  folder.make_folders(state_folder)

  // A run that was killed may have left changes here that a power cut could still undo.
  folder.sync(state_folder)
  store.settle()
  store
}

pub fn Store.read_text(self, name: Str) -> Text { @folder.read_text(name) }

// An unchanged list isn't written again, so its time says when there was last any news.
pub fn Store.save_review(self, text: Str) {
  saved = @folder.read(review_file_name) catch io.Error { reason: :missing, .. } { [] }
  if saved != text.bytes { @folder.save(review_file_name, text) }
}

pub fn Store.record(self, name: Str) -> Record? { (try @load<Saved>(record_file(name))).record }

// Records what a person has saved in a table.
pub fn Store.save_record(self, name: Str, record: Record) {
  // Editors seldom sync. If a power cut undid a save that we had recorded, that would look like an
  // edit.
  @folder.sync(name)
  @folder.sync(folder_of(name).trim_suffix("/"))
  @folder.save(record_file(name), bytes.encode(Saved { record }))
}

// Replaces a table and its record. After a failure, call `settle` before anything else.
pub fn Store.update(self, name: Str, text: Str, record: Record) {
  draft = draft_file(name)
  @folder.remove(draft, durable: false)  // A crash before step 2 may have left one.
  @folder.stage(name, text, at: draft)
  @folder.save(intent_file, bytes.encode(Intent { name, record }))
  @folder.rename(draft, name)
  @settle()
}

// Finishes or drops the update that's under way, if there is one. It's safe to interrupt.
pub fn Store.settle(self) {
  intent = @load<Intent>(intent_file) else return
  draft = draft_file(intent.name)
  if not @folder.exists(draft) { @save_record(intent.name, intent.record) }

  // The intent has to go first, since one with no draft means that the table was replaced.
  @folder.remove(intent_file)
  @folder.remove(draft)
}

// A file that can't be decoded is an error. Starting over would turn overrides back into guesses.
fn Store.load<T: Bytes<bytes.Anywhere> + Owned>(self, path: Str) -> T? {
  saved = @folder.read(path) catch io.Error { reason: :missing, .. } { return none }
  bytes.try_decode<T>(saved) else fail Damaged { path }
}

pub data Damaged { path: Text }

pub Damaged is Shown {
  fn text(self) -> LogLine { "{@path} is damaged" }
}

fn record_file(name: Str) -> Text { "{state_folder}/{codec.hex(sha256.sha256(name))}" }

// A rename between folders isn't atomic through a power cut on every disk, so this is in the
// table's.
fn draft_file(name: Str) -> Text { "{folder_of(name)}{state_folder}-draft" }

// Returns "a/b/" for a/b/c, and "" for c.
fn folder_of(name: Str) -> Str { name.first_bytes((name.find_last('/') else -1) + 1) }
