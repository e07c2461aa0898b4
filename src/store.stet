// A folder of tables, and the records that calflow keeps in its .calflow/.
//
// A variant's file and its record have to change together, or the watcher would take its own write
// for an edit. So an update has four steps, and each is durable before the next:
//
// 1. The new table is written to a hidden draft beside the old one.
// 2. The new record is written to .calflow/intent.
// 3. The draft and the table swap names, in one system call.
// 4. `settle` saves the record if step 3 happened, ends the changed steps' acceptances, and clears
//    up.
//
// After a crash, only step 4 is run. It tells by the draft and not by the table, which someone may
// have edited since. An update that didn't reach step 3 is dropped, and the pass works it out
// again. If both the draft and the table are gone, as with a subfolder that isn't mounted yet,
// there's no telling, so the intent waits under another name until the table is back. It also waits
// while access to either is denied.
//
// Editors take no lock, so a save can land just before step 3. A rename would destroy it. The swap
// leaves it under the draft's name, where `settle` finds it and puts it back. That undoes step 3,
// and may displace a second save. No text can then say which file is which, so the intent first
// notes the inode of the one that's being put back.
import bytes { Bytes }
import codec
import file_details
import io
import sha256
import system { FileTime }
import unix
import ./flow { Record }
import ./grids { Axes }
import ./manifest { review_file_name, state_folder }
import ./steps { Step }

const draft_prefix = "{state_folder}-draft"
const intent_file = "{state_folder}/intent"
const waiting_mark = ".waiting"
const rescued_mark = ".rescued-"

data Saved { record: Record }
Saved is Bytes { is_saved = true }

// A Saved whose cells aren't decoded, which is most of the cost of reading one.
data Outline { record: GridOutline }
data GridOutline { axes: Axes }
Outline is Bytes
GridOutline is Bytes { removed = ["rows"] }

// These are apart from the record, since a base table has none, and a held table's may be damaged.
data Acceptances { steps: Set<Step> }
Acceptances is Bytes { is_saved = true }

data Intent {
  name: Text,
  before: Text,
  after: Text,
  record: Record,
  modified: FileTime? = none,  // when the table was last saved before the update
  draft: Text? = none,
  ended: Set<Step> = Set(),  // the acceptances of the steps that the update changes
  displaced: Int? = none,    // the inode of the save that's being put back
}

Intent is Bytes { is_saved = true }

// An older build's intent names no draft, since it had one for each directory.
fn Intent.draft_file(self) -> Text { @draft else "{folder_of(@name)}{draft_prefix}" }

// Other runs wait for as long as this is held.
pub type Store { folder: read io.Folder, lock: io.Lock }

// Waits for its turn, and then settles any update that was interrupted.
pub fn Store.open(folder: io.Folder) -> Store {
  claim before Store.settle {
    io.Folder.lock returned _ and io.Folder.sync(_, state_folder) returned _
  }

  claim if succeeds { Store.settle returned _ }

  check_folder(folder)
  store = Store { folder, lock: folder.lock() }
  folder.make_folders(state_folder)

  // A run that was killed may have left changes here that a power cut could still undo.
  folder.sync(state_folder)
  store.settle()
  store.settle_waiting()
  store
}

// A folder with no manifest was named by mistake, and is left untouched.
pub fn check_folder(folder: io.Folder) {
  if not folder.exists(manifest.file_name) { fail folder.error(manifest.file_name, :missing) }
}

// `is_open` says that a program has the file open for writing, as some editors do all day.
pub data Contents { text: Text, is_open: Bool }

// Fails with `changed` if the file may be only partly written.
pub fn Store.read(self, name: Str) -> Contents {
  text = @folder.read_text(name)
  is_open = @is_open(name)

  // A number that's cut short still reads as a number, so an open file has to end in a line break.
  // The second read catches a writer that finished between the first and the question.
  if (is_open and not text.ends_with("\n")) or not @holds(name, text) {
    fail @folder.error(name, :changed)
  }

  Contents { text, is_open }
}

// A swap needs no permission on the file itself, so it wouldn't stop at one that's marked
// read-only.
pub fn Store.is_read_only(self, name: Str) -> Bool {
  file_details.metadata_in(@folder, name) is some(file) and (file.mode & 0o222) == 0
}

// Whether the file belongs to another user, and Linux won't say if it's open. Replacing or removing
// it could then lose an editor's next save.
pub fn Store.is_foreign(self, path: Str) -> Bool {
  file = file_details.metadata_in(@folder, path) else return false
  file.user != Process.user() and @folder.is_open_for_writing(path) is none
}

// An unchanged list isn't written again, so its time says when there was last any news.
pub fn Store.save_review(self, text: Str) {
  saved = @folder.read(review_file_name) catch io.Error { reason: :missing, .. } { [] }
  if saved != text.bytes { @folder.save(review_file_name, text) }
}

pub fn Store.has_record(self, name: Str) -> Bool { @folder.exists(record_file(name)) }

pub fn Store.recorded_axes(self, name: Str) -> Axes? {
  (try @load<Outline>(record_file(name))).record.axes
}

// Fails with `changed` while the table's update is waiting to be settled.
pub fn Store.record(self, name: Str) -> Record? {
  if @folder.exists(waiting_file(name)) { fail @folder.error(name, :changed) }
  (try @load<Saved>(record_file(name))).record
}

// Records what a person has saved in a table.
pub fn Store.save_record(self, name: Str, record: Record) {
  // Editors seldom sync. If a power cut undid a save that we had recorded, that would look like an
  // edit.
  @sync_table(name)
  @folder.save(record_file(name), bytes.encode(Saved { record }))
}

// Returns the steps that were accepted in this table itself.
pub fn Store.acceptances(self, name: Str) -> Set<Step> {
  saved = @load<Acceptances>(acceptances_file(name)) else return Set()
  saved.steps
}

pub fn Store.save_acceptances(self, name: Str, steps: Set<Step>) {
  @folder.save(acceptances_file(name), bytes.encode(Acceptances { steps }))
}

// Replaces a table and its record, and drops the `ended` acceptances with them. Fails with
// `changed` unless the table still holds `before`, and isn't foreign. After any failure, call
// `settle` before anything else.
pub fn Store.update(
  self,
  name: Str,
  before: Str,
  after: Str,
  record: Record,
  ended: Set<Step> = Set(),
) {
  // A second swap only puts a displaced save back.
  claim before io.Folder.swap {
    is_prepared(name, before, after) or io.Folder.swap returned _
  }

  claim before io.Folder.rename { is_prepared(name, before, after) }
  claim if succeeds { Store.settle_intent returned true }

  draft = draft_file(name)
  @folder.remove(draft, durable: false)  // A crash before step 2 may have left one.
  @folder.stage(name, after, at: draft)

  // If a power cut damaged the old table after the swap, `settle` would take it for a save.
  @sync_table(name)
  intent = Intent { name, before, after, record, modified: @modified(name), draft, ended }
  @folder.save(intent_file, bytes.encode(intent))

  if @is_foreign(name) or not @holds(name, before) { fail @folder.error(name, :changed) }
  if not @folder.swap(draft, name) { @folder.rename(draft, name) }  // NFS can't swap.
  if not @settle_intent(intent) { fail @folder.error(name, :changed) }
}

// The draft, the old table and the intent are on the disk, and the table was unchanged at last
// look, and not foreign.
spec fn is_prepared(name: Str, old_text: Str, new_text: Str) -> Bool {
  io.Folder.stage(_, name, new_text) returned _
    and Store.sync_table(_, name) returned _
    and io.Folder.save(_, intent_file) returned _
    and last Store.holds(_, name, old_text) returned true
    and last Store.is_foreign(_, name) returned false
}

// Finishes or drops the update that's under way, if there is one. It's safe to interrupt.
pub fn Store.settle(self) {
  intent = @load<Intent>(intent_file) else return
  if @can_find(intent.name) or @can_find(intent.draft_file()) {
    _ = @settle_intent(intent) catch io.Error { reason: :denied, .. } { false }
  }

  // One that couldn't be settled waits, and holds up only its own table.
  if @folder.exists(intent_file) { @folder.rename(intent_file, waiting_file(intent.name)) }
}

fn Store.settle_waiting(self) {
  for file in @folder.list_names(state_folder) {
    if not file.ends_with(waiting_mark) { continue }
    intent = @load<Intent>("{state_folder}/{file}") else continue
    if @can_find(intent.name) {
      @folder.rename("{state_folder}/{file}", intent_file)
      @settle()
    }
  }
}

fn Store.can_find(self, path: Str) -> Bool {
  @folder.exists(path) catch io.Error { reason: :link | :denied, .. } { false }
}

// Returns whether the update stands.
fn Store.settle_intent(self, found: Intent) -> Bool {
  claim before io.Folder.remove(_, path) {
    Store.sync_table(_, found.name) returned _
      and (path == intent_file or io.Folder.remove(_, intent_file) returned _)
  }

  // The draft says whether the update stands, so it stays where it is until that's recorded.
  claim before Store.is_applied { Store.rescue never called }
  claim before Store.rescue {
    Store.is_applied returned false or Store.save_record(_, found.name) returned _
  }

  intent = @put_back(found)
  is_applied = @is_applied(intent)
  if is_applied {
    @save_record(intent.name, intent.record)
    @end_acceptances(intent)
  } else {
    @sync_table(intent.name)
  }

  // If a save is still displaced, the table was saved again meanwhile or may yet be, and a person
  // has to merge them.
  draft = intent.draft_file()
  if @has_displaced_save(intent) { @rescue(intent.name, draft) }

  // The intent has to go first, since without the draft it's harder to tell what happened.
  @folder.remove(intent_file)
  @folder.remove(draft)
  is_applied
}

// Puts a displaced save back if it can, and returns the intent as it's now saved.
fn Store.put_back(self, intent: Intent) -> Intent {
  claim if succeeds { result.name == intent.name }
  claim before io.Folder.swap(_, _, name) {
    io.Folder.save(_, intent_file) returned _ and last Store.is_foreign(_, name) returned false
  }

  if not @can_put_back(intent) { return intent }
  noted = Intent { ..intent, displaced: @inode(intent.draft_file()) }
  @folder.save(intent_file, bytes.encode(noted))

  // Saving that takes long enough for the table to be saved again.
  if @can_put_back(intent) {
    _ = @folder.swap(intent.draft_file(), intent.name) catch io.Error { reason: :busy, .. } {
      false
    }
  }

  noted
}

fn Store.can_put_back(self, intent: Intent) -> Bool {
  @has_displaced_save(intent) and @holds(intent.name, intent.after) and not @is_foreign(intent.name)
}

fn Store.end_acceptances(self, intent: Intent) {
  claim before Store.save_acceptances(_, name, saved) {
    name == intent.name and last Store.acceptances(_, name) returned was and every step: Step {
      saved.has(step) == (was.has(step) and not intent.ended.has(step))
    }
  }

  if intent.ended.is_empty() { return }

  // The pass holds a table whose acceptances are damaged, and they mustn't stop it for the rest.
  recorded = @acceptances(intent.name) catch Damaged(_) { return }
  @save_acceptances(intent.name, recorded.difference(intent.ended))
}

fn Store.is_applied(self, intent: Intent) -> Bool {
  draft = intent.draft_file()

  // The update stands if the save never got back. The text is for a folder that has been copied, or
  // whose draft has been deleted.
  if intent.displaced is some(inode) {
    return @inode(draft) == inode or @holds(intent.name, intent.after)
  }

  if @folder.exists(draft) { return not @holds(draft, intent.after) }

  // The draft was renamed, or else someone deleted it. The time tells a table that was never
  // replaced from one whose old values were put back.
  not (@holds(intent.name, intent.before) and @modified(intent.name) == intent.modified)
}

fn Store.modified(self, name: Str) -> FileTime? { @folder.stat(name)?.modified }

fn Store.inode(self, path: Str) -> Int? { @folder.stat(path)?.inode }

fn Store.has_displaced_save(self, intent: Intent) -> Bool {
  draft = intent.draft_file()
  if not @folder.exists(draft) { return false }

  // This is asked first, since a writer that closes in between has finished by the time we read.
  if @is_open(draft) { return true }

  // The old table may be open even so, if it's foreign.
  if @holds(draft, intent.before) { @is_foreign(draft) } else { not @holds(draft, intent.after) }
}

fn Store.rescue(self, name: Str, draft: Str) {
  var number = 1
  while @folder.exists("{name}{rescued_mark}{number}") { number += 1 }
  @folder.rename_new(draft, "{name}{rescued_mark}{number}")
}

// Returns the saves that were set aside in a `folder_of` some table, as (table, file).
pub fn Store.rescued(self, place: Str) -> List<(Text, Text)> {
  // These errors are reported when the folder's tables are read.
  files = @folder.list_names(place.trim_suffix("/")) catch io.Error {
    reason: :missing | :not_folder | :link | :denied,
    ..,
  } {
    return []
  }

  var found = List<(Text, Text)>()
  for file in files {
    (original, some(digits)) = file.cut_last_text(rescued_mark) else continue
    number = digits.to_int() else continue
    if number >= 1 and digits == "{number}" and not original.is_empty() {
      found.push((place + original, place + file))
    }
  }

  found
}

fn Store.holds(self, path: Str, text: Str) -> Bool {
  contents = @folder.read(path) catch io.Error {
    reason: :missing | :link | :is_folder | :not_file,
    ..,
  } {
    return false
  }

  contents == text.bytes
}

// Linux answers this through a lease, which it only grants to the file's owner or to root. So
// ask `is_foreign` too, before a file is replaced or removed.
fn Store.is_open(self, path: Str) -> Bool { @folder.is_open_for_writing(path) == true }

fn Store.sync_table(self, name: Str) {
  // A table that can't be opened is held when it's read, and mustn't stop `settle` for all the
  // rest.
  @folder.sync(name) catch io.Error { reason: :link | :denied | :not_file, .. } {}
  @folder.sync(folder_of(name).trim_suffix("/"))
}

// A file that can't be decoded is an error. Starting over would turn overrides back into guesses.
fn Store.load<T: Bytes<bytes.Anywhere> + Owned>(self, path: Str) -> T? {
  saved = @folder.read(path) catch io.Error { reason: :missing, .. } { return none }
  bytes.try_decode<T>(saved) else fail Damaged { path }
}

pub data Damaged { path: Text }

pub Damaged is Shown {
  fn text(self) -> Text { "{@path} is damaged" }
}

fn key_of(name: Str) -> Text { codec.hex(sha256.sha256(name)) }

fn record_file(name: Str) -> Text { "{state_folder}/{key_of(name)}" }

fn acceptances_file(name: Str) -> Text { "{record_file(name)}.accepted" }

fn waiting_file(name: Str) -> Text { "{record_file(name)}{waiting_mark}" }

// A rename between folders isn't atomic through a power cut on every disk, so this is in the
// table's. The key keeps it from a sibling's, and from those of a calflow folder above or below
// this one, which has another lock, and another name for any table here.
pub fn draft_file(name: Str) -> Text { "{folder_of(name)}{draft_prefix}-{key_of(name)}" }

pub fn is_draft(path: Str) -> Bool { path.trim_prefix(folder_of(path)).starts_with(draft_prefix) }

// Returns "a/b/" for a/b/c, and "" for c.
pub fn folder_of(name: Str) -> Str { name.first_bytes((name.find_last('/') else -1) + 1) }
