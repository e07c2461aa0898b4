// Replacing a table, and recovering if that's interrupted.
//
// A variant's file and its record have to change together, or the watcher would take its own write
// for an edit. So an update has four steps, and each is durable before the next:
//
// 1. The new table is written to a hidden draft beside the old one.
// 2. The new record is written to .calflow/intent.
// 3. The draft and the table swap names, in one system call.
// 4. `settle` saves the record if step 3 happened, ends the changed steps' acceptances, and clears
//    up.
//
// After a crash, only step 4 is run, and `is_applied` tells it whether the update stands. One that
// doesn't is dropped, and the pass works it out again. If both the draft and the table are gone, as
// with a subfolder that isn't mounted yet, there's no telling, so the intent waits under another
// name until the table is back. It also waits while access to either is denied.
part of store

// The note of an update that's under way. `before` and `after` are the table's texts.
data Intent {
  name: Text,
  before: Text,
  after: Text,
  record: Record,
  // An update always sets these three. Their defaults are only for reading an older build's intent.
  modified: FileTime? = none,  // when the table was last saved before the update
  draft: Text? = none,
  ended: Set<Step> = Set(),  // the acceptances of the steps that the update changes
  // This is none until a save is being put back, and is then that file's inode. An older build's
  // intent never has one.
  displaced: Int? = none,
}

Intent is Bytes { is_saved = true }

// An older build's intent names no draft, since it had one for each directory.
fn Intent.draft_file(self) -> Text { @draft else "{folder_of(@name)}{draft_prefix}" }

// Replaces a table and its record, and drops the `ended` acceptances with them. Fails with
// `changed` unless the table still holds `before`, and isn't foreign. After any failure, call
// `settle` before anything else.
pub fn Store.update(
  self,
  name: Str,
  before: Str,
  after: Str,
  record: Record,
  ended: Set<Step> = Set(),
) {
  // A second swap only puts a displaced save back.
  claim before io.Folder.swap {
    is_prepared(name, before, after) or io.Folder.swap returned _
  }

  claim before io.Folder.rename { is_prepared(name, before, after) }
  claim if succeeds { Store.settle_intent returned true }

  draft = draft_file(name)
  @folder.remove(draft, durable: false)  // A crash before step 2 may have left one.
  @folder.stage(name, after, at: draft)

  // If a power cut damaged the old table after the swap, `settle` would take it for a save.
  @sync_table(name)
  intent = Intent { name, before, after, record, modified: @modified(name), draft, ended }
  @folder.save(intent_file, bytes.encode(intent))

  if @is_foreign(name) or not @holds(name, before) { fail @folder.error(name, :changed) }
  if not @folder.swap(draft, name) { @folder.rename(draft, name) }  // NFS can't swap.
  if not @settle_intent(intent) { fail @folder.error(name, :changed) }
}

// The draft, the old table and the intent are on the disk, and the table was unchanged at last
// look, and not foreign.
spec fn is_prepared(name: Str, old_text: Str, new_text: Str) -> Bool {
  io.Folder.stage(_, name, new_text) returned _
    and Store.sync_table(_, name) returned _
    and io.Folder.save(_, intent_file) returned _
    and last Store.holds(_, name, old_text) returned true
    and last Store.is_foreign(_, name) returned false
}

// Finishes or drops the update that's under way, if there is one. It's safe to interrupt.
pub fn Store.settle(self) {
  intent = @load<Intent>(intent_file) else return
  if @can_find(intent.name) or @can_find(intent.draft_file()) {
    _ = @settle_intent(intent) catch io.Error { reason: :denied, .. } { false }
  }

  // One that couldn't be settled waits, and holds up only its own table.
  if @folder.exists(intent_file) { @folder.rename(intent_file, waiting_file(intent.name)) }
}

fn Store.settle_waiting(self) {
  for file in @folder.list_names(state_folder) {
    if not file.ends_with(waiting_mark) { continue }
    intent = @load<Intent>("{state_folder}/{file}") else continue
    if @can_find(intent.name) {
      @folder.rename("{state_folder}/{file}", intent_file)
      @settle()
    }
  }
}

fn Store.can_find(self, path: Str) -> Bool {
  @folder.exists(path) catch io.Error { reason: :link | :denied, .. } { false }
}

// Returns whether the update stands.
fn Store.settle_intent(self, found: Intent) -> Bool {
  claim before io.Folder.remove(_, path) {
    Store.sync_table(_, found.name) returned _
      and (path == intent_file or io.Folder.remove(_, intent_file) returned _)
  }

  // The draft says whether the update stands, so it stays where it is until that's recorded.
  claim before Store.is_applied { Store.rescue never called }
  claim before Store.rescue {
    Store.is_applied returned false or Store.save_record(_, found.name) returned _
  }

  intent = @put_back(found)
  is_applied = @is_applied(intent)
  if is_applied {
    @save_record(intent.name, intent.record)
    @end_acceptances(intent)
  } else {
    @sync_table(intent.name)
  }

  // What couldn't be put back is set aside, for a person to merge with the table.
  draft = intent.draft_file()
  if @must_keep_draft(intent) { @rescue(intent.name, draft) }

  // The intent has to go first, since without the draft it's harder to tell what happened.
  @folder.remove(intent_file)
  @folder.remove(draft)
  is_applied
}

fn Store.end_acceptances(self, intent: Intent) {
  claim before Store.save_acceptances(_, name, saved) {
    name == intent.name and last Store.acceptances(_, name) returned was and every step: Step {
      saved.has(step) == (was.has(step) and not intent.ended.has(step))
    }
  }

  if intent.ended.is_empty() { return }

  // The pass holds a table whose acceptances are damaged, and they mustn't stop it for the rest.
  recorded = @acceptances(intent.name) catch Damaged(_) { return }
  @save_acceptances(intent.name, recorded.difference(intent.ended))
}

// Whether the swap happened, and wasn't undone by putting a save back. Someone may have edited the
// table since, so this goes by the draft where it can.
fn Store.is_applied(self, intent: Intent) -> Bool {
  draft = intent.draft_file()

  // A save was being put back, and the update stands if that's still under the draft's name. The
  // table's text is for a folder that has been copied, or whose draft has been deleted.
  if intent.displaced is some(inode) {
    return @inode(draft) == inode or @holds(intent.name, intent.after)
  }

  // The draft has the new text until it's swapped.
  if @folder.exists(draft) { return not @holds(draft, intent.after) }

  // The draft was renamed, or else someone deleted it, so only the table can say. Its time tells
  // one that was never replaced from one whose old values were put back.
  not (@holds(intent.name, intent.before) and @modified(intent.name) == intent.modified)
}
