// Saves that an update has displaced.
//
// Editors take no lock, so a save can land just before an update's swap. A rename would destroy it.
// The swap leaves it under the draft's name, where `settle` finds it and puts it back. That undoes
// the update, and may displace a second save. No text can then say which file is which, so the
// intent first notes the inode of the one that's being put back.
part of store

// Puts a displaced save back if it can, and returns the intent as it's now saved.
fn Store.put_back(self, intent: Intent) -> Intent {
  claim if succeeds { result.name == intent.name }
  claim before io.Folder.swap(_, _, name) {
    io.Folder.save(_, intent_file) returned _ and last Store.is_foreign(_, name) returned false
  }

  if not @can_put_back(intent) { return intent }
  noted = Intent { ..intent, displaced: @inode(intent.draft_file()) }
  @folder.save(intent_file, bytes.encode(noted))

  // Saving that takes long enough for the table to be saved again.
  if @can_put_back(intent) {
    _ = @folder.swap(intent.draft_file(), intent.name) catch io.Error { reason: :busy, .. } {
      false
    }
  }

  noted
}

fn Store.can_put_back(self, intent: Intent) -> Bool {
  @must_keep_draft(intent) and @holds(intent.name, intent.after) and not @is_foreign(intent.name)
}

// Whether the file under the draft's name holds a save, or may yet get one. That includes another
// user's old table, though it's unchanged, since nothing says whether an editor has it open.
fn Store.must_keep_draft(self, intent: Intent) -> Bool {
  draft = intent.draft_file()
  if not @folder.exists(draft) { return false }

  // This is asked first, since a writer that closes in between has finished by the time we read.
  if @is_open(draft) { return true }

  if @holds(draft, intent.before) { @is_foreign(draft) } else { not @holds(draft, intent.after) }
}

fn Store.rescue(self, name: Str, draft: Str) {
  var number = 1
  while @folder.exists("{name}{rescued_mark}{number}") { number += 1 }
  @folder.rename_new(draft, "{name}{rescued_mark}{number}")
}

// Returns the saves that were set aside in a `folder_of` some table, as (table, file).
pub fn Store.rescued(self, place: Str) -> List<(Text, Text)> {
  // These errors are reported when the folder's tables are read.
  files = @folder.list_names(place.trim_suffix("/")) catch io.Error {
    reason: :missing | :not_folder | :link | :denied,
    ..,
  } {
    return []
  }

  var found = List<(Text, Text)>()
  for file in files {
    (original, some(digits)) = file.cut_last_text(rescued_mark) else continue
    number = digits.to_int() else continue
    if number >= 1 and digits == "{number}" and not original.is_empty() {
      found.push((place + original, place + file))
    }
  }

  found
}
