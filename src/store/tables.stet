// Reading a table's file, and asking Linux about it.
part of store

// `is_open` says that a program has the file open for writing, as some editors do all day.
pub data Contents { text: Text, is_open: Bool }

// Fails with `changed` if the file may be only partly written.
pub fn Store.read(self, name: Str) -> Contents {
  text = @folder.read_text(name)
  is_open = @is_open(name)

  // A number that's cut short still reads as a number, so an open file has to end in a line break.
  // The second read catches a writer that finished between the first and the question.
  if (is_open and not text.ends_with("\n")) or not @holds(name, text) {
    fail @folder.error(name, :changed)
  }

  Contents { text, is_open }
}

// A swap needs no permission on the file itself, so it wouldn't stop at one that's marked
// read-only.
pub fn Store.is_read_only(self, name: Str) -> Bool {
  file_details.metadata_in(@folder, name) is some(file) and (file.mode & 0o222) == 0
}

// Whether the file belongs to another user, and Linux won't say if it's open. Replacing or removing
// it could then lose an editor's next save.
pub fn Store.is_foreign(self, path: Str) -> Bool {
  file = file_details.metadata_in(@folder, path) else return false
  file.user != Process.user() and @folder.is_open_for_writing(path) is none
}

fn Store.holds(self, path: Str, text: Str) -> Bool {
  contents = @folder.read(path) catch io.Error {
    reason: :missing | :link | :is_folder | :not_file,
    ..,
  } {
    return false
  }

  contents == text.bytes
}

// Linux answers this through a lease, which it only grants to the file's owner or to root. So
// ask `is_foreign` too, before a file is replaced or removed.
fn Store.is_open(self, path: Str) -> Bool { @folder.is_open_for_writing(path) == true }

fn Store.sync_table(self, name: Str) {
  // A table that can't be opened is held when it's read, and mustn't stop `settle` for all the
  // rest.
  @folder.sync(name) catch io.Error { reason: :link | :denied | :not_file, .. } {}
  @folder.sync(folder_of(name).trim_suffix("/"))
}

fn Store.modified(self, name: Str) -> FileTime? { @folder.stat(name)?.modified }

fn Store.inode(self, path: Str) -> Int? { @folder.stat(path)?.inode }
