// A folder of tables, and what calflow keeps in its .calflow/. This file takes the folder's lock
// and saves the review list, and each of the store's other jobs has a part of its own.
part store/tables, store/records, store/updates, store/displaced, store/names

import bytes { Bytes }
import codec
import file_details
import io
import sha256
import system { FileTime }
import unix
import ./flow { Record }
import ./grids { Axes }
import ./manifest { review_file_name, state_folder }
import ./steps { Step }

// Other runs wait for as long as this is held.
pub type Store { folder: read io.Folder, lock: io.Lock }

// Waits for its turn, and then settles any update that was interrupted.
pub fn Store.open(folder: io.Folder) -> Store {
  claim before Store.settle {
    io.Folder.lock returned _ and io.Folder.sync(_, state_folder) returned _
  }

  claim if succeeds { Store.settle returned _ }

  check_folder(folder)
  store = Store { folder, lock: folder.lock() }
  folder.make_folders(state_folder)

  // A run that was killed may have left changes here that a power cut could still undo.
  folder.sync(state_folder)
  store.settle()
  store.settle_waiting()
  store
}

// A folder with no manifest was named by mistake, and is left untouched.
pub fn check_folder(folder: io.Folder) {
  if not folder.exists(manifest.file_name) { fail folder.error(manifest.file_name, :missing) }
}

// An unchanged list isn't written again, so its time says when there was last any news.
pub fn Store.save_review(self, text: Str) {
  saved = @folder.read(review_file_name) catch io.Error { reason: :missing, .. } { [] }
  if saved != text.bytes { @folder.save(review_file_name, text) }
}
