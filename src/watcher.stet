// Runs a pass whenever something in the folder is saved.
//
// An event only says when to look. What has changed is always worked out from the files, so events
// that are lost, repeated or caused by the watcher itself do no harm.
import file_trees
import file_watch { TreeWatch }
import io
import system
import tasks
import unix
import ./manifest { state_folder }
import ./pass
import ./review
import ./store { Store }

// An editor's save is several operations, so a pass waits for the folder to go quiet, but not
// forever.
const quiet_time = 200ms
const longest_delay = 2s

// This retries what failed, and finds saves that Linux doesn't report, such as another machine's.
const recheck_time = 30s

// Runs until the task is canceled, or the folder is moved or removed.
pub fn run(path: Path) {
  // The watch begins before the first pass, so that no save can come unseen between the two.
  var tree = file_watch.watch_tree(path, ["/{state_folder}", ".git"])
  folder = io.Folder.open_to_edit(path)
  store.check_folder(folder)  // The wrong folder is refused now, while someone is there to see it.

  var last_status = ""
  while not tasks.is_canceled() {
    if has_left(folder, path) { fail folder.error("", :missing) }
    status = run_pass(folder) catch e { "{e}" }
    if status != last_status and not tasks.is_canceled() {
      Log.line("{system.unquoted_line(status)}")
    }

    last_status = status

    tasks.limit_waits(recheck_time, () => wait_for_change(edit tree, folder))
    tasks.limit_waits(longest_delay, () => wait_for_quiet(edit tree, folder))
  }
}

// Linux doesn't report that a folder above this one has moved, or that a link on the way has
// changed.
fn has_left(folder: io.Folder, path: Path) -> Bool {
  {
    not (io.stat(path) is some(named) and folder.stat() is some(held) and named.is_same_file(held))
  } catch e {
    // The program's limits deny a link that now leads elsewhere. A failing disk is left to the
    // pass.
    e.reason is :denied
  }
}

fn run_pass(folder: io.Folder) -> Text {
  files = Store.open(folder)

  // A signal lets the pass finish, so that the tables are left in step.
  review.summary(tasks.uncanceled(forever, () => pass.run(files)).items)
}

fn wait_for_change(edit tree: TreeWatch, folder: io.Folder) {
  while next_changes(edit tree, folder) is some(changes) {
    // A pass that can't save a table or the review list mustn't set off another by trying.
    if not changes.all(change => is_temporary(change)) { return }
  }
}

fn wait_for_quiet(edit tree: TreeWatch, folder: io.Folder) {
  while tasks.limit_waits(quiet_time, () => next_changes(edit tree, folder)) is not none {}
}

// Returns none once the time is up.
fn next_changes(edit tree: TreeWatch, folder: io.Folder) -> List<unix.Change>? {
  changes = try tree.next()
  if changes.any(change => change.kind is :watch_ended) { fail folder.error("", :missing) }
  changes
}

fn is_temporary(change: unix.Change) -> Bool {
  path = system.decode_file_name(change.name)
  store.is_draft(path) or file_trees.is_unfinished(path)
}
