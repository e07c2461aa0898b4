// One calflow folder inside another. Each has its own lock and records, so nothing but the names of
// their files keeps their runs apart.
import tasks
import server/scenarios { check_concurrent, main_host, read_file, run_command, write_file }
import ./helpers { expect_no_new_override, in_folder, sync, table_text, with_update_due }

with scenarios

const commands: List<Text> = ["sync cal", "sync cal/cars"]

fn save_fuel(values: Str) { write_file("cal/cars/fuel.csv", table_text(values)) }

fn sync_inner() { expect run_command("sync cal/cars").exit_code == 0 }

// The fleet's cars/ also has a base and a variant of its own, and both folders are due an update.
fn with_inner_folder(scene: fn()) {
  with_update_due(() => {
    write_file("cal/cars/calflow.csv", "table,parent,max_step\nfuel.csv,,50\nlean.csv,fuel.csv,\n")
    write_file("cal/cars/lean.csv", table_text("71,72,99/74,75,76"))
    save_fuel("71,72,73/74,75,76")
    sync_inner()
    save_fuel("81,82,83/84,85,86")
    in_folder(folder => folder.sync_tree())
    scene()
  })
}

// Every variant has its own tuning and its own parent's values, and still follows that parent.
fn expect_both_follow() {
  save_fuel("61,62,63/64,65,66")
  sync_inner()
  expect read_file("cal/cars/lean.csv") == table_text("61,62,99/64,65,66")
  expect_no_new_override()
}

test "an inner and an outer run at once do what they would one after the other" {
  set_time_limit(120s)
  with_inner_folder(() => {
    first = each(0, 1)
    check_concurrent(commands[first], commands[1 - first])
  })
}

test "whatever fails while an inner and an outer folder run, each finishes its own update" {
  set_time_limit(120s)
  with_inner_folder(() => {
    supports_swaps = each(true, false)
    main_host().edit_disk(disk => disk.supports_swaps = supports_swaps)
    _ = simulate(() => tasks.map_index(2, at => run_command(commands[at])))
    if each(true, false) { sync() }  // Either may be the first to recover.
    expect_both_follow()
  })
}
