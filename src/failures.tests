// Crashes, failing disks, and saves that come in the middle of an update.
import sim
import tasks
import server/scenarios { main_host, power_loss, run_command, write_file }
import ./helpers {
  Member, all_values, expect_no_new_override, in_folder, review_rows, save, sync, table_text,
  values_in, with_update_due,
}

with scenarios

type SaveStyle = in_place | by_rename

// Sets sport's last cell to 20, as an editor that has just loaded the file would.
fn tune_last_cell(style: SaveStyle) {
  text = table_text("{values_in(:sport).cut_last(',').0},20")
  match style {
    :in_place => write_file(Member.sport.path(), text)
    :by_rename => in_folder(folder => folder.save(Member.sport.file, text, durable: false))
  }
}

test "whatever fails, the next run finishes the update, and no write becomes an override" {
  with_update_due(() => {
    _ = simulate(() => run_command("sync cal"))
    expect values_in(:sport) is "1,9,3/4,5,6" | "4,9,6/7,8,0"
    sync()
    power_loss()
    expect all_values() == "4,5,6/7,8,0 | 4,9,6/7,8,0 | 4,5,6/7,8,0 | 4,9,6/7,8,0"
    expect_no_new_override()
  })
}

const last_change = 150

test "an update that meets one disk error is settled before its sibling's begins" {
  with_update_due(() => {
    change = each(0..=last_change)
    main_host().edit_disk(disk => disk.failing_changes = [change])
    exit_code = run_command("sync cal").exit_code
    main_host().edit_disk(disk => disk.failing_changes = [])

    if change == last_change { expect exit_code == 0 }  // So no change was left out.
    expect_no_new_override()
  })
}

test "an edit between a crash and the next run is the only new override" {
  with_update_due(() => {
    _ = simulate(() => run_command("sync cal"))
    tune_last_cell(:in_place)
    save(:base, "7,8,0/1,2,3")
    sync()
    expect all_values() == "7,8,0/1,2,3 | 7,9,0/1,2,20 | 7,8,0/1,2,3 | 7,9,0/1,2,20"
  })
}

test "the recovery can be interrupted too" {
  set_time_limit(120s)
  with_update_due(() => {
    simulate(() => for _ in 0..2 { _ = run_command("sync cal") })
    expect_no_new_override()
  })
}

test "several runs at once take turns" {
  with_update_due(() => {
    results = simulate(only: [], () => tasks.map_index(3, _ => run_command("sync cal")))
    expect results.all(result => result.exit_code == 0)
    expect results.sum(result => result.stderr.count("updated")) == 3
    expect all_values() == "4,5,6/7,8,0 | 4,9,6/7,8,0 | 4,5,6/7,8,0 | 4,9,6/7,8,0"
  })
}

const last_operation = 450

test "a save at any moment of an update is kept" {
  with_update_due(() => {
    operation = each(1..=last_operation)
    style = each(SaveStyle.all)
    (_, saved) = sim.pause_at_file_operation(
      operation,
      1m,
      () => run_command("sync cal"),
      _ => tune_last_cell(style),
    )

    if operation == last_operation { expect saved is none }  // So no operation was left out.
    if saved is none { return }
    sync()
    expect all_values() == "4,5,6/7,8,0 | 4,9,6/7,8,20 | 4,5,6/7,8,0 | 4,9,6/7,8,20"
    expect review_rows().all(row => row.contains(",base moved,"))
  })
}
