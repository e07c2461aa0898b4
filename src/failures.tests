// Crashes, failing disks, and saves that come in the middle of an update.
import tasks
import server/scenarios { main_host, power_loss, run_command }
import ./helpers {
  SaveStyle, all_values, expect_no_new_override, interrupt_sync, review_rows, save, sync, tune,
  values_in, with_update_due,
}

with scenarios

test "whatever fails, the next run finishes the update, and no write becomes an override" {
  with_update_due(() => {
    _ = simulate(() => run_command("sync cal"))
    expect values_in(:sport) is "1,9,3/4,5,6" | "4,9,6/7,8,0"
    sync()
    power_loss()
    expect all_values() == "4,5,6/7,8,0 | 4,9,6/7,8,0 | 4,5,6/7,8,0 | 4,9,6/7,8,0"
    expect_no_new_override()
  })
}

const last_change = 150

test "an update that meets one disk error is settled before its sibling's begins" {
  with_update_due(() => {
    change = each(0..=last_change)
    main_host().edit_disk(disk => disk.failing_changes = [change])
    exit_code = run_command("sync cal").exit_code
    main_host().edit_disk(disk => disk.failing_changes = [])

    if change == last_change { expect exit_code == 0 }  // So no change was left out.
    expect_no_new_override()
  })
}

test "an edit between a crash and the next run is the only new override" {
  with_update_due(() => {
    _ = simulate(() => run_command("sync cal"))
    tune(:sport, row: 1, column: 2, value: 20, style: :in_place)
    save(:base, "7,8,0/1,2,3")
    sync()
    expect all_values() == "7,8,0/1,2,3 | 7,9,0/1,2,20 | 7,8,0/1,2,3 | 7,9,0/1,2,20"
  })
}

test "the recovery can be interrupted too" {
  set_time_limit(120s)
  with_update_due(() => {
    simulate(() => for _ in 0..2 { _ = run_command("sync cal") })
    expect_no_new_override()
  })
}

test "several runs at once take turns" {
  with_update_due(() => {
    results = simulate(only: [], () => tasks.map_index(3, _ => run_command("sync cal")))
    expect results.all(result => result.exit_code == 0)
    expect results.sum(result => result.stderr.count("updated")) == 3
    expect all_values() == "4,5,6/7,8,0 | 4,9,6/7,8,0 | 4,5,6/7,8,0 | 4,9,6/7,8,0"
  })
}

test "a save at any moment of an update is kept" {
  with_update_due(() => {
    style = each(SaveStyle.all)
    saved = interrupt_sync(_ => tune(:sport, row: 1, column: 2, value: 20, style: style))
    if saved is none { return }
    sync()
    expect all_values() == "4,5,6/7,8,0 | 4,9,6/7,8,20 | 4,5,6/7,8,0 | 4,9,6/7,8,20"
    expect review_rows().all(row => row.contains(",base moved,"))
  })
}
