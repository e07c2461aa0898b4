// What people do to the folder between a crash and the next run.
import file_details
import io
import server/scenarios { main_host, read_file, remove_file, run_command, write_file }
import ./helpers {
  Member, SaveStyle, expect_no_new_override, fleet_listing, in_folder, interrupt_sync, open_editor,
  review_rows, save, set_mode, sync, table_text, tune, values_in, with_update_due,
}
import ./store { draft_file }

with scenarios

fn crash_during(command: Str) {
  _ = simulate(only: [:crash, :power_loss], () => run_command(command))
}

fn crash_before_the_swap() {
  _ = simulate(replay: "crash(FileControl.swap_in, 1)", () => run_command("sync cal"))
}

fn after_a_crash(scene: fn()) {
  with_update_due(() => {
    crash_during("sync cal")
    scene()
    expect_no_new_override()
  })
}

fn move(from: Str, to: Str) { in_folder(folder => folder.rename(from, to)) }

fn exists(name: Str) -> Bool { in_folder(folder => folder.exists(name)) }

fn remove_draft(member: Member) { remove_file("cal/{draft_file(member.file)}") }

test "after a crash, a table can be missing for a while" {
  after_a_crash(() => {
    move("cars/sport.csv", "aside")
    sync(exit_code: 3)
    expect values_in(:sport) == "missing" and values_in(:eco) == "4,5,6/7,8,0"
    move("aside", "cars/sport.csv")
  })
}

test "after a crash, the tables can be unlisted for a while, or the manifest broken" {
  after_a_crash(() => {
    (text, exit_code) = each(("table,parent,max_step\n", 0), ("nonsense", 1))
    write_file("cal/calflow.csv", text)
    sync(exit_code)
    write_file("cal/calflow.csv", fleet_listing)
  })
}

test "after a crash, a table can be open in an editor" {
  after_a_crash(() => {
    _editor = open_editor(:sport)
    sync(exit_code: if values_in(:sport) == "4,9,6/7,8,0" { 0 } else { 3 })
  })
}

test "after a crash, the next command can be a decision" {
  with_update_due(() => {
    crash_during("sync cal")
    expect run_command("inherit cal cars/sport.csv 2000 20").exit_code == 0
    save(:base, "7,8,0/1,2,3")
    sync()
    expect Member.all.all(member => values_in(member) == "7,8,0/1,2,3")
  })
}

test "an inherit that's interrupted gives up the override, or leaves it as it was" {
  with_update_due(() => {
    sync()
    crash_during("inherit cal cars/sport.csv 2000 20")
    sync()
    if values_in(:sport) == "4,9,6/7,8,0" { return expect_no_new_override() }

    save(:base, "7,8,0/1,2,3")
    sync()
    expect Member.all.all(member => values_in(member) == "7,8,0/1,2,3") and review_rows().is_empty()
  })
}

test "after a crash, a table that can't be opened holds up no other" {
  after_a_crash(() => {
    move("cars/sport.csv", "aside")
    if each(true, false) {
      file_details.make_symlink("../aside", "cal/cars/sport.csv") catch e { panic("{e}") }
    } else {
      save(:sport, "")
      set_mode(Member.sport.file, 0)
    }

    sync(exit_code: 3)
    expect values_in(:eco) == "4,5,6/7,8,0"
    move("aside", "cars/sport.csv")
  })
}

test "after a crash, a table that can't be read and has no draft holds up no other" {
  with_update_due(() => {
    crash_before_the_swap()
    remove_draft(:sport)
    set_mode(Member.sport.file, 0)
    sync(exit_code: 3)
    expect values_in(:eco) == "4,5,6/7,8,0"

    set_mode(Member.sport.file, 0o644)
    expect_no_new_override()
  })
}

test "after a crash, whatever access is denied around a table, the others carry on" {
  set_time_limit(120s)
  with_update_due(() => {
    supports_swaps = each(true, false)
    main_host().edit_disk(disk => disk.supports_swaps = supports_swaps)
    crash_during("sync cal")
    (name, mode) = each(("cars/sport.csv", 0), (draft_file("cars/sport.csv"), 0), ("cars", 0o555))
    if exists(name) { set_mode(name, mode) }  // A draft often isn't there.

    write_file(
      "cal/calflow.csv",
      fleet_listing.replace("track.csv,cars/sport.csv", "track.csv,base.csv"),
    )
    exit_code = run_command("sync cal").exit_code
    expect values_in(:track) == "4,5,6/7,8,0"
    expect exit_code == if review_rows().any(row => row.contains(",held,")) { 3 } else { 0 }

    write_file("cal/calflow.csv", fleet_listing)
    if exists(name) { set_mode(name, 0o755) }
    expect_no_new_override()
  })
}

test "after a crash, the draft can be tidied away" {
  after_a_crash(() => for member in Member.all { remove_draft(member) })
}

test "if the draft is gone and the table was saved too, the cells that missed the update are listed" {
  with_update_due(() => {
    crash_before_the_swap()
    remove_draft(:sport)
    save(:sport, "1,9,6/7,8,20")
    sync()
    expect values_in(:sport) == "1,9,6/7,8,20"
    expect review_rows() == [
      "cars/sport.csv,base moved,1000,20,kept 1 while the base went from 1 to 4",
      "cars/sport.csv,base moved,2000,20,kept 9 while the base went from 2 to 5",
    ]
  })
}

test "an update that someone undoes after a crash isn't applied again" {
  with_update_due(() => {
    supports_swaps = each(true, false)
    main_host().edit_disk(disk => disk.supports_swaps = supports_swaps)
    crash_during("sync cal")
    if values_in(:sport) == "1,9,3/4,5,6" { return }
    save(:sport, "1,9,3/4,5,6")
    sync()
    expect values_in(:sport) == "1,9,3/4,5,6"
  })
}

test "after a crash, a subfolder can be away for a while" {
  after_a_crash(() => {
    move("cars", "aside")
    if each(true, false) {
      file_details.make_symlink("aside", "cal/cars") catch e { panic("{e}") }
    }

    // Another table is updated meanwhile, with an intent of its own.
    write_file(
      "cal/calflow.csv",
      fleet_listing.replace("track.csv,cars/sport.csv", "track.csv,base.csv"),
    )
    sync(exit_code: 3)
    expect values_in(:track) == "4,5,6/7,8,0"

    write_file("cal/calflow.csv", fleet_listing)
    in_folder(folder => folder.remove("cars"))
    move("aside", "cars")
  })
}

// This is how a crash leaves a save of sport that landed just before the swap.
fn crash_after_displacing(values: Str) {
  crash_before_the_swap()
  save(:sport, values)
  swap_sport()
}

// The table comes first, since a swap looks at whether its second file is open.
fn swap_sport() {
  expect in_folder(folder => folder.swap("cars/sport.csv", draft_file("cars/sport.csv")))
}

test "a displaced save that waits for its table outlasts an update of the table beside it" {
  with_update_due(() => {
    crash_after_displacing("1,9,3/4,5,20")
    move("cars", "aside")
    sync(exit_code: 3)

    move("aside/sport.csv", "late")
    move("aside", "cars")
    sync(exit_code: 3)
    expect values_in(:eco) == "4,5,6/7,8,0"

    move("late", "cars/sport.csv")
    sync()
    expect values_in(:sport) == "4,9,6/7,8,20"
  })
}

test "a second save at any moment doesn't cost the one that the crash left displaced, or itself" {
  with_update_due(() => {
    (first, second) = ("1,9,3/4,5,20", "1,9,3/4,30,6")
    crash_after_displacing(first)

    overwritten = interrupt_sync(_ => {
      seen = values_in(:sport)
      save(:sport, second)
      seen
    })

    saved_over = overwritten else return
    sync()
    rescued = read_file("cal/cars/sport.csv.rescued-1")

    // The cells that a save left alone may have been updated since, so look for the ones that it
    // tuned.
    kept = "{read_file("cal/cars/sport.csv") else ""}{rescued else ""}"
    expect kept.contains(",30,")
    expect kept.contains(",20\n") or saved_over.ends_with(",20")
    expect review_rows().any(row => row.contains(",rescued,")) == (rescued is not none)
  })
}

// What an editor can do to sport. A save sets its fifth cell to 30.
type Touch = opens | saves(SaveStyle)

const touches: List<Touch> = [:opens, :saves(:in_place), :saves(:by_rename)]

fn Touch.make(self) -> io.File? {
  :saves(style) = self else return open_editor(:sport)
  tune(:sport, row: 1, column: 1, value: 30, style: style)
  none
}

// Whichever copy of sport has ended up in place, its overrides are just the cells that were tuned
// in it. The displaced save's 20 is there, or else it has been rescued.
fn expect_only_tuned_overrides() {
  sync()
  (has_30, has_20) = (values_in(:sport).contains(",30,"), values_in(:sport).ends_with(",20"))
  expect has_20 or read_file("cal/cars/sport.csv.rescued-1") == table_text("1,9,3/4,5,20")

  save(:base, "7,8,0/1,2,3")
  sync()
  expect values_in(:sport) == "7,9,0/1,{if has_30 { 30 } else { 2 }},{if has_20 { 20 } else { 3 }}"
}

test "whenever an editor touches a table whose save is being put back, only its edits are overrides" {
  set_time_limit(120s)
  with_update_due(() => {
    crash_after_displacing("1,9,3/4,5,20")
    touch = each(touches)
    _ = interrupt_sync(_ => touch.make())  // An editor closes the table once the run is over.
    expect_only_tuned_overrides()
  })
}

test "after crashes while a save is put back and in the recovery, only an editor's edits are overrides" {
  set_time_limit(120s)
  with_update_due(() => {
    simulate(replay: "crash(FileControl.swap_in, 1), crash(FileControl.swap_in, 3)", () => {
      _ = run_command("sync cal")
      save(:sport, "1,9,3/4,5,20")
      swap_sport()
      _ = run_command("sync cal")
    })

    {
      _editor = each(touches).make()
      if each(true, false) { swap_sport() }
      in_folder(folder => folder.sync_tree())
      crash_during("sync cal")
    }

    if each(true, false) { _ = Touch.saves(:by_rename).make() }
    expect_only_tuned_overrides()
  })
}
