// A folder that several people save in. Linux only tells a file's owner, or root, that it's open.
import file_details
import io
import unix { FakeProcess }
import server/scenarios { main_host, read_file, run_command }
import ./helpers {
  Member, all_values, in_folder, interrupt_sync, open_editor, review_rows, save, set_mode, sync,
  table_text, values_in,
}
import ./store { draft_file }
import ./users { User, run_as, with_owners }

with scenarios, Process = FakeProcess {}

fn owner_of(member: Member) -> Int? {
  in_folder(folder => file_details.metadata_in(folder, member.file))?.user
}

const held_row = "cars/sport.csv,held,,,its update waits because it belongs to another user"

test "another user's table waits, so a save through its open file is kept" {
  with_owners(:ann, :bob, () => {
    {
      editor = open_editor(:sport)
      save(:base, "7,2,3/4,5,6")
      sync(exit_code: 3)
      expect review_rows() == [held_row]
      editor.write_at(0, table_text("1,2,3/4,5,15"))
    } catch e {
      panic("{e}")
    }

    sync(exit_code: 3)
    expect all_values() == "7,2,3/4,5,6 | 1,2,3/4,5,15 | 7,2,3/4,5,6 | 1,2,3/4,5,15"

    user = each(User.bob, :root)
    run_as(user)
    sync(exit_code: if user == :root { 0 } else { 3 })  // track is due an update, and is Ann's.
    expect values_in(:sport) == "7,2,3/4,5,15" and owner_of(:sport) == User.bob.id
  })
}

test "another user's table is held only while an update is due, even if it's read-only" {
  with_owners(:ann, :bob, () => {
    save(:sport, "1,9,3/4,5,6")
    run_as(:bob)
    set_mode(Member.sport.file, each(0o666, 0o444))
    run_as(:ann)
    save(:base, "1,8,3/4,5,6")
    sync()
    moved = "cars/sport.csv,base moved,2000,20,kept 9 while the base went from 2 to 8"
    expect review_rows() == [moved] and values_in(:track) == "1,9,3/4,5,6"

    save(:base, "7,8,3/4,5,6")
    file = in_folder(folder => folder.stat(Member.sport.file))
    sync(exit_code: 3)
    expect review_rows() == [moved, held_row]
    expect in_folder(folder => folder.stat(Member.sport.file)) == file

    save(:base, "1,8,3/4,5,6")
    sync()
  })
}

test "while another user's table waits, its edits count and can be decided about" {
  with_owners(:ann, :bob, () => {
    save(:base, "7,8,3/4,5,0")
    save(:sport, "1,9,30/4,5,15")
    sync(exit_code: 3)
    save(:sport, "1,9,3/4,5,15")
    expect run_command("keep cal cars/sport.csv 2000 20").exit_code == 3
    expect run_command("inherit cal cars/sport.csv 3000 80").exit_code == 3
    expect review_rows() == [held_row] and values_in(:sport) == "1,9,3/4,5,15"

    run_as(:root)
    save(:base, "7,8,4/4,5,0")
    sync()
    expect values_in(:sport) == "7,9,3/4,5,0"
  })
}

test "on a disk where Linux can't tell what's open, only calflow's own tables are updated" {
  runner = each(User.ann, :root)
  with_owners(runner, :bob, () => {
    main_host().edit_disk(disk => {
      disk.mapped_user = 65534
      disk.supports_swaps = false
    })

    expect in_folder(folder => folder.is_open_for_writing(Member.eco.file)) is none
    save(:base, "7,2,3/4,5,6")
    sync(exit_code: 3)
    expect all_values() == "7,2,3/4,5,6 | 1,2,3/4,5,6 | 7,2,3/4,5,6 | 1,2,3/4,5,6"
    expect review_rows() == [held_row]
  })
}

// The editor saves a 15 in the file that it opened. That has to reach the table, or be listed.
fn expect_save_kept(editor: io.File) {
  editor.write_at(0, table_text("1,2,3/4,5,15")) catch e { panic("{e}") }
  rescued = read_file("cal/cars/sport.csv.rescued-1") else ""
  is_listed = review_rows().any(row => row.contains(",rescued,"))
  expect values_in(:sport).ends_with(",15") or (rescued.ends_with(",15\n") and is_listed)
}

test "whoever owns a table, an editor that opens it at any moment of an update keeps its save" {
  set_time_limit(120s)
  (runner, owner) = each((User.ann, User.ann), (:ann, :bob), (:ann, :root), (:root, :bob))
  with_owners(runner, owner, () => {
    save(:base, "7,2,3/4,5,6")
    is_taken_over = runner == owner and each(false, true)
    editor = interrupt_sync(_ => {
      // This is what a save by rename does, even one that changes no cell.
      if is_taken_over {
        run_as(:bob)
        in_folder(folder => folder.save(Member.sport.file, table_text(values_in(:sport))))
        run_as(runner)
      }

      open_editor(:sport)
    })

    expect_save_kept(editor else return)
    expect owner_of(:sport) == if is_taken_over { User.bob.id } else { owner.id }
  })
}

test "whoever settles an update after a crash, an editor that has the table open keeps its save" {
  set_time_limit(120s)
  with_owners(:ann, :bob, () => {
    save(:base, "7,2,3/4,5,6")
    run_as(:root)
    editor = if each(true, false) {
      _ = simulate(only: [:crash], () => run_command("sync cal"))
      open_editor(:sport)
    } else {
      // The editor opened the table in the instant before the swap, so its file is now the draft.
      _ = simulate(replay: "crash(FileControl.swap_in, 1)", () => run_command("sync cal"))
      draft = draft_file(Member.sport.file)
      expect in_folder(folder => folder.swap(draft, Member.sport.file))
      in_folder(folder => folder.open_to_write(draft))
    }

    run_as(each(User.all))
    _ = run_command("sync cal")
    expect_save_kept(editor)
    expect owner_of(:sport) == User.bob.id
  })
}
