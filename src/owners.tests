// A folder that several people save in. Linux only tells a file's owner, or root, that it's open.
import file_details
import unix { FakeProcess }
import server/scenarios { main_host }
import ./family { review_rows, sync }
import ./fleet {
  Member, all_values, in_folder, open_editor, save, set_mode, table_text, values_in, with_fleet,
}

with scenarios, Process = FakeProcess {}

table User | id: Int {
  root     | 0
  ann      | 1000
  bob      | 1001
}

fn run_as(user: User) {
  Process.own_user = user.id
  main_host().edit_disk(disk => disk.user = user.id)
}

fn owner_of(member: Member) -> Int? {
  in_folder(folder => file_details.metadata_in(folder, member.file))?.user
}

// Anyone may write to the tables. sport is `owner`'s, and the others are `runner`'s, who runs
// calflow.
fn with_owners(runner: User, owner: User, scene: fn()) {
  with_fleet(() => {
    for member in Member.all {
      set_mode(member, 0o666)
      user = if member == :sport { owner } else { runner }
      in_folder(folder => file_details.set_metadata(folder, member.file, user: user.id))
    }

    run_as(runner)
    scene()
  })
}

const held_row = "cars/sport.csv,held,,,its update waits because it belongs to another user"

test "another user's table waits, so a save through its open file is kept" {
  with_owners(:ann, :bob, () => {
    {
      editor = open_editor(:sport)
      save(:base, "7,2,3/4,5,6")
      sync(exit_code: 3)
      expect review_rows() == [held_row]
      editor.write_at(0, table_text("1,2,3/4,5,15"))
    } catch e {
      panic("{e}")
    }

    sync(exit_code: 3)
    expect all_values() == "7,2,3/4,5,6 | 1,2,3/4,5,15 | 7,2,3/4,5,6 | 1,2,3/4,5,15"

    user = each(User.bob, :root)
    run_as(user)
    sync(exit_code: if user == :root { 0 } else { 3 })  // track is due an update, and is Ann's.
    expect values_in(:sport) == "7,2,3/4,5,15" and owner_of(:sport) == User.bob.id
  })
}
