// Helpers for the tests in which the fleet's tables belong to different users. A file that imports
// them has to provide `Process` with a FakeProcess.
import file_details
import unix { FakeProcess }
import server/scenarios { main_host }
import ./helpers { Member, in_folder, set_mode, with_fleet }

with scenarios, Process = FakeProcess {}

pub table User | id: Int {
  root         | 0
  ann          | 1000
  bob          | 1001
}

pub fn run_as(user: User) {
  Process.own_user = user.id
  main_host().edit_disk(disk => disk.user = user.id)
}

// Only root can give a file away.
pub fn set_owner(member: Member, owner: User) {
  runner = main_host().edit_disk(disk => replace(edit disk.user, User.root.id))
  in_folder(folder => file_details.set_metadata(folder, member.file, user: owner.id))
  main_host().edit_disk(disk => disk.user = runner)
}

// Anyone may write to the tables. sport is `owner`'s, and the others are `runner`'s, who runs
// calflow.
pub fn with_owners(runner: User, owner: User, scene: fn()) {
  with_fleet(() => {
    for member in Member.all {
      set_mode(member.file, 0o666)
      set_owner(member, if member == :sport { owner } else { runner })
    }

    run_as(runner)
    scene()
  })
}
