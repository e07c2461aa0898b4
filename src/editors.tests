// Editors that keep a table open, write it slowly, or save a stale copy of it.
import io
import tasks
import server/scenarios { wait, wait_for, write_file }
import ./helpers {
  Member, all_values, interrupt_sync, open_editor, review_rows, save, sync, table_text, values_in,
  with_family, with_fleet,
}

with scenarios

test "a table that an editor keeps open passes its saves on, but is only updated once it's closed" {
  with_family(() => {
    {
      _editor = io.open_to_write("cal/cars/sport.csv")
      save(:sport, "1,9,3")
      sync()
      save(:base, "4,2,3")
      sync(exit_code: 3)
      expect all_values() == "4,2,3 | 1,9,3 | 1,9,3"
      expect review_rows()
        == ["cars/sport.csv,held,,,its update waits until another program closes it"]
    } catch e {
      panic("{e}")
    }

    sync()
    expect all_values() == "4,2,3 | 4,9,3 | 4,9,3"
  })
}

test "what a table holds only while it's open never becomes an override" {
  with_fleet(() => {
    {
      _editor = open_editor(:sport)
      save(:sport, "1,9,3/4,8,6")
      sync()
      expect values_in(:track) == "1,9,3/4,8,6"
      save(:sport, "1,9,3/4,5,6")
    }

    save(:base, "1,12,3/4,15,6")
    sync()
    expect all_values() == "1,12,3/4,15,6 | 1,9,3/4,15,6 | 1,12,3/4,15,6 | 1,9,3/4,15,6"
  })
}

test "a row that's still to be written keeps its overrides" {
  with_fleet(() => {
    save(:eco, "1,2,3/4,8,6")
    save(:base, "1,2,3/4,8,6")
    sync()
    {
      _editors = (open_editor(:base), open_editor(:eco))
      for member in [Member.base, :eco] { save(member, "1,2,3") }
      sync(exit_code: 3)
      for member in [Member.base, :eco] { save(member, "1,2,3/4,8,6") }
    }

    sync()
    save(:base, "1,2,3/4,15,6")
    sync()
    expect values_in(:eco) == "1,2,3/4,8,6"
  })
}

test "half of a number is neither passed on nor taken for an edit" {
  with_family(() => {
    save(:base, "1,2,35")
    sync()
    {
      editor =
        io.open_to_write(if each(true, false) { "cal/base.csv" } else { "cal/cars/sport.csv" })
      editor.resize(table_text("1,2,3").size - 1)
      sync(exit_code: 3)
      expect review_rows()[0].ends_with("it can't be read: it's still being written")
      expect values_in(:track) == "1,2,35"
      editor.add("5\n")
    } catch e {
      panic("{e}")
    }

    save(:base, "1,2,4")
    sync()
    expect all_values() == "1,2,4 | 1,2,4 | 1,2,4"
  })
}

test "half of a number isn't passed on, whenever its writer finishes" {
  with_fleet(() => {
    whole = "1,2,3/4,5,35"
    write_file(Member.base.path(), table_text(whole).trim_suffix("5\n"))
    (_, finished_at) = tasks.all(
      () => {
        _editor = open_editor(:base)
        wait_for(10s, () => values_in(:base) == whole)
      },
      () => {
        wait(1s)
        interrupt_sync(operation => {
          save(:base, whole)
          wait(1s)  // The editor closes the table in this time.
          operation
        })
      },
    )

    if finished_at == 1 { expect values_in(:eco) == whole }
    expect values_in(:eco) == whole or values_in(:eco) == "1,2,3/4,5,6"
  })
}

test "a stale save is recognized if it missed up to 16 updates of the cell" {
  with_fleet(() => {
    (updates, base) = each((16, 6), (17, 23))
    for count in 1..=updates {
      save(:base, "1,2,3/4,5,{6 + count}")
      sync()
    }

    save(:eco, "1,2,3/4,5,6")
    sync()
    expect review_rows().size == if updates == 16 { 1 } else { 0 }

    save(:base, "1,2,3/4,5,40")
    sync()
    expect review_rows()
      == ["cars/eco.csv,base moved,3000,80,kept 6 while the base went from {base} to 40"]
  })
}
