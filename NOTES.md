# Notes

## Rules that must always hold
1. A cell that I tuned is never changed automatically, not even by a ceiling. Respacing the headings keeps every tuned
   value that differs from its parent's, within the limits that README.md gives for respacing.
2. A cell that I left alone, or only undid, gets its parent's value, or its table's ceiling if that's smaller, through
   any number of variants. A value that the watcher wrote never counts as my override.
3. A table whose axes differ from its parent's isn't changed, and is listed for review.
4. After a pass, the review list has every override whose base value moved, every override at a new breakpoint that I
   haven't decided about, every readable table's cells above its ceiling, and every abrupt step, unless someone
   accepted those very values at those cells, in that table or one that it flows from.
5. After a crash, the update finishes, and nothing is applied twice.
6. A save of mine is never lost, whoever owns the table, and even if it comes in the middle of an update. The one
   exception is the one that README.md gives for NFS.
7. A decision touches nothing that its block doesn't select, and is recorded whole or not at all, even through a crash.
8. A folder that an earlier build has run in keeps all its overrides and review items.

## Other rules

### Edits and undos
- An edit is a difference from what calflow last saw, so one that's taken back between two passes, or while the
  table is held (other than as another user's), leaves no override. Writing 12.50 for 12.5 isn't an edit.
- An edit that matches the parent's value is an override too, unless it's an undo, and only `inherit` makes the cell
  follow again. That includes variants that arrive already updated, as by a pull from another clone.
- A stale copy that's saved over an update makes overrides. An edit that puts back one of the last 16 values that
  calflow replaced in an inherited cell, and isn't an undo, is listed at once, as a moved base.
- The value that an undo takes away counts as one that calflow replaced, so an undo can be undone too.
- An undo counts at once, even if the table's update waits or fails. But in a table that's open for writing, or held for
  its axes or its parent, it's judged when that ends, against what the cell would inherit by then.
- A variant keeps its overrides while it's missing, held or unlisted, and when it gets another parent.
- An override that's above its table's ceiling flows as it is to the table's own variants.

### New variants and new breakpoints
- In a newly listed variant, as at a new breakpoint, a cell is an override unless it has the parent's value or the value
  that it would inherit. Both come from the parent's file as it was before that pass updated it, or lowered it. So give
  a new row or column the parent's values.
- A `new override` is listed with today's values, where its moved base would be and never with one. It goes if its
  breakpoint does. After `keep`, its base is what it would inherit at that time.
- Whether an axis was respaced is judged against the variant's record, so changes that are made while it's held for its
  axes, open or unlisted count as one.

### Tables that are open or held
- A table that's open for writing passes its values on, but its edits and new breakpoints only count once it's
  closed, though they're listed meanwhile. A newly listed variant is compared with its parent at once, even if
  it's open.
- A file that's open for writing isn't read until it ends in a line break. A closed one needs none, so if it was cut
  short in its last number, that's believed.
- A table is read-only only if nobody can write to it, so one with mode 464 is updated.
- Another user's table whose update waits is held as another user's, even if it's read-only too. `keep` and `inherit`
  work on it meanwhile.
- While a table's axes differ, or it or its parent can't be read, it's listed as held in place of its moved bases
  and new overrides, which come back after the hold.
- A held table that can be read still passes its own values on to its variants. Its cells aren't lowered to its ceiling
  until the hold ends.
- A variant whose record in .calflow/ is damaged is held. Deleting that record makes it a new variant.

### The files
- A table is UTF-8 with commas. Its speeds and loads each rise or fall, with no repeats. A number has at most 15
  digits before the point and 20 after it, and may have an exponent. Nothing is rounded.
- Tables may be in subfolders, but not outside the folder or behind a symbolic link.
- An update changes only the cells that get new values, and spells them as the parent does. A ceiling that's below the
  parent's value is written plainly, so 31.50 becomes 31.5.
- Each base table has to state its step limit.
- A ceiling is a number like those in a table. Anything else but an empty cell makes calflow.csv invalid.
- Only a column that's headed exactly `ceiling` counts. With no such column, just a cell that could be a ceiling makes
  the file invalid, so a heading, `3 of 4` or a 16-digit serial number doesn't. That's reported only if nothing else is
  wrong.
- While calflow.csv is invalid, nothing is updated, and the review list says only that.
- One calflow folder may be inside another, and both may run at once.

### The review list
- Tuning an override again doesn't take it off the review list. `keep` and `inherit` do, and for a moved base, so does
  the base moving back.
- A step is listed for every table that has it, base or variant. Diagonal cells aren't neighbors.
- Cells that are over a table's ceiling are listed row by row, after its abrupt steps. `keep` doesn't take one off.
- The review list is safe to open in a spreadsheet, so a detail that starts with a minus sign gets a `'` before it, as in
  `'-1 is more than -2`.
- If a new variant's cells can't be recorded, or the review list can't be saved, the run fails and the list stays
  as it was. A subfolder that can't be searched for rescued saves is listed as held.

### Decisions
- `keep` and `inherit` are refused while the table or its parent can't be read, their axes differ, or the table has an
  edit that isn't recorded yet. Being open, read-only or another user's only delays the update that `inherit` asks for.
  An edit of that cell meanwhile is an override again, whose base is the value that was given up.
- `keep` prints the parent's own value, even where a ceiling makes the cell's base smaller.
- A range with three points in a row, such as `1...5`, is a wrong command line, so write `1..0.5` for one that ends at .5.
- An acceptance doesn't depend on which way an axis runs, so it outlasts a reversal, and flows to a variant whose axis
  runs the other way. A step is always printed in the order of its table's file.
- An acceptance outlasts restarts, changes of limit or parent, new breakpoints elsewhere, and its table being missing,
  unreadable or unlisted. An update ends one only when it replaces the table, and not while it waits.
- While a table is open for writing, a changed step is listed, though its acceptance hasn't ended. A variant that still
  has the old values is listed too, until the parent has them again. An update that changes a closed variant's step
  ends that variant's own acceptance, even if the editor then puts the value back.
- `accept` skips a step that's accepted from above, so that one is listed again when it's reopened there. `reopen` also
  ends and prints an acceptance whose step is within today's limit, or is accepted from above as well.
- `accept` and `reopen` are refused for a table that's unlisted, unreadable or open for writing, in `keep`'s words.
  They're also refused if its own acceptances are damaged, but work on other held tables.
- A table whose acceptances can't be read, or can't be ended when they should be, is held, and none of its own counts.
  They're in .calflow/KEY.accepted, and deleting that reopens them all and changes no override.

### Saves and crashes in the middle of an update
- If a save lands in the instant of an update, it's put back. If the table has been saved yet again by then, one
  of the two, nearly always the earlier, is kept as NAME.rescued-N, and listed until it's deleted. Any file with such a
  name beside a table is listed, unless calflow.csv has it as a table.
- Once a save is put back, the update counts as not done, and the table is held until the next pass makes it. If the save
  is rescued instead, the update stands. After a crash in between, which it was is told by inode, so if the folder has been
  copied and the table saved since, it counts as put back.
- If an update of another user's table is interrupted after the swap, and settled by a run that can't tell what's open,
  the old table is kept as NAME.rescued-N too, since an editor may still save to it.
- Each table has its own hidden draft beside it, .calflow-draft-KEY. One that a crash leaves goes at that table's
  next update.
- If a table and its draft are both gone after a crash, as when their subfolder is away, its update is settled when
  the table is back. It also waits while access to either is denied. The other tables carry on meanwhile.
- While .calflow/intent is damaged, every run fails and says so, and changes nothing.

### Watching
- The watcher waits for 200 ms of quiet, or 2 s at most, and also looks every 30 s.
- At SIGINT, SIGTERM or SIGHUP, it gives a pass 10 s to finish.
- It exits with 1 if its folder is moved or removed, or at its next look if the path that it was given no longer leads
  there.
