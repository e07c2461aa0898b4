# Reviews
The three bugs below are fixed, as are the misspelled `ceiling` heading and undoing a change in every table. The owner has
kept the program's answers to the other points. README.md and NOTES.md say what holds today.

## 2027-01-07, of d50145b
Two bugs. Neither loses a save, and neither is in the ceilings.

### 1. Putting a save back can turn a cell that nobody edited into an override
It takes a save in the instant of an update, and then a second save, or just an open for writing, while the first is
being put back. That's rare. It was first seen with no help, once in 40 s of a program saving one cell in place
while the base changed and `sync` ran in a loop. To see it every time, slow the two swaps down:

    mkdir cal
    printf 'table,parent,max_step\nbase.csv,,50\ncity.csv,base.csv,\n' > cal/calflow.csv
    printf 'l,1000,2000\n20,10,20\n' | tee cal/base.csv > cal/city.csv
    calflow sync cal
    printf 'l,1000,2000\n20,10,21\n' > cal/base.csv
    strace -f -o /dev/null -e inject=renameat2:delay_enter=1000000:when=1..2 calflow sync cal &
    sleep 0.5; sed 's/,10,/,11,/' cal/city.csv > saved; cat saved > cal/city.csv
    sleep 1; exec 7>> cal/city.csv; wait; exec 7>&-
    printf 'l,1000,2000\n20,10,22\n' > cal/base.csv
    calflow sync cal

**Right:** city.csv ends as `20,11,22`, with one override. Only the cell at speed 1000 was edited, and a cell that's
left alone gets its parent's value (rule 2). This isn't the stale copy that NOTES.md allows for: the save came before
the update, and it was calflow that put it back over the new values.

**Seen:** the slowed run prints `updated city.csv from base.csv`, though city.csv is left as `20,11,20` and the 21 is only
in city.csv.rescued-1. The next prints `overrides in city.csv: 2`. The cell at speed 2000 stays at 20 until someone runs
`inherit`, and is listed as `kept 20 while the base went from 20 to 22`, as if it had been tuned.

### 2. A long calflow.csv takes minutes if variants are listed before their bases
Take 300 base tables, stock/map000.csv to stock/map299.csv, and a copy of each for 30 vehicles, in car00/ to car29/.
Each is 16 x 16. Sort calflow.csv's rows by name, which puts the bases last. Run `sync` with nothing changed.

**Right:** about 2 s, as with the bases first. Rows may come in any order.

**Seen:** the right answer, after 198 s. Every pass takes that long. These times are of the release build:

| Bases x vehicles | Bases first | Sorted by name |
|-|-|-|
| 100 x 10 | 0.2 s | 0.5 s |
| 100 x 30 | 0.6 s | 7.2 s |
| 200 x 25 | 0.9 s | 33.5 s |
| 300 x 30 | 1.7 s | 197.8 s |

### For the owner to decide
Each of these was seen, is as README.md or NOTES.md says, and could hurt. In the first five, the base has 34, city.csv
has a ceiling of 30, and van.csv is a variant of city.csv with no ceiling of its own.

- **A copy that's listed late stays above its parent's ceiling, unlisted.** Copy city.csv to van.csv, let a pass lower
  city.csv, and then list van.csv. Its 34 is an override, and the run says `nothing to review`. Editing the base
  before a copy is listed does the same. Should a newly listed variant's overrides be listed?
- **A heading of `Ceiling`, or a blank one, turns every ceiling off.** city.csv keeps 34, with `nothing to review` and
  exit code 0. Should calflow.csv be invalid then?
- **A tuned cell stays above the ceiling**, which is the open question in NOTES.md. city.csv's 33 is listed, with exit
  code 0. van.csv has that 33 too, and isn't listed.
- **A held city.csv leaves 34 in van.csv as well**, and only city.csv is listed.
- **The value that van.csv is about to inherit can count as tuned.** At a new breakpoint, give the base and city.csv 36,
  and van.csv 30. It's listed as `kept 30 at a new breakpoint where the base has 30`, and stops following.

These are older, and you've answered them before:

- A closed file that's cut short in its last number is believed. A base's 34 became 3 in every variant, with nothing
  listed under a step limit of 50. That now goes for calflow.csv too: a ceiling of 30 cut to 3 lowered all of city.csv.
- A stale copy that missed 17 updates of a cell undoes them, with nothing listed.
- Renaming a variant drops its review items.
- Cells stop following, and are listed, when variants arrive already updated, when a new copy takes a deleted table's
  name, and when two calflow.csv files list one variant.

### What else was tried, and was right
- 16,000 runs against a new model of four tables, with edits, ceilings, new and reversed axes, read-only holds and all
  four decisions. Files, exit codes, and each review item's table, kind and place matched.
- A kill, an I/O error and a full disk at each file system call of a pass that lowers three tables, 2,199 runs in all.
  All recovered, except that a new variant which couldn't be read was then a copy listed late, as above. Records and
  acceptances that were cut at each byte held their table.
- Odd CSV (a byte order mark, CRLF, quotes, blank and ragged rows, exponents, -0), names that aren't UTF-8, links, a FIFO,
  ACLs and owners, odd blocks, output sent into the review list, and one folder inside another.
- Two watchers at once, with subfolders moved and replaced, tables open or read-only, and a flood of events.
- 500 x 500 tables full of abrupt steps and high cells, where each command took under 5 s.

Not tried: running as an ordinary user, NFS, a real power cut, and a draft that's deleted after a crash.

## 2027-01-07, a second review, of 91cc7fb
One new bug, which loses a tuned value. The code is as it was for the review above, so its two bugs are still open.

### 1. Respacing a breakpoint onto a speed or a load that the table already had can overwrite a tuned cell
Respace 2000 to 3000 and 3000 to 4000 in every table, and change no value:

    mkdir cal
    printf 'table,parent,max_step\nbase.csv,,5\nsport.csv,base.csv,\n' > cal/calflow.csv
    printf 'l,1000,2000,3000\n20,10,12,14\n' > cal/base.csv
    printf 'l,1000,2000,3000\n20,10,14,14\n' > cal/sport.csv
    calflow sync cal
    sed -i '1s/.*/l,1000,3000,4000/' cal/base.csv cal/sport.csv
    calflow sync cal

**Right:** sport.csv stays `20,10,14,14`, and its tuned 14 is listed. A tuned cell is never changed automatically
(rule 1). README.md says that when a breakpoint is respaced, a cell that differs from the parent's is listed as a
`new override`, and NOTES.md that a respaced breakpoint is a new one. With 2900 for 3000, that's just what happens.

**Seen:** `updated sport.csv from base.csv`, `nothing to review` and exit code 0. sport.csv is `20,10,12,14`, and no copy
of the 14 is kept. Its own variants lose it too. It's the same under `watch` with the files saved one at a time, and
with loads of 20, 40 and 60 that become 40, 80 and 120.

It takes a tuned value that equals the inherited one which was at the new speed before, as where a curve was
flattened. With other values, the same respacing goes wrong in two more ways, and with 2900 neither does:

- **An item leaves the list undecided** (rules 7 and 8). Start with `10,12,11` in the base and `10,13,11` in sport.csv.
  Change the base's 12 to 11 and sync, which lists the 13 as a moved base. Respace and sync. The 13 should be a
  `new override`, but the run says `nothing to review`.
- **A cell that nobody edited stops following** (rule 2). Start with `10,12,14` in both. After the respacing, sport.csv's
  12 is an override, listed as `kept 12 while the base went from 14 to 12`. It stays 12 when the base goes to 13.

The same files could come from dropping 2000, adding 4000 and editing the values at 3000, and the program's answers
fit that story. So the owner may have to say which is meant. But only respacing is a one-line edit, and taking it for
the other story destroys a tuned value with no warning.

### For the owner to decide
Each of these was seen, and could hurt.

- **Undoing a change in every table stops its cells following, with nothing listed.** Change the base's 20 to 21 and
  sync. Put both files back, as `git checkout .` would. The variant's 20 is now an override, and the run says
  `nothing to review`. It's only listed when the base next moves, and then misses that move. NOTES.md says that an edit
  which matches the parent is an override, but also that one which puts back a replaced value is listed at once.
- **A private table's values aren't private.** With a variant of mode 600 and a umask of 022, its record in .calflow/ has
  mode 644, and `strings` shows its cells. The review list quotes some too. README.md only says that a table keeps its
  mode. Should a record be as private as its table?
- **Another user's half-written table leaves an override for good.** README.md says that it's read as it stands. A pass
  that saw 3, while an unchanged 34 was being saved, left that 34 an override, with nothing listed until the base moved.
- **After a crash and a deleted draft, a new file time is enough to lose the update.** NOTES.md allows that if the table
  is saved. It also happens after `touch`, or a copy of the folder that doesn't keep times. The cells are listed.

### What else was tried, and was right
- Rule 9: 1,500 folders with random histories under five earlier builds, 709 of them left by a kill. Today's build went
  on to give the same tables, review lists and exit codes as the earlier one. Against the last build without ceilings,
  all that's printed matched too.
- 1,378 kills, on a disk that can swap and with swaps refused as on NFS. Then the draft was deleted, the folder copied,
  the table tuned or taken away, or the recovery killed. All recovered, but for the deleted draft above. So did the other
  tables when one became a folder or a FIFO after a crash, or its subfolder a file, a link or immutable.
- 20,000 rewrites of tables with random layouts and spellings, line breaks inside cells and 35-digit numbers, checked by
  another CSV reader. Also odd calflow.csv files, negative blocks, odd folder paths, and file times from long before 1970.
- The review list open, locked or read-only, and tables that are locked, leased, immutable or append-only.
- The watcher under `nohup`, through a link, with its log in the folder or on a full disk, with a path of 6,000 bytes,
  and through 25 s of subfolders being made, moved and removed as fast as possible.
- Updating 9,000 variants at once took 33 s, in proportion to 900. A 1,000 x 1,000 table with two million abrupt steps
  took under 30 s for each command.

Not tried: a real ordinary user or NFS (their refusals were injected with strace), and a real power cut.
