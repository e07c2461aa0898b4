# calflow

Engine engineers keep tables of settings by speed and load, with a full copy for each vehicle variant. calflow is a
Linux program that keeps those copies in step. When you save a base table, it carries the changed cells into the
table's variants, and on into theirs.

A cell that someone edits in a variant becomes an *override*, which calflow leaves alone. It writes a *review list* of
what a person should look at, such as an override whose base value has moved, or an abrupt step between two
neighboring cells.

Build it with `stet release -o out/calflow`, and put out/ on your PATH.

## Watch a folder
A table is a CSV file, with speeds across and loads down. The folder's calflow.csv lists each table's parent, and the
largest step between neighboring cells that isn't abrupt. A variant with no `max_step` has its parent's.

Make a base table, and a variant in which the 12 has been tuned to 13:

    $ mkdir spark
    $ printf 'table,parent,max_step\nbase.csv,,5\nsport.csv,base.csv,\n' > spark/calflow.csv
    $ printf 'load/rpm,1000,2000\n20,10,12\n80,8,9\n' > spark/base.csv
    $ printf 'load/rpm,1000,2000\n20,10,13\n80,8,9\n' > spark/sport.csv

Start the watcher in the background. Each `sleep` here gives it a moment to do its work.

    $ calflow watch spark & sleep 1
    found sport.csv with overrides: 1
    nothing to review

Now change the base's 10 to 7, and its 12 to 11:

    $ printf 'load/rpm,1000,2000\n20,7,11\n80,8,9\n' > spark/base.csv; sleep 1
    updated sport.csv from base.csv
    2 items to review in calflow-review.csv

sport.csv has taken the 7 and kept its 13. The review list says that the base has moved under the 13, and that the step
up to it is now abrupt.

    $ cat spark/sport.csv
    load/rpm,1000,2000
    20,7,13
    80,8,9
    $ cat spark/calflow-review.csv
    table,kind,speed,load,detail
    sport.csv,base moved,2000,20,kept 13 while the base went from 12 to 11
    sport.csv,abrupt step,1000,20,from 7 to 13 at speed 2000 and load 20 is more than 5

The watcher runs until you stop it. If you'd rather not leave it running, `calflow sync spark` does the same job once.

    $ kill $!

## Work the list down
An item stays on the review list until its cause goes, or you make a decision about it. To see that, lower the base's
idle column on purpose. That leaves two abrupt steps in each table, and the moved base. `accept` takes steps off the list.

    $ printf 'load/rpm,1000,2000\n20,2,11\n80,3,9\n' > spark/base.csv
    $ calflow accept spark base.csv 1000 all
    updated sport.csv from base.csv
    base.csv accepts the step from 2 at speed 1000 and load 20 to 11 at speed 2000 and load 20
    base.csv accepts the step from 3 at speed 1000 and load 80 to 9 at speed 2000 and load 80
    2 items to review in calflow-review.csv

sport.csv has the same step from 3 to 9, so that has left the list too. Its step from 2 to 13 is its own.
Accept that one as well, and `keep` the override. `accepted` then shows which steps were left off.

    $ calflow accept spark sport.csv 500..1500 20
    sport.csv accepts the step from 2 at speed 1000 and load 20 to 13 at speed 2000 and load 20
    1 item to review in calflow-review.csv
    $ calflow keep spark sport.csv all all
    sport.csv keeps 13 at speed 2000 and load 20, where base.csv has 11
    nothing to review
    $ calflow accepted spark
    table,kind,speed,load,detail
    base.csv,accepted in base.csv,1000,20,from 2 to 11 at speed 2000 and load 20 is more than 5
    base.csv,accepted in base.csv,1000,80,from 3 to 9 at speed 2000 and load 80 is more than 5
    sport.csv,accepted in sport.csv,1000,20,from 2 to 13 at speed 2000 and load 20 is more than 5
    sport.csv,accepted in base.csv,1000,80,from 3 to 9 at speed 2000 and load 80 is more than 5

An acceptance is of those two cells with those two values. It ends for good when either value changes, or the
cells stop being neighbors, though not while the table is open for writing. It flows down through the variants
that have the same step, and stops at one whose limit is smaller than its parent's, or whose parent can't be read.

## Commands
| Command | What it does |
|-|-|
| `calflow watch spark` | Updates the variants and the review list whenever a table is saved, until it's stopped |
| `calflow sync spark` | Does that once |
| `calflow keep spark sport.csv 2000 20` | Takes each override in the block off the list, until its base moves again |
| `calflow inherit spark sport.csv 2000 20` | Gives up each override in the block, so its cell follows the parent again |
| `calflow accept spark base.csv 1000 all` | Takes each listed step with a cell in the block off the list |
| `calflow reopen spark base.csv 1000 all` | Ends the table's own acceptances with a cell in the block. One from above is reopened there |
| `calflow accepted spark` | Syncs, and prints the abrupt steps that are left off the list |

`keep`, `inherit`, `accept` and `reopen` are the *decisions*. In each, the speed and the load choose a *block* of cells.
Each is a number, `all`, or a range such as `-20..37.5`. A range includes its ends, which may come in either order
and needn't be *breakpoints*, the speeds and loads that head a table. A block with nothing to act on is refused.

Every command brings the whole folder up to date, in what's called a *pass*. The commands can run at the same time.

The exit code is 1 for a failure, 2 for a wrong command line, and 3 if a table is *held*. That's one whose axes differ
from its parent's, that can't be read, or whose update has to wait because it's read-only, open for writing or another
user's. It's on the review list, and catches up by itself.

Overrides and acceptances are remembered in the folder's .calflow/, so back that up with the tables.

## Give a variant a ceiling
calflow.csv may have a fourth column, `ceiling`. A cell inherits the smaller of its parent's value and its table's
ceiling. An empty one means none, whatever the parent's is. This city variant runs on poor fuel, and mustn't pass 30.

    $ mkdir advance
    $ printf 'table,parent,max_step,ceiling\nbase.csv,,10,\ncity.csv,base.csv,,30\n' > advance/calflow.csv
    $ printf 'load/rpm,1000,2000,3000\n20,28,32,34\n' > advance/base.csv
    $ printf 'load/rpm,1000,2000,3000\n20,28,32,33\n' > advance/city.csv
    $ calflow sync advance
    found city.csv with overrides: 1
    updated city.csv from base.csv
    1 item to review in calflow-review.csv
    $ cat advance/city.csv advance/calflow-review.csv
    load/rpm,1000,2000,3000
    20,28,30,33
    table,kind,speed,load,detail
    city.csv,over ceiling,3000,20,33 is more than 30

The 32 followed the base, so it was lowered. **The 33 was tuned, and a ceiling never changes an override.** It's
listed until you lower it yourself or give it up:

    $ calflow inherit advance city.csv all all
    updated city.csv from base.csv
    city.csv gives up 33 at speed 3000 and load 20, and inherits 30 from base.csv
    nothing to review

Both cells still follow the base, and rise again if the ceiling is raised or removed. city.csv's own variants get the
lowered values. If you've been typing in 30 by hand, `inherit` makes those cells follow again too.

What a cell would inherit is its *base value* on the review list. So a new ceiling can move an override's base, and
here a parent's move from 34 to 36 doesn't. A base table may have a ceiling, but is never written. Its cells above it
are listed, as are those of a held variant. That doesn't change the exit code, and `accept` doesn't apply to it.

Other columns of calflow.csv are ignored. But if none is headed `ceiling`, a number in one of them makes the file invalid,
so that a misspelled heading can't turn the ceilings off. To keep a column of years, add an empty `ceiling` column.

## Undo a change
To undo a change, put the base back, with or without its variants, as `git checkout .` does. An inherited cell goes on
following if it's put back to one of the last 16 values that calflow replaced there, and that's also what it would
inherit in that pass. Any other edit is an override. **So is a variant that's put back in an earlier pass than its
parent.** Put the parent back first, or both at once, or use `inherit` afterward.

## Change the speeds or loads
If a variant gains a speed or a load, or one is respaced, each new cell that differs from the parent's, and from
what it would inherit under a ceiling, is an override too. It's listed as a `new override` until you `keep` it
or `inherit`.

The files can't say whether you respaced an axis, or dropped one breakpoint and added another. So if an axis has both
lost and gained one, each of its breakpoints that's now in another column or row counts as new. After 1000,2000,3000
becomes 1000,3000,4000, that includes 3000. But an override that still has the value which was recorded at its speed and
load stays as it was, listed or not. Only adding, only dropping or reversing makes no old breakpoint new.

## A folder that several people save in
Run calflow as root, on the machine whose disk has the folder, as in `sudo calflow watch spark`. Linux only
tells root, or a file's owner, that an editor has the file open. Each table keeps its owner and mode.
`keep`, `inherit`, `accept` and `reopen` then need root too, unless others can write in .calflow/.

Run as an ordinary user, calflow updates only that user's variants. Anyone else's is held while an update
is due. Its edits still count, its overrides are still listed, and it passes its own values on. It catches
up when its owner or root runs `calflow sync`. For people to take turns like that, each has to be able to
write in the folder, its subfolders and .calflow/, and to read what the others put there, as with a shared
group, the setgid bit and a umask of 002. An editor that saves by renaming makes the table its user's. And
calflow can't see that another user's table is only half written, so that's read as it stands.

On NFS, Linux tells nobody what's open, not even root. Other users' variants are held there, and those of
calflow's own user are updated, which can lose a save that's made through an open file or in the instant
before. So use a local disk.

## Limits
- The rule for respacing can guess wrong. If you respace, and a cell lands on a speed and load where an override had that
  very value, it's taken for that override. So an untouched cell can stop following, and an undecided one can leave the list.
  To avoid that, respace to breakpoints that the table doesn't have, sync, and then go on to the ones that you want.
- If you really did drop one breakpoint and add another, the cells that shifted are judged afresh. One that's due an update
  becomes a `new override`, and one that you've just tuned to its parent's value follows. To avoid that, sync in between.
- At a respaced breakpoint, a tuned cell that has its parent's value, or what it would inherit, follows from then on.
- A copy that's listed after its parent has changed, or been lowered to a ceiling, keeps the old values as overrides, and
  they aren't on the review list. So list a copy, and let calflow see it, before its parent changes.
- A cell over a ceiling is listed for the table with that ceiling, and not for its variants that have none, though they
  inherit the value.
- A renamed table is a newly listed variant. Its review items go, and its overrides are just the cells that
  differ from its parent's and from what they'd inherit, so review its items before you rename it.
- A new table under a deleted one's name is the old one coming back. It has the old overrides, and each cell
  that differs from the old table's becomes one.
- A variant belongs in only one calflow.csv. If an inner and an outer folder both list it, each takes the
  other's updates for edits.
- A private table's record in .calflow/, and the review list, can show its cells to other users.
- If calflow reads another user's table while it's half written, that can leave an override which isn't listed until its
  base moves.
- An update is first written to a hidden draft beside its table. If you delete that after a crash, a new time on the
  table's file counts as a save, even one from `touch` or from copying the folder. The update is then taken as done, so
  the cells that missed it become overrides, and are listed.

## What's proved
In short, it's proved that the rules give each cell the right value and leave overrides alone, that they find just the
right items for review, and that a decision changes only its block. The work with files is mostly only tested, and so
are watching and recovery from a crash. The next section says more about that.

Each rule below is proved of one step of a run, given the numbers and records that the step is handed.

### How cells get their values
- An override, or a cell that has just been edited, keeps its value, whatever the ceiling, unless its breakpoint counts
  as new. Every cell that follows gets its parent's value, or the ceiling if that's smaller. So calflow never changes a
  cell to a value above the ceiling.
- A table gets no new values while its axes differ from its parent's. If they match, its values are always worked out.
- Working a cell out a second time changes nothing. So a value that calflow wrote, and remembered, isn't taken for an edit.
- An undo leaves its cell just as if calflow had made that update, so it takes its parent's next value.
- When you tune an inherited cell, the value that you replaced is remembered as its base. If you put back one of the
  last 16 values that calflow replaced there, that one is, so a stale save shows up as a moved base.
- In a newly listed variant, an override's base is what it would inherit. At a new breakpoint, it has none.
- No pass changes an override's remembered base, or gives it one, while its speed and load stay on the axes, unless
  they count as new after a respacing and it has another value.
- After respacing, an override that has neither its parent's value nor what it would inherit is still an override, with
  its value. An untouched cell that's up to date goes on following, unless an override had that value at its new speed
  and load. Both are for axes that are respaced or unchanged, so respacing one while you reverse or extend the other is
  only tested.

### What's found for review
Each of these is found with the right place and values.

- The moved bases are exactly the overrides whose remembered base isn't today's.
- The new overrides are exactly those with no base. So a known variant's cell at a new breakpoint is found if it has
  neither the parent's value nor what it would inherit, whatever the parent has later.
- The abrupt steps are exactly the neighbors that differ by more than the limit.
- The cells over a ceiling are exactly those above it. They're found in a held table too, if it can be read.
- An abrupt step is left off the list just if the same cells and values are accepted in its table, or are left off for
  its parent and its own limit is no smaller. The nearest table that accepted it is the one named.

### What a decision records
- What `keep` or `inherit` records leaves no moved base or new override in its block, and changes no cell but the
  block's overrides. Neither records anything if the table, as it was read, has an edit that calflow hasn't recorded.
- `accept` adds just the table's listed steps that touch the block, and `reopen` removes just its acceptances that
  touch the block. Neither changes an override.
- Each of the four decisions is recorded in one save.
- When a pass reads a table, it ends an acceptance only if the table is closed and no longer has that step. That every
  such acceptance does end, and which ones an update ends, are only tested.

### How calflow.csv is understood
- Once the file has been read and found valid, each row gives one table, with the parent that it names, its own step
  limit or else that parent's, and its own ceiling or none.
- Parents are dealt with before their variants.

### When files are written
- A table is only updated by the rules for cells, from the parent and the ceiling that calflow.csv gives it, and not if it
  was found open or read-only. It's checked on every write that the new CSV reads back as the intended values.
- An update that has to wait, because its table is open, read-only or another user's, isn't remembered as done.
- A table is only replaced if the last check found that it belongs to calflow's own user, or that Linux will say whether
  it's open. That check itself is only tested, as is keeping an old copy that may be open.
- Before an update replaces a table, the new copy and a note of the update are saved, and the table is seen to be
  unchanged. Recovery runs at the start of each run, and between an update that fails and the next.
- Before a save is put back, the note of the update is saved again. Whether the update stands is decided and recorded
  before any save is set aside.
- A pass goes on to write the review list, unless it fails at calflow.csv, at recording new cells or at recovery.

## What's only tested
- **It isn't proved that an update comes out right on disk.** It's only tested that one which is due does happen, that no
  save is lost, and that the right copy ends up in place and remembered, after a crash or a save in the middle of it.
- Unless a rule above says otherwise, it's only tested that a run hands each step the right numbers and records, and
  writes what it finds to the review list. So it's also only tested that a change goes all the way down through
  variants of variants.
- Reading the command line, numbers, files and records is only tested. That includes accepting a valid calflow.csv, and
  refusing a number under a misspelled heading.
- Watching is only tested.

The tests run the whole program on a simulated machine, and compare it with plain models, through edits, undos,
decisions, acceptances, holds, new and respaced axes, ceilings and changes to calflow.csv. They try a kill, a power cut,
a failing disk and an editor's save at each file operation of an update. They interrupt each kind of decision, and they
move, delete, open or unlist files between a crash and the next run. They also run one folder inside another, and run as
root and as ordinary users on each other's tables.

The scripts in test/ use real files, signals and kills, but only one user. They also time long lists of tables in
several orders.

To check all of this, run `stet prove --thorough`, and then `stet test --thorough --scripts`.
