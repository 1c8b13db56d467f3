# overlay

overlay lets you try sweeping edits on a database of tables, such as repricing a whole catalog, without
copying the database or touching it. You make the edits in a *trial*, which stores only the 512-byte
*sectors* that it changes. You can have several trials side by side, or stack one on another.

When you've seen the result, discard the trial or accept it. Accepting *folds* it into the database, after
*preserving* a copy of whatever the other trials still need. Reads go on during a fold, and a fold that's
killed can be resumed.

## Trying a new price
Build the program with `stet build -o overlay`, and put it on your PATH. Then run this in an empty folder.
The later examples go on from it.

    printf 'sku,kind,price\nhammer,tool,9.50\nkite,toy,4.00\n' > items.csv
    overlay shop init items.csv
    overlay shop start sale
    overlay shop start control
    overlay shop update sale items --where kind=tool --scale price=0.9 --places 2
    overlay shop changes sale       # - items: hammer,tool,9.50
                                    # + items: hammer,tool,8.55
    overlay shop space              # sale takes one sector, and control none
    overlay shop accept sale
    overlay shop rows base items    # the hammer costs 8.55
    overlay shop rows control items # and here still 9.50

## The commands
DIR is the database's folder. A LAYER is a trial's name, or `base` for the database. A table's first column
is its key.

| `overlay DIR …` | |
|-|-|
| `init [FILE.csv…]` | Makes a database, with a table named after each file |
| `start TRIAL [--on LAYER]` | Begins a trial with the rows that the layer shows now |
| `tables LAYER` | Lists the tables |
| `rows LAYER TABLE [--where C=V]…` | Prints rows as CSV |
| `load TRIAL TABLE FILE` | Adds or replaces rows from CSV (`-` is standard input), and makes the table if it's new |
| `put TRIAL TABLE KEY [--set C=V]…` | Adds or changes one row |
| `update TRIAL TABLE [--where C=V]… [--set C=V]… [--scale C=FACTOR]… [--places N]` | Changes many rows. `--places` needs `--scale` |
| `delete TRIAL TABLE --where C=V…` | Removes rows |
| `changes TRIAL [--against LAYER \| --own]` | Lists the rows that differ from the layer under it. `--against base` shows what accepting would do, and `--own` just the trial's own edits |
| `conflicts TRIAL` | Prints, as CSV, where its own edits clash with the layer under it |
| `rebase TRIAL [--prefer trial\|under]` | Combines its own edits with what the layer under it shows now |
| `reset TRIAL` | Takes back all of its own edits, and gives back their room |
| `space` | Shows each layer's own sectors, how many of them were preserved for it, and its files' size, with its starting point |
| `accept TRIAL [--steps N] [--step-size SECTORS] [--overwrite]` | Makes the database show exactly the trial's rows. Run it again to resume |
| `discard TRIAL` | Throws a trial away |

The program exits with 1 if a command is refused or fails, 2 for a wrong command line, and 3 if output was
lost.

### Scaling prices
`--scale` rounds each number to as many places as it had, unless `--places` is given. Without that, the
whole update is refused if a number would change but round back to itself, as 4 does at a factor of 0.9.
That doesn't catch every price that has lost its trailing zeros: 12 alone still becomes 11, and not
10.80. So prices need `--places 2`.

### Rebasing
Once a trial is accepted, accepting its sibling would undo it, so that's refused unless you add `--overwrite`.
To keep both, rebase the sibling first:

    overlay shop put control items hammer --set kind=hardware
    overlay shop rebase control
    overlay shop accept control
    overlay shop rows base items    # the hammer is hardware, and costs 8.55

A trial's *starting point* is what the layer under it showed when it was started or last rebased, and
its *own edits* are how it differs from that. A rebase keeps just those, so it drops what the trial
inherited from a discarded one, with no warning. It compares each side's exact text with the starting point:
- A table, row or cell that only one side added, changed or lost follows that side. What both did
  alike stands.
- A cell that they changed differently is a conflict. So is each differing cell of a row that both
  added, and a row that one deleted and the other changed.
- A table that both made combines by row. If the trial made or edited a table that the layer has lost,
  or has with other columns, `rebase` and `conflicts` are refused.

A conflict stops the rebase, unless `--prefer` gives each one that side's cell, or for a deletion its
whole row or absence. `conflicts` lists them under `table,key,column,was,trial,under`. For a row that
both added, `was` is empty. For a deletion `column` is too, and the sides read `deleted` or `changed`.

Afterward the trial is as if just started on that layer and edited once. Trials on it keep their rows
and starting points.

### Resetting
To try another price in the same trial, reset it:

    overlay shop start spring
    overlay shop update spring items --scale price=0.9 --places 2
    overlay shop reset spring
    overlay shop space              # spring takes no sectors again
    overlay shop update spring items --scale price=0.95 --places 2

A reset takes a trial back to its starting point, so the edits that a rebase carried over go too. Their
room comes back at once, even if they'd been undone by hand. The trial keeps its name and its layer,
and for `accept` it has made no edit. Trials on it keep their rows and starting points. Like a rebase,
it's refused until any paused fold ends.

It doesn't catch up with the layer under it. If that has changed since the starting point, the trial
still stores the sectors that hide the change, until it's rebased. A trial on a reset one keeps its
preserved sectors too, and rebasing it frees them.

## Looking after a database
### Backing up and restoring
Back up the whole folder while no command is writing:

    cp -a shop backup

A backup needs real copies, and not hard links, since files are changed in place. It has to be writable to be
read, since a read takes a lock in it.

To restore, move the folder aside and rename a complete copy into its place:

    cp -a backup restored
    mv shop mistake
    mv restored shop

If `shop` is a link, you can switch it instead, with `ln -sfn restored shop`. Both are safe at any time.
A command that's running, or waiting for its turn or its input, finishes in the folder that it began in
or exits with 1. So the restored folder doesn't get its change.

Copying files into a folder that's in use isn't safe. Never restore one of the files by itself, and
don't replace one with a link, which isn't followed.

### Write protection
To be sure that experiments leave the database untouched, write-protect its file, and only that one:

    chmod a-w shop/database

Every command but `accept` works as usual. If you can't write the file, `accept` is refused before it
begins: it exits with 1 and names the file, every layer shows what it did, and the trial can still be
edited, rebased, reset or discarded. After `chmod u+w shop/database`, it works again.

This doesn't stop root, who can write any file. Nor does it take back an `accept` that has already begun.
`base` goes on showing that trial's rows, and its fold stops when it next has to write the file.

### Permissions
A file that a command adds to the folder gets the group and permissions of the file `database`, and also
reading and writing for its owner, all less the umask. So with a umask of 022, a `database` of mode 444
gives 644, 440 gives 640, and 400 gives 600. Its group and others never get a permission that `database`
doesn't give them. If the user can't give it that group, it may be for its owner alone.

Existing files keep their modes, as the manifest does when it's replaced. So make a database private with
`chmod 600 shop/*`. If an earlier version left a trial's files read-only, `chmod u+w` them before you edit
that trial or accept another.

## If a file is damaged
A command that needs a damaged sector exits with 1, and says which file is damaged. A file that's an older
copy, another trial's or another database's counts as damaged wherever it differs. Either of a trial's two
files acts as an emptied one if it's missing.

To mend the damage, put the right file back, which is the one that the last change left. If you don't have
it, restore the whole folder from a backup.

**Do that before you run any command that writes.** One that needs no damaged sector works as usual, and
can make things worse:
- It may store sectors in the wrong file, which the right one then lacks.
- If two trials' files are swapped, resetting one removes the other's edits.
- The file `manifest` says what was committed, so an older copy of it is believed. It shows the rows of its
  time, which `accept` folds with no warning, or makes the files that have changed since look damaged. Under
  it, even a refused command that would write can cut newer edits from a trial's file.

A fold never gives up, even if it has moved nothing yet. If it stops at a damaged file, put the right file
back and accept the trial again, or restore the whole folder.

## Limits
- A command holds its input, its output and the pages that it edits in memory.
- Reading a trial opens the file of each layer under it, so the limit on open files bounds a stack's depth.
- `discard` may need room on the disk for one more manifest before it frees any, and `reset` needs room to
  copy the sectors that it keeps.
- The disk has to write one sector without damaging its neighbors.
- A database from an older version still opens. Once this program has changed it, the older one may not
  open it.
- A sector that was saved in the first format has just its own checksum until it's next written, so an older
  or foreign copy of it isn't noticed. No command upgrades them all.
- A trial from the first two formats has no starting point, so `rebase`, `reset`, `conflicts` and
  `changes --own` refuse it.

On a million rows (84 MB), reading a row takes about 10 ms, putting one 25 ms, repricing them all 1 s
and 300 MB of memory, and folding that under two siblings 0.5 s. Every command reads the whole
manifest, so each trial that stores every sector accounts for about 5 ms of a read and 10 ms of a put,
or a fifth more if it edited them all. Rebasing 5,000 rows over the repricing takes 0.2 s, and rebasing
a million 2 s. Resetting the repricing takes 0.2 s, or 0.5 s between two layers that have changed.

## How it works
Rows are in a B+ tree of 4 KB pages (src/tree.stet), each assembled from the topmost copies of its
eight sectors (src/view.stet). A file is a row of *slots*, each of which can hold one sector. The *manifest*
says which slot every copy is in, and has a *digest*, or hash, of it (src/stack.stet). A writer only writes
where the saved manifest doesn't point, and then *commits* by replacing it (src/store.stet). The folder's
files are all named in src/file_names.stet.

Accepting first points `base` at the trial, in one commit. Each step then either preserves a batch
of sectors for the trials that still read them from the database's file, or overwrites that batch.
src/stack/versions.stet explains how `accept` knows that it would undo another trial.

Before a trial first edits a sector, the original is added to its start file. Those sectors, laid over
the trial, are its starting point. A rebase replays the rows that differ (src/rebasing.stet,
src/merging.stet), and writes the trial's two files under new names, which one commit switches to.
A reset switches to a new file too, with just the starting point's sectors that were preserved for the
trial or that the layer under it no longer has.

## What's proved, and what's tested
SPEC.md makes three promises:
1. **Editing or accepting one trial never changes what another trial reads.** It's proved that no step of an
   edit or a fold changes the stored bytes that another trial shows.
2. **A sector is preserved for a sibling only if that sibling lacks its own copy.** It's proved that a trial
   gets copies of just those changing sectors that it shows and doesn't have.
3. **A killed fold resumes to exactly the rows that the trial showed.** It's proved that a half-written step
   changes nothing that's shown, that a resumed fold skips nothing, and that a fold only ends when the
   database holds the bytes that the trial showed.

Those proofs take each step by itself. That the steps fit together on a disk, that rows become bytes and come
back the same, and that commands can run at the same time are only tested. To check it all, run
`stet prove --thorough` and `stet test --thorough --scripts`.

### Proved
Most proofs are about sectors, and not rows. They hold whatever the files contain, as long as a read
gives what was last written there and the manifest is one that this program saved.

Trials:
- Starting, editing, rebasing, discarding or folding a trial doesn't change what any other trial shows.
  A new trial shows just what the layer under it does.
- When sectors change in a layer, each trial directly on it gets a preserved copy of exactly those that
  it shows and has no copy of. No other trial gets any.
- Before a trial edits a sector of its starting point, the original is kept. It's kept just once, and
  never written over. None is kept for a sector that isn't being edited.
- Only a rebase or a reset replaces a starting point or drops its originals, and only for its own trial.

Rebasing and resetting:
- Neither changes a trial during a fold.
- A rebase leaves the database's sectors alone. It makes the trial as if just started on the layer under
  it, and only then stores the combined edits.
- In combining one row, each cell comes from one of the sides, and a side only loses an edit in a
  conflict for which the other is preferred. The row's conflicts are exactly those described above.
- After a reset, none of the trial's sectors is recorded as edited. A reset that takes back edits also
  restores the trial's history, by which `accept` decides whether it needs `--overwrite`.
- A reset trial shows just its starting point, and every other layer shows what it did, provided that
  the reset copies the right sectors to the trial's new file. That it does so is only tested.

Accepting:
- Only `accept` begins or continues a fold. Without `--overwrite`, it only begins one if the database's
  version number is in the trial's history. That this never undoes an accepted trial is only tested.
- A command only begins a fold after it has opened the database's file for writing. That write
  protection stops no other command, and that a refused `accept` changes nothing, is only tested.
- A fold resumes just past the sectors that it has written and synced, and skips none. With a fixed
  `--step-size`, it never takes two steps in a row without moving on.
- A fold only ends when no sector is left, and the database's file then shows exactly what the trial
  did. Until then, the accepted trial and those under it can't be edited or discarded.

Saving and reading:
- Every sector that a layer shows has a slot in a file, and no two sectors share one.
- A writer only writes over, or cuts off, slots that no layer reads and that hold nothing that a fold
  has moved. Whatever a kill leaves in those, every layer shows what it did and the fold can resume.
- A change to the trials isn't reported as done until its manifest has been saved and synced. The
  commands that read never open the database as a writer, or commit.
- A sector that has a digest is only read if it matches the digest of the copy that the layer shows.
  Editing, preserving and folding give a digest to each slot that they write, and change no other's.

Scaling:
- A scaled number is the nearest to the exact product, with halves rounded away from zero.
- If no places are asked for, one factor only leaves a number the same when the exact product does. For
  several factors together, that's only tested.

### Where the proofs stop
Each step of a command is proved by itself. These are only tested:
- That the steps fit together on a real disk: that a sector goes to and comes from the right file and
  offset, that a command doesn't use a slot that it has freed until it commits, that the files of a
  rebase or a reset have new names, and that the manifest is replaced whole and read back the same. So
  it's only tested that the rows and the starting point change together.
- That a command acts on the trial that it names.
- Reading a starting point back, and how much of a start file is kept when space is freed. Finding the
  rows and tables that a rebase combines, storing the combined rows, stopping at a conflict, and what
  `conflicts` prints.
- That a reset gives back the room: that its new file holds no more than it needs, and the old ones are
  removed. Also restoring the history of a trial that was started or rebased before `reset` existed.
- That a digest is made from the bytes that are written, so that a sound database never looks damaged,
  and that `init` gives every sector one. Also which sectors are checked before a fold begins, resumes
  or ends and before a file is cut, and reading the first format.
- That a command stays in the folder that it began in, and the permissions of the files that it adds.
- The locks, and so all that's promised about commands that run at the same time.
- Telling a trial's file or a draft by its name, and so which are removed. Also that a failed command gives
  back its room, and says whether it has made its change.
- The tree, the tables, CSV, the list of changes and what `space` prints. That includes which sectors
  an edit changes, and that the right ones are passed on to be preserved.
- That a valid command isn't refused, such as an `accept` that undoes nothing or a scaling whose
  answer fits. Also reading and printing the numbers that are scaled, choosing their factors and
  places, and applying each factor in turn.

### Checked at run time
Every manifest that's read is checked against its checksum, and every sector against a 64-bit digest
of what was last committed there, which is in the manifest. That notices changed, blank, missing and
misplaced sectors, and older copies, another trial's and another database's. It guards against
accidents, and not forgery.

Every edit is checked to list no sector twice, and to write each one that the trial grows by.

### The tests
The tests in src/end_to_end/ run the whole program on a simulated machine, with a file for each subject. The
scripts in test/ run the built program on a real disk. Power cuts and failing disks are only simulated.

- Random commands are compared with plain models that copy the database for each trial. They predict
  all that's printed, each refusal, and exactly which sectors each trial stores.
- Kills, power cuts and disk failures are tried during init, a start, an edit, a rebase, a reset, a
  discard and a fold. After init, each command that writes also has each disk call fail in turn, and
  runs out of room.
- Every slot of every file is damaged, before and during a fold, and each command but `init` has to
  report that or do just what it would have. Every byte of a manifest is damaged under a read.
  Removing either of a trial's files has to do just what emptying it does.
- Older and foreign copies of each file are put in its place, whole and a slot at a time, before,
  during and after a fold. They have to stop just the layers that read a sector that differs.
- A database in each of the first two formats, with trials and a paused fold, has to act just as a new
  one does, but for starting points. One in the third has to as well, with each of its trials reset.
- A backup is restored before each file operation of each command, by renaming and by switching a link.
- Every file's mode and group are checked before each file operation of each command that writes, after
  init. Access control lists aren't tested.
- Each command but `init` and `accept` has to do the same on a write-protected database as on a writable
  one, also during a paused or killed fold. The random commands are run with protection coming and going too.
- Commands run at the same time, and a real fold of a million rows is killed. Two siblings of that size
  are rebased and accepted in each order, and a repricing of that size has to be reset in under 3 s.
- Layers are compared with a long row in each combination of them, and may only read it a few times.
