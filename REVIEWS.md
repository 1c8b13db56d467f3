# Reviews

## 2027-01-08, at 674ccbe (after `reset`)
Two bugs. Neither gives a wrong row or loses one.

### What was tried
All of this ran on the built program and a real disk, and found nothing but what's listed below.
- 200 random histories against a separate model, with about 3,700 resets, 3,700 rebases and 2,900
  accepts, counting refusals. They had stacks, paused folds, long keys and rows at a piece's edge. Every
  layer's rows and changes were compared after each step, and so were conflicts and refusals.
- 1,000 kills at random times, over reset, rebase, update, discard and accept. Two readers and two
  writers at once, resetting and folding.
- Five million rows, a cell of 300 MB, 20,000 columns and a stack of 80 trials.
- Odd and cut-off CSV, odd numbers, keys and names, `rows` piped into `load`, a linked folder, one
  database inside another, and files that were emptied, removed, swapped or older.
- Resetting and then accepting the trials of the database in the third format.

### Bugs
**1. One long row can make `rebase` and `conflicts` take minutes.**

    python3 -c "print('sku,note\nterms,' + 'x' * 300000)" > items.csv
    { echo sku,note; seq -f 'sku%07.0f,new' 1000000; } > new.csv
    overlay shop init items.csv
    overlay shop start a
    overlay shop load a items new.csv   # 1.1 s
    overlay shop conflicts a            # 148 s
    overlay shop rebase a               # 141 s

Each should take about 2 s, as it does when that one cell has 10 bytes. NOTES.md allows cells of any
length, and README.md gives 2 s for rebasing a million rows. With a cell of 1 MB, 100,000 new rows take
a minute. It didn't happen with the long row in another table.

**2. A trial's missing file stops commands that need nothing from it.** This one is minor. With
README.md's items.csv:

    overlay shop init items.csv
    overlay shop start a
    overlay shop start b
    overlay shop put a items hammer --set price=1.00
    overlay shop put b items hammer --set price=2.00
    overlay shop start c --on a
    overlay shop put c items hammer --set price=3.00
    rm shop/a.1.overlay
    overlay shop rows c items
    overlay shop accept b
    overlay shop reset a

The last three should work. README.md counts missing sectors as damage, and NOTES.md says that commands
which need no damaged sector work as usual. They do work if the file is emptied and not removed. But each
exits with 1 and `"shop/a.1.overlay": no such file or folder`. `rows a items`, which does need the file,
says the same, without the word "damaged" that NOTES.md promises.

### For the owner to decide
These follow from rules or gaps that README.md or NOTES.md names. Each was seen, and could hurt a user.
1. **Should a rebase warn before it drops what came from a discarded trial?** Change the hammer's price in
   `a`, start `b` on it, discard `a`, and accept a sibling that changed the kite. `accept b` says "To keep
   both, rebase it", and `conflicts b` lists nothing. `rebase b` then succeeds, and the hammer's new price
   is gone for good.
2. **Should a refused command cut files when the manifest is an older copy?** Copy the manifest, edit a
   trial, put the copy back, and run `discard typo`. It says that there's no such trial, but has cut the
   edit from the trial's file, which stays damaged once the right manifest is back. Under an older
   manifest, `accept` also folds the older rows with no warning.
3. **Should a command remove, or write to, a file that's the wrong one?** Swap the .overlay files of two
   edited trials, and reset one. That succeeds, and removes the only copy of the other's edits, though
   README.md only warns against "edits or accepts". A `put` into an older copy of a trial's file can
   succeed too, and that row is damaged once the right file is back.
4. **Should there be a way to give a first-format database its digests?** In a copy of test/first-format,
   write slot 8 of idle.1.overlay over slot 0 of busy.2.overlay. `rows busy items` exits with 0, and row
   020 has the price 1 in place of 7.
5. **Should a fold that has moved nothing be able to give up?** Run `accept a --steps 0`, and empty a's
   file. `base` can't be read, `a` can't be discarded and no other trial can be accepted, though the
   database's file is whole. Only a backup mends it.
6. **Should a reset also free what its edits cost the trials above?** On a million rows, start `upper` on
   `sale`, reprice `sale` and reset it. All three layers have the same rows, but `upper` takes 64 MB, even
   after `reset upper`. Only `rebase upper` frees it. This is akin to NOTES.md's open question.

## 2027-01-08, at af4120a (a second look at the same code)
One new bug, which loses data, and one more way to meet the slow rebase above.

### What was tried
This looked where the review above didn't, on the built program. It found nothing but what's listed below.
- 1,590 runs in which a system call failed, the disk stayed full from some call on, or the command was
  killed at a call, over start, update, delete, reset, rebase, discard and accept. Each left the rows
  and own edits as before or as after, and a retry worked. Power wasn't cut, but the traced calls of
  init, put and accept sync in the right order.
- 1,500 random histories that builds of the first three formats began and today's finished, against a
  separate model, with about 7,700 resets, 7,300 rebases and 5,400 tries at accept in all. No row was
  wrong, and no plain `accept` undid another. The needless `--overwrite` that NOTES.md names was only
  seen by hand, just as it says. The older builds refuse today's database.
- A folder replaced while in use, linked files, permissions, odd folder names, CSV from pipes, and
  arguments that look like options. Three inits at once, and 40 updates of one cell at once.
- 10,000 tables, 300,000 keys of about 500 bytes, a stack of 400, and a million rows folded under 49 siblings.

### Bugs
**1. A command that's running when a backup is restored destroys what's in the backup.**

    { echo sku,price; seq -f 'sku%07.0f,9.50' 1000000; } > items.csv
    overlay shop init items.csv
    overlay shop start keep
    overlay shop put keep items sku0000001 --set price=1.00
    overlay shop start sale
    cp -a shop backup
    overlay shop discard keep       # by mistake, so restore the backup
    overlay shop update sale items --scale price=0.9 &
    sleep 0.2; mv shop mistake; mv backup shop; wait
    overlay shop rows keep items

The last command should print `keep`'s rows. The update should finish in the folder that it began in, or
fail, since editing one trial never changes what another reads. README.md advises restoring the whole
folder, and only says that no command may be writing while it's backed up. But in 10 runs of 10 the
update said "changed 1,000,000 rows", and then there was "no trial keep". Its files were in neither
folder. The same happens if `shop` is a link, and `ln -sfn backup shop` switches it.

A running `accept` can ruin the database itself. Reprice those rows in `sale`, back up, and restore in the
same way 4 to 160 ms into `accept sale`. In 20 of 40 runs, that changed the restored folder:
- 2 printed "accepted sale", and left `rows base items` failing with "shop/database is damaged".
- 13 left a fold that can't end. `accept sale` says "damaged", and `discard sale` is refused.
- 1 removed `sale`'s files but kept the trial, and 4 finished the accept in the restored folder.

**2. One long row makes `changes` slow too.** This adds to bug 1 of the review above, which only names
`rebase` and `conflicts`. Here the new rows have to be long as well.

    python3 -c "print('sku,note\nterms,' + 'x' * 1000000)" > items.csv
    { echo sku,note; seq -f "sku%07.0f,$(printf 'd%.0s' $(seq 800))" 100000; } > new.csv
    overlay shop init items.csv
    overlay shop start a
    overlay shop load a items new.csv   # 1 s
    overlay shop changes a              # 61 s

It should take about 1.4 s, as it does when the one cell is short.

### For the owner to decide
Each was seen, and could hurt a user. The numbers go on from the questions above.

7. **Should `--scale` warn when rounding swallows the change?** Spreadsheets often drop trailing zeros,
   and each cell is rounded to as many places as it had. So `--scale price=0.9` turns 9.5, 4 and 1 into
   8.6, 4 and 1, and just says "changed 1 row". NOTES.md gives that rule, but README.md doesn't say that
   such prices need `--places 2`.
8. **Should a trial's files be as private as the database's?** After `chmod 600 shop/*`, editing a new
   trial makes its .overlay and .start files with mode 644, and the .start file holds the database's own
   rows. A folder of mode 700 does protect them.
9. **Should a read-only copy be readable?** After `chmod -R a-w` on a backup, `rows` and `space` exit
   with 1 and `"…/readers.0": access is denied`, without root's override. So a write-protected backup has
   to be copied before it can be checked.
10. **Should README.md warn against backing up with hard links?** After `cp -al shop backup`, an `accept`
    in `shop` leaves `rows base items` in the backup failing with "damaged".
