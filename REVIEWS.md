# Reviews

## 2027-01-08, at 674ccbe (after `reset`)
Two bugs. Neither gives a wrong row or loses one.

### What was tried
All of this ran on the built program and a real disk, and found nothing but what's listed below.
- 200 random histories against a separate model, with about 3,700 resets, 3,700 rebases and 2,900
  accepts, counting refusals. They had stacks, paused folds, long keys and rows at a piece's edge. Every
  layer's rows and changes were compared after each step, and so were conflicts and refusals.
- 1,000 kills at random times, over reset, rebase, update, discard and accept. Two readers and two
  writers at once, resetting and folding.
- Five million rows, a cell of 300 MB, 20,000 columns and a stack of 80 trials.
- Odd and cut-off CSV, odd numbers, keys and names, `rows` piped into `load`, a linked folder, one
  database inside another, and files that were emptied, removed, swapped or older.
- Resetting and then accepting the trials of the database in the third format.

### Bugs
**1. One long row can make `rebase` and `conflicts` take minutes.**

    python3 -c "print('sku,note\nterms,' + 'x' * 300000)" > items.csv
    { echo sku,note; seq -f 'sku%07.0f,new' 1000000; } > new.csv
    overlay shop init items.csv
    overlay shop start a
    overlay shop load a items new.csv   # 1.1 s
    overlay shop conflicts a            # 148 s
    overlay shop rebase a               # 141 s

Each should take about 2 s, as it does when that one cell has 10 bytes. NOTES.md allows cells of any
length, and README.md gives 2 s for rebasing a million rows. With a cell of 1 MB, 100,000 new rows take
a minute. It didn't happen with the long row in another table.

**2. A trial's missing file stops commands that need nothing from it.** This one is minor. With
README.md's items.csv:

    overlay shop init items.csv
    overlay shop start a
    overlay shop start b
    overlay shop put a items hammer --set price=1.00
    overlay shop put b items hammer --set price=2.00
    overlay shop start c --on a
    overlay shop put c items hammer --set price=3.00
    rm shop/a.1.overlay
    overlay shop rows c items
    overlay shop accept b
    overlay shop reset a

The last three should work. README.md counts missing sectors as damage, and NOTES.md says that commands
which need no damaged sector work as usual. They do work if the file is emptied and not removed. But each
exits with 1 and `"shop/a.1.overlay": no such file or folder`. `rows a items`, which does need the file,
says the same, without the word "damaged" that NOTES.md promises.

### For the owner to decide
These follow from rules or gaps that README.md or NOTES.md names. Each was seen, and could hurt a user.
1. **Should a rebase warn before it drops what came from a discarded trial?** Change the hammer's price in
   `a`, start `b` on it, discard `a`, and accept a sibling that changed the kite. `accept b` says "To keep
   both, rebase it", and `conflicts b` lists nothing. `rebase b` then succeeds, and the hammer's new price
   is gone for good.
2. **Should a refused command cut files when the manifest is an older copy?** Copy the manifest, edit a
   trial, put the copy back, and run `discard typo`. It says that there's no such trial, but has cut the
   edit from the trial's file, which stays damaged once the right manifest is back. Under an older
   manifest, `accept` also folds the older rows with no warning.
3. **Should a command remove, or write to, a file that's the wrong one?** Swap the .overlay files of two
   edited trials, and reset one. That succeeds, and removes the only copy of the other's edits, though
   README.md only warns against "edits or accepts". A `put` into an older copy of a trial's file can
   succeed too, and that row is damaged once the right file is back.
4. **Should there be a way to give a first-format database its digests?** In a copy of test/first-format,
   write slot 8 of idle.1.overlay over slot 0 of busy.2.overlay. `rows busy items` exits with 0, and row
   020 has the price 1 in place of 7.
5. **Should a fold that has moved nothing be able to give up?** Run `accept a --steps 0`, and empty a's
   file. `base` can't be read, `a` can't be discarded and no other trial can be accepted, though the
   database's file is whole. Only a backup mends it.
6. **Should a reset also free what its edits cost the trials above?** On a million rows, start `upper` on
   `sale`, reprice `sale` and reset it. All three layers have the same rows, but `upper` takes 64 MB, even
   after `reset upper`. Only `rebase upper` frees it. This is akin to NOTES.md's open question.
