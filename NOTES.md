# Notes

## Rules that must always hold
1. Editing, accepting or discarding one trial never changes what another trial reads. A rebase or a
   reset never changes what any other layer reads.
2. The database is untouched until a trial is accepted, and only a user who can write its file ever changes
   what `base` shows. Write-protecting that file stops no command but `accept`.
3. A sector is preserved for a trial only if that trial lacks its own copy.
4. A killed fold resumes to exactly the rows that the trial showed.
5. An edit, a rebase or a reset that's killed or fails leaves the rows and the starting point both as
   before, or both as after. One that was reported as done survives a power cut.
6. A read never waits for a fold or an edit, and never shows half of one.
7. A sector that isn't what was last committed there is reported as damage, and is never shown as
   rows, preserved or folded. One from the first format only has its checksum until it's next written.
8. A kill, a power cut or a failed command never makes a sound database look damaged.
9. A database in an earlier format shows the same rows in every layer, and can be edited and folded.
10. A rebase loses neither side's edit and invents none, except for listed conflicts that `--prefer`
    settles.
11. A trial's starting point is what the layer under it showed when it was started or last rebased.
    Nothing else moves it, and after a reset the trial shows just that. It takes room only in proportion
    to the trial's own edits, and goes with the trial.
12. A command never changes a folder that took its database's place while it ran.
13. Without `--places`, rounding never silently swallows a cell's whole change.
14. A trial's new files give nobody but their owner a permission that the database's file doesn't.

## Other rules
### Tables
- Names of tables and trials are 1 to 64 ASCII letters, digits, `_` or `-`. A key is 1 to 500 bytes
  with no NUL, so that it fits in a page. Other cells are text of any length. Text that isn't UTF-8
  is refused, in a file or on the command line.
- Rows are listed in the order of their keys' bytes, and `--where` compares text exactly.
- A table's columns are fixed, and a CSV file that's loaded has to have them in order. A file with
  the same key twice is refused, and so is an `init` in which two files name the same table.
- `init` has no folder to stay in until it has read its files. It makes the database where its path
  leads then, and is refused if anything but an empty folder is there.
- `update` applies `--set` and then `--scale`. Scaling leaves empty cells empty. Any other cell that isn't
  a plain decimal number of up to 18 places refuses the whole update, and so does a number or an answer
  whose digits don't fit in 64 bits. The message names the first key that's refused for any reason.
- Several factors for one column apply in order, and each result is rounded. Without `--places`, the
  update is refused if any one of them rounds back, or all of them together do. A number rounds back if
  its value does, so `+7` to `7` counts.

### Trials
- A trial is a snapshot, but a plain `changes` compares it with the layer under it as that is now. So it
  lists that layer's later changes too, in reverse. No layer is under the database, so `changes base`
  lists nothing without `--against`.
- A trial on one that's discarded or accepted moves down.
- `rebase` only looks at the layer directly under the trial, so a stack is rebased from the bottom up.
- An edit that a trial has undone neither conflicts nor counts as editing a table.
- In a row that both sides added, an empty cell conflicts with a filled one.

### Accepting
- A stacked trial folds into the database, which takes its rows, including those that it got from the
  trials under it.
- For every command, the database shows a trial's rows from the moment that `accept` begins folding, which
  can't be undone. It doesn't begin if a sector that it would copy is damaged. Write protection is the last
  of the refusals that it checks for.
- Until a fold ends, no other trial can be accepted. Once it ends the trial is gone, so accepting it again
  says there's none.
- `accept` needs `--overwrite` unless the database is as the trial once was: as the database was when
  the lowest trial under it began, or after some of the edits that led from there to the trial.
- A rebased trial that equals its layer counts as unedited, so accepting it outdates no more than
  accepting the layer would.
- A reset trial needs `--overwrite` if the database has moved on since its starting point, even by
  accepting a trial that was started on its edits.
- The version before `reset` didn't save all that a trial came from. So after resetting a trial that it
  started or rebased, `accept` may ask for `--overwrite` needlessly, but never fails to ask. That only
  happens to trials that were stacked: a rebased one that differs from its layer once it's reset, or
  a lower one that was edited after the upper one.

### Waits, failures and damage
- Commands that write take turns, so one waits for a running fold, but not for a paused one. They
  also wait for reads that began before their last commit. After 10 s, they say so on standard error.
- A command that fails has changed no layer's rows, unless its message says that the change may have
  been saved, or that the trial is accepted. Failing to free unused space is only a warning.
- A read may show the change of a command that was killed or failed in its last sync. A power cut
  can undo that change, whole, until the next command that writes.
- Only `rebase`, `reset`, `conflicts` and `changes --own` need a starting point's sectors, and they need
  all. `reset` also needs the same sectors of the layer under the trial, and those that it copies.
- A fold needs the sectors that it has already folded, both to resume and to end.

### Room and files
- An edit never writes over the copy that it replaces, so a trial's overlay file can be up to twice the
  size of its sectors. Its start file takes at most one more sector for each that it has edited, even
  if it has undone the edit. The database's file keeps the pages of deleted rows, which are used again.
- A reset trial keeps the sectors that were preserved for it, and is preserved the original of each
  edited one that the layer under it no longer has.
- A trial on a rebased or reset one is preserved each sector that it lacks and that the rebase drops or
  writes, or the reset takes back, even if the bytes come out the same.
- A command that fails gives back the room that it hadn't committed. After a kill, the next command
  that writes does, except in a damaged file, which may be another one under the wrong name. A killed
  rebase's or reset's files also stay for as long as its trial's sectors can't be read, and what a
  killed fold added to the database's file stays for as long as that's write-protected.
- If room is given back but not synced, a power cut may take it again until the next command that writes.
- A trial's files are NAME.N.overlay and NAME.N.start, with .rK after the N once it's been rebased, or
  had edits reset, K times. Other files in the database's folder are left alone, unless one is named
  like those, and either N is a number that the database has used and that no remaining trial has, or
  just the K differs from a remaining trial's.
- A new file begins as an empty draft, named .overlay-draft-N. A kill can leave one, so each command that
  writes removes any file with such a name.
