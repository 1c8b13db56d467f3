# Notes

## Open questions about the spec
- **Where does a stacked trial fold to?** Folding it into the trial under it would change what that
  trial reads, which the spec forbids. So accepting always folds into the database, which takes the
  trial's rows, including those that it got from the trials under it. Those trials stay as they were.
- **What does accepting a second sibling mean?** The database becomes exactly what that sibling
  shows, which undoes the first one. Sectors can't be merged row by row. So it's refused unless
  `--overwrite` is given.

## Rules that must always hold
1. Editing, accepting or discarding one trial never changes what another trial reads.
2. The database is untouched until a trial is accepted.
3. A sector is preserved for a trial only if that trial lacks its own copy.
4. A killed fold resumes to exactly the rows that the trial showed.
5. An edit happens whole or not at all, and one that was reported as done survives a power cut.
6. A read never waits for a fold or an edit, and never shows half of one.
7. A damaged sector is reported, and never shown as rows.
