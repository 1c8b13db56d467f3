# overlay

A storage engine for tables, on which you can try edits without copying the database. A *trial*
keeps only the 512-byte sectors that it changes, in a file of its own, and can be stacked on
another. Discard it, or accept it to fold it into the database. Reads go on during a fold, and a
fold that's killed resumes.

## Using it
Build it with `stet build -o overlay`. Then, with that on your PATH:

    printf 'sku,kind,price\nhammer,tool,9.50\nkite,toy,4.00\n' > items.csv
    overlay shop init items.csv
    overlay shop start sale
    overlay shop start control
    overlay shop update sale items --where kind=tool --scale price=0.9
    overlay shop changes sale       # - items: hammer,tool,9.50
                                    # + items: hammer,tool,8.55
    overlay shop space              # sale takes one sector, and control none
    overlay shop accept sale
    overlay shop rows base items    # the hammer costs 8.55
    overlay shop rows control items # and here still 9.50

A LAYER is a trial's name, or `base` for the database. A table's first column is its key.

| `overlay DIR …` | |
|-|-|
| `init [FILE.csv…]` | Makes a database, with a table named after each file |
| `start TRIAL [--on LAYER]` | Begins a trial with the rows that the layer shows now |
| `tables LAYER` | Lists the tables |
| `rows LAYER TABLE [--where C=V]…` | Prints rows as CSV |
| `load TRIAL TABLE FILE` | Adds or replaces rows from CSV (`-` is standard input), and makes the table if it's new |
| `put TRIAL TABLE KEY [--set C=V]…` | Adds or changes one row |
| `update TRIAL TABLE [--where C=V]… [--set C=V]… [--scale C=FACTOR]… [--places N]` | Changes many rows |
| `delete TRIAL TABLE --where C=V…` | Removes rows |
| `changes TRIAL [--against LAYER]` | Lists the rows that differ from the layer under it. `--against base` shows what accepting would do |
| `space` | Shows each layer's own sectors, how many of them were preserved for it, and its file's size |
| `accept TRIAL [--steps N] [--step-size SECTORS] [--overwrite]` | Makes the database show exactly the trial's rows. Run it again to resume |
| `discard TRIAL` | Throws a trial away |

It exits with 1 if a command is refused or fails, 2 for a wrong command line, and 3 if output was lost.

## How it works
Rows are in a B+ tree of 4 KB pages (src/tree.stet), each assembled from the topmost copies of its
eight sectors (src/view.stet). A manifest says where every copy is (src/stack.stet). A writer only
writes where the saved manifest doesn't point, and then replaces it (src/store.stet).

Accepting first points `base` at the trial, in one commit. Each step then either preserves a batch
of sectors for the trials that still read them from the database's file, or overwrites that batch.

On a million rows (84 MB), reading a row takes about 10 ms, repricing them all 1.6 s and 300 MB of
memory, and folding that under two siblings 1 s. A command holds its input, its output and the pages
that it edits in memory. The disk has to write one sector without damaging its neighbors.

## What's proved, and what's tested
The proofs are about the manifest, which says where each layer reads each sector from:
- Recording an edit or a discard leaves every other layer reading from the same places. That needs
  the trials above to have been given their copies first, which is checked on every call.
- The sectors chosen to be preserved for a trial are exactly the changing ones that it shows and
  has no copy of. It keeps the copies that it had, and only layers that read what it read are moved
  to the new ones.
- A fold chooses to overwrite only sectors that no trial reads from the database's file. Its next
  step passes over none of the accepted trial's sectors. When it ends, only layers that read what
  that trial read are moved to the file.
- The slots chosen for new copies hold none of the trial's current ones.

That the files hold the bytes which the manifest says is only tested, and so are the tree, the
tables, the list of changes and the locks. Tests compare random work with a model that copies the
database for each trial, try kills, power cuts and disk failures during init, an edit, a discard and
a fold, run commands at the same time, and kill a real fold of a million rows. Checksums are checked
on every read.
