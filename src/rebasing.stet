// Carries a trial's own edits over to the layer under it, a row at a time.
import csv
import error
import ./merging { Conflict, Side }
import ./rows { Row }
import ./tables { Table }
import ./tree { Tree }

// A row that the trial has edited: as it was at the starting point, and as each side has it now.
data EditedRow { key: Str, was: [Text]?, trial: [Text]?, under: [Text]? }

// Gives `under` the trial's own edits. It fails if there's a conflict and no side is preferred.
pub fn apply(start: Tree, trial: Tree, edit under: Tree, preferred: Side?) {
  // A conflict is only settled for the side that was asked for.
  claim before merging.combine(_, _, _, side) { preferred is none or preferred == side }

  var has_conflict = false
  replay(start, trial, edit under, preferred else :under, (_, _, _) => has_conflict = true)
  if has_conflict and preferred is none {
    fail error.other(
      "the trial's edits clash with the layer under it. List them with the conflicts command, and add --prefer trial or --prefer under to settle them"
    )
  }
}

pub fn list_conflicts(start: Tree, trial: Tree, take under: Tree) -> Text {
  var lines = "table,key,column,was,trial,under\n"
  replay(start, trial, edit under, :under, (target, row, conflict) => {
    csv.add_exact_row(edit lines, row.describe(target, conflict), ',', :lf)
  })

  lines
}

fn EditedRow.describe(self, target: Table, conflict: Conflict) -> List<Text> {
  match conflict {
    :cell(at) => [
      target.name,
      @key,
      target.columns[at],
      cell(@was, at),
      cell(@trial, at),
      cell(@under, at),
    ]
    :deletion => [target.name, @key, "", "", fate(@trial), fate(@under)]
  }
}

fn cell(row: [Text]?, position: Int) -> Str {
  if row is some(cells) { cells[position] } else { "" }
}

fn fate(row: [Text]?) -> Str {
  if row is none { "deleted" } else { "changed" }
}

// Makes the trial's own edits to `under`, and reports each conflict in order.
fn replay(
  start: Tree,
  trial: Tree,
  edit under: Tree,
  preferred: Side,
  report: fn(Table, EditedRow, Conflict),
) {
  var checked = Map<Text, Table>()
  rows.each_change(start, trial, (name, was, now) => {
    if not checked.has(name) { checked[name] = combinable_table(start, trial, under, name) }

    key = (now else was else panic("one side has the row"))[0]
    below = rows.get(under, name, key)
    row = EditedRow { key, was, trial: now, under: below }
    for conflict in merging.conflicts(was, now, below) { report(checked[name], row, conflict) }

    // Putting back the same row changes no sector, and keeps its pages at hand for the next lookup.
    match merging.combine(was, now, below, preferred) {
      some(combined) => rows.put(edit under, name, combined)
      none => rows.remove(edit under, name, key)
    }
  })
}

// Opens a table that the trial has made or edited.
fn combinable_table(start: Tree, trial: Tree, under: Tree, name: Str) -> Table {
  edited = tables.open(trial, name)
  if tables.find(under, name) is some(below) {
    if below.columns != edited.columns {
      fail error.other("the layer under the trial has the table {name} with other columns")
    }
  } else if tables.find(start, name) is not none {
    fail error.other("the trial has edited the table {name}, which the layer under it has lost")
  }

  edited
}
