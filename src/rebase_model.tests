// A plain model of a rebase, which compares every table, row and cell of three full copies. It's
// written from README.md, and shares no code with the program.
import ./table_model { Refusal, Row, Tables }

pub data Rebased { tables: Tables = Map(), conflicts: List<Row> = [] }

// Conflicts go to the layer under the trial, unless `prefers_trial`.
pub fn rebased(start: Tables, trial: Tables, under: Tables, prefers_trial: Bool) -> Rebased {
  var outcome = Rebased {}
  for name in table_model.columns_of.keys().sorted() {
    if trial.get(name) == start.get(name) {
      if under.get(name) is some(rows) { outcome.tables[name] = rows }
      continue
    }

    if start.has(name) and not under.has(name) {
      fail Refusal { start: "the trial has edited the table {name}," }
    }

    was: Map<Text, Row> = start.get(name) else Map()
    below: Map<Text, Row> = under.get(name) else Map()
    outcome.tables[name] = Map()
    for key in Set.of(was.keys() + trial[name].keys() + below.keys()).keys().sorted() {
      row = outcome.row(
        name,
        key,
        was.get(key),
        trial[name].get(key),
        below.get(key),
        prefers_trial,
      )
      if row is some(cells) { outcome.tables[name][key] = cells }
    }
  }

  outcome
}

// What `conflicts` prints.
pub fn Rebased.listing(self) -> Text {
  "table,key,column,was,trial,under\n" + @conflicts.map(row => table_model.csv_line(row)).join("")
}

fn Rebased.row(
  edit self,
  name: Text,
  key: Text,
  was: Row?,
  trial: Row?,
  under: Row?,
  prefers_trial: Bool,
) -> Row? {
  if trial == was { return under }
  if under == was or under == trial { return trial }
  if trial is some(ours) and under is some(theirs) {
    var row = List<Text>()
    for at, column in table_model.columns_of[name] {
      before = was?.get(at)
      if ours[at] == before {
        row.push(theirs[at])
      } else if theirs[at] == before or theirs[at] == ours[at] {
        row.push(ours[at])
      } else {
        @conflicts.push([name, key, column, before else "", ours[at], theirs[at]])
        row.push(if prefers_trial { ours[at] } else { theirs[at] })
      }
    }

    return row
  }

  sides: Row = if trial is none { ["deleted", "changed"] } else { ["changed", "deleted"] }
  @conflicts.push([name, key, "", ""] + sides)
  if prefers_trial { trial } else { under }
}
