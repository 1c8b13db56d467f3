// Combines what a trial and the layer under it have each done to one row. `was` is the row at the
// trial's starting point, and a row that's absent is none.

pub type Side = trial | under

// The sides changed a cell differently, or one deleted the row and the other changed it.
pub type Conflict = cell(position: Int) | deletion

// In order of their positions.
pub fn conflicts(was: [Text]?, trial: [Text]?, under: [Text]?) -> List<Conflict> {
  if trial == was or under == was or trial == under { return [] }
  ours = trial else return [:deletion]
  theirs = under else return [:deletion]

  var found = List<Conflict>()
  for position, cell in ours {
    if cell != theirs[position]
        and is_changed(was, ours, position)
        and is_changed(was, theirs, position) {
      found.push(:cell(position))
    }
  }

  found
}

// The row with both sides' edits, and the `preferred` side's where they conflict.
pub fn combine(was: [Text]?, trial: [Text]?, under: [Text]?, preferred: Side) -> List<Text>? {
  match preferred {
    :trial => overlay(was, trial, under)
    :under => overlay(was, under, trial)
  }
}

// The winner's edits, laid over the other side's row.
fn overlay(was: [Text]?, winner: [Text]?, other: [Text]?) -> List<Text>? {
  if winner == was { return other }
  edited = try winner
  rest = other else return edited
  List.filled_by(edited.size, position => {
    if is_changed(was, edited, position) { edited[position] } else { rest[position] }
  })
}

// Every cell of a new row counts, even an empty one.
fn is_changed(was: [Text]?, row: [Text], position: Int) -> Bool {
  before = was else return true
  before[position] != row[position]
}
