// Combines what a trial and the layer under it have each done to one row. `was` is the row at the
// trial's starting point, and a row that's absent is none.

pub type Side = trial | under

// The sides changed a cell differently, or one deleted the row and the other changed it.
pub type Conflict = cell(position: Int) | deletion

// In order of their positions.
pub fn conflicts(was: [Text]?, trial: [Text]?, under: [Text]?) -> List<Conflict> {
  claim result.has(:deletion) == deletion_clashes(was, trial, under)
  claim every at: Int { result.has(:cell(at)) == cell_clashes(was, trial, under, at) }

  if trial == was or under == was or trial == under { return [] }
  ours = trial else return [:deletion]
  theirs = under else return [:deletion]

  var found = List<Conflict>()
  for position, cell in ours {
    if cell != theirs[position]
        and is_changed(was, ours, position)
        and is_changed(was, theirs, position) {
      found.push(:cell(position))
    }
  }

  found
}

// The row with both sides' edits, and the `preferred` side's where they conflict.
pub fn combine(was: [Text]?, trial: [Text]?, under: [Text]?, preferred: Side) -> List<Text>? {
  require have_same_columns(was, trial),
    have_same_columns(was, under),
    have_same_columns(trial, under)

  // It invents nothing.
  claim every at: Int { is_alike(result, trial, at) or is_alike(result, under, at) }

  // A side only loses an edit in a conflict for which the other side is preferred.
  claim every at: Int {
    is_alike(trial, was, at)
      or is_alike(result, trial, at)
      or (preferred == :under and clashes(was, trial, under, at))
  }

  claim every at: Int {
    is_alike(under, was, at)
      or is_alike(result, under, at)
      or (preferred == :trial and clashes(was, trial, under, at))
  }

  claim if deletion_clashes(was, trial, under) {
    result == if preferred == :trial { trial } else { under }
  }

  match preferred {
    :trial => overlay(was, trial, under)
    :under => overlay(was, under, trial)
  }
}

// The winner's edits, laid over the other side's row.
fn overlay(was: [Text]?, winner: [Text]?, other: [Text]?) -> List<Text>? {
  if winner == was { return other }
  edited = try winner
  rest = other else return edited
  List.filled_by(edited.size, position => {
    if is_changed(was, edited, position) { edited[position] } else { rest[position] }
  })
}

// Every cell of a new row counts, even an empty one.
fn is_changed(was: [Text]?, row: [Text], position: Int) -> Bool {
  before = was else return true
  before[position] != row[position]
}

fn have_same_columns(first: [Text]?, second: [Text]?) -> Bool {
  first is none or second is none or first?.size == second?.size
}

// An absent row has no cells, so adding or deleting a row changes each of them.
spec fn is_alike(first: [Text]?, second: [Text]?, at: Int) -> Bool {
  first?.get(at) == second?.get(at)
}

spec fn clashes(was: [Text]?, trial: [Text]?, under: [Text]?, at: Int) -> Bool {
  cell_clashes(was, trial, under, at) or deletion_clashes(was, trial, under)
}

spec fn cell_clashes(was: [Text]?, trial: [Text]?, under: [Text]?, at: Int) -> Bool {
  trial?.get(at) is some(ours)
    and under?.get(at) is some(theirs)
    and ours != theirs
    and ours != was?.get(at)
    and theirs != was?.get(at)
}

spec fn deletion_clashes(was: [Text]?, trial: [Text]?, under: [Text]?) -> Bool {
  match (was, trial, under) {
    (some(before), none, some(kept)) | (some(before), some(kept), none) => kept != before
    else => false
  }
}
