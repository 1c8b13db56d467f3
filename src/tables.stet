// Tables with named columns. The first column is the key.
//
// A table's column names are stored as a row whose key is empty, which no other row may have.
import csv
import decimal { Places }
import error
import system
import ./amounts { Amount, ScalingError }
import ./rows { Row }
import ./tree { Tree }

// The name of a table or a trial.
pub type Name = Text where is_name(it), "has to be 1 to 64 ASCII letters, digits, _ or -"

// A column's name, and a value for it.
pub type Field = (Text, Text)

pub fn is_name(text: Str) -> Bool {
  1 <= text.size <= rows.max_name_size
    and text.bytes.all(byte => byte.is_letter() or byte.is_digit() or byte is '_' | '-')
}

pub type Table { pub readonly name: Text, pub readonly columns: List<Text> }

pub fn open(tree: Tree, name: Str) -> Table {
  find(tree, name) else fail error.other("there's no table {name}")
}

pub fn find(tree: Tree, name: Str) -> Table? {
  header = try rows.get(tree, name, "")
  Table { name, columns: header[1..] }
}

// Adds the rows, in place of any that have their keys, and returns how many there were. The first
// line names the columns. It creates the table if there's none.
pub fn import_csv(edit tree: Tree, name: Name, text: Str) -> Int {
  var reader = csv.reader(text, ',')
  if not next_row(edit reader) { fail error.other("there's no line of column names") }
  if rows.get(tree, name, "") is none { create(edit tree, name, reader.row) }

  target = open(tree, name)
  if reader.row != target.columns {
    fail error.other("the columns of {name} are {target.columns.join(",")}")
  }

  var added = List<Row>()
  while next_row(edit reader) {
    if target.refusal(reader.row) is some(why) { fail error.other("line {reader.line}: {why}") }
    added.push(reader.row)
  }

  // Rows that go in by order of their keys fill their pages.
  added.sort_by(row => row[0][..])
  for index, row in added {
    if index > 0 and added[index - 1][0] == row[0] {
      fail error.other("two rows have the key {row[0]}")
    }

    rows.put(edit tree, name, row)
  }

  added.size
}

fn next_row(edit reader: csv.Reader) -> Bool {
  reader.next() catch e { fail error.other(system.unquoted_line(e.text())) }
}

// A line for each row that differs: - for what it was, and + for what it is. The column names of a
// table that only one side has count as a row.
pub fn list_changes(before: Tree, after: Tree) -> Text {
  var lines = ""
  rows.each_change(before, after, (name, was, now) => {
    if was is some(row) { add_change(edit lines, "-", name, row) }
    if now is some(row) { add_change(edit lines, "+", name, row) }
  })

  lines
}

fn add_change(edit lines: Text, sign: Str, name: Str, row: Row) {
  lines.add("{sign} {name}: ")
  csv.add_exact_row(edit lines, if row[0].is_empty() { row[1..] } else { row[..] }, ',', :lf)
}

// Visits the rows that have all of the given values, in order of their keys.
pub fn Table.select<E>(self, tree: Tree, conditions: [Field], visit: fn(Row) fails E) {
  tests = conditions.map(((column, value)) => (@position(column), value[..]))
  if tests.first_where(((position, _)) => position == 0) is some((_, key)) {
    if is_key(key) and rows.get(tree, @name, key) is some(row) and passes(row, tests) { visit(row) }
    return
  }

  rows.each_row(tree, @name, row => if not row[0].is_empty() and passes(row, tests) { visit(row) })
}

// Sets some cells of one row. If the row is new, its other cells are empty.
pub fn Table.put(self, edit tree: Tree, key: Str, fields: [Field]) {
  var row: List<Text> = List.filled(@columns.size, "")
  row[0] = key
  if @refusal(row) is some(why) { fail error.other(why) }
  if rows.get(tree, @name, key) is some(found) { row = found }
  for (column, value) in fields { row[@editable_position(column)] = value }
  rows.put(edit tree, @name, row)
}

// What an update does to a cell. With no `places`, a scaled number keeps as many as it had.
pub type Edit = set(Text) | scale(factors: List<Amount>, places: Places?)

// Makes the edits, in order, to each row that's selected. Returns how many rows that changed.
pub fn Table.update(self, edit tree: Tree, conditions: [Field], edits: [(Text, Edit)]) -> Int {
  positions = edits.map(((column, _)) => @editable_position(column))
  var changed = List<Row>()
  @select(tree, conditions, row => {
    var edited: List<Text> = row
    for index, (column, change) in edits {
      edit cell = edited[positions[index]]
      cell = change.applied_to(cell) catch e {
        fail error.other(match e {
          :unusable_number =>
            "can't scale the {column} of {row[0]}: {cell} isn't a number, or needs too many digits"
          :rounds_back(number) => "can't scale the {column} of {row[0]}: it would round back to {number.text()}. Give --places to say how to round"
        })
      }
    }

    if edited != row { changed.push(edited) }
  })

  for row in changed { rows.put(edit tree, @name, row) }
  changed.size
}

fn Edit.applied_to(self, cell: Str) -> Text {
  match self {
    :set(value) => value
    :scale(_, _) if cell.is_empty() => ""
    :scale(factors, places) => {
      amount = amounts.parse(cell) else fail ScalingError.unusable_number
      amount.scaled(factors, places).text()
    }
  }
}

// Returns how many rows it removed.
pub fn Table.delete(self, edit tree: Tree, conditions: [Field]) -> Int {
  var keys = List<Text>()
  @select(tree, conditions, row => keys.push(row[0]))
  for key in keys { rows.remove(edit tree, @name, key) }
  keys.size
}

fn passes(row: Row, tests: [(Int, Str)]) -> Bool {
  tests.all(((position, value)) => row[position] == value)
}

fn create(edit tree: Tree, name: Name, columns: [Text]) {
  // A command names a column as in price=5, so a name with = couldn't be used.
  if columns.any(column => column.is_empty() or column.contains("=")) {
    fail error.other("a column's name can't be empty or contain =")
  }

  if Set.of(columns).size < columns.size { fail error.other("two columns have the same name") }

  var header: List<Text> = [""]
  header.extend(columns)
  rows.put(edit tree, name, header)
}

fn Table.position(self, column: Text) -> Int {
  @columns.find(column) else fail error.other("there's no column {column} in {@name}")
}

fn Table.editable_position(self, column: Text) -> Int {
  position = @position(column)
  if position == 0 {
    fail error.other("the column {column} is the key, which can't be changed")
  }

  position
}

// Says why the table can't hold this row.
fn Table.refusal(self, row: [Text]) -> LogLine? {
  if row.size != @columns.size {
    return "expected {@columns.size} cells, but found {row.size}"
  }

  if not is_key(row[0]) {
    return "a key has to be 1 to {rows.max_key_size} bytes, with no NUL"
  }

  none
}

fn is_key(text: Str) -> Bool {
  1 <= text.size <= rows.max_key_size and not text.bytes.has(0)
}
