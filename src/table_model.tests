// A plain model of one layer's tables, written from README.md and NOTES.md, and random commands for
// them. It shares no code with the program, not even for CSV.
import random { Rng }

pub type Row = List<Text>
pub type Field = (Text, Text)

// Each table's rows by their keys.
pub type Tables = Map<Text, Map<Text, Row>>

// How the message of a refused command begins.
pub data Refusal { start: Text, exit_code: Int = 1 }

pub data Update { conditions: List<Field>, fields: List<Field>, factors: List<Field>, places: Int? }

pub type TableEdit =
  | load(List<Row>)
  | put(key: Text, fields: List<Field>)
  | update(Update)
  | delete(conditions: List<Field>)

// One name begins with another, and one table has nothing but its key.
pub const columns_of: Map<Text, Row> = Map.of_pairs([
  ("items", ["sku", "kind", "price", "a, note"]),
  ("item", ["sku"]),
  ("rates", ["sku", "price", "tax"]),
])

const odd_keys: List<Text> = ["1 ", "-x", "B", "é", "x,y", "\"", "k=v", "a\nb", "z".repeat(500)]
const texts: List<Text> = ["", "tool", "toy", "Toy", " toy", "a,b", "\"hi\"", "1\r\n2", "k=v", "é"]
const numbers: List<Text> = ["", "0", "20", "9.50", "9.5", "0.05", "-0.05", "-1.125", "+7", "007"]
const factors: List<Text> = ["1", "2", "0", "-1", "0.5", "0.9", "1.075", "1.10"]

pub fn pick(edit rng: Rng, choices: [Text]) -> Text { choices[rng.below(choices.size)] }

pub fn random_table(edit rng: Rng) -> Text { pick(edit rng, ["items", "items", "item", "rates"]) }

pub fn random_rows(edit rng: Rng, table_name: Text, count: Int) -> List<Row> {
  var rows = Map<Text, Row>()
  for _ in 0..count {
    row = columns_of[table_name].map(column => random_cell(edit rng, column))
    rows[row[0]] = row
  }

  rows.values()
}

pub fn random_fields(edit rng: Rng, table_name: Text, count: Int) -> List<Field> {
  List.filled_by(count, _ => {
    column = if rng.below(30) == 0 { "size" } else { pick(edit rng, columns_of[table_name]) }
    (column, random_cell(edit rng, column))
  })
}

// Most of these are valid, and a few are refused for each of the reasons.
pub fn random_edit(edit rng: Rng, table_name: Text) -> TableEdit {
  match rng.below(8) {
    0 | 1 => {
      var rows = random_rows(edit rng, table_name, rng.below(30))
      if rng.below(10) == 0 and rows.first() is some(first) { rows.push(copy first) }
      :load(rows)
    }
    2 | 3 => :put(random_cell(edit rng, "sku"), random_settings(edit rng, table_name, rng.below(3)))
    4 => :delete(random_fields(edit rng, table_name, 1 + rng.below(4) / 3))
    else => {
      scaled = List.filled_by(rng.below(3), _ => {
        (
          pick(edit rng, [columns_of[table_name].last() else "", "price", "price", "price"]),
          pick(edit rng, factors),
        )
      })

      :update(Update {
        conditions: random_fields(edit rng, table_name, rng.below(5) / 2),
        fields: random_settings(edit rng, table_name, max(rng.below(3), 1 - scaled.size)),
        factors: scaled,
        places: if rng.below(2) == 0 { rng.below(5) } else { none },
      })
    }
  }
}

fn random_settings(edit rng: Rng, table_name: Text, count: Int) -> List<Field> {
  List.filled_by(count, _ => {
    columns = columns_of[table_name]
    column =
      pick(edit rng, if columns.size > 1 and rng.below(20) > 0 { columns[1..] } else { columns })
    (column, random_cell(edit rng, column))
  })
}

fn random_cell(edit rng: Rng, column: Str) -> Text {
  match column {
    "sku" => if rng.below(3) == 0 { pick(edit rng, odd_keys) } else { "{rng.below(20)}" }
    "price" | "tax" => if rng.below(100) == 0 { "ask" } else { pick(edit rng, numbers) }
    "a, note" if rng.below(2) == 0 => "n".repeat(rng.below(2000))
    else => pick(edit rng, texts)
  }
}

pub fn options(name: Str, fields: [Field]) -> List<Text> {
  fields.flat_map(((column, value)) => [copy name, "{column}={value}"])
}

// The command's arguments, and its standard input.
pub fn TableEdit.command(self, trial: Text, table_name: Text) -> (List<Text>, Text) {
  match self {
    :load(rows) => (["load", trial, table_name, "-"], csv_text(table_name, rows))
    :put(key, fields) => (["put", trial, table_name] + options("--set", fields) + ["--", key], "")
    :delete(conditions) => (["delete", trial, table_name] + options("--where", conditions), "")
    :update(update) => {
      var words: List<Text> = ["update", trial, table_name]
      words += options("--scale", update.factors) + options("--set", update.fields)
      words += options("--where", update.conditions)
      if update.places is some(places) { words += ["--places", "{places}"] }
      (words, "")
    }
  }
}

// A wrong command line is refused before anything is looked up.
pub fn TableEdit.check_options(self) {
  if self is :update(update) and update.places is not none and update.factors.is_empty() {
    fail Refusal { start: "--places needs --scale", exit_code: 2 }
  }
}

// Returns the tables afterward, and what the command prints.
pub fn TableEdit.applied(self, take tables: Tables, table_name: Text) -> (Tables, Text) {
  @check_options()
  if self is :load(_) { _ = tables.get_or_insert(table_name, Map()) }
  edit rows = tables.get(table_name) else fail Refusal { start: "there's no table {table_name}" }
  printed = match self {
    :load(loaded) => {
      if Set.of(loaded.map(row => copy row[0])).size < loaded.size {
        fail Refusal { start: "two rows have the key" }
      }

      for row in loaded { rows[row[0]] = row }
      "loaded {row_count(loaded.size)}\n"
    }
    :put(key, fields) => {
      edit row = rows.get_or_insert(key, [key] + List.filled(columns_of[table_name].size - 1, ""))
      for (column, value) in fields { row[editable_position(table_name, column)] = value }
      "put 1 row\n"
    }
    :delete(conditions) => {
      deleted = selected(rows, table_name, conditions)
      for row in deleted { _ = rows.swap_remove(row[0]) }
      "deleted {row_count(deleted.size)}\n"
    }
    :update(update) => "changed {row_count(update.apply(edit rows, table_name))}\n"
  }

  (tables, printed)
}

fn Update.apply(self, edit rows: Map<Text, Row>, table_name: Text) -> Int {
  for (column, _) in @fields + @factors { _ = editable_position(table_name, column) }
  var count = 0
  for was in selected(rows, table_name, @conditions) {
    edit row = rows[was[0]]
    for (column, value) in @fields { row[position(table_name, column)] = value }
    for at, column in columns_of[table_name] {
      chain = @factors.filter(field => field.0 == column).map(field => copy field.1)
      if not row[at].is_empty() { row[at] = scaled_by_each(row[at], chain, @places) }
    }

    if row != was { count += 1 }
  }

  count
}

fn scaled_by_each(cell: Text, chain: [Text], wanted_places: Int?) -> Text {
  var now = cell
  for factor in chain {
    was = replace(edit now, scaled(now, factor, wanted_places))
    if wanted_places is none { check_moved(was, now, [factor]) }
  }

  if wanted_places is none and chain.size > 1 { check_moved(cell, now, chain) }
  now
}

// `was` and `now` have as many places as each other.
fn check_moved(was: Str, now: Str, chain: [Text]) {
  var exact = digits_of(was)
  for factor in chain { exact *= digits_of(factor) }
  unchanged = digits_of(was) * 10.pow(chain.sum(factor => places_of(factor)))
  if exact != unchanged and digits_of(now) == digits_of(was) {
    fail Refusal { start: "can't scale the" }
  }
}

// Multiplies as on paper: the digit after the last one that's kept decides the rounding.
fn scaled(cell: Str, factor: Str, wanted_places: Int?) -> Text {
  product = digits_of(cell) * digits_of(factor)
  places = wanted_places else places_of(cell)
  longer = product.abs() * 10.pow(places + 1) / 10.pow(places_of(cell) + places_of(factor))
  kept = (longer + 5) / 10
  text = kept.zero_pad(places + 1)
  sign = if product < 0 and kept > 0 { "-" } else { "" }
  point = text.size - places
  if places == 0 { "{sign}{text}" } else { "{sign}{text[..point]}.{text[point..]}" }
}

fn digits_of(number: Str) -> Int {
  number.replace(".", "").to_int() else fail Refusal { start: "can't scale the" }
}

fn places_of(number: Str) -> Int { number.cut('.').1?.size else 0 }

// What `rows` prints.
pub fn listing(tables: Tables, table_name: Text, conditions: [Field]) -> Text {
  rows = tables.get(table_name) else fail Refusal { start: "there's no table {table_name}" }
  csv_text(table_name, selected(rows, table_name, conditions))
}

// What `changes` prints.
pub fn changes(before: Tables, after: Tables) -> Text {
  var lines = ""
  for name in columns_of.keys().sorted() {
    if before.has(name) != after.has(name) {
      lines.add("{if before.has(name) { "-" } else { "+" }} {name}: {csv_line(columns_of[name])}")
    }

    was: Map<Text, Row> = before.get(name) else Map()
    now: Map<Text, Row> = after.get(name) else Map()
    for key in Set.of(was.keys() + now.keys()).keys().sorted() {
      if was.get(key) == now.get(key) { continue }
      if was.get(key) is some(row) { lines.add("- {name}: {csv_line(row)}") }
      if now.get(key) is some(row) { lines.add("+ {name}: {csv_line(row)}") }
    }
  }

  lines
}

fn selected(rows: Map<Text, Row>, table_name: Text, conditions: [Field]) -> List<Row> {
  var found = rows.values().sorted_by(row => copy row[0].bytes)
  for (column, value) in conditions {
    at = position(table_name, column)
    found.retain(row => row[at] == value)
  }

  found
}

fn position(table_name: Text, column: Text) -> Int {
  columns_of[table_name].find(column) else fail Refusal { start: "there's no column {column}" }
}

fn editable_position(table_name: Text, column: Text) -> Int {
  if column == "sku" { fail Refusal { start: "the column sku is the key" } }
  position(table_name, column)
}

pub fn csv_text(table_name: Text, rows: [Row]) -> Text {
  csv_line(columns_of[table_name]) + rows.map(row => csv_line(row)).join("")
}

pub fn csv_line(row: Row) -> Text {
  cells = row.map(cell => {
    needs_quotes = cell.bytes.any(byte => byte is ',' | '"' | '\r' | '\n')
    if needs_quotes { "\"{cell.replace("\"", "\"\"")}\"" } else { copy cell }
  })

  "{cells.join(",")}\n"
}

fn row_count(count: Int) -> Text {
  if count == 1 { "1 row" } else { "{count} rows" }
}
