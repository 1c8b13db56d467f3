// Keeps the rows of every table in one tree.
//
// An entry's key is the table's name, a NUL and the row's key. Its value is the other cells. A long
// row goes on in further entries, whose keys end with a NUL and the piece's number. Every piece but
// the last is full.
import ./differences
import ./node
import ./tree { Tree }

// A row's first cell is its key.
pub type Row = List<Text> where it.size > 0

// These leave room in a tree's key for the two NULs and a piece's number.
pub const max_name_size = 64
pub const max_key_size = 500

const piece_size = node.max_value_size

// This byte never occurs in UTF-8.
const end_of_cell: u8 = 0xff

pub fn put(edit tree: Tree, table_name: Str, row: Row) {
  var encoded = List<u8>()
  for cell in row[1..] {
    encoded.extend(cell)
    encoded.push(end_of_cell)
  }

  piece_count = encoded.size / piece_size + 1
  for piece in 0..piece_count {
    value = encoded[piece * piece_size..].first_items(piece_size)
    tree.put(entry_key(table_name, row[0], piece), value)
  }

  remove_pieces(edit tree, table_name, row[0], piece_count)
}

pub fn remove(edit tree: Tree, table_name: Str, key: Str) {
  remove_pieces(edit tree, table_name, key, 0)
}

pub fn get(tree: Tree, table_name: Str, key: Str) -> Row? {
  first_key = entry_key(table_name, key, 0)
  var encoded = List<u8>(), is_there = false
  tree.scan(first_key, (entry, value) => {
    // If the row is missing, this is the next one, which may be very long.
    if not is_there and entry != first_key { return false }

    is_there = true
    encoded.extend(value)
    value.size == piece_size
  })

  if is_there { decode(key, encoded) } else { none }
}

// Visits the table's rows in order of their keys.
pub fn each_row<E>(tree: Tree, table_name: Str, visit: fn(Row) fails E) {
  var encoded = List<u8>()
  tree.scan(entry_key(table_name, "", 0), (entry, value) => {
    (name, key) = split_key(entry)
    if name != table_name { return false }

    encoded.extend(value)
    if value.size < piece_size {
      visit(decode(key, encoded))
      encoded.clear()
    }

    true
  })
}

// The tables that have a row, in order.
pub fn table_names(tree: Tree) -> List<Text> {
  var names = List<Text>()
  loop {
    // Each of a table's keys has a NUL after the name, so a 1 there comes after them all.
    from = if names.last() is some(name) { concat([name, [1]]) } else { [] }
    var next: Text? = none
    tree.scan(from, (key, _) => {
      next = split_key(key).0
      false
    })

    names.push(next else return names)
  }
}

// Visits each row that differs, in order, with its table's name and what it is before and after.
pub fn each_change<E>(before: Tree, after: Tree, visit: fn(Str, Row?, Row?) fails E) {
  var last_long_row = List<u8>()
  differences.each_difference(before, after, (key, was, now) => {
    (table_name, row_key) = split_key(key)
    first_key = entry_key(table_name, row_key, 0)
    if key == first_key and was?.size != piece_size and now?.size != piece_size {
      visit(
        table_name,
        was.map(value => decode(row_key, value)),
        now.map(value => decode(row_key, value)),
      )
    } else if first_key != last_long_row {
      // Its other pieces may be in shared pages, so it's looked up unless its first is missing.
      visit(
        table_name,
        if key == first_key and was is none { none } else { get(before, table_name, row_key) },
        if key == first_key and now is none { none } else { get(after, table_name, row_key) },
      )
      last_long_row = first_key
    }
  })
}

fn remove_pieces(edit tree: Tree, table_name: Str, key: Str, first: Int) {
  var piece = first
  while tree.remove(entry_key(table_name, key, piece)) { piece += 1 }
}

fn entry_key(table_name: Str, key: Str, piece: Int) -> List<u8> {
  var bytes = concat([table_name, [0], key])
  if piece > 0 {
    bytes.push(0)
    bytes.put_be32(u32(piece))
  }

  bytes
}

// Returns the table's name and the row's key.
fn split_key(key: [u8]) -> (Str, Str) {
  (table_name, some(rest)) = key.cut(0) else panic("a key has a NUL after its table")
  (stored_text(table_name), stored_text(rest.cut(0).0))
}

fn decode(key: Str, encoded: [u8]) -> Row {
  var row: List<Text> = [key], rest = encoded
  while rest.cut(end_of_cell) is (cell, some(after)) {
    row.push(stored_text(cell))
    rest = after
  }

  row
}

fn stored_text(bytes: [u8]) -> Str { bytes.utf8() else panic("only text is stored") }
