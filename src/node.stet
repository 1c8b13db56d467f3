// One page of the B+ tree: cells in order of their keys.
//
// An overlay stores only the sectors that differ, so an edit moves as few bytes as it can. Cells
// stay where they were put, and are found through a sorted list of offsets:
//
//     kind | count | cells_start | offsets … (gap) … cells
//
// A cell is the size of its key, the size of its value, and then both.

// Eight sectors, less their checksums.
pub const page_size = 4064

// With these limits any three cells fit in a page, so the halves of a split page always fit too.
pub const max_key_size = 576
pub const max_value_size = 768

const count_at = 1
const cells_start_at = 3
const offsets_at = 5
const offset_size = 2
const cell_header_size = 4

// The room that a page has for cells and their offsets.
pub const capacity = page_size - offsets_at

// A page's first byte is its position in this list.
pub type Kind = free | leaf | branch

pub data Cell { key: List<u8>, value: List<u8> }

// The room that the cell takes in a page.
pub fn Cell.size(self) -> Int { offset_size + cell_header_size + @key.size + @value.size }

pub type Node { pub readonly bytes: List<u8> } where bytes.size == page_size

pub fn Node.of_bytes(take bytes: List<u8>) -> Node { Node { bytes } }

// The cells have to be in order, and to fit.
pub fn Node.new(kind: Kind, cells: [Cell]) -> Node {
  var node = Node { bytes: List.filled(page_size, u8(0)) }
  node.bytes[0] = u8(Int(kind))
  node.store(cells_start_at, page_size)
  for index, cell in cells {
    if not node.insert(index, cell.key, cell.value) { panic("the cells fit in a page") }
  }

  node
}

pub fn Node.kind(self) -> Kind { Kind.all[Int(@bytes[0])] }

pub fn Node.count(self) -> Int { @load(count_at) }

pub fn Node.key(self, index: Int) -> [u8] {
  cell = @offset(index)
  start = cell + cell_header_size
  @bytes[start..start + @load(cell)]
}

pub fn Node.value(self, index: Int) -> [u8] {
  cell = @offset(index)
  start = cell + cell_header_size + @load(cell)
  @bytes[start..start + @load(cell + 2)]
}

pub fn Node.cells(self) -> List<Cell> {
  List.filled_by(@count(), index => Cell { key: @key(index), value: @value(index) })
}

// Returns the first cell, from `first` on, whose key isn't below `key`, and whether it has that
// key.
pub fn Node.search(self, key: [u8], first: Int = 0) -> (Int, Bool) {
  var low = first, high = @count()
  while low < high {
    middle = (low + high) / 2
    if @key(middle) < key { low = middle + 1 } else { high = middle }
  }

  (low, low < @count() and @key(low) == key)
}

// Returns false, and changes nothing, if the gap is too small.
pub fn Node.insert(edit self, index: Int, key: [u8], value: [u8]) -> Bool {
  count = @count()
  if @gap() < offset_size + cell_header_size + key.size + value.size { return false }

  at = offsets_at + index * offset_size
  @bytes.copy_items(at, at + offset_size, (count - index) * offset_size)
  @store(count_at, count + 1)
  @place_cell(index, key, value)
  true
}

// Returns false, and changes nothing, if the value has grown and the gap is too small.
pub fn Node.set_value(edit self, index: Int, value: [u8]) -> Bool {
  cell = @offset(index)
  key_size = @load(cell)
  if value.size <= @load(cell + 2) {
    @store(cell + 2, value.size)
    @write(cell + cell_header_size + key_size, value)
    return true
  }

  if @gap() < cell_header_size + key_size + value.size { return false }
  key = copy @key(index)
  @place_cell(index, key, value)
  true
}

// The cell's room comes back when the page is next built from its cells.
pub fn Node.remove(edit self, index: Int) {
  count = @count()
  at = offsets_at + index * offset_size
  @bytes.copy_items(at + offset_size, at, (count - index - 1) * offset_size)
  @store(count_at, count - 1)
}

fn Node.place_cell(edit self, index: Int, key: [u8], value: [u8]) {
  require key.size <= max_key_size, value.size <= max_value_size

  cell = @load(cells_start_at) - cell_header_size - key.size - value.size
  @store(cells_start_at, cell)
  @store(offsets_at + index * offset_size, cell)
  @store(cell, key.size)
  @store(cell + 2, value.size)
  @write(cell + cell_header_size, key)
  @write(cell + cell_header_size + key.size, value)
}

fn Node.gap(self) -> Int { @load(cells_start_at) - offsets_at - @count() * offset_size }

fn Node.offset(self, index: Int) -> Int { @load(offsets_at + index * offset_size) }

fn Node.load(self, at: Int) -> Int { @bytes.load_le16(at) }

fn Node.store(edit self, at: Int, number: Int) { @bytes.store_le16(at, u16(number)) }

pub fn Node.write(edit self, at: Int, bytes: [u8]) { @bytes[at..at + bytes.size].copy_from(bytes) }
