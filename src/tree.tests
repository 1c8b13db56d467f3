import random

fn Tree.entries(self, from: [u8] = []) -> List<Cell> {
  var cells = List<Cell>()
  @scan(from, (key, value) => {
    cells.push(Cell { key, value })
    true
  })

  cells
}

// Long keys make the tree deep with few entries.
fn key_of(n: Int) -> List<u8> { n.zero_pad(4).pad_end(4 + n * 97 % 573, '.').into_bytes() }

test "a tree agrees with a plain map as it grows and shrinks" (seed: u32) {
  var rng = random.new(seed), tree = Tree.empty(), model = Map<List<u8>, List<u8>>()
  for puts_in_ten in [9, 1, 6] {
    for step in 0..200 {
      key = key_of(rng.below(120))
      if rng.below(10) < puts_in_ten {
        value = List.filled(rng.below(node.max_value_size + 1), u8(step))
        tree.put(key, value)
        model[key] = value
      } else {
        expect tree.remove(key) == (model.swap_remove(key) is not none)
      }
    }

    expected = model.keys().sorted().map(key => Cell { key, value: model[key] })
    from = key_of(rng.below(120))
    expect tree.entries() == expected
    expect tree.entries(from) == expected.filter(cell => cell.key >= from)
  }
}

test "the pages of removed entries are used again" {
  var tree = Tree.empty()
  for n in 0..300 { tree.put(key_of(n), "value") }
  page_count = tree.page_count
  for n in 0..300 { expect tree.remove(key_of(n)) }
  expect tree.entries().is_empty()

  for n in 0..300 { tree.put(key_of(n), "value") }
  expect tree.page_count == page_count and tree.entries().size == 300
}

test "entries that are added in order nearly fill their pages" {
  var tree = Tree.empty()
  for n in 0..3600 { tree.put(n.zero_pad(4), "v".repeat(90)) }
  expect tree.page_count == 102  // 100 leaves of 36 entries, the root and the free list
}
