fn cell(key: Str, value: Str) -> Cell { Cell { key: key.bytes, value: value.bytes } }

test "cells are inserted, found, changed and removed" {
  var node = Node(:leaf, [cell("a", "1"), cell("c", "3")])
  expect node.search("b") == (1, false)
  expect node.insert(1, "b", "22")
  expect node.search("b") == (1, true) and node.search("d") == (3, false)

  expect node.set_value(0, "longer") and node.set_value(1, "")
  node.remove(2)
  expect node.kind() == :leaf and node.cells() == [cell("a", "longer"), cell("b", "")]
}

test "a value of the same size is changed in place" {
  before = Node(:leaf, [cell("a", "9.50"), cell("b", "4.00")])
  var after = copy before
  expect after.set_value(0, "9.75")
  expect List.filled_by(page_size, at => before.bytes[at] != after.bytes[at]).count(it => it) == 2
}

test "three of the largest cells fit, and a full page refuses more" {
  largest = cell("k".repeat(max_key_size), "v".repeat(max_value_size))
  small = cell("z", "")
  var node = Node(:leaf, [largest, largest, largest, small])
  before = copy node
  expect not node.insert(4, "zz", "") and not node.set_value(3, "1")
  expect node == before
}
