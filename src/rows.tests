fn Tree.all_rows(self, table_name: Str) -> List<Row> {
  var all = List<Row>()
  each_row(self, table_name, row => all.push(row))
  all
}

test "tables and keys that begin alike are kept apart" {
  var tree = Tree.empty()
  put(edit tree, "ab", ["k", "3"])
  put(edit tree, "a", ["kk", "", "é"])
  put(edit tree, "a", ["k"])
  expect table_names(tree) == ["a", "ab"]
  expect tree.all_rows("a") == [["k"], ["kk", "", "é"]]
  expect get(tree, "ab", "k") == ["k", "3"] and get(tree, "a", "l") is none

  remove(edit tree, "a", "k")
  expect get(tree, "a", "k") is none and tree.all_rows("a").size == 1
}

test "a row of any length replaces one of any other" {
  name = "t".repeat(max_name_size)
  key = "k".repeat(max_key_size)
  var tree = Tree.empty()
  put(edit tree, name, ["z", "next"])
  put(edit tree, name, [key, "é".repeat(each(0, 383, 384, 5000))])

  row: Row = [key, "x".repeat(each(0, 766, 767, 768, 1535, 9000))]
  put(edit tree, name, row)
  expect tree.all_rows(name) == [row, ["z", "next"]] and get(tree, name, key) == row

  remove(edit tree, name, key)
  expect tree.all_rows(name) == [["z", "next"]]
}
