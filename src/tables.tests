fn catalog() -> Tree {
  var tree = Tree.empty()
  _ = import_csv(edit tree, "items", "sku,kind,price\nb,tool,5\na,toy,\"1,5\"\nc,tool,7\n")
  tree
}

fn selected(tree: Tree, conditions: [Field]) -> List<Text> {
  var found = List<Text>()
  open(tree, "items").select(tree, conditions, row => found.push(row.join(" ")))
  found
}

fn import_failure(name: Name, text: Str) -> Text {
  var tree = catalog()
  _ = import_csv(edit tree, name, text) catch e { return "{e}" }
  "imported"
}

test "rows are selected by their values" {
  tree = catalog()
  expect selected(tree, []) == ["a toy 1,5", "b tool 5", "c tool 7"]
  expect selected(tree, [("kind", "tool")]) == ["b tool 5", "c tool 7"]
  expect selected(tree, [("kind", "tool"), ("sku", "c")]) == ["c tool 7"]
  expect selected(tree, [("kind", "toy"), ("sku", "c")]).is_empty()
  expect selected(tree, [("sku", "")]).is_empty()
}

test "an import replaces the rows that have its keys" {
  var tree = catalog()
  expect import_csv(edit tree, "items", "sku,kind,price\nb,toy,6\nd,toy,8") == 2
  expect selected(tree, []) == ["a toy 1,5", "b toy 6", "c tool 7", "d toy 8"]
}

test import_failure {
  "new", ""                     => "there's no line of column names"
  "new", "a,a"                  => "two columns have the same name"
  "new", "a,"                   => "a column's name can't be empty or contain ="
  "new", "a,b\n1"               => "line 2: expected 2 cells, but found 1"
  "new", "a,b\n,2"              => "line 2: a key has to be 1 to 500 bytes, with no NUL"
  "new", "a\n{"k".repeat(501)}" => "line 2: a key has to be 1 to 500 bytes, with no NUL"
  "new", "a\n{"k".repeat(500)}" => "imported"
  "new", "a\n1\n2\n1"           => "two rows have the key 1"
  "items", "sku,price"          => "the columns of items are \"sku,kind,price\""
}
