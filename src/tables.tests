fn catalog() -> Tree {
  var tree = Tree.empty()
  _ = import_csv(edit tree, "items", "sku,kind,price\nb,tool,5\na,toy,\"1,5\"\nc,tool,7\n")
  tree
}

fn selected(tree: Tree, conditions: [Field]) -> List<Text> {
  var found = List<Text>()
  open(tree, "items").select(tree, conditions, row => found.push(row.join(" ")))
  found
}

fn import_failure(name: Name, text: Str) -> Text {
  var tree = catalog()
  _ = import_csv(edit tree, name, text) catch e { return "{e}" }
  "imported"
}

test "rows are selected by their values" {
  tree = catalog()
  expect selected(tree, []) == ["a toy 1,5", "b tool 5", "c tool 7"]
  expect selected(tree, [("kind", "tool")]) == ["b tool 5", "c tool 7"]
  expect selected(tree, [("kind", "tool"), ("sku", "c")]) == ["c tool 7"]
  expect selected(tree, [("kind", "toy"), ("sku", "c")]).is_empty()
  expect selected(tree, [("sku", "")]).is_empty()
}

test "an import replaces the rows that have its keys" {
  var tree = catalog()
  expect import_csv(edit tree, "items", "sku,kind,price\nb,toy,6\nd,toy,8") == 2
  expect selected(tree, []) == ["a toy 1,5", "b toy 6", "c tool 7", "d toy 8"]
}

test import_failure {
  "new", ""                     => "there's no line of column names"
  "new", "a,a"                  => "two columns have the same name"
  "new", "a,"                   => "a column's name can't be empty or contain ="
  "new", "a,b\n1"               => "line 2: expected 2 cells, but found 1"
  "new", "a,b\n,2"              => "line 2: a key has to be 1 to 500 bytes, with no NUL"
  "new", "a\n{"k".repeat(501)}" => "line 2: a key has to be 1 to 500 bytes, with no NUL"
  "new", "a\n{"k".repeat(500)}" => "imported"
  "new", "a\n1\n2\n1"           => "two rows have the key 1"
  "items", "sku,price"          => "the columns of items are \"sku,kind,price\""
}

type Units = Int where -120 <= it <= 120
type FewPlaces = Int where 0 <= it <= 2

test "without places, a scaling moves the number or is refused, unless it changes nothing exactly" (
  units: Units,
  places: FewPlaces,
) {
  factor_text = each("0", "1", "1.00", "-1", "0.5", "0.9", "1.004", "1.5", "0.999999999999999999")
  factor = amounts.parse(factor_text) else panic("it's a number")
  amount = Amount { units, places }
  prefix = if units < 0 { "" } else { each("", "+", "00") }
  var tree = Tree.empty(), rounded = Tree.empty()
  text = "sku,price\na,{prefix}{amount.text()}\n"
  _ = import_csv(edit tree, "items", text)
  _ = import_csv(edit rounded, "items", text)
  items = open(tree, "items")
  _ = items.update(edit rounded, [], [("price", :scale([factor], places))])

  has_moved = selected(rounded, []) != ["a {amount.text()}"]
  if has_moved or units == 0 or factor_text is "1" | "1.00" {
    _ = items.update(edit tree, [], [("price", :scale([factor], none))])
    expect selected(tree, []) == selected(rounded, [])
  } else {
    expect items.update(edit tree, [], [("price", :scale([factor], none))]) fails error.Error { .. }
  }
}
