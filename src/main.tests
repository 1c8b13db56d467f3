// These tests run the real main on a simulated machine.
import server/scenarios {
  CommandResult, check_all_or_nothing, read_file_bytes, run_command, write_file,
}

const items = "sku,kind,price\na,tool,9.50\nb,toy,4.00\nc,tool,20\n"

// Runs a command that has to succeed, and returns what it printed.
fn overlay(arguments: Str) -> Text {
  result = run_command("db {arguments}")
  expect (result.exit_code, result.stderr) == (0, "")
  result.stdout
}

// Runs a command that has to fail, and returns its message.
fn refusal(arguments: Str) -> Text {
  result = run_command("db {arguments}")
  expect (result.exit_code, result.stdout) == (1, "")
  result.stderr.trim_prefix("overlay: ").trim_end()
}

fn with_catalog(scene: fn()) {
  scenarios.run(main, autostart: false, files: [("items.csv", items)], () => {
    expect overlay("init items.csv") == "made a database of 3 rows\n"
    scene()
  })
}

test "a new database shows its tables and rows" with scenarios {
  with_catalog(() => {
    expect overlay("tables base") == "items\n"
    expect overlay("rows base items") == items
    expect overlay("rows base items --where kind=toy") == "sku,kind,price\nb,toy,4.00\n"
  })
}

test "what isn't there is named" with scenarios {
  with_catalog(() => {
    expect refusal("rows base toys") == "there's no table toys"
    expect refusal("rows sale items") == "there's no trial sale"
    expect refusal("rows base items --where size=1") == "there's no column size in items"
    expect run_command("other tables base").stderr == "overlay: there's no database in other\n"
    expect run_command("db rows base a/b").exit_code == 2
  })
}

test "a database is never made over another" with scenarios {
  with_catalog(() => {
    expect refusal("init").contains("exists")
    expect overlay("rows base items") == items
  })
}

test "whatever fails, a database is made whole or not at all" with scenarios {
  with_catalog(() => check_all_or_nothing("new init items.csv", reads: ["new rows base items"]))
}

fn damage(path: Str, at: Int) {
  var contents = read_file_bytes(path) else panic("the file is there")
  contents[at] ^= 1
  write_file(path, contents)
}

test "damage is reported" with scenarios {
  with_catalog(() => {
    damage("db/database", 4000)
    expect refusal("rows base items") == `"db/database" is damaged: sector 7 fails its checksum`
    damage("db/manifest", 9)
    expect refusal("rows base items") == "the manifest in db is damaged"
  })
}
