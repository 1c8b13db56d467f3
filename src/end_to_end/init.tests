// Making a database, and reading it back.
import server/scenarios {
  CommandResult, check_all_or_nothing, read_file_bytes, run_command, write_file,
}
import ../main
import ./helpers/commands { overlay, refusal }
import ./helpers/scenes { items, with_catalog }

test "a new database shows its tables and rows" with scenarios {
  with_catalog(() => {
    expect overlay("tables base") == "items\n"
    expect overlay("rows base items") == items
    expect overlay("rows base items --where kind=toy") == "sku,kind,price\nb,toy,4.00\n"
  })
}

test "what isn't there is named" with scenarios {
  with_catalog(() => {
    expect refusal("rows base toys") == "there's no table toys"
    expect refusal("rows sale items") == "there's no trial sale"
    expect refusal("rows base items --where size=1") == "there's no column size in items"
    expect run_command("other tables base").stderr == "overlay: there's no database in other\n"
    expect run_command("db rows base a/b").exit_code == 2
  })
}

test "a table is named after its file, without the folder" with scenarios {
  with_catalog(() => {
    write_file("exports/kinds.csv", "kind\ntoy\n")
    write_file("kinds.txt", "kind\ntoy\n")
    expect run_command("new init kinds.txt").stderr.contains("can't name a table")
    expect run_command("new init exports/kinds.csv").exit_code == 0
    expect run_command("new tables base").stdout == "kinds\n"
  })
}

test "two files can't name the same table" with scenarios {
  with_catalog(() => {
    write_file("europe/items.csv", "sku,kind,price\na,tool,8.00\n")
    expect run_command("new init items.csv europe/items.csv")
      == CommandResult { exit_code: 1, stderr: "overlay: two files name the table items\n" }
    expect read_file_bytes("new/manifest") is none
  })
}

test "a new database holds and counts every row of every file, or isn't made" with scenarios {
  sources = [("a.csv", "a"), ("a", "a"), ("in/a.csv", "a"), ("A.csv", "A"), ("in/ab.csv", "ab")]
  chosen = [each(sources), each(sources), each(sources)]
  scenarios.run(main.main, autostart: false, () => {
    for (path, _) in chosen { write_file(path, "key,file\nk,{path}\n") }
    result = run_command("db init {chosen.map(((path, _)) => path).join(" ")}")
    if Set.of(chosen.map(((_, name)) => copy name)).size < chosen.size {
      expect result.exit_code == 1 and read_file_bytes("db/manifest") is none
      return
    }

    expect result == CommandResult { stdout: "made a database of 3 rows\n" }
    for (path, name) in chosen { expect overlay("rows base {name}") == "key,file\nk,{path}\n" }
  })
}

test "init says which file is wrong" with scenarios {
  with_catalog(() => {
    write_file("kinds.csv", "kind,label\ntoy\n")
    expect run_command("new init items.csv kinds.csv").stderr
      == "overlay: in kinds.csv: line 2: expected 2 cells, but found 1\n"
    expect read_file_bytes("new/manifest") is none
  })
}

test "init in . or .. says to name a new folder" with scenarios {
  folder = each(".", "./", "..")
  with_catalog(() => {
    result = run_command("{folder} init items.csv")
    expect (result.exit_code, result.stdout) == (1, "")
    expect result.stderr.contains("name a new folder")
  })
}

test "a database is never made over another" with scenarios {
  with_catalog(() => {
    expect refusal("init").contains("exists")
    expect overlay("rows base items") == items
  })
}

test "whatever fails, a database is made whole or not at all" with scenarios {
  with_catalog(() => check_all_or_nothing("new init items.csv", reads: ["new rows base items"]))
}
