// Loading, putting, updating and deleting rows, and the input that those refuse.
import system
import server/scenarios {
  CommandResult, check_all_or_nothing, read_file_bytes, run_command, write_file,
}
import ./helpers/commands { overlay, refusal, run_all }
import ./helpers/disk { restore, snapshot }
import ./helpers/scenes { items, with_catalog }

test "a trial's edits leave the database's file untouched" with scenarios {
  with_catalog(() => {
    before = read_file_bytes("db/database")
    write_file("more.csv", "sku,kind,price\ne,toy,1\n")
    expect overlay("start sale") == "started sale on base\n"
    expect overlay("put sale items a --set price=8") == "put 1 row\n"
    expect overlay("put sale items d --set kind=toy") == "put 1 row\n"
    expect overlay("delete sale items --where price=20") == "deleted 1 row\n"
    expect overlay("load sale items more.csv") == "loaded 1 row\n"
    expect run_command("db load sale kinds -", input: "kind\ntoy\n").exit_code == 0

    expect overlay("rows sale items") == "sku,kind,price\na,tool,8\nb,toy,4.00\nd,toy,\ne,toy,1\n"
    expect overlay("tables sale") == "items\nkinds\n"
    expect overlay("rows base items") == items and overlay("tables base") == "items\n"
    expect read_file_bytes("db/database") == before
  })
}

test "a refused edit changes nothing" with scenarios {
  with_catalog(() => {
    run_all(["start sale"])
    write_file("twice.csv", "sku,kind,price\na,toy,1\nz,toy,1\nz,toy,2\n")
    expect refusal("load sale items twice.csv") == "two rows have the key z"
    expect refusal("put sale items a --set sku=z")
      == "the column sku is the key, which can't be changed"
    expect refusal("put base items a") == "the database only changes when a trial is accepted"
    write_file("latin1.csv", [0xe9])
    expect refusal("load sale items latin1.csv") == "the rows aren't UTF-8"
    expect refusal("put sale items {"k".repeat(501)}").starts_with("a key has to be")
    expect refusal("start sale") == "the name sale is taken"
    expect refusal("start base") == "the name base is taken"
    expect run_command("db delete sale items").exit_code == 2
    expect overlay("rows sale items") == items
  })
}

test "a CSV syntax error is printed bare" with scenarios {
  with_catalog(() => {
    run_all(["start sale"])
    (text, line) = each(("\"sku,price\n", 1), ("sku,price\n\"a,1\n", 2))
    write_file("bad.csv", text)
    message = "a quote isn't closed, on line {line}"
    expect refusal("load sale bad bad.csv") == message
    expect run_command("new init bad.csv")
      == CommandResult { exit_code: 1, stderr: "overlay: in bad.csv: {message}\n" }
  })
}

test "a value that isn't UTF-8 is refused on the command line, as it is in a file" with scenarios {
  with_catalog(() => {
    run_all(["start sale"])
    latin1 = system.decode_file_name(concat(["caf", [0xe9]]))
    result = run_command("db update sale items --set kind={latin1}")
    expect result.exit_code == 2 and result.stderr.contains("UTF-8")
    expect overlay("rows sale items") == items
  })
}

test "a key, a column or a value is taken byte for byte as it was typed, or is refused"
    with scenarios {
  // The last is a real character, but also the one that stands for a stray 0xe9 in an argument.
  pieces: List<List<u8>> = [['a'], [0xc3], [0xa9], [0xff], [0xf4, 0x8f, 0xbb, 0xa9]]
  typed = each(pieces) + each(pieces)
  word = system.decode_file_name(typed)
  commands: List<Text> = [
    "put sale t {word}",
    "put sale t k --set {word}=1",
    "update sale t --scale {word}=2",
    "update sale t --where key={word} --set note=found",
    "put sale t l --set note={word}",
    "update sale t --where key=k --set note={word}",
    "rows sale t --where note={word}",
    "delete sale t --where {word}=3",
  ]

  with_catalog(() => {
    run_all(["start sale"])
    text = typed.utf8() else {
      for command in commands { expect run_command("db {command}").exit_code == 2 }
      return
    }

    expect run_command("db load sale t -", input: "key,note,{text}\n").exit_code == 0
    for command in commands { _ = overlay(command) }
    expected: List<Text> = ["key,note,{text}", "{text},found,", "k,{text},2", "l,{text},"]
    expect overlay("rows sale t").lines().map(line => copy line).sorted() == expected.sorted()
  })
}

test "each option of an update makes a difference, or the command line is refused" with scenarios {
  options: List<Text> = [
    "--where kind=tool",
    "--set kind=sold",
    "--scale price=2",
    "--places {each(0, 3)}",
  ]
  chosen = options.filter(_ => each(false, true))
  with_catalog(() => {
    run_all(["start sale"])
    files = snapshot()
    result = run_command("db update sale items {chosen.join(" ")}")
    if result.exit_code != 0 {
      expect result.exit_code == 2 and snapshot() == files
      expect not chosen.has("--scale price=2") and result.stderr.contains("--scale")
      return
    }

    shown = overlay("rows sale items")
    for dropped in chosen {
      restore(files)
      _ = run_command("db update sale items {chosen.filter(option => option != dropped).join(" ")}")
      expect overlay("rows sale items") != shown
    }
  })
}

test "whatever fails, an edit under another trial is made whole or not at all" with scenarios {
  with_catalog(() => {
    run_all(["start lower", "start upper --on lower", "put lower items a --set price=1"])
    check_all_or_nothing("db put lower items b --set kind={"x".repeat(5000)}", reads: [
      "db rows base items",
      "db rows lower items",
      "db rows upper items",
      "db changes lower --own",
      "db changes upper --own",
    ])
  })
}
