// Resetting a trial, and what accepting it would undo afterward.
import server/scenarios { CommandResult, check_all_or_nothing, run_command, write_file }
import ./helpers/commands { overlay, refusal, run_all, space_of }
import ./helpers/disk { sector_files, snapshot }
import ./helpers/samples { reset_sale }
import ./helpers/scenes {
  items, numbered_items, pause_fold, repriced, with_catalog, with_clashing_trials,
  with_hammer_and_kite, with_trials,
}

test "a reset takes back a trial's edits and their room" with scenarios {
  with_hammer_and_kite(() => {
    expect overlay("start sale") == "started sale on base\n"
    expect overlay("update sale items --scale price=0.9") == "changed 2 rows\n"
    expect run_command("db load sale coupons -", input: "code,off\nSPRING,5\n")
      == CommandResult { stdout: "loaded 1 row\n" }
    for _ in 0..2 {
      expect overlay("reset sale") == "reset sale\n"
      expect overlay("changes sale") == "" and overlay("changes sale --own") == ""
      expect overlay("space") == """
        layer  on    sectors  preserved  file bytes
        base   -          16          -       8,192
        sale   base        0          0           0

        """
    }

    expect refusal("reset base").contains("starting point")
  })
}

test "a reset that's refused changes nothing" with scenarios {
  with_trials(() => {
    run_all(["start later", pause_fold])
    files = snapshot()
    expect refusal("reset {each("sale", "lower", "busy", "later")}")
      == "finish accepting sale first"
    expect refusal("reset toys") == "there's no trial toys"
    expect run_command("db reset busy --prefer trial").exit_code == 2
    expect snapshot() == files
  })
}

test "a reset gives back the room of edits that were undone by hand" with scenarios {
  with_catalog(() => {
    run_all([
      "start sale",
      "update sale items --scale price=2",
      "update sale items --scale price=0.5",
    ])
    expect overlay("changes sale --own") == "" and space_of("sale") != "base 0 0 0"
    run_all(["reset sale"])
    expect space_of("sale") == "base 0 0 0" and sector_files().keys() == ["db/database"]
  })
}

test "a reset trial has the rows and the room of one that made no edit, whatever happened under it"
    with scenarios {
  change: List<Text> = each(
    ["update sale items --scale price=3"],
    ["discard sale"],
    ["reset sale"],
    ["accept sale"],
    ["accept sale", "accept idle --overwrite"],
    ["accept sale", "start other", "update other items --scale price=3", "accept other"],
  )
  with_trials(() => {
    shown = overlay("rows above items")
    write_file("most.csv", numbered_items(30, 70, "5"))
    run_all(["start twin --on sale", "load above items most.csv", "load above kinds items.csv"])
    for command in change { run_all([command]) }
    run_all(["delete above items --where price=1", "reset above"])
    expect overlay("rows above items") == shown and overlay("tables above") == "items\n"
    expect overlay("changes above --own") == "" and space_of("above") == space_of("twin")
  })
}

test "a reset takes back the edits that a rebase carried over" with scenarios {
  with_clashing_trials(() => {
    run_all(["rebase counts --prefer trial", "reset counts"])
    expect overlay("changes counts") == "" and space_of("counts") == "sale 0 0 0"
  })
}

test "the trials on a reset one keep their rows and their own edits" with scenarios {
  with_trials(() => {
    run_all(["put above items y", "start later --on above", "put later items z"])
    reads = ["above", "later"].flat_map(name => ["rows {name} items", "changes {name} --own"])
    shown = reads.map(command => overlay(command))
    run_all(["reset sale", "reset lower"])
    expect reads.map(command => overlay(command)) == shown
    expect overlay("rows lower items") == numbered_items(0, 24, "1")
  })
}

test "accepting a reset trial outdates no sibling, unless it's edited again" with scenarios {
  with_catalog(() => {
    run_all(["start sale", "start again", "start other", "put sale items y", "put again items z"])
    run_all(["reset sale", "reset again", "accept sale"])
    run_all(["put again items a --set price=9.75", "accept again"])
    expect overlay("rows base items") == repriced
    expect refusal("accept other").contains("--overwrite")
  })
}

test "a reset trial doesn't undo an accepted snapshot of its edits" with scenarios {
  with_catalog(() => {
    run_all(["start sale", "put sale items y", "start snapshot --on sale", "put sale items z"])
    run_all(["accept snapshot", "reset sale"])
    expect refusal("accept sale").contains("--overwrite")
  })
}

test "a trial that went on from a snapshot undoes nothing if that's reset and accepted"
    with scenarios {
  with_catalog(() => {
    run_all(["start sale", "put sale items x", "start snapshot --on sale", "put snapshot items y"])
    run_all(["put sale items z", "reset snapshot", "accept snapshot", "accept sale"])
    expect overlay("rows base items") == "{items}x,,\nz,,\n"
  })
}

test "whatever fails, a trial is reset wholly or not at all" with scenarios {
  set_time_limit(120s)
  with_trials(() => {
    reset_sale.set_up()
    reads = ["lower", "sale", "above"].flat_map(name => [
      "db rows {name} items",
      "db changes {name} --own",
    ])
    check_all_or_nothing("db {reset_sale.arguments}", reads: reads)
  })
}
