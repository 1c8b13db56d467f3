// A database whose file is read-only, which has to stop `accept` and nothing else.
import server/scenarios {
  check_all_or_nothing, check_concurrent, main_host, remove_file, run_command, write_file,
}
import ./helpers/commands { check_wrong_file, overlay, refusal, run_all }
import ./helpers/disk {
  access_to_files, bytes_of, restore, room_taken_by, set_database_mode, snapshot, snapshot_where,
}
import ./helpers/samples { every_command }
import ./helpers/scenes {
  hammer_at, layer_names, numbered_items, pause_fold, with_catalog, with_hammer_and_kite,
  with_trials, with_two_prices,
}

const sale_prices = "sku,kind,price\nhammer,tool,8.55\nkite,toy,3.60\n"

test "a trial of a write-protected database can be edited again, and preserved for" with scenarios {
  with_hammer_and_kite(() => {
    set_database_mode(0o444)
    expect overlay("start sale") == "started sale on base\n"
    expect overlay("put sale items hammer --set price=8.55") == "put 1 row\n"
    expect overlay("put sale items kite --set price=3.60") == "put 1 row\n"

    set_database_mode(0o644)
    write_file("more.csv", numbered_items(0, 200, "1"))
    run_all(["start other", "load other items more.csv", "accept other"])
    expect overlay("rows sale items") == sale_prices
  })
}

type FoldState = not_begun | paused | killed

// A fold leaves one if it's killed while the database's file grows.
fn add_uncommitted_sector() {
  write_file("db/database", bytes_of("db/database") + List.filled(512, u8(0)))
}

test "write-protecting the database makes no difference to any command but accept" with scenarios {
  set_time_limit(120s)
  sample = each(every_command.filter(it => not it.arguments.starts_with("accept")))
  command = "db {sample.arguments}"
  fold = each(FoldState.all)

  // The later edits write to whichever files the command has added.
  commands = [command] + layer_names.map(name => "db update {name} items --set price=5")
  with_trials(() => {
    sample.set_up()
    if fold != :not_begun { run_all([pause_fold]) }
    if fold == :killed { add_uncommitted_sector() }
    files = snapshot()
    results = commands.map(it => run_command(it))
    after = (snapshot_where(path => path != "db/database"), access_to_files())

    restore(files)
    set_database_mode(0o444)
    expect commands.map(it => run_command(it)) == results
    set_database_mode(0o644)
    expect (snapshot_where(path => path != "db/database"), access_to_files()) == after
    expect bytes_of("db/database") == files["db/database"]
  })
}

test "whatever fails, an edit above a write-protected database can be run again" with scenarios {
  set_time_limit(120s)
  with_catalog(() => {
    set_database_mode(0o444)
    run_all(["start sale", "start above --on sale"])
    reads: List<Text> = ["db rows sale items", "db rows above items"]
    check_all_or_nothing("db put sale items z", reads: reads)
  })
}

test "two commands can both add the locks of a write-protected database" with scenarios {
  set_time_limit(120s)
  first = each("db rows sale items", "db put sale items y")
  second = each("db rows sale items", "db put sale items z")
  with_catalog(() => {
    set_database_mode(0o444)
    run_all(["start sale"])
    for lock in ["db/readers.0", "db/readers.1"] { remove_file(lock) }
    check_concurrent(first, second, reads: ["db rows sale items"])
  })
}

test "a discard frees its room, even if a killed fold left a write-protected database too long"
    with scenarios {
  with_two_prices(() => {
    run_all(["accept sale --steps 0"])
    add_uncommitted_sector()
    set_database_mode(0o444)
    run_all(["discard other"])
    expect room_taken_by("other") == 0
  })
}

const database_is_denied = `"db/database": access is denied`

test "a trial isn't accepted until the database can be written" with scenarios {
  with_hammer_and_kite(() => {
    run_all(["start sale", "put sale items hammer --set price=8.55"])
    set_database_mode(0o444)
    expect refusal("accept sale {each("", "--steps 0", "--overwrite")}") == database_is_denied
    expect overlay("put sale items kite --set price=3.60") == "put 1 row\n"
    expect overlay("rows base items") == hammer_at("9.50")

    set_database_mode(0o644)
    expect overlay("accept sale --steps 0")
      == "sale is accepted, with 1 sector left to fold. Accept it again to go on\n"
    expect overlay("rows base items") == sale_prices
    expect overlay("accept sale") == "accepted sale\n"
  })
}

test "a protected database refuses every accept and changes no file, unless root runs it"
    with scenarios {
  trial = each("idle", "busy", "lower", "sale", "above")
  command = "accept {trial} {each("", "--steps 0", "--steps 1", "--overwrite")}"
  with_trials(() => {
    set_database_mode(0o444)
    files = snapshot()
    expect refusal(command) == database_is_denied
    expect snapshot() == files

    shown = overlay("rows {trial} items")
    main_host().edit_disk(disk => disk.ignores_modes = true)
    run_all([command])
    expect overlay("rows base items") == shown
  })
}

test "accept's other refusals come before the database's protection" with scenarios {
  with_two_prices(() => {
    run_all(["accept sale"])
    set_database_mode(0o444)
    expect refusal("accept sale") == "there's no trial sale"
    expect refusal("accept other").contains("--overwrite")
    check_wrong_file("db/other.2.overlay", [], ["accept other --overwrite"])
  })
}

test "a fold that had begun stays paused for as long as the database is protected" with scenarios {
  with_two_prices(() => {
    status = overlay("accept sale --steps 0")
    set_database_mode(0o444)
    expect overlay("accept sale --steps 0") == status
    expect refusal("accept other") == "finish accepting sale first"
    expect refusal("accept sale")
      == "{database_is_denied}. sale is accepted, so accept it again to go on"
    expect overlay("rows base items") == hammer_at("1.00")

    set_database_mode(0o644)
    expect overlay("accept sale") == "accepted sale\n"
  })
}
