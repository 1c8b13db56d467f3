// These tests run the real main on a simulated machine.
import file_details
import file_trees
import random
import shlex
import sim
import tasks
import server/scenarios {
  CommandResult, check_all_or_nothing, check_concurrent, main_host, power_loss, read_file_bytes,
  remove_file, run_command, write_file,
}
import ./command_model { Model }
import ./table_model { Refusal, Tables }
import ./end_to_end/helpers/commands { check_wrong_file, overlay, refusal, run_all }
import ./end_to_end/helpers/disk {
  Access, access_to_files, bytes_of, on_disk, payloads_of, read_folder, restore, room_taken_by,
  set_database_mode, snapshot, snapshot_where, wasted_bytes,
}
import ./end_to_end/helpers/samples { Sample, every_command, reset_sale, writing_commands }
import ./end_to_end/helpers/scenes {
  every_layer_and_starting_point, hammer_at, items, layer_names, numbered_items, pause_fold,
  with_catalog, with_hammer_and_kite, with_trials, with_two_prices,
}

table Concurrent | arguments: Str {
  read_lower     | "db rows lower items"
  read_upper     | "db rows upper items"
  edit_lower     | "db put lower items a --set price=77"
  edit_upper     | "db delete upper items --where kind=tool"
  start          | "db start other --on lower"
  discard        | "db discard lower"
  read_base      | "db rows base items"
  accept         | "db accept lower"
  rebase_lower   | "db rebase lower"
  rebase_upper   | "db rebase upper"
  reset_lower    | "db reset lower"
  reset_upper    | "db reset upper"
  own_changes    | "db changes lower --own"
  conflicts      | "db conflicts upper"
}

test "two commands at once act as if one ran after the other" (
  first: Concurrent,
  second: Concurrent,
) with scenarios {
  with_catalog(() => {
    run_all(["start lower", "start upper --on lower", "put lower items a --set price=1"])
    reads: List<Text> = ["db rows base items", "db rows lower items", "db rows upper items"]
    check_concurrent(first.arguments, second.arguments, reads: reads)
  })
}

test "reads and an edit go on beside a fold" with scenarios {
  set_time_limit(120s)
  with_trials(() => {
    before = overlay("rows base items")
    shown = overlay("rows sale items")
    commands = [
      "accept sale --step-size 10",
      "rows base items",
      "rows idle items",
      "put busy items z",
    ]
    busy = overlay("rows busy items")
    printed = simulate(only: [], () => tasks.map_index(commands.size, index => {
      if commands[index].starts_with("rows") { return overlay(commands[index]) }

      // A writer that has waited 10 s for a lock says so.
      result = run_command("db {commands[index]}")
      expect result.exit_code == 0
      expect result.stderr.lines().all(line => line.starts_with("waiting for the lock on "))
      result.stdout
    }))

    expect printed[1] == before or printed[1] == shown
    expect printed[2] == before
    expect overlay("rows base items") == shown and overlay("rows busy items") == "{busy}z,,\n"
  })
}

// Runs a command, which has to print what the model does, or else be refused for the same reason.
fn check_command(words: [Text], input: Str, model: fn() -> Text fails Refusal) {
  result = run_command("db {shlex.join(words.map(word => word[..]))}", input: input)
  printed = model() catch refused {
    expect (result.exit_code, result.stdout) == (refused.exit_code, "")
    expect result.stderr.first_bytes(9 + refused.start.size) == "overlay: {refused.start}"
    return
  }

  expect result == CommandResult { stdout: printed }
}

test "the commands for tables agree with plain maps" (seed: u32) with scenarios {
  set_time_limit(120s)
  var rng = random.new(seed), model: Tables = Map()
  scenarios.run(main, autostart: false, () => {
    run_all(["init", "start sale"])
    for _ in 0..40 {
      name = table_model.random_table(edit rng)
      change = table_model.random_edit(edit rng, name)
      (words, input) = change.command("sale", name)
      check_command(words, input, () => {
        (after, printed) = change.applied(copy model, name)
        model = after
        printed
      })

      for conditions in [[], table_model.random_fields(edit rng, name, 1 + rng.below(2))] {
        check_command(
          ["rows", "sale", name] + table_model.options("--where", conditions),
          "",
          () => table_model.listing(model, name, conditions),
        )
      }
    }
  })
}

test "every command agrees with a model that copies the database for each trial" (seed: u32)
    with scenarios {
  set_time_limit(120s)
  check_against_model(seed, may_protect: false)
}

test "every command agrees with the model while write protection comes and goes" (seed: u32)
    with scenarios {
  set_time_limit(120s)
  check_against_model(seed, may_protect: true)
}

fn check_against_model(seed: u32, may_protect: Bool) {
  var rng = random.new(seed)
  first_rows = table_model.random_rows(edit rng, "items", 20)
  scenarios.run(main, autostart: false, () => {
    write_file("items.csv", table_model.csv_text("items", first_rows))
    run_all(["init items.csv"])
    (tables, _) = table_model.TableEdit.load(first_rows).applied(Map(), "items")
    var model = Model(tables, payloads_of("base"))
    for _ in 0..70 {
      action = model.random_action(edit rng)
      if may_protect {
        // The model has no folds that fail, so resuming one under protection has its own test.
        resumes = action is :accept(trial, _, _, _) and model.stored.accepted == trial
        model.is_protected = not resumes and rng.below(3) > 0
        set_database_mode(if model.is_protected { 0o444 } else { 0o644 })
      }

      file = read_file_bytes("db/database")
      (words, input) = action.command()
      check_command(words, input, () => model.apply(action, payloads_of))
      if action is not :accept(_, _, _, _) { expect read_file_bytes("db/database") == file }

      expect overlay("space").lines().map(line => line.words().list().join(" "))
        == model.space(room_taken_by)
      for layer, shown in model.tables {
        name = table_model.random_table(edit rng)
        check_command(["rows", layer, name], "", () => table_model.listing(shown, name, []))
      }
    }

    for layer, shown in copy model.tables {
      check_command(
        ["changes", layer, "--own"],
        "",
        () => model.apply(:own_changes(layer), payloads_of),
      )
      expect overlay("tables {layer}") == shown.keys().sorted().map(name => "{name}\n").join("")
      for name, _ in shown {
        expect overlay("rows {layer} {name}") == table_model.listing(shown, name, [])
      }
    }
  })
}

test "a discard that has been saved succeeds, even if the trial's file can't be removed"
    with scenarios {
  with_catalog(() => {
    run_all(["start sale", "put sale items z"])
    main_host().edit_disk(disk => disk.denied = ["db/sale.1.overlay"])
    result = run_command("db discard sale")
    expect refusal("rows sale items") == "there's no trial sale"
    expect result.exit_code == 0 and result.stderr.contains("db/sale.1.overlay")

    main_host().edit_disk(disk => disk.denied = [])
    run_all(["start later"])
    expect read_file_bytes("db/sale.1.overlay") is none
  })
}

const may_be_saved = ", but the change may have been saved\n"

test "an update whose last sync fails warns against scaling the prices twice" with scenarios {
  with_catalog(() => {
    run_all(["start sale"])
    main_host().edit_disk(disk => disk.syncs_before_failure = 8)
    result = run_command("db update sale items --scale price=2")
    expect overlay("rows sale items").contains("19.00")
    expect result.exit_code == 1 and result.stderr.ends_with(may_be_saved)
  })
}

test "whichever disk call fails, a command that changed any rows says so" with scenarios {
  set_time_limit(120s)
  sample = each(writing_commands)
  command = "db {sample.arguments}"
  with_trials(() => {
    sample.set_up()
    files = snapshot()
    before = every_layer_and_starting_point()
    printed = run_command(command).stdout
    after = every_layer_and_starting_point()
    var working_calls = 0, has_failed = true
    while has_failed {
      restore(files)
      main_host().edit_disk(disk => disk.failing_calls = [working_calls])
      result = run_command(command)
      has_failed = main_host().edit_disk(disk => replace(edit disk.failing_calls, [])).is_empty()
      working_calls += 1

      shown = every_layer_and_starting_point()
      if result.exit_code == 0 {
        expect result.stdout == printed and shown == after
        continue
      }

      expect (result.exit_code, result.stdout) == (1, "")

      // Until its fold ends, an accepted trial is still there.
      is_made = shown == after
        or (command == "db accept sale" and shown[0] == after[0] and shown[1..] == before[1..])
      if result.stderr.contains("sale is accepted") {
        expect is_made
      } else {
        expect shown == before or (is_made and result.stderr.ends_with(may_be_saved))
      }
    }
  })
}

test "a trial can be discarded after an edit of it has run out of room" with scenarios {
  with_catalog(() => {
    write_file("more.csv", numbered_items(0, 200, "1"))
    run_all(["start sale"])
    main_host().edit_disk(disk => disk.free_bytes = 20_000)
    expect refusal("load sale items more.csv") == `"db/sale.1.overlay": the disk is full`
    expect overlay("discard sale") == "discarded sale\n"
  })
}

test "wherever the disk fills up, a command gives back the room that it didn't commit"
    with scenarios {
  set_time_limit(120s)
  sample = each(writing_commands)
  command = "db {sample.arguments}"
  with_trials(() => {
    sample.set_up()
    files = snapshot()
    for room in 0..100_000 by 300 {
      main_host().edit_disk(disk => disk.free_bytes = room)
      result = run_command(command)
      expect wasted_bytes() == 0
      if result.exit_code == 0 { return }

      expect result.exit_code == 1 and result.stderr.contains("the disk is full")
      main_host().edit_disk(disk => disk.free_bytes = 1_000_000)
      restore(files)
    }

    panic("the command fits in that much room")
  })
}

test "the next writer frees whatever an interrupted command left" with scenarios {
  set_time_limit(120s)
  sample = each(
    Sample("load lower items more.csv"),
    Sample("discard lower"),
    Sample("accept sale"),
    Sample("rebase lower"),
    reset_sale,
  )
  command = "db {sample.arguments}"
  with_trials(() => {
    sample.set_up()
    result = simulate(() => run_command(command))

    // A cut whose sync failed looks done until a power cut undoes it. Only a writer that comes
    // after that can do it again.
    if result.stderr.contains("couldn't free unused space") { power_loss() }
    run_all(["start later"])
    expect wasted_bytes() == 0
  })
}

test "a copy that someone made of a trial's file is kept" with scenarios {
  with_catalog(() => {
    run_all(["start sale", "put sale items z"])
    write_file("db/sale.1 copy.overlay", "a backup")
    run_all(["start later"])
    expect read_file_bytes("db/sale.1 copy.overlay") is not none
  })
}

test "the only files that are removed are those of trials that are gone" with scenarios {
  with_catalog(() => {
    run_all(["start sale", "start kept", "put sale items y", "put kept items z"])
    for name in ["", "sale", "sale.1", "kept copy"] {
      for id in ["", ".", ".0", ".01", ".+1", ".-1", ".2", ".old", ".20270107"] {
        if "{name}{id}" == "sale.1" { continue }
        for suffix in [".overlay", ".start"] { write_file("db/{name}{id}{suffix}", "") }
      }
    }

    for name in ["sale.1", "sale.1.overlay.bak", "old sale.1.overlay"] {
      write_file("db/{name}", "")
    }

    before = snapshot().keys()
    run_all([each("discard sale", "accept sale")])
    expect before.filter(path => read_file_bytes(path) is none)
      == ["db/sale.1.start", "db/sale.1.overlay"]
  })
}

test "a rebase removes just the files that it replaces" with scenarios {
  with_catalog(() => {
    run_all(["start sale", "put sale items z", "rebase sale"])
    for stem in [
      "backup.1", "backup.1.r1", "sale.1.r", "sale.1.r0", "sale.1.r01", "sale.1.r-1",
      "sale.1.r1.old",
    ] {
      write_file("db/{stem}.overlay", "")
    }

    before = snapshot().keys()
    run_all(["rebase sale"])
    expect before.filter(path => read_file_bytes(path) is none).sorted()
      == ["db/sale.1.r1.overlay", "db/sale.1.r1.start"]
  })
}

test "a trial doesn't expose a private database's rows" with scenarios {
  with_catalog(() => {
    on_disk(() => for name in io.list_names("db") { file_details.chmod("db/{name}", 0o600) })
    run_all(["start sale", "put sale items a --set price=1"])
    access = access_to_files()
    expect access["sale.1.start"].mode == 0o600 and access["sale.1.overlay"].mode == 0o600
  })
}

fn Access.is_within(self, limit: Access) -> Bool {
  // In a file of another group, anyone but the owner may count as a member, or as not one.
  for_all = limit.mode & (limit.mode >> 3) & 0o7
  allowed = if @group == limit.group { limit.mode } else { (limit.mode & 0o700) | (for_all * 0o11) }
  @mode & ~allowed == 0
}

test "at every moment, a new file lets its owner in, and others no further than the database's does"
    with scenarios {
  set_time_limit(120s)
  sample = each(writing_commands + [Sample("rows sale items")])
  command = "db {sample.arguments}"
  limit = Access { mode: each(0o600, 0o640, 0o604, 0o444, 0o440), group: 7 }
  with_trials(() => {
    sample.set_up()
    main_host().edit_disk(disk => disk.ignores_modes = true)
    on_disk(() => {
      file_details.chown("db/database", none, limit.group)
      file_details.chmod("db/database", limit.mode)
    })

    for lock in ["db/readers.0", "db/readers.1"] { remove_file(lock) }
    files = snapshot()
    before = access_to_files()
    var operation = 1, is_running = true
    while is_running {
      restore(files)
      (result, paused) = sim.pause_at_file_operation(
        operation,
        1m,
        () => run_command(command),
        _ => access_to_files(),
      )
      expect result.exit_code == 0
      is_running = paused is not none
      operation += 1
      for name, access in paused else access_to_files() {
        if before.has(name) {
          expect access == before[name]
        } else if file_trees.is_unfinished(name) {
          expect name.starts_with(".manifest.") and access.is_within(before["manifest"])
        } else {
          expect access.is_within(Access { ..limit, mode: limit.mode | 0o600 })

          // No other command opens a hidden draft.
          expect file_names.is_draft(name) or access.mode & 0o600 == 0o600
        }
      }
    }
  })
}

test "a trial's files are shared as the database's is, as far as the umask allows" with scenarios {
  (mode, unmasked) = each(
    (0o600, 0o600),
    (0o640, 0o640),
    (0o664, 0o664),
    (0o755, 0o644),
    (0o444, 0o644),
    (0o440, 0o640),
    (0o400, 0o600),
  )
  umask = each(0o002, 0o022, 0o077, 0o222)
  with_catalog(() => {
    main_host().edit_disk(disk => disk.default_umask = umask)
    on_disk(() => {
      file_details.chown("db/database", none, 7)
      file_details.chmod("db/database", mode)
    })

    run_all(["start sale", "put sale items z"])
    for name in ["sale.1.start", "sale.1.overlay"] {
      expect access_to_files()[name] == Access { mode: unmasked & ~umask, group: 7 }
    }
  })
}

test "a user who can't give a trial's files the database's group keeps them private"
    with scenarios {
  mode = each(0o640, 0o440)
  with_catalog(() => {
    on_disk(() => {
      for name in io.list_names("db") { file_details.chown("db/{name}", 5, 5) }
      file_details.chown("db/database", 5, 7)
      file_details.chmod("db/database", mode)
    })

    main_host().edit_disk(disk => (disk.user, disk.group) = (5, 5))
    run_all(["start sale", "put sale items z"])
    expect access_to_files()["sale.1.start"] == Access { mode: 0o600, group: 5 }
  })
}

test "a trial can be edited on a disk whose files all have one mode" with scenarios {
  scenarios.run(main, autostart: false, files: [("items.csv", items)], () => {
    main_host().edit_disk(disk => disk.fixed_mode = 0o755)
    run_all(["init items.csv", "start sale", "put sale items z"])
  })
}

const sale_prices = "sku,kind,price\nhammer,tool,8.55\nkite,toy,3.60\n"

test "a trial of a write-protected database can be edited again, and preserved for" with scenarios {
  with_hammer_and_kite(() => {
    set_database_mode(0o444)
    expect overlay("start sale") == "started sale on base\n"
    expect overlay("put sale items hammer --set price=8.55") == "put 1 row\n"
    expect overlay("put sale items kite --set price=3.60") == "put 1 row\n"

    set_database_mode(0o644)
    write_file("more.csv", numbered_items(0, 200, "1"))
    run_all(["start other", "load other items more.csv", "accept other"])
    expect overlay("rows sale items") == sale_prices
  })
}

type FoldState = not_begun | paused | killed

// A fold leaves one if it's killed while the database's file grows.
fn add_uncommitted_sector() {
  write_file("db/database", bytes_of("db/database") + List.filled(512, u8(0)))
}

test "write-protecting the database makes no difference to any command but accept" with scenarios {
  set_time_limit(120s)
  sample = each(every_command.filter(it => not it.arguments.starts_with("accept")))
  command = "db {sample.arguments}"
  fold = each(FoldState.all)

  // The later edits write to whichever files the command has added.
  commands = [command] + layer_names.map(name => "db update {name} items --set price=5")
  with_trials(() => {
    sample.set_up()
    if fold != :not_begun { run_all([pause_fold]) }
    if fold == :killed { add_uncommitted_sector() }
    files = snapshot()
    results = commands.map(it => run_command(it))
    after = (snapshot_where(path => path != "db/database"), access_to_files())

    restore(files)
    set_database_mode(0o444)
    expect commands.map(it => run_command(it)) == results
    set_database_mode(0o644)
    expect (snapshot_where(path => path != "db/database"), access_to_files()) == after
    expect bytes_of("db/database") == files["db/database"]
  })
}

test "whatever fails, an edit above a write-protected database can be run again" with scenarios {
  set_time_limit(120s)
  with_catalog(() => {
    set_database_mode(0o444)
    run_all(["start sale", "start above --on sale"])
    reads: List<Text> = ["db rows sale items", "db rows above items"]
    check_all_or_nothing("db put sale items z", reads: reads)
  })
}

test "two commands can both add the locks of a write-protected database" with scenarios {
  set_time_limit(120s)
  first = each("db rows sale items", "db put sale items y")
  second = each("db rows sale items", "db put sale items z")
  with_catalog(() => {
    set_database_mode(0o444)
    run_all(["start sale"])
    for lock in ["db/readers.0", "db/readers.1"] { remove_file(lock) }
    check_concurrent(first, second, reads: ["db rows sale items"])
  })
}

test "a trial's file that was left read-only stays so" with scenarios {
  with_two_prices(() => {
    on_disk(() => file_details.chmod("db/sale.1.overlay", 0o444))
    expect refusal("put sale items z") == `"db/sale.1.overlay": access is denied`
    expect access_to_files()["sale.1.overlay"].mode == 0o444
  })
}

test "the next writer removes the draft that a killed command left, and no other hidden file"
    with scenarios {
  with_catalog(() => {
    for name in [".overlay-draft-", ".overlay-draft-1.bak", ".1"] { write_file("db/{name}", "") }
    run_all(["start sale"])
    names = read_folder("db").keys()
    simulate(() => _ = run_command("db put sale items z"))
    run_all(["discard sale"])
    expect read_folder("db").keys() == names
  })
}

test "a discard frees its room, even if a killed fold left a write-protected database too long"
    with scenarios {
  with_two_prices(() => {
    run_all(["accept sale --steps 0"])
    add_uncommitted_sector()
    set_database_mode(0o444)
    run_all(["discard other"])
    expect room_taken_by("other") == 0
  })
}

const database_is_denied = `"db/database": access is denied`

test "a trial isn't accepted until the database can be written" with scenarios {
  with_hammer_and_kite(() => {
    run_all(["start sale", "put sale items hammer --set price=8.55"])
    set_database_mode(0o444)
    expect refusal("accept sale {each("", "--steps 0", "--overwrite")}") == database_is_denied
    expect overlay("put sale items kite --set price=3.60") == "put 1 row\n"
    expect overlay("rows base items") == hammer_at("9.50")

    set_database_mode(0o644)
    expect overlay("accept sale --steps 0")
      == "sale is accepted, with 1 sector left to fold. Accept it again to go on\n"
    expect overlay("rows base items") == sale_prices
    expect overlay("accept sale") == "accepted sale\n"
  })
}

test "a protected database refuses every accept and changes no file, unless root runs it"
    with scenarios {
  trial = each("idle", "busy", "lower", "sale", "above")
  command = "accept {trial} {each("", "--steps 0", "--steps 1", "--overwrite")}"
  with_trials(() => {
    set_database_mode(0o444)
    files = snapshot()
    expect refusal(command) == database_is_denied
    expect snapshot() == files

    shown = overlay("rows {trial} items")
    main_host().edit_disk(disk => disk.ignores_modes = true)
    run_all([command])
    expect overlay("rows base items") == shown
  })
}

test "accept's other refusals come before the database's protection" with scenarios {
  with_two_prices(() => {
    run_all(["accept sale"])
    set_database_mode(0o444)
    expect refusal("accept sale") == "there's no trial sale"
    expect refusal("accept other").contains("--overwrite")
    check_wrong_file("db/other.2.overlay", [], ["accept other --overwrite"])
  })
}

test "a fold that had begun stays paused for as long as the database is protected" with scenarios {
  with_two_prices(() => {
    status = overlay("accept sale --steps 0")
    set_database_mode(0o444)
    expect overlay("accept sale --steps 0") == status
    expect refusal("accept other") == "finish accepting sale first"
    expect refusal("accept sale")
      == "{database_is_denied}. sale is accepted, so accept it again to go on"
    expect overlay("rows base items") == hammer_at("1.00")

    set_database_mode(0o644)
    expect overlay("accept sale") == "accepted sale\n"
  })
}
