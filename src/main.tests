// These tests run the real main on a simulated machine.
import random
import shlex
import tasks
import server/scenarios {
  CommandResult, check_concurrent, main_host, power_loss, read_file_bytes, run_command, write_file,
}
import ./command_model { Model }
import ./table_model { Refusal, Tables }
import ./end_to_end/helpers/commands { overlay, refusal, run_all }
import ./end_to_end/helpers/disk {
  payloads_of, read_folder, restore, room_taken_by, set_database_mode, snapshot, wasted_bytes,
}
import ./end_to_end/helpers/samples { Sample, reset_sale, writing_commands }
import ./end_to_end/helpers/scenes {
  every_layer_and_starting_point, numbered_items, with_catalog, with_trials,
}

table Concurrent | arguments: Str {
  read_lower     | "db rows lower items"
  read_upper     | "db rows upper items"
  edit_lower     | "db put lower items a --set price=77"
  edit_upper     | "db delete upper items --where kind=tool"
  start          | "db start other --on lower"
  discard        | "db discard lower"
  read_base      | "db rows base items"
  accept         | "db accept lower"
  rebase_lower   | "db rebase lower"
  rebase_upper   | "db rebase upper"
  reset_lower    | "db reset lower"
  reset_upper    | "db reset upper"
  own_changes    | "db changes lower --own"
  conflicts      | "db conflicts upper"
}

test "two commands at once act as if one ran after the other" (
  first: Concurrent,
  second: Concurrent,
) with scenarios {
  with_catalog(() => {
    run_all(["start lower", "start upper --on lower", "put lower items a --set price=1"])
    reads: List<Text> = ["db rows base items", "db rows lower items", "db rows upper items"]
    check_concurrent(first.arguments, second.arguments, reads: reads)
  })
}

test "reads and an edit go on beside a fold" with scenarios {
  set_time_limit(120s)
  with_trials(() => {
    before = overlay("rows base items")
    shown = overlay("rows sale items")
    commands = [
      "accept sale --step-size 10",
      "rows base items",
      "rows idle items",
      "put busy items z",
    ]
    busy = overlay("rows busy items")
    printed = simulate(only: [], () => tasks.map_index(commands.size, index => {
      if commands[index].starts_with("rows") { return overlay(commands[index]) }

      // A writer that has waited 10 s for a lock says so.
      result = run_command("db {commands[index]}")
      expect result.exit_code == 0
      expect result.stderr.lines().all(line => line.starts_with("waiting for the lock on "))
      result.stdout
    }))

    expect printed[1] == before or printed[1] == shown
    expect printed[2] == before
    expect overlay("rows base items") == shown and overlay("rows busy items") == "{busy}z,,\n"
  })
}

// Runs a command, which has to print what the model does, or else be refused for the same reason.
fn check_command(words: [Text], input: Str, model: fn() -> Text fails Refusal) {
  result = run_command("db {shlex.join(words.map(word => word[..]))}", input: input)
  printed = model() catch refused {
    expect (result.exit_code, result.stdout) == (refused.exit_code, "")
    expect result.stderr.first_bytes(9 + refused.start.size) == "overlay: {refused.start}"
    return
  }

  expect result == CommandResult { stdout: printed }
}

test "the commands for tables agree with plain maps" (seed: u32) with scenarios {
  set_time_limit(120s)
  var rng = random.new(seed), model: Tables = Map()
  scenarios.run(main, autostart: false, () => {
    run_all(["init", "start sale"])
    for _ in 0..40 {
      name = table_model.random_table(edit rng)
      change = table_model.random_edit(edit rng, name)
      (words, input) = change.command("sale", name)
      check_command(words, input, () => {
        (after, printed) = change.applied(copy model, name)
        model = after
        printed
      })

      for conditions in [[], table_model.random_fields(edit rng, name, 1 + rng.below(2))] {
        check_command(
          ["rows", "sale", name] + table_model.options("--where", conditions),
          "",
          () => table_model.listing(model, name, conditions),
        )
      }
    }
  })
}

test "every command agrees with a model that copies the database for each trial" (seed: u32)
    with scenarios {
  set_time_limit(120s)
  check_against_model(seed, may_protect: false)
}

test "every command agrees with the model while write protection comes and goes" (seed: u32)
    with scenarios {
  set_time_limit(120s)
  check_against_model(seed, may_protect: true)
}

fn check_against_model(seed: u32, may_protect: Bool) {
  var rng = random.new(seed)
  first_rows = table_model.random_rows(edit rng, "items", 20)
  scenarios.run(main, autostart: false, () => {
    write_file("items.csv", table_model.csv_text("items", first_rows))
    run_all(["init items.csv"])
    (tables, _) = table_model.TableEdit.load(first_rows).applied(Map(), "items")
    var model = Model(tables, payloads_of("base"))
    for _ in 0..70 {
      action = model.random_action(edit rng)
      if may_protect {
        // The model has no folds that fail, so resuming one under protection has its own test.
        resumes = action is :accept(trial, _, _, _) and model.stored.accepted == trial
        model.is_protected = not resumes and rng.below(3) > 0
        set_database_mode(if model.is_protected { 0o444 } else { 0o644 })
      }

      file = read_file_bytes("db/database")
      (words, input) = action.command()
      check_command(words, input, () => model.apply(action, payloads_of))
      if action is not :accept(_, _, _, _) { expect read_file_bytes("db/database") == file }

      expect overlay("space").lines().map(line => line.words().list().join(" "))
        == model.space(room_taken_by)
      for layer, shown in model.tables {
        name = table_model.random_table(edit rng)
        check_command(["rows", layer, name], "", () => table_model.listing(shown, name, []))
      }
    }

    for layer, shown in copy model.tables {
      check_command(
        ["changes", layer, "--own"],
        "",
        () => model.apply(:own_changes(layer), payloads_of),
      )
      expect overlay("tables {layer}") == shown.keys().sorted().map(name => "{name}\n").join("")
      for name, _ in shown {
        expect overlay("rows {layer} {name}") == table_model.listing(shown, name, [])
      }
    }
  })
}

test "a discard that has been saved succeeds, even if the trial's file can't be removed"
    with scenarios {
  with_catalog(() => {
    run_all(["start sale", "put sale items z"])
    main_host().edit_disk(disk => disk.denied = ["db/sale.1.overlay"])
    result = run_command("db discard sale")
    expect refusal("rows sale items") == "there's no trial sale"
    expect result.exit_code == 0 and result.stderr.contains("db/sale.1.overlay")

    main_host().edit_disk(disk => disk.denied = [])
    run_all(["start later"])
    expect read_file_bytes("db/sale.1.overlay") is none
  })
}

const may_be_saved = ", but the change may have been saved\n"

test "an update whose last sync fails warns against scaling the prices twice" with scenarios {
  with_catalog(() => {
    run_all(["start sale"])
    main_host().edit_disk(disk => disk.syncs_before_failure = 8)
    result = run_command("db update sale items --scale price=2")
    expect overlay("rows sale items").contains("19.00")
    expect result.exit_code == 1 and result.stderr.ends_with(may_be_saved)
  })
}

test "whichever disk call fails, a command that changed any rows says so" with scenarios {
  set_time_limit(120s)
  sample = each(writing_commands)
  command = "db {sample.arguments}"
  with_trials(() => {
    sample.set_up()
    files = snapshot()
    before = every_layer_and_starting_point()
    printed = run_command(command).stdout
    after = every_layer_and_starting_point()
    var working_calls = 0, has_failed = true
    while has_failed {
      restore(files)
      main_host().edit_disk(disk => disk.failing_calls = [working_calls])
      result = run_command(command)
      has_failed = main_host().edit_disk(disk => replace(edit disk.failing_calls, [])).is_empty()
      working_calls += 1

      shown = every_layer_and_starting_point()
      if result.exit_code == 0 {
        expect result.stdout == printed and shown == after
        continue
      }

      expect (result.exit_code, result.stdout) == (1, "")

      // Until its fold ends, an accepted trial is still there.
      is_made = shown == after
        or (command == "db accept sale" and shown[0] == after[0] and shown[1..] == before[1..])
      if result.stderr.contains("sale is accepted") {
        expect is_made
      } else {
        expect shown == before or (is_made and result.stderr.ends_with(may_be_saved))
      }
    }
  })
}

test "a trial can be discarded after an edit of it has run out of room" with scenarios {
  with_catalog(() => {
    write_file("more.csv", numbered_items(0, 200, "1"))
    run_all(["start sale"])
    main_host().edit_disk(disk => disk.free_bytes = 20_000)
    expect refusal("load sale items more.csv") == `"db/sale.1.overlay": the disk is full`
    expect overlay("discard sale") == "discarded sale\n"
  })
}

test "wherever the disk fills up, a command gives back the room that it didn't commit"
    with scenarios {
  set_time_limit(120s)
  sample = each(writing_commands)
  command = "db {sample.arguments}"
  with_trials(() => {
    sample.set_up()
    files = snapshot()
    for room in 0..100_000 by 300 {
      main_host().edit_disk(disk => disk.free_bytes = room)
      result = run_command(command)
      expect wasted_bytes() == 0
      if result.exit_code == 0 { return }

      expect result.exit_code == 1 and result.stderr.contains("the disk is full")
      main_host().edit_disk(disk => disk.free_bytes = 1_000_000)
      restore(files)
    }

    panic("the command fits in that much room")
  })
}

test "the next writer frees whatever an interrupted command left" with scenarios {
  set_time_limit(120s)
  sample = each(
    Sample("load lower items more.csv"),
    Sample("discard lower"),
    Sample("accept sale"),
    Sample("rebase lower"),
    reset_sale,
  )
  command = "db {sample.arguments}"
  with_trials(() => {
    sample.set_up()
    result = simulate(() => run_command(command))

    // A cut whose sync failed looks done until a power cut undoes it. Only a writer that comes
    // after that can do it again.
    if result.stderr.contains("couldn't free unused space") { power_loss() }
    run_all(["start later"])
    expect wasted_bytes() == 0
  })
}

test "a copy that someone made of a trial's file is kept" with scenarios {
  with_catalog(() => {
    run_all(["start sale", "put sale items z"])
    write_file("db/sale.1 copy.overlay", "a backup")
    run_all(["start later"])
    expect read_file_bytes("db/sale.1 copy.overlay") is not none
  })
}

test "the only files that are removed are those of trials that are gone" with scenarios {
  with_catalog(() => {
    run_all(["start sale", "start kept", "put sale items y", "put kept items z"])
    for name in ["", "sale", "sale.1", "kept copy"] {
      for id in ["", ".", ".0", ".01", ".+1", ".-1", ".2", ".old", ".20270107"] {
        if "{name}{id}" == "sale.1" { continue }
        for suffix in [".overlay", ".start"] { write_file("db/{name}{id}{suffix}", "") }
      }
    }

    for name in ["sale.1", "sale.1.overlay.bak", "old sale.1.overlay"] {
      write_file("db/{name}", "")
    }

    before = snapshot().keys()
    run_all([each("discard sale", "accept sale")])
    expect before.filter(path => read_file_bytes(path) is none)
      == ["db/sale.1.start", "db/sale.1.overlay"]
  })
}

test "a rebase removes just the files that it replaces" with scenarios {
  with_catalog(() => {
    run_all(["start sale", "put sale items z", "rebase sale"])
    for stem in [
      "backup.1", "backup.1.r1", "sale.1.r", "sale.1.r0", "sale.1.r01", "sale.1.r-1",
      "sale.1.r1.old",
    ] {
      write_file("db/{stem}.overlay", "")
    }

    before = snapshot().keys()
    run_all(["rebase sale"])
    expect before.filter(path => read_file_bytes(path) is none).sorted()
      == ["db/sale.1.r1.overlay", "db/sale.1.r1.start"]
  })
}

test "the next writer removes the draft that a killed command left, and no other hidden file"
    with scenarios {
  with_catalog(() => {
    for name in [".overlay-draft-", ".overlay-draft-1.bak", ".1"] { write_file("db/{name}", "") }
    run_all(["start sale"])
    names = read_folder("db").keys()
    simulate(() => _ = run_command("db put sale items z"))
    run_all(["discard sale"])
    expect read_folder("db").keys() == names
  })
}
