// Compares random commands with the plain models.
import random
import shlex
import server/scenarios { CommandResult, read_file_bytes, run_command, write_file }
import ../command_model { Model }
import ../main
import ../table_model { Refusal, Tables }
import ./helpers/commands { overlay, run_all }
import ./helpers/disk { payloads_of, room_taken_by, set_database_mode }

// Runs a command, which has to print what the model does, or else be refused for the same reason.
fn check_command(words: [Text], input: Str, model: fn() -> Text fails Refusal) {
  result = run_command("db {shlex.join(words.map(word => word[..]))}", input: input)
  printed = model() catch refused {
    expect (result.exit_code, result.stdout) == (refused.exit_code, "")
    expect result.stderr.first_bytes(9 + refused.start.size) == "overlay: {refused.start}"
    return
  }

  expect result == CommandResult { stdout: printed }
}

test "the commands for tables agree with plain maps" (seed: u32) with scenarios {
  set_time_limit(120s)
  var rng = random.new(seed), model: Tables = Map()
  scenarios.run(main.main, autostart: false, () => {
    run_all(["init", "start sale"])
    for _ in 0..40 {
      name = table_model.random_table(edit rng)
      change = table_model.random_edit(edit rng, name)
      (words, input) = change.command("sale", name)
      check_command(words, input, () => {
        (after, printed) = change.applied(copy model, name)
        model = after
        printed
      })

      for conditions in [[], table_model.random_fields(edit rng, name, 1 + rng.below(2))] {
        check_command(
          ["rows", "sale", name] + table_model.options("--where", conditions),
          "",
          () => table_model.listing(model, name, conditions),
        )
      }
    }
  })
}

fn check_against_model(seed: u32, may_protect: Bool) {
  var rng = random.new(seed)
  first_rows = table_model.random_rows(edit rng, "items", 20)
  scenarios.run(main.main, autostart: false, () => {
    write_file("items.csv", table_model.csv_text("items", first_rows))
    run_all(["init items.csv"])
    (tables, _) = table_model.TableEdit.load(first_rows).applied(Map(), "items")
    var model = Model(tables, payloads_of("base"))
    for _ in 0..70 {
      action = model.random_action(edit rng)
      if may_protect {
        // The model has no folds that fail, so resuming one under protection has its own test.
        resumes = action is :accept(trial, _, _, _) and model.stored.accepted == trial
        model.is_protected = not resumes and rng.below(3) > 0
        set_database_mode(if model.is_protected { 0o444 } else { 0o644 })
      }

      file = read_file_bytes("db/database")
      (words, input) = action.command()
      check_command(words, input, () => model.apply(action, payloads_of))
      if action is not :accept(_, _, _, _) { expect read_file_bytes("db/database") == file }

      expect overlay("space").lines().map(line => line.words().list().join(" "))
        == model.space(room_taken_by)
      for layer, shown in model.tables {
        name = table_model.random_table(edit rng)
        check_command(["rows", layer, name], "", () => table_model.listing(shown, name, []))
      }
    }

    for layer, shown in copy model.tables {
      check_command(
        ["changes", layer, "--own"],
        "",
        () => model.apply(:own_changes(layer), payloads_of),
      )
      expect overlay("tables {layer}") == shown.keys().sorted().map(name => "{name}\n").join("")
      for name, _ in shown {
        expect overlay("rows {layer} {name}") == table_model.listing(shown, name, [])
      }
    }
  })
}

test "every command agrees with a model that copies the database for each trial" (seed: u32)
    with scenarios {
  set_time_limit(120s)
  check_against_model(seed, may_protect: false)
}

test "every command agrees with the model while write protection comes and goes" (seed: u32)
    with scenarios {
  set_time_limit(120s)
  check_against_model(seed, may_protect: true)
}
