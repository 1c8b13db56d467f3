// Databases that earlier versions of the program saved.
import server/scenarios { CommandResult, remove_file, run_command }
import ../damage { Damage }
import ./helpers/commands { check_wrong_file, overlay, refusal, run_all }
import ./helpers/disk {
  bytes_of, flip_bit, restore, sector_files, slot_of, slots_of_rows, snapshot, snapshot_where,
}
import ./helpers/samples { any_format_commands }
import ./helpers/scenes { every_layer, items, pause_fold, with_catalog, with_trials }

// Each format's program made these, by the commands of `with_trials` and then `pause_fold`. The
// first has no digests, and neither has starting points.
const first_format = embed "../../test/first-format/"
const second_format = embed "../../test/second-format/"

// The program from before `reset` made this from the catalog, by these commands.
const third_format = embed "../../test/third-format/"

const third_format_commands: List<Text> = [
  "start idle",
  "start plain",
  "put plain items a --set price=1",
  "start snapshot --on plain",
  "put plain items a --set price=2",
  "start rebased",
  "rebase rebased",
  "put rebased items c --set price=3",
  "start copied --on rebased",
  "put rebased items c --set price=4",
  "start lower",
  "start upper --on lower",
  "start behind --on lower",
  "put lower items b --set price=5",
  "rebase behind",
  "put lower items b --set price=6",
  "rebase upper",
  "put upper items c --set price=7",
  "put behind items c --set price=8",
]

const third_format_trials: List<Text> = [
  "idle", "plain", "snapshot", "rebased", "copied", "lower", "upper", "behind",
]

type Format = first | second | third

// Replaces the database with the one that's saved in this format.
fn switch_to(format: Format) {
  var files = snapshot_where(path => not path.starts_with("db/"))
  match format {
    :first => for (name, bytes) in first_format { files["db/{name}"] = bytes }
    :second => for (name, bytes) in second_format { files["db/{name}"] = bytes }
    :third => for (name, bytes) in third_format { files["db/{name}"] = bytes }
  }

  restore(files)
}

// What the command prints and leaves, with no room taken by starting points.
fn outcome(command: Str) -> (CommandResult, List<CommandResult>) {
  for path, _ in snapshot() {
    if command == "space" and path.ends_with(".start") { remove_file(path) }
  }

  (run_command("db {command}"), every_layer())
}

test "a database in an earlier format acts just as a new one does, with its trials and its fold"
    with scenarios {
  sample = each(any_format_commands)
  commands =
    sample.setup + [sample.arguments, "accept sale", "put above items z", "accept above", "space"]
  format = each(Format.first, Format.second)
  with_trials(() => {
    run_all([pause_fold])
    before = every_layer()
    outcomes = commands.map(command => outcome(command))

    switch_to(format)
    expect every_layer() == before
    expect commands.map(command => outcome(command)) == outcomes
    expect overlay("rows base items").ends_with("z,,\n")
  })
}

test "a sector in the first format keeps its checksum, and gets a digest when it's next written"
    with scenarios {
  with_trials(() => {
    switch_to(:first)
    flip_bit("db/idle.1.overlay", 0)
    expect refusal("rows idle items").contains("is damaged")

    switch_to(:first)
    before = sector_files()
    run_all(["accept sale", "put above items 008 --set price=6", "accept above"])
    run_all(["put busy items 020 --set price=6"])
    layer = each("base", "idle", "busy")  // whose sectors were folded, preserved and edited
    written = slots_of_rows(layer)
      .filter(((path, slot)) => slot_of(bytes_of(path), slot) != slot_of(before[path], slot))
    expect not written.is_empty()
    for (path, slot) in written {
      wrong = Damage.resealed(slot).done_to(bytes_of(path)) else panic("the file stays")
      check_wrong_file(path, wrong, ["rows {layer} items"])
    }
  })
}

test "the database and a trial from an earlier format have no starting point" with scenarios {
  with_trials(() => {
    switch_to(each(Format.first, Format.second))
    run_all(["put busy items y", "start later --on busy", "put later items z"])
    expect overlay("changes later --own") == "+ items: z,,\n"
    for command in ["changes --own", "conflicts", "rebase", "reset"] {
      expect refusal("{command} base") == "base has no starting point, since it isn't a trial"
      expect refusal("{command} busy")
        == "the trial busy has no starting point, since an older version started it"
    }
  })
}

// Runs these on a new database and on the same one in the third format, and returns both results.
fn in_new_and_third_format(commands: [Text]) -> (List<CommandResult>, List<CommandResult>) {
  for command in third_format_commands { _ = overlay(command) }
  in_new = commands.map(command => run_command("db {command}"))
  switch_to(:third)
  (in_new, commands.map(command => run_command("db {command}")))
}

test "a database in the third format acts just as a new one does" with scenarios {
  trial = each(third_format_trials)
  with_catalog(() => {
    (in_new, in_third) = in_new_and_third_format([
      "put {trial} items z",
      "changes {trial} --own",
      "accept {trial}",
      "rows base items",
      "space",
    ])
    expect in_third == in_new and in_new.all(result => result.exit_code == 0)
  })
}

test "a trial in the third format counts as unedited once it's reset" with scenarios {
  set_time_limit(120s)
  trial = each(third_format_trials)
  other = each(third_format_trials.filter(name => name != trial))
  (first, second) = each((trial, other), (other, trial))
  with_catalog(() => {
    (in_new, in_third) = in_new_and_third_format([
      "reset {trial}",
      "rows {trial} items",
      "space",
      "accept {first}",
      "accept {second}",
    ])
    expect in_third == in_new and in_new[..4].all(result => result.exit_code == 0)
  })
}

test "a reset trial whose starting version the third format has lost doesn't pass for another"
    with scenarios {
  with_catalog(() => {
    (in_new, in_third) = in_new_and_third_format([
      "discard lower",
      "reset behind",
      "accept behind",
      "rows base items",
      "accept idle",
    ])
    expect in_third == in_new and in_third[3].stdout == items.replace("4.00", "5")
    expect in_third[4].stderr.contains("--overwrite")
  })
}
