// Files that have been changed, cut short or removed, and then older copies and swapped files.
import server/scenarios { CommandResult, read_file_bytes, remove_file, run_command, write_file }
import ../damage { Damage }
import ./helpers/commands { check_wrong_file, overlay, refusal, run_all }
import ./helpers/disk {
  bytes_of, flip_bit, restore, sector_files, slot_of, slots_of_rows, snapshot,
}
import ./helpers/samples { every_command }
import ./helpers/scenes {
  every_layer, every_layer_and_starting_point, hammer_at, items, pause_fold, repriced, with_catalog,
  with_trials, with_two_prices,
}

test "damage is reported" with scenarios {
  with_catalog(() => {
    flip_bit("db/database", 4000)
    expect refusal("rows base items") == `"db/database" is damaged: sector 7 fails its checksum`
    flip_bit("db/manifest", 9)
    expect refusal("rows base items") == "the manifest in db is damaged"
  })
}

test "a damaged trial isn't accepted" with scenarios {
  with_catalog(() => {
    run_all(["start sale", "put sale items a --set price=9.75"])
    flip_bit("db/sale.1.overlay", 5)
    expect refusal("accept sale") == `"db/sale.1.overlay" is damaged: sector 7 fails its checksum`
    expect overlay("rows base items") == items and overlay("discard sale") == "discarded sale\n"
  })
}

test "a fold doesn't begin if a sector that it has to preserve is damaged" with scenarios {
  with_catalog(() => {
    run_all(["start sale", "put sale items a --set price=9.75", "start idle"])
    flip_bit("db/database", 4000)
    expect refusal("accept sale") == `"db/database" is damaged: sector 7 fails its checksum`
    run_all(["discard idle", "accept sale"])
    expect overlay("rows base items") == repriced
  })
}

test "a reset needs none of the edits that it takes back" with scenarios {
  with_two_prices(() => {
    flip_bit("db/sale.1.overlay", 5)
    run_all(["reset sale"])
    expect overlay("rows sale items") == hammer_at("9.50")
  })
}

test "a missing file stops only the commands that need its sectors" with scenarios {
  with_two_prices(() => {
    run_all(["start above --on sale", "put above items hammer --set price=3.00"])
    remove_file("db/sale.1.overlay")
    expect overlay("rows above items") == hammer_at("3.00")
    expect refusal("rows sale items") == `"db/sale.1.overlay" is damaged: it's missing`
    run_all(["accept other", "reset sale"])
    expect overlay("rows base items") == hammer_at("7.00")
    expect overlay("rows sale items") == hammer_at("9.50")
  })
}

fn inflict(harm: Damage, path: Str) {
  bytes = bytes_of(path)
  if harm.done_to(bytes) is some(damaged) { write_file(path, damaged) } else { remove_file(path) }
}

fn damages(path: Str, size: Int) -> List<Damage> {
  if path == "db/manifest" {
    return [:flipped(0), :flipped(size / 2), :cut(size - 1), :removed]
  }

  if path.starts_with("db/") { damage.of_slots(size) } else { [] }
}

// Whether the command printed no rows, and failed with a message about this file.
fn reports(result: CommandResult, path: Str) -> Bool {
  is_named = if path == "db/manifest" {
    result.stderr is "overlay: the manifest in db is damaged\n"
      | "overlay: there's no database in db\n"
  } else {
    result.stderr.starts_with("overlay: \"{path}\"")
  }

  result.exit_code == 1 and result.stdout == "" and is_named
}

// `space` rightly shows that a file has been cut short.
fn without_file_sizes(result: CommandResult) -> CommandResult {
  if not result.stdout.starts_with("layer ") { return result }
  lines = result.stdout.lines().map(line => line.words().list().first_items(4).join(" "))
  CommandResult { ..result, stdout: lines.join("\n") }
}

test "whatever is damaged, each command reports that or does just what it would have"
    with scenarios {
  set_time_limit(120s)
  sample = each(every_command)
  command = "db {sample.arguments}"
  is_folding = each(false, true)
  with_trials(() => {
    sample.set_up()
    if is_folding { run_all([pause_fold]) }
    files = snapshot()
    before = every_layer()
    intact = without_file_sizes(run_command(command))
    after = every_layer()
    for path, bytes in files {
      for harm in damages(path, bytes.size) {
        restore(files)
        inflict(harm, path)
        manifest = read_file_bytes("db/manifest")
        result = run_command(command)
        is_reported = reports(result, path)
        expect is_reported or without_file_sizes(result) == intact

        // Only a fold that had already begun may get part of the way.
        if is_reported and not (is_folding and command.starts_with("db accept")) {
          expect read_file_bytes("db/manifest") == manifest
        }

        // No damage has been copied with a good checksum, and a command that failed changed no
        // rows.
        expected = if is_reported { before } else { after }
        for index, shown in every_layer() {
          expect reports(shown, path) or shown == expected[index]
        }
      }
    }
  })
}

test "a damaged sector stops just the layers that read it" with scenarios {
  layer = each("base", "idle", "busy", "lower", "sale", "above")
  with_trials(() => {
    run_all([pause_fold])
    shown = overlay("rows {layer} items")
    needed = slots_of_rows(layer)
    for path, bytes in sector_files() {
      for slot in 0..bytes.size / 512 {
        flip_bit(path, slot * 512 + slot)
        result = run_command("db rows {layer} items")
        if needed.has((path, slot)) {
          expect reports(result, path) and result.stderr.ends_with("fails its checksum\n")
        } else {
          expect result == CommandResult { stdout: shown }
        }

        write_file(path, bytes)
      }
    }
  })
}

test "a damaged manifest is reported, wherever the damage is" with scenarios {
  with_trials(() => {
    saved = bytes_of("db/manifest")
    for at in 0..saved.size {
      for harm in [Damage.flipped(at), :cut(at)] {
        write_file("db/manifest", saved)
        inflict(harm, "db/manifest")
        expect refusal("rows sale items") == "the manifest in db is damaged"
      }
    }
  })
}

test "any damage to a starting point is reported, and so is an older or a foreign one"
    with scenarios {
  with_trials(() => {
    older = bytes_of("db/busy.2.start")
    run_all(["put busy items 001 --set price=6"])
    right = bytes_of("db/busy.2.start")
    own = overlay("changes busy --own")
    damaged = damage.of_slots(right.size).filter_map(harm => harm.done_to(right))
    for wrong in damaged + [older, bytes_of("db/sale.6.start"), bytes_of("db/busy.2.overlay")] {
      check_wrong_file("db/busy.2.start", wrong, [
        "changes busy --own", "conflicts busy", "rebase busy", "reset busy",
      ])
    }

    expect overlay("changes busy --own") == own
  })
}

// What the command prints and leaves, but for how a file is said to be damaged.
fn outcome_of_damage(command: Str) -> List<CommandResult> {
  results = [run_command(command)] + every_layer_and_starting_point()
  results.map(result => CommandResult {
    ..result,
    stderr: result.stderr.replace("is damaged: it's missing", "is damaged: it's too short"),
  })
}

test "either of a trial's files acts as an emptied one when it's missing" with scenarios {
  set_time_limit(120s)
  sample = each(every_command)
  command = "db {sample.arguments}"
  is_folding = each(false, true)
  with_trials(() => {
    sample.set_up()
    if is_folding { run_all([pause_fold]) }
    files = snapshot()
    for path in sector_files().keys().filter(it => it != "db/database") {
      restore(files)
      write_file(path, "")
      emptied = outcome_of_damage(command)

      restore(files)
      remove_file(path)
      expect outcome_of_damage(command) == emptied
    }
  })
}

test "the database's file from before an accept is damaged" with scenarios {
  with_two_prices(() => {
    backup = bytes_of("db/database")
    run_all(["accept sale"])
    check_wrong_file("db/database", backup, ["rows base items"])
    expect overlay("rows base items") == hammer_at("1.00")
  })
}

test "an older copy of a trial's file is damaged" with scenarios {
  with_two_prices(() => {
    backup = bytes_of("db/sale.1.overlay")
    run_all(["put sale items hammer --set price=2.00", "put sale items hammer --set price=3.00"])
    check_wrong_file("db/sale.1.overlay", backup, ["rows sale items"])
    expect overlay("rows sale items") == hammer_at("3.00")
  })
}

test "another trial's file is damaged, and isn't accepted" with scenarios {
  with_two_prices(() => {
    foreign = bytes_of("db/other.2.overlay")
    check_wrong_file("db/sale.1.overlay", foreign, ["rows sale items", "accept sale"])
    expect overlay("rows base items") == hammer_at("9.50")
    run_all(["accept sale"])
    expect overlay("rows base items") == hammer_at("1.00")
  })
}

test "a manifest from before a rebase doesn't cost the trial its new files" with scenarios {
  with_two_prices(() => {
    backup = bytes_of("db/manifest")
    run_all(["rebase sale"])
    right = bytes_of("db/manifest")
    write_file("db/manifest", backup)
    expect refusal("accept sale").contains("db/sale.1.overlay")

    write_file("db/manifest", right)
    expect overlay("changes sale --own") == "- items: hammer,tool,9.50\n+ items: hammer,tool,1.00\n"
  })
}

// The other file as a whole, and the right one with each single slot that differs taken from it.
fn mixtures(right: List<u8>, other: List<u8>) -> List<List<u8>> {
  var all: List<List<u8>> = [other]
  for slot in 0..right.size / 512 {
    if slot_of(other, slot) is some(sector) and slot_of(right, slot) != sector {
      all.push(concat([right[..slot * 512], sector, right[(slot + 1) * 512..]]))
    }
  }

  all
}

const rewrites: List<Text> = [
  "put busy items 020 --set price=6",
  "put busy items 020 --set price=5",
  "update lower items --scale price=2",
  "update lower items --scale price=3",
  pause_fold,
  "accept sale",
]

test "any copy of a sector but the last one committed stops just the layers that read it"
    with scenarios {
  set_time_limit(120s)
  layer = each("base", "idle", "busy", "lower", "above")
  commands = rewrites[..rewrites.size - each(0..3)]  // after the fold, during it and before it
  with_trials(() => {
    expect run_command("another init more.csv").exit_code == 0
    var copies = Set.of(sector_files().values() + [bytes_of("another/database")])
    for command in commands {
      run_all([command])
      copies.extend(sector_files().values())
    }

    shown = overlay("rows {layer} items")
    needed = slots_of_rows(layer)
    for path, right in sector_files() {
      for wrong in Set.of(copies.keys().flat_map(other => mixtures(right, other))) {
        write_file(path, wrong)
        if needed.any(
          ((file, slot)) => file == path and slot_of(wrong, slot) != slot_of(right, slot)
        ) {
          expect refusal("rows {layer} items").starts_with("\"{path}\" is damaged")
        } else {
          expect overlay("rows {layer} items") == shown
        }
      }

      write_file(path, right)
    }

    expect overlay("rows {layer} items") == shown
  })
}

test "a fold doesn't resume on a copy of the database's file that lacks what it has folded"
    with scenarios {
  with_trials(() => {
    shown = overlay("rows sale items")
    backup = bytes_of("db/database")
    run_all([pause_fold])
    check_wrong_file("db/database", backup, ["accept sale"])
    run_all(["accept sale"])
    expect overlay("rows base items") == shown
  })
}

test "a fold that ends has left every sector that it folded, whenever one is lost" with scenarios {
  steps = each(0..8)
  with_trials(() => {
    shown = overlay("rows sale items")
    backup = bytes_of("db/database")
    if overlay("accept sale --step-size 6 --steps {steps}") == "accepted sale\n" { return }

    files = snapshot()
    for wrong in mixtures(files["db/database"], backup) {
      restore(files)
      if wrong != files["db/database"] { check_wrong_file("db/database", wrong, ["accept sale"]) }
      run_all(["accept sale"])
      expect overlay("rows base items") == shown
    }
  })
}

fn swap_files(first: Str, second: Str) {
  held = bytes_of(first)
  write_file(first, bytes_of(second))
  write_file(second, held)
}

test "two trials' files that were swapped can be swapped back, even after a refused accept"
    with scenarios {
  with_trials(() => {
    before = every_layer()
    swap_files("db/sale.6.overlay", "db/busy.2.overlay")
    expect refusal("accept sale").contains("is damaged")
    swap_files("db/sale.6.overlay", "db/busy.2.overlay")
    expect every_layer() == before
  })
}

test "whichever two files were swapped, a command that stores no sector loses none" with scenarios {
  command = each("start later", "put base items z")
  is_folding = each(false, true)
  with_trials(() => {
    if is_folding { run_all([pause_fold]) }
    files = snapshot()
    right = sector_files()
    for first, _ in right {
      for second, _ in right {
        restore(files)
        swap_files(first, second)
        _ = run_command("db {command}")
        swap_files(first, second)
        expect sector_files() == right
      }
    }
  })
}
