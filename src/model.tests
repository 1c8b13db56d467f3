// Runs random work on the engine, and on a model in which every trial is a full copy of the rows.
import error
import io
import random
import system { Disks, FakeDisk }
import unix
import ./rows
import ./sector_model { SectorModel, payloads_of }
import ./stack { Stack }
import ./store { Store }
import ./tree { Tree }

with Fs, Disk, FileInfo, FileControl, Disks = FakeDisk.new(),
  Process, ProcessControl = unix.FakeProcess.new()

// The rows that each layer shows, by its name.
type Model = Map<Text, Map<Text, Text>>

const names: List<Text> = ["a", "b", "c", "d"]
const key_count = 40

fn Store.shown(self, name: Str) -> Map<Text, Text> {
  var shown = Map<Text, Text>()
  rows.each_row(@contents(name), "t", row => shown[row[0]] = row[1])
  shown
}

// Mostly small edits, with some that add or free many pages.
fn edit_rows(edit database: Store, edit model: Model, edit rng: random.Rng, name: Text) {
  count = if rng.below(3) == 0 { key_count } else { 1 }
  is_removing = rng.below(4) == 0
  database.change(
    name,
    (edit contents) => for _ in 0..count {
      key = "{rng.below(key_count)}"
      if is_removing {
        rows.remove(edit contents, "t", key)
        _ = model[name].swap_remove(key)
      } else {
        value = "{rng.below(10)}".repeat(rng.below(1000))
        rows.put(edit contents, "t", [key, value])
        model[name][key] = value
      }
    },
  )
}

// The engine leaves it to its caller which rows are carried over.
fn rebase(edit database: Store, edit model: Model, edit rng: random.Rng, name: Text) {
  was = copy model[name]
  kept = copy was.keys().first_items(rng.below(3) * 10)
  database.rebase(
    name,
    (_, _, edit under) => for key in kept { rows.put(edit under, "t", [key, was[key]]) },
  )

  model[name] = copy model[database.parent_name(database.layer(name))]
  for key in kept { model[name][key] = was[key] }
}

fn act(
  edit database: Store,
  edit model: Model,
  edit starting_points: Model,
  edit stored: SectorModel,
  edit rng: random.Rng,
) {
  name = names[rng.below(names.size)]
  if database.stack.fold is some(fold) and rng.below(3) > 0 {
    accepted = copy database.stack.trials[fold.trial].name
    step_size = 1 + rng.below(60)
    database.fold_step(step_size)
    stored.fold_step(step_size)
    if database.stack.fold is none { _ = model.swap_remove(accepted) }
  } else if not model.has(name) {
    parent = model.keys()[rng.below(model.size)]
    database.start(name, parent)
    stored.start(name, parent)
    model[name] = copy model[parent]
    starting_points[name] = copy model[parent]
  } else if not database.stack.is_frozen(database.layer(name)) {
    match rng.below(12) {
      0 => {
        database.discard(name)
        stored.discard(name)
        _ = model.swap_remove(name)
      }
      1 | 2 if database.stack.fold is none => {
        would_undo = stored.would_undo(name)
        if would_undo { expect database.accept(name, false) fails error.Error { .. } }
        database.accept(name, would_undo)
        stored.accept(name)
        model["base"] = copy model[name]
      }
      3 | 4 if database.stack.fold is none => {
        rebase(edit database, edit model, edit rng, name)
        stored.rebase(name, payloads_of(database, name))
        starting_points[name] = copy model[stored.layers[name].parent]
      }
      5 if database.stack.fold is none => {
        database.reset(name)
        stored.reset(name)
        model[name] = copy starting_points[name]
      }
      else => {
        edit_rows(edit database, edit model, edit rng, name)
        stored.record_edit(name, payloads_of(database, name))
      }
    }
  }
}

fn check_changes(database: Store, model: Model, before: Text, after: Text) {
  var listed = List<(Text?, Text?)>(), expected = List<(Text?, Text?)>()
  rows.each_change(database.contents(before), database.contents(after), (_, was, now) => {
    listed.push((was.map(row => copy row[1]), now.map(row => copy row[1])))
  })

  for key in List.filled_by(key_count, n => "{n}").sorted() {
    was: Text? = model[before].get(key)
    now: Text? = model[after].get(key)
    if was != now { expected.push((was, now)) }
  }

  expect listed == expected
}

// Only a reset replaces a copy that a trial had by a preserved one.
fn check_preserved(before: Stack, after: Stack) {
  for layer, trial in after.trials {
    earlier = before.trials.get(layer) else continue
    if trial.file_revision > earlier.file_revision and trial.edited_sectors().is_empty() {
      continue
    }

    for sector, had in earlier.copies {
      now = trial.copies.get(sector) else {
        expect trial.file_revision > earlier.file_revision
        continue
      }

      expect now == had or not now.is_preserved
    }
  }
}

test "every layer shows what a full copy would, and stores only what it must" (seed: u32) {
  set_time_limit(120s)
  store.create("db", Tree.empty())
  var database = store.open_to_write(store.open_folder("db")), rng = random.new(seed)
  var model: Model = Map.of_pairs([("base", Map())]), starting_points: Model = Map()
  var stored = SectorModel(payloads_of(database, "base"))
  for _ in 0..80 {
    before = copy database.stack
    file = io.read("db/database")
    act(edit database, edit model, edit starting_points, edit stored, edit rng)

    reader = store.open_to_read(store.open_folder("db"))
    for name, expected in model { expect reader.shown(name) == expected }
    check_changes(
      reader,
      model,
      model.keys()[rng.below(model.size)],
      model.keys()[rng.below(model.size)],
    )
    check_preserved(before, reader.stack)
    stored.check(reader)
    if before.fold is none { expect io.read("db/database") == file }
  }
}
