// A plain model of the whole program, in which each trial is a full copy of the tables, and random
// commands for it.
import random { Rng }
import ./rebase_model { Rebased }
import ./sector_model { Payloads, SectorModel }
import ./table_model { Refusal, TableEdit, Tables, pick }

pub type Action =
  | start(trial: Text, on: Text)
  | change(trial: Text, table_name: Text, TableEdit)
  | changes(trial: Text, against: Text?)
  | own_changes(trial: Text)
  | conflicts(trial: Text)
  | rebase(trial: Text, prefer: Text?)
  | reset(trial: Text)
  | accept(trial: Text, may_overwrite: Bool, steps: Int?, step_size: Int)
  | discard(trial: Text)

pub data Model {
  tables: Map<Text, Tables>,
  stored: SectorModel,
  starting_points: Map<Text, Tables> = Map(),
  is_protected: Bool = false,  // whether the database's file is read-only
}

pub fn Model.new(take tables: Tables, take payloads: Payloads) -> Model {
  Model { tables: Map.of_pairs([("base", tables)]), stored: SectorModel(payloads) }
}

const names: List<Text> = ["a", "b", "c", "d"]

// Most actions name layers that they can be used on.
pub fn Model.random_action(self, edit rng: Rng) -> Action {
  is_careless = rng.below(10) == 0
  trial = if is_careless { pick(edit rng, names + ["base"]) } else { pick(edit rng, names) }
  layer = pick(edit rng, if rng.below(20) == 0 { names } else { @tables.keys() })
  if @stored.accepted is some(accepted) and rng.below(4) == 0 {
    return random_accept(edit rng, accepted)
  }

  if not is_careless and not @tables.has(trial) { return :start(trial, layer) }
  match rng.below(31) {
    0 => :start(trial, layer)
    1 | 2 => :discard(trial)
    3..=5 => random_accept(edit rng, trial)
    6..=8 => :changes(trial, if rng.below(2) == 0 { layer } else { none })
    9 | 10 => :own_changes(trial)
    11 | 12 => :conflicts(trial)
    13 => :rebase(trial, none)
    14..=16 => :rebase(trial, pick(edit rng, ["trial", "under"]))
    17 | 18 => :reset(trial)
    else => {
      name = table_model.random_table(edit rng)
      :change(trial, name, table_model.random_edit(edit rng, name))
    }
  }
}

fn random_accept(edit rng: Rng, trial: Text) -> Action {
  steps: Int? = if rng.below(2) == 0 { rng.below(5) } else { none }
  :accept(trial, rng.below(2) == 0, steps, 1 + rng.below(30))
}

// The command's arguments, and its standard input.
pub fn Action.command(self) -> (List<Text>, Text) {
  match self {
    :start(trial, on) => (["start", trial, "--on", on], "")
    :change(trial, name, change) => change.command(trial, name)
    :changes(trial, none) => (["changes", trial], "")
    :changes(trial, some(layer)) => (["changes", trial, "--against", layer], "")
    :own_changes(trial) => (["changes", trial, "--own"], "")
    :conflicts(trial) => (["conflicts", trial], "")
    :rebase(trial, none) => (["rebase", trial], "")
    :rebase(trial, some(side)) => (["rebase", trial, "--prefer", side], "")
    :reset(trial) => (["reset", trial], "")
    :discard(trial) => (["discard", trial], "")
    :accept(trial, may_overwrite, steps, step_size) => {
      var words: List<Text> = ["accept", trial, "--step-size", "{step_size}"]
      if may_overwrite { words.push("--overwrite") }
      if steps is some(count) { words += ["--steps", "{count}"] }
      (words, "")
    }
  }
}

// Returns what the command prints. `payloads_of` reads a trial's sectors after the real edit.
pub fn Model.apply(edit self, action: Action, payloads_of: fn(Str) -> Payloads) -> Text {
  match action {
    :start(trial, on) => {
      if @tables.has(trial) { fail Refusal { start: "the name {trial} is taken" } }
      @tables[trial] = @shown(on)
      @starting_points[trial] = @shown(on)
      @stored.start(trial, on)
      "started {trial} on {on}\n"
    }
    :change(trial, name, change) => {
      change.check_options()
      @check_editable(trial)
      (after, printed) = change.applied(@shown(trial), name)
      @tables[trial] = after
      @stored.record_edit(trial, payloads_of(trial))
      printed
    }
    :changes(trial, against) => {
      after = @shown(trial)
      below = if trial == "base" { "base" } else { copy @stored.layers[trial].parent }
      table_model.changes(@shown(against else below), after)
    }
    :own_changes(trial) => table_model.changes(@starting_point(trial), @shown(trial))
    :conflicts(trial) => @rebased(trial, false).listing()
    :rebase(trial, prefer) => {
      _ = @starting_point(trial)
      @check_no_fold()

      outcome = @rebased(trial, prefer == "trial")
      if prefer is none and not outcome.conflicts.is_empty() {
        fail Refusal { start: "the trial's edits clash" }
      }

      below = copy @stored.layers[trial].parent
      @tables[trial] = outcome.tables
      @starting_points[trial] = @shown(below)
      @stored.rebase(trial, payloads_of(trial))
      if @tables[trial] == @tables[below] { expect @stored.layers[trial].own.is_empty() }
      "rebased {trial} on {below}\n"
    }
    :reset(trial) => {
      start = @starting_point(trial)
      @check_no_fold()
      @tables[trial] = start
      @stored.reset(trial)
      "reset {trial}\n"
    }
    :accept(trial, may_overwrite, steps, step_size) => {
      @accept(trial, may_overwrite)
      @fold(trial, steps, step_size)
    }
    :discard(trial) => {
      @check_editable(trial)
      _ = @tables.swap_remove(trial)
      @stored.discard(trial)
      "discarded {trial}\n"
    }
  }
}

// The words of each line that `space` prints, given the size of each layer's file.
pub fn Model.space(self, file_size: fn(Str) -> Int) -> List<Text> {
  var lines: List<Text> = ["layer on sectors preserved file bytes"]
  for name, layer in @stored.layers {
    counts = if name == "base" {
      "- {layer.shown.size.with_commas()} -"
    } else {
      preserved = layer.own.count((_, is_preserved) => is_preserved)
      "{layer.parent} {layer.own.size.with_commas()} {preserved.with_commas()}"
    }

    lines.push("{name} {counts} {file_size(name).with_commas()}")
  }

  if @fold_status() is some(status) { lines.push(status) }
  lines
}

fn Model.accept(edit self, trial: Text, may_overwrite: Bool) {
  @check_trial(trial)
  if @stored.accepted == trial { return }
  @check_no_fold()
  if @stored.would_undo(trial) and not may_overwrite {
    fail Refusal { start: "accepting {trial} would undo" }
  }

  if @is_protected {
    fail Refusal { start: "\"db/database\": access is denied\n" }
  }

  @tables["base"] = @shown(trial)
  @stored.accept(trial)
}

fn Model.fold(edit self, trial: Text, steps: Int?, step_size: Int) -> Text {
  var taken = 0
  while @fold_status() is some(status) {
    if taken == steps { return "{status}\n" }
    @stored.fold_step(step_size)
    taken += 1
  }

  _ = @tables.swap_remove(trial)
  "accepted {trial}\n"
}

fn Model.fold_status(self) -> Text? {
  left = @stored.unfolded.size.with_noun("sector", "sectors")
  "{try @stored.accepted} is accepted, with {left} left to fold. Accept it again to go on"
}

fn Model.shown(self, layer: Text) -> Tables {
  @tables.get(layer) else fail Refusal { start: "there's no trial {layer}" }
}

fn Model.starting_point(self, trial: Text) -> Tables {
  _ = @shown(trial)
  @starting_points.get(trial) else fail Refusal { start: "{trial} has no starting point" }
}

fn Model.rebased(self, trial: Text, prefers_trial: Bool) -> Rebased {
  start = @starting_point(trial)
  rebase_model.rebased(start, @shown(trial), @shown(@stored.layers[trial].parent), prefers_trial)
}

fn Model.check_no_fold(self) {
  if @stored.accepted is some(other) { fail Refusal { start: "finish accepting {other} first" } }
}

fn Model.check_trial(self, name: Text) {
  if name == "base" { fail Refusal { start: "the database only changes when" } }
  _ = @shown(name)
}

fn Model.check_editable(self, name: Text) {
  @check_trial(name)
  if @stored.frozen().has(name) {
    fail Refusal { start: "finish accepting {@stored.resolved("base")} first" }
  }
}
