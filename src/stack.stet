// The trials that are stacked on a database, and where each one's sectors are. This module decides
// what to copy, and touches no file.
part stack/slots, stack/editing, stack/preserving, stack/starting_points
part stack/resetting, stack/folding, stack/versions
part stack/contents, stack/lemmas

import bytes { Bytes }
import ./sectors { Digest, no_digest }

// A layer is a trial or the database's own file.
pub type Layer = Int

pub const base: Layer = 0

// Where a trial's file holds a sector. A preserved copy was made to shield the trial from a change
// below it, and not by an edit of its own.
pub data SectorCopy { slot: Size, is_preserved: Bool }

pub data Trial {
  name: Text,
  parent: Layer,
  sector_count: Int,  // how many sectors the trial shows, whether or not they're its own
  copies: Map<Int, SectorCopy> = Map(),
  version: Version,
  history: List<Version>,  // the versions that it came from, if other layers showed them too
  starting_point: StartingPoint? = none,  // A trial from the first two formats has none.
  file_revision: Size = 0,  // It numbers the trial's files, which a rebase or a reset replaces.
}

// Manifests keep the names that these fields had when they were first saved.
pub Trial is Bytes {
  file_revision as "rebase_count"
  history as "origins"
}

pub type Trials = Map<Layer, Trial>

pub type Stack {
  pub readonly trials: Trials = Map(),
  pub readonly base_sector_count: Int,

  // The file never shrinks, since older trials may read past the end of what the database shows.
  pub readonly base_slot_count: Int,
  pub readonly fold: Fold? = none,
  base_version: Version = 0,
  last_id: Size = 0,  // for both layers and versions

  // What was last committed to each slot of each layer's file. The first format had no digests, so
  // a slot that it filled has none until it's next written.
  digests: Map<Layer, List<Digest>> = Map(),
}
  // A trial lies on an older one or on the database's file, so there are no cycles.
  claim every layer, trial in @trials {
    0 <= trial.parent < layer <= @last_id and (trial.parent == base or @trials.has(trial.parent))
  }

  // Only an edit, a rebase, a reset or the end of a fold changes what accepting a trial would undo.
  claim every method except [record_edit, restart, reset, finish_fold] {
    keeps_history(old self, self, except: none)
  }

  // Only a write changes what a slot of a remaining file has to hold.
  claim every method except [record_digests, restart, reset] {
    every place: Place {
      if remains(old self, self, place.layer) { @digest_at(place) == (old self).digest_at(place) }
    }
  }

  // Only a rebase moves a starting point, only keeping originals adds to one, and only a reset
  // takes them back.
  claim every method except [record_originals, restart, reset] {
    keeps_starting_points(old @trials, @trials)
  }

  // This is about changes and not values, since every read of the manifest would have to test it.
  claim every method {
    if is_sound(old self) { is_sound(self) }
  }

pub Stack is Bytes { is_saved = true }

pub fn Stack.new(base_sector_count: Int) -> Stack {
  claim if base_sector_count >= 0 { is_sound(result) }

  Stack { base_sector_count, base_slot_count: base_sector_count }
}

pub fn Stack.find(self, name: Str) -> Layer? {
  claim if result is some(found) {
    @trials.has(found) and @trials[found].name == name
  } else {
    every _, trial in @trials { trial.name != name }
  }

  for layer, trial in @trials {
    if trial.name == name { return layer }
  }

  none
}

// Whether a trial that has been discarded or accepted could have been this layer.
pub fn Stack.is_gone(self, layer: Layer) -> Bool {
  base < layer <= @last_id and not @trials.has(layer)
}

pub fn Stack.sector_count(self, layer: Layer) -> Int {
  claim result == if @trials.has(layer) { @trials[layer].sector_count } else { @base_sector_count }

  @trials.get(layer)?.sector_count else @base_sector_count
}

// The trials that lie directly on this layer.
pub fn Stack.children(self, parent: Layer) -> List<Layer> {
  claim every layer: Layer {
    result.has(layer) == (@trials.has(layer) and @trials[layer].parent == parent)
  }

  @trials.keys().filter(layer => @trials[layer].parent == parent)
}

pub data Place { layer: Layer, slot: Int }

// The topmost copy of the sector, looking down from `layer`, or none if it's past a trial's end.
pub fn Stack.place(self, layer: Layer, sector: Int) -> Place? {
  claim result == source(@trials, layer, sector)

  trial = @trials.get(layer) else return Place { layer: base, slot: sector }
  if sector >= trial.sector_count { return none }
  if trial.copies.get(sector) is some(own) { return Place { layer, slot: own.slot } }
  @place(trial.parent, sector)
}

// Where a layer reads a sector from, as the claims below speak of it.
pub spec fn source(trials: Trials, layer: Layer, sector: Int) -> Place? {
  decreases layer

  trial = trials.get(layer) else return Place { layer: base, slot: sector }
  if sector >= trial.sector_count or not 0 <= trial.parent < layer { return none }
  if trial.copies.has(sector) { return Place { layer, slot: trial.copies[sector].slot } }
  source(trials, trial.parent, sector)
}

spec fn remains(before: Stack, after: Stack, layer: Layer) -> Bool {
  layer == base or (before.trials.has(layer) and after.trials.has(layer))
}
