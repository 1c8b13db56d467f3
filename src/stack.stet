// The trials that are stacked on a database, and where each one's sectors are. This module decides
// what to copy, and touches no file.
part stack/starting_points, stack/resetting, stack/folding, stack/versions
part stack/contents, stack/lemmas

import bytes { Bytes }
import ./sectors { Digest, no_digest }

// A layer is a trial or the database's own file.
pub type Layer = Int

pub const base: Layer = 0

// Where a trial's file holds a sector. A preserved copy was made to shield the trial from a change
// below it, and not by an edit of its own.
pub data SectorCopy { slot: Size, is_preserved: Bool }

pub data Trial {
  name: Text,
  parent: Layer,
  sector_count: Int,  // how many sectors the trial shows, whether or not they're its own
  copies: Map<Int, SectorCopy> = Map(),
  version: Version,
  history: List<Version>,  // the versions that it came from, if other layers showed them too
  starting_point: StartingPoint? = none,  // A trial from an earlier format has none.
  file_revision: Size = 0,  // It numbers the trial's files, which a rebase or a reset replaces.
}

pub Trial is Bytes {
  file_revision as "rebase_count"
  history as "origins"
}

pub type Trials = Map<Layer, Trial>

pub type Stack {
  pub readonly trials: Trials = Map(),
  pub readonly base_sector_count: Int,

  // The file never shrinks, since older trials may read past the end of what the database shows.
  pub readonly base_slot_count: Int,
  pub readonly fold: Fold? = none,
  base_version: Version = 0,
  last_id: Size = 0,  // for both layers and versions

  // What was last committed to each slot of each layer's file. The first format had no digests, so
  // a slot that it filled has none until it's next written.
  digests: Map<Layer, List<Digest>> = Map(),
}
  // A trial lies on an older one or on the database's file, so there are no cycles.
  claim every layer, trial in @trials {
    0 <= trial.parent < layer <= @last_id and (trial.parent == base or @trials.has(trial.parent))
  }

  // Only an edit, a rebase, a reset or the end of a fold changes what accepting a trial would undo.
  claim every method except [record_edit, restart, reset, finish_fold] {
    keeps_history(old self, self, except: none)
  }

  // Only a write changes what a slot of a remaining file has to hold.
  claim every method except [record_digests, restart, reset] {
    every place: Place {
      if remains(old self, self, place.layer) { @digest_at(place) == (old self).digest_at(place) }
    }
  }

  // Only a rebase moves a starting point, only keeping originals adds to one, and only a reset
  // takes them back.
  claim every method except [record_originals, restart, reset] {
    keeps_starting_points(old @trials, @trials)
  }

  // This is about changes and not values, since every read of the manifest would have to test it.
  claim every method {
    if is_sound(old self) { is_sound(self) }
  }

pub Stack is Bytes { is_saved = true }

pub fn Stack.new(base_sector_count: Int) -> Stack {
  claim if base_sector_count >= 0 { is_sound(result) }

  Stack { base_sector_count, base_slot_count: base_sector_count }
}

pub fn Stack.find(self, name: Str) -> Layer? {
  claim if result is some(found) {
    @trials.has(found) and @trials[found].name == name
  } else {
    every _, trial in @trials { trial.name != name }
  }

  for layer, trial in @trials {
    if trial.name == name { return layer }
  }

  none
}

// Whether a trial that has been discarded or accepted could have been this layer.
pub fn Stack.is_gone(self, layer: Layer) -> Bool {
  base < layer <= @last_id and not @trials.has(layer)
}

pub fn Stack.sector_count(self, layer: Layer) -> Int {
  claim result == if @trials.has(layer) { @trials[layer].sector_count } else { @base_sector_count }

  @trials.get(layer)?.sector_count else @base_sector_count
}

// The trials that lie directly on this layer.
pub fn Stack.children(self, parent: Layer) -> List<Layer> {
  claim every layer: Layer {
    result.has(layer) == (@trials.has(layer) and @trials[layer].parent == parent)
  }

  @trials.keys().filter(layer => @trials[layer].parent == parent)
}

pub data Place { layer: Layer, slot: Int }

// The topmost copy of the sector, looking down from `layer`, or none if it's past a trial's end.
pub fn Stack.place(self, layer: Layer, sector: Int) -> Place? {
  claim result == source(@trials, layer, sector)

  trial = @trials.get(layer) else return Place { layer: base, slot: sector }
  if sector >= trial.sector_count { return none }
  if trial.copies.get(sector) is some(own) { return Place { layer, slot: own.slot } }
  @place(trial.parent, sector)
}

// Where a layer reads a sector from, as the claims below speak of it.
pub spec fn source(trials: Trials, layer: Layer, sector: Int) -> Place? {
  decreases layer

  trial = trials.get(layer) else return Place { layer: base, slot: sector }
  if sector >= trial.sector_count or not 0 <= trial.parent < layer { return none }
  if trial.copies.has(sector) { return Place { layer, slot: trial.copies[sector].slot } }
  source(trials, trial.parent, sector)
}

pub fn Stack.digest_at(self, place: Place) -> Digest {
  @digests.get(place.layer)?.get(place.slot) else no_digest
}

// Each of these slots of the layer's file has its new digest, and every other slot has its old one.
pub spec fn gains_digests(
  before: Stack,
  after: Stack,
  layer: Layer,
  slots: [Size],
  digests: [Digest],
) -> Bool {
  slots.size == digests.size
    and (every index, slot in slots { after.digest_at(Place { layer, slot }) == digests[index] })
    and every place: Place {
      (place.layer == layer and any slot in slots { slot == place.slot })
        or after.digest_at(place) == before.digest_at(place)
    }
}

// Notes what has been written to these slots of the layer's file.
pub fn Stack.record_digests(edit self, layer: Layer, slots: [Size], digests: [Digest]) {
  require slots.size == digests.size
  proved require every i in 1..slots.size { slots[i - 1] < slots[i] }
  claim gains_digests(old self, self, layer, slots, digests)
  claim identical(self, Stack { ..old self, digests: @digests })

  edit known = @digests.get_or_insert(layer, [])
  spec before = known
  for index, slot in slots {
    invariant every done in 0..index { known.get(slots[done]) == digests[done] }

    // Growing the list gives no other slot a digest.
    invariant every other: Int {
      (any written in slots { written == other })
        or (known.get(other) else no_digest) == (before.get(other) else no_digest)
    }

    known.grow_to(slot + 1, no_digest)
    known[slot] = digests[index]
  }
}

pub fn Stack.start(edit self, name: Str, parent: Layer) -> Layer {
  require parent == base or @trials.has(parent)
  claim result != base and not (old @trials).has(result) and @trials.has(result)
  claim @trials[result].name == name and @trials[result].parent == parent
  claim every other: Layer {
    other == result or identical(@trials.get(other), (old @trials).get(other))
  }

  // It has seen what its parent has, and no more.
  claim @version_of(result) == (old self).version_of(parent)
  claim every version: Version {
    @has_seen(result, version) == (old self).has_seen(parent, version)
  }

  // It copies nothing, and shows just what its parent does.
  claim @trials[result].copies.is_empty()
  claim @sector_count(result) == (old self).sector_count(parent)
  claim @trials[result].is_at_starting_point()
  claim every sector in 0..@sector_count(result) {
    source(@trials, result, sector) == source(old @trials, parent, sector)
  } by {
    start_is_unseen(old @trials, @trials, result, parent, sector)
  }

  // Every other layer reads each of its sectors from where it did.
  claim every reader: Layer {
    every sector: Int {
      reader == result or source(@trials, reader, sector) == source(old @trials, reader, sector)
    }
  } by {
    start_is_unseen(old @trials, @trials, result, reader, sector)
  }

  claim every files: Files { keeps_contents(old self, self, files, except: none) }

  trial = @new_trial(name, parent)
  @last_id += 1
  @trials[@last_id] = trial
  @last_id
}

fn Stack.new_trial(self, name: Str, parent: Layer) -> Trial {
  version = @trials.get(parent)?.version else @base_version
  history = if @trials.get(parent) is some(below) { below.history + [version] } else { [version] }
  sector_count = @sector_count(parent)
  starting_point = StartingPoint { sector_count, history }
  Trial { name, parent, sector_count, version, history, starting_point }
}

// The trial has its own copy of the sector, or shows it past its parent's end.
pub spec fn Stack.is_unshared(self, layer: Layer, sector: Int) -> Bool {
  trial = @trials.get(layer) else return false
  if sector < @sector_count(trial.parent) {
    trial.copies.has(sector)
  } else {
    sector < trial.sector_count
  }
}

pub fn Stack.unshared_sectors(self, layer: Layer) -> List<Int> {
  claim every sector: Int { result.has(sector) == @is_unshared(layer, sector) }

  trial = @trials[layer]
  end = @sector_count(trial.parent)
  var found = trial.copies.keys().filter(sector => sector < end).sorted()
  for sector in end..trial.sector_count { found.push(sector) }
  found
}

// The trial begins again on its parent, with new files, once the trials on it have been given what
// they read from it.
pub fn Stack.restart(edit self, layer: Layer) {
  proved require @trials.has(layer), @fold is none
  proved require every sector: Int {
    if @is_unshared(layer, sector) { is_hidden(@trials, layer, sector) }
  }

  spec parent = (old @trials)[layer].parent
  claim differ_only_in(old @trials, @trials, layer) and @fold is none
  claim @trials[layer].name == (old @trials)[layer].name

  // Only its own files are replaced.
  claim @trials[layer].file_revision > (old @trials)[layer].file_revision
  claim every place: Place {
    place.layer == layer or @digest_at(place) == (old self).digest_at(place)
  }

  // It has seen what its parent has, and no more.
  claim keeps_history(old self, self, except: layer)
  claim @version_of(layer) == @version_of(parent)
  claim every version: Version { @has_seen(layer, version) == @has_seen(parent, version) }

  // It holds nothing, and shows just what its parent does.
  claim @trials[layer].copies.is_empty() and @sector_count(layer) == @sector_count(parent)
  claim @trials[layer].is_at_starting_point()
  claim every sector in 0..@sector_count(layer) {
    source(@trials, layer, sector) == source(@trials, parent, sector)
  }

  // Every other layer reads each of its sectors from where it did.
  claim every reader: Layer {
    every sector: Int {
      if reader != layer and source(old @trials, reader, sector) is not none {
        source(@trials, reader, sector) == source(old @trials, reader, sector)
      }
    }
  } by {
    restart_is_unseen(old @trials, @trials, layer, reader, sector)
  }

  claim every files: Files { keeps_contents(old self, self, files, except: layer) }

  was = @trials[layer]
  @trials[layer] = Trial {
    ..@new_trial(was.name, was.parent),
    file_revision: was.file_revision + 1,
  }

  _ = @digests.swap_remove(layer)
}

// Whether the trial reads this sector from the layer under it.
pub fn Trial.relies_on(self, sector: Int) -> Bool {
  sector < @sector_count and not @copies.has(sector)
}

// The sectors that have to be preserved for this trial, before those in `changing` change under it.
pub fn Trial.to_preserve(self, changing: [Int]) -> List<Int> {
  claim every sector: Int {
    result.has(sector)
      == (changing.has(sector) and sector < @sector_count and not @copies.has(sector))
  }

  changing.filter(sector => @relies_on(sector))
}

// Whether these sectors can change in `layer` without any trial above it seeing that.
pub fn Stack.is_shielded(self, layer: Layer, sectors: [Int]) -> Bool {
  @trials.all(
    (_, trial) => trial.parent != layer or sectors.all(sector => not trial.relies_on(sector))
  )
}

// The trials in `shielded` have been preserved each changing sector that they show and lacked.
// Nothing else has been copied, for them or for any other trial.
pub spec fn preserves_just(
  before: Trials,
  after: Trials,
  shielded: [Layer],
  changing: [Int],
) -> Bool {
  (every layer: Layer { after.has(layer) == before.has(layer) }) and every layer, was in before {
    after[layer].parent == was.parent
      and after[layer].sector_count == was.sector_count
      and every sector: Int {
        if shielded.has(layer)
            and changing.has(sector)
            and sector < was.sector_count
            and not was.copies.has(sector) {
          after[layer].copies.get(sector)?.is_preserved == true
        } else {
          after[layer].copies.get(sector) == was.copies.get(sector)
        }
      }
  }
}

// The number of slots up to the last one that's in use.
pub fn Trial.slot_count(self) -> Size {
  claim every _, own in @copies { own.slot < result }

  var count: Size = 0
  for _, own in @copies { count = max(count, own.slot + 1) }
  count
}

// The lowest slots that hold none of the trial's sectors. A new copy never goes over the one that
// it replaces, which readers and a restart still need until the change is saved.
pub fn Trial.free_slots(self, count: Size) -> List<Size> {
  claim result.size == count and are_free(self, result)

  var is_used = List.filled(@slot_count(), false)
  for _, own in @copies { is_used[own.slot] = true }

  var slots = List<Size>(), slot: Size = 0
  while slots.size < count {
    if slot >= is_used.size or not is_used[slot] { slots.push(slot) }
    slot += 1
  }

  slots
}

// The slots rise, so no two are the same, and none holds a sector of the trial.
pub spec fn are_free(trial: Trial, slots: [Size]) -> Bool {
  (every i in 1..slots.size { slots[i - 1] < slots[i] }) and every slot in slots {
    every _, own in trial.copies { own.slot != slot }
  }
}

// Each of the sectors is now in the slot that was written for it, and no other sector's copy has
// come, gone or moved.
pub spec fn gains_copies(
  before: Trial,
  after: Trial,
  sectors: [Int],
  slots: [Size],
  is_preserved: Bool,
) -> Bool {
  sectors.size == slots.size
    and (every index, sector in sectors {
      after.copies.get(sector) == SectorCopy { slot: slots[index], is_preserved }
    })
    and every other: Int {
      sectors.has(other) or after.copies.get(other) == before.copies.get(other)
    }
}

pub fn is_rising(sectors: [Int]) -> Bool {
  every i in 1..sectors.size { sectors[i - 1] < sectors[i] }
}

// A trial never shrinks, and has to write each sector that it grows by.
fn ends_with_range(sectors: [Int], first: Int, end: Int) -> Bool {
  0 <= end - first <= sectors.size
    and every sector in first..end { sectors[sectors.size - (end - sector)] == sector }
}

// Notes that `slots` now hold what the trial read from below for these sectors.
pub fn Stack.record_preserved(edit self, layer: Layer, sectors: [Int], slots: [Size]) {
  require is_rising(sectors)
  proved require @trials.has(layer) and are_free(@trials[layer], slots)
  proved require every sector in sectors { @trials[layer].relies_on(sector) }
  claim differ_only_in(old @trials, @trials, layer)
  claim gains_copies((old @trials)[layer], @trials[layer], sectors, slots, true)
  claim @trials[layer].sector_count == (old @trials)[layer].sector_count
  claim every other: Layer { @is_frozen(other) == (old self).is_frozen(other) } by {
    order_is_kept(old @trials, @trials, layer, @database(), other)
  }

  // Whoever now reads a new copy used to read what this trial did, which is what was copied.
  claim every reader: Layer {
    every sector: Int {
      source(@trials, reader, sector) == source(old @trials, reader, sector)
        or (sectors.has(sector)
          and source(@trials, reader, sector) == source(@trials, layer, sector)
          and source(old @trials, reader, sector) == source(old @trials, layer, sector))
    }
  } by {
    only_readers_of_the_copy_move(old @trials, @trials, layer, reader, sector)
  }

  // It keeps every copy that it had.
  claim every sector, own in (old @trials)[layer].copies {
    @trials[layer].copies.get(sector) == own
  }

  claim every files: Files {
    if holds_copies(old self, files, layer, sectors, slots) {
      keeps_contents(old self, self, files, except: none)
    }
  } by {
    copies_keep_contents(old self, self, files, layer, sectors, slots)
  }

  @trials[layer].add_copies(sectors, slots, true)
}

// Notes that `slots` now hold the trial's new contents for these sectors.
pub fn Stack.record_edit(
  edit self,
  layer: Layer,
  sectors: [Int],
  slots: [Size],
  sector_count: Int,
) {
  require is_rising(sectors), ends_with_range(sectors, @trials[layer].sector_count, sector_count)
  proved require @trials.has(layer) and are_free(@trials[layer], slots)
  proved require @is_shielded(layer, sectors), not @is_frozen(layer)
  proved require @trials[layer].has_originals(sectors)
  claim differ_only_in(old @trials, @trials, layer)
  claim gains_copies((old @trials)[layer], @trials[layer], sectors, slots, false)
  claim @trials[layer].sector_count == sector_count

  // It remembers the version that it leaves, if another layer shows that or can be reset to it.
  claim every other: Layer {
    if other != layer and (old self).has_seen(other, (old self).version_of(layer)) {
      @has_seen(layer, (old self).version_of(layer))
    }
  }

  // No other layer has seen this edit, and the trial has seen as much of the others as it had.
  claim keeps_history(old self, self, except: layer)
  claim every other: Layer {
    if other != layer and is_sound(old self) {
      not @has_seen(other, @version_of(layer))
        and @has_seen(layer, @version_of(other)) == (old self).has_seen(layer, @version_of(other))
    }
  }

  // Every other layer reads each of its sectors from where it did.
  claim every reader: Layer {
    every sector: Int {
      if reader != layer and source(old @trials, reader, sector) is not none {
        source(@trials, reader, sector) == source(old @trials, reader, sector)
      }
    }
  } by {
    edit_is_unseen(old @trials, @trials, layer, reader, sector)
  }

  claim every files: Files { keeps_contents(old self, self, files, except: layer) }

  @last_id += 1
  is_shared = @is_version_shared(layer)
  edit trial = @trials[layer]

  // A trial that shows this version, or is reset to it, may be accepted. This one wouldn't undo
  // that.
  if is_shared { _ = trial.history.push_unique(trial.version) }
  trial.version = @last_id
  trial.add_copies(sectors, slots, false)
  trial.sector_count = sector_count
}

// The trials on it move down, once they've been given what they read from it.
pub fn Stack.discard(edit self, layer: Layer) {
  proved require @trials.has(layer), not @is_frozen(layer)
  proved require @is_shielded(layer, @trials[layer].copies.keys())
  claim is_removal(old @trials, @trials, layer, (old @trials)[layer].parent)

  // Every other layer reads each of its sectors from where it did.
  claim every reader: Layer {
    every sector: Int {
      if reader != layer and source(old @trials, reader, sector) is not none {
        source(@trials, reader, sector) == source(old @trials, reader, sector)
      }
    }
  } by {
    discard_is_unseen(old @trials, @trials, layer, reader, sector)
  }

  claim every files: Files { keeps_contents(old self, self, files, except: none) }

  remove(edit @trials, layer, @trials[layer].parent)
  _ = @digests.swap_remove(layer)
}

// The sectors that the layer's own file has to hold. That leaves out those of the database's file
// that a killed fold may have overwritten already.
pub fn Stack.held_sectors(self, layer: Layer) -> List<Int> {
  if @trials.get(layer) is some(trial) { return trial.copies.keys() }

  all = List.filled_by(@base_slot_count, sector => sector)
  fold = @fold else return all
  all.filter(sector => sector < fold.next_sector or @place(fold.trial, sector)?.layer == base)
}

spec fn remains(before: Stack, after: Stack, layer: Layer) -> Bool {
  layer == base or (before.trials.has(layer) and after.trials.has(layer))
}

fn remove(edit trials: Trials, layer: Layer, new_parent: Layer) {
  claim is_removal(old trials, trials, layer, new_parent)

  _ = trials.swap_remove(layer)
  for _, edit trial in trials {
    if trial.parent == layer { trial.parent = new_parent }
  }
}

fn Trial.add_copies(edit self, sectors: [Int], slots: [Size], is_preserved: Bool) {
  require sectors.size == slots.size
  proved require is_rising(sectors), are_free(self, slots)
  claim gains_copies(old self, self, sectors, slots, is_preserved)
  claim if has_distinct_slots(old self) { has_distinct_slots(self) }

  for index, sector in sectors {
    invariant gains_copies(old self, self, sectors[..index], slots[..index], is_preserved)
    invariant are_free(self, slots[index..])
    invariant if has_distinct_slots(old self) { has_distinct_slots(self) }

    @copies[sector] = SectorCopy { slot: slots[index], is_preserved }
  }
}
