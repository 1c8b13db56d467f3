// Starts, edits, restarts and discards trials. A rebase is a restart followed by an edit.
part of stack

pub fn Stack.start(edit self, name: Str, parent: Layer) -> Layer {
  require parent == base or @trials.has(parent)
  claim result != base and not (old @trials).has(result) and @trials.has(result)
  claim @trials[result].name == name and @trials[result].parent == parent
  claim every other: Layer {
    other == result or identical(@trials.get(other), (old @trials).get(other))
  }

  // It has seen what its parent has, and no more.
  claim @version_of(result) == (old self).version_of(parent)
  claim every version: Version {
    @has_seen(result, version) == (old self).has_seen(parent, version)
  }

  // It copies nothing, and shows just what its parent does.
  claim @trials[result].copies.is_empty()
  claim @sector_count(result) == (old self).sector_count(parent)
  claim @trials[result].is_at_starting_point()
  claim every sector in 0..@sector_count(result) {
    source(@trials, result, sector) == source(old @trials, parent, sector)
  } by {
    start_is_unseen(old @trials, @trials, result, parent, sector)
  }

  // Every other layer reads each of its sectors from where it did.
  claim every reader: Layer {
    every sector: Int {
      reader == result or source(@trials, reader, sector) == source(old @trials, reader, sector)
    }
  } by {
    start_is_unseen(old @trials, @trials, result, reader, sector)
  }

  claim every files: Files { keeps_contents(old self, self, files, except: none) }

  trial = @new_trial(name, parent)
  @last_id += 1
  @trials[@last_id] = trial
  @last_id
}

fn Stack.new_trial(self, name: Str, parent: Layer) -> Trial {
  version = @trials.get(parent)?.version else @base_version
  history = if @trials.get(parent) is some(below) { below.history + [version] } else { [version] }
  sector_count = @sector_count(parent)
  starting_point = StartingPoint { sector_count, history }
  Trial { name, parent, sector_count, version, history, starting_point }
}

// Notes that `slots` now hold the trial's new contents for these sectors.
pub fn Stack.record_edit(
  edit self,
  layer: Layer,
  sectors: [Int],
  slots: [Size],
  sector_count: Int,
) {
  require is_rising(sectors), ends_with_range(sectors, @trials[layer].sector_count, sector_count)
  proved require @trials.has(layer) and are_free(@trials[layer], slots)
  proved require @is_shielded(layer, sectors), not @is_frozen(layer)
  proved require @trials[layer].has_originals(sectors)
  claim differ_only_in(old @trials, @trials, layer)
  claim gains_copies((old @trials)[layer], @trials[layer], sectors, slots, false)
  claim @trials[layer].sector_count == sector_count

  // It remembers the version that it leaves, if another layer shows that or can be reset to it.
  claim every other: Layer {
    if other != layer and (old self).has_seen(other, (old self).version_of(layer)) {
      @has_seen(layer, (old self).version_of(layer))
    }
  }

  // No other layer has seen this edit, and the trial has seen as much of the others as it had.
  claim keeps_history(old self, self, except: layer)
  claim every other: Layer {
    if other != layer and is_sound(old self) {
      not @has_seen(other, @version_of(layer))
        and @has_seen(layer, @version_of(other)) == (old self).has_seen(layer, @version_of(other))
    }
  }

  // Every other layer reads each of its sectors from where it did.
  claim every reader: Layer {
    every sector: Int {
      if reader != layer and source(old @trials, reader, sector) is not none {
        source(@trials, reader, sector) == source(old @trials, reader, sector)
      }
    }
  } by {
    edit_is_unseen(old @trials, @trials, layer, reader, sector)
  }

  claim every files: Files { keeps_contents(old self, self, files, except: layer) }

  @last_id += 1
  is_shared = @is_version_shared(layer)
  edit trial = @trials[layer]

  // A trial that shows this version, or is reset to it, may be accepted. This one wouldn't undo
  // that.
  if is_shared { _ = trial.history.push_unique(trial.version) }
  trial.version = @last_id
  trial.add_copies(sectors, slots, false)
  trial.sector_count = sector_count
}

// A trial never shrinks, and has to write each sector that it grows by.
fn ends_with_range(sectors: [Int], first: Int, end: Int) -> Bool {
  0 <= end - first <= sectors.size
    and every sector in first..end { sectors[sectors.size - (end - sector)] == sector }
}

// The trial begins again on its parent, with new files, once the trials on it have been given what
// they read from it.
pub fn Stack.restart(edit self, layer: Layer) {
  proved require @trials.has(layer), @fold is none
  proved require every sector: Int {
    if @is_unshared(layer, sector) { is_hidden(@trials, layer, sector) }
  }

  spec parent = (old @trials)[layer].parent
  claim differ_only_in(old @trials, @trials, layer) and @fold is none
  claim @trials[layer].name == (old @trials)[layer].name

  // Only its own files are replaced.
  claim @trials[layer].file_revision > (old @trials)[layer].file_revision
  claim every place: Place {
    place.layer == layer or @digest_at(place) == (old self).digest_at(place)
  }

  // It has seen what its parent has, and no more.
  claim keeps_history(old self, self, except: layer)
  claim @version_of(layer) == @version_of(parent)
  claim every version: Version { @has_seen(layer, version) == @has_seen(parent, version) }

  // It holds nothing, and shows just what its parent does.
  claim @trials[layer].copies.is_empty() and @sector_count(layer) == @sector_count(parent)
  claim @trials[layer].is_at_starting_point()
  claim every sector in 0..@sector_count(layer) {
    source(@trials, layer, sector) == source(@trials, parent, sector)
  }

  // Every other layer reads each of its sectors from where it did.
  claim every reader: Layer {
    every sector: Int {
      if reader != layer and source(old @trials, reader, sector) is not none {
        source(@trials, reader, sector) == source(old @trials, reader, sector)
      }
    }
  } by {
    restart_is_unseen(old @trials, @trials, layer, reader, sector)
  }

  claim every files: Files { keeps_contents(old self, self, files, except: layer) }

  was = @trials[layer]
  @trials[layer] = Trial {
    ..@new_trial(was.name, was.parent),
    file_revision: was.file_revision + 1,
  }

  _ = @digests.swap_remove(layer)
}

// The trial has its own copy of the sector, or shows it past its parent's end.
pub spec fn Stack.is_unshared(self, layer: Layer, sector: Int) -> Bool {
  trial = @trials.get(layer) else return false
  if sector < @sector_count(trial.parent) {
    trial.copies.has(sector)
  } else {
    sector < trial.sector_count
  }
}

pub fn Stack.unshared_sectors(self, layer: Layer) -> List<Int> {
  claim every sector: Int { result.has(sector) == @is_unshared(layer, sector) }

  trial = @trials[layer]
  end = @sector_count(trial.parent)
  var found = trial.copies.keys().filter(sector => sector < end).sorted()
  for sector in end..trial.sector_count { found.push(sector) }
  found
}

// The trials on it move down, once they've been given what they read from it.
pub fn Stack.discard(edit self, layer: Layer) {
  proved require @trials.has(layer), not @is_frozen(layer)
  proved require @is_shielded(layer, @trials[layer].copies.keys())
  claim is_removal(old @trials, @trials, layer, (old @trials)[layer].parent)

  // Every other layer reads each of its sectors from where it did.
  claim every reader: Layer {
    every sector: Int {
      if reader != layer and source(old @trials, reader, sector) is not none {
        source(@trials, reader, sector) == source(old @trials, reader, sector)
      }
    }
  } by {
    discard_is_unseen(old @trials, @trials, layer, reader, sector)
  }

  claim every files: Files { keeps_contents(old self, self, files, except: none) }

  remove(edit @trials, layer, @trials[layer].parent)
  _ = @digests.swap_remove(layer)
}

fn remove(edit trials: Trials, layer: Layer, new_parent: Layer) {
  claim is_removal(old trials, trials, layer, new_parent)

  _ = trials.swap_remove(layer)
  for _, edit trial in trials {
    if trial.parent == layer { trial.parent = new_parent }
  }
}
