// Which sectors a trial needs its own copies of, so that it doesn't see a change under it.
part of stack

// Whether the trial reads this sector from the layer under it.
pub fn Trial.relies_on(self, sector: Int) -> Bool {
  sector < @sector_count and not @copies.has(sector)
}

// The sectors that have to be preserved for this trial, before those in `changing` change under it.
pub fn Trial.to_preserve(self, changing: [Int]) -> List<Int> {
  claim every sector: Int {
    result.has(sector)
      == (changing.has(sector) and sector < @sector_count and not @copies.has(sector))
  }

  changing.filter(sector => @relies_on(sector))
}

// Whether these sectors can change in `layer` without any trial above it seeing that.
pub fn Stack.is_shielded(self, layer: Layer, sectors: [Int]) -> Bool {
  @trials.all(
    (_, trial) => trial.parent != layer or sectors.all(sector => not trial.relies_on(sector))
  )
}

// The trials in `shielded` have been preserved each changing sector that they show and lacked.
// Nothing else has been copied, for them or for any other trial.
pub spec fn preserves_just(
  before: Trials,
  after: Trials,
  shielded: [Layer],
  changing: [Int],
) -> Bool {
  (every layer: Layer { after.has(layer) == before.has(layer) }) and every layer, was in before {
    after[layer].parent == was.parent
      and after[layer].sector_count == was.sector_count
      and every sector: Int {
        if shielded.has(layer)
            and changing.has(sector)
            and sector < was.sector_count
            and not was.copies.has(sector) {
          after[layer].copies.get(sector)?.is_preserved == true
        } else {
          after[layer].copies.get(sector) == was.copies.get(sector)
        }
      }
  }
}

// Notes that `slots` now hold what the trial read from below for these sectors.
pub fn Stack.record_preserved(edit self, layer: Layer, sectors: [Int], slots: [Size]) {
  require is_rising(sectors)
  proved require @trials.has(layer) and are_free(@trials[layer], slots)
  proved require every sector in sectors { @trials[layer].relies_on(sector) }
  claim differ_only_in(old @trials, @trials, layer)
  claim gains_copies((old @trials)[layer], @trials[layer], sectors, slots, true)
  claim @trials[layer].sector_count == (old @trials)[layer].sector_count
  claim every other: Layer { @is_frozen(other) == (old self).is_frozen(other) } by {
    order_is_kept(old @trials, @trials, layer, @database(), other)
  }

  // Whoever now reads a new copy used to read what this trial did, which is what was copied.
  claim every reader: Layer {
    every sector: Int {
      source(@trials, reader, sector) == source(old @trials, reader, sector)
        or (sectors.has(sector)
          and source(@trials, reader, sector) == source(@trials, layer, sector)
          and source(old @trials, reader, sector) == source(old @trials, layer, sector))
    }
  } by {
    only_readers_of_the_copy_move(old @trials, @trials, layer, reader, sector)
  }

  // It keeps every copy that it had.
  claim every sector, own in (old @trials)[layer].copies {
    @trials[layer].copies.get(sector) == own
  }

  claim every files: Files {
    if holds_copies(old self, files, layer, sectors, slots) {
      keeps_contents(old self, self, files, except: none)
    }
  } by {
    copies_keep_contents(old self, self, files, layer, sectors, slots)
  }

  @trials[layer].add_copies(sectors, slots, true)
}
