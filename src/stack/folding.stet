// Plans the steps that move an accepted trial's sectors into the database's file, and records them.
part of stack

// An accepted trial whose sectors below `next_sector` are in the database's file.
pub data Fold { trial: Layer, next_sector: Int = 0 }

pub fn Stack.begin_fold(edit self, layer: Layer) {
  require @fold is none, @trials.has(layer)
  claim identical(self, Stack { ..old self, fold: Fold { trial: layer, next_sector: 0 } })
  claim every files: Files { keeps_contents(old self, self, files, except: base) }

  @fold = Fold { trial: layer }
}

// The layer that shows the database's rows. That's a trial from the moment it's accepted, so that
// nobody sees the file while it's half folded.
pub fn Stack.database(self) -> Layer { @fold?.trial else base }

// A fold reads from the accepted trial and those under it, so they can't change until it ends.
pub fn Stack.is_frozen(self, layer: Layer) -> Bool {
  claim result == (@fold is some(fold) and is_at_or_under(@trials, fold.trial, layer))

  // The database reads nothing from a trial that may be edited or discarded.
  claim every sector: Int {
    result or layer == base or source(@trials, @database(), sector)?.layer != layer
  } by {
    reads_only_from_under(@trials, @database(), layer, sector)
  }

  var next = @database()
  while @trials.get(next) is some(trial) {
    invariant is_at_or_under(@trials, @database(), layer) == is_at_or_under(@trials, next, layer)

    if next == layer { return true }
    next = trial.parent
  }

  false
}

// Whether `layer` is the trial `top`, or a trial that `top` is stacked on, however far down.
pub spec fn is_at_or_under(trials: Trials, top: Layer, layer: Layer) -> Bool {
  decreases top

  trial = trials.get(top) else return false
  top == layer or (0 <= trial.parent < top and is_at_or_under(trials, trial.parent, layer))
}

// Up to `limit` of the sectors, from `first` on, that the trial doesn't read from the database's
// file.
pub fn Stack.overlaid_sectors(
  self,
  layer: Layer,
  first: Int = 0,
  limit: Int = Int.max_value(),
) -> List<Int> {
  proved require limit > 0
  claim result == overlaid(@trials, layer, first, @sector_count(layer)).first_items(limit)
  claim every sector in first..@sector_count(layer) {
    if source(@trials, layer, sector)?.layer != base {
      result.has(sector) or (result.size > 0 and sector > result[result.size - 1])
    }
  }

  var found = List<Int>()
  for sector in first..@sector_count(layer) {
    invariant found.size < limit and found == overlaid(@trials, layer, first, sector)

    if @place(layer, sector)?.layer != base { found.push(sector) }
    if found.size >= limit { break }
  }

  found
}

// The sectors from `first` up to `end` that the layer doesn't read from the database's file.
pub spec fn overlaid(trials: Trials, layer: Layer, first: Int, end: Int) -> [Int] {
  claim every i in 1..result.size { result[i - 1] < result[i] }
  claim every sector: Int {
    result.has(sector) == (first <= sector < end and source(trials, layer, sector)?.layer != base)
  }

  prove every sector in first..end { range_list(first, end)[sector - first] == sector }

  range_list(first, end).filter(sector => source(trials, layer, sector)?.layer != base)
}

pub type FoldStep = preserve(List<Int>) | overwrite(List<Int>) | finish

// These are the next sectors that the fold has to move, and none is passed over.
pub spec fn Stack.is_next_batch(self, fold: Fold, sectors: [Int]) -> Bool {
  last = sectors.last() else return false
  last < @sector_count(fold.trial) and every sector: Int {
    sectors.has(sector)
      == (fold.next_sector <= sector <= last and source(@trials, fold.trial, sector)?.layer != base)
  }
}

// The fold has no sector left to move.
pub spec fn Stack.is_done(self, fold: Fold) -> Bool {
  every sector in fold.next_sector..@sector_count(fold.trial) {
    source(@trials, fold.trial, sector)?.layer == base
  }
}

// This depends only on what's saved, so a fold that was killed picks up where it was.
pub fn Stack.next_step(self, fold: Fold, step_size: Int) -> FoldStep {
  require step_size > 0

  // No trial reads a sector from the database's file when that sector is overwritten.
  claim every reader, _ in @trials {
    every sector: Int {
      if result is :overwrite(sectors) and sectors.has(sector) {
        source(@trials, reader, sector)?.layer != base
      }
    }
  } by {
    base_is_unread(@trials, reader, sector)
  }

  // It passes over no sector, and ends as soon as none is left. It only stops to preserve a batch
  // that some trial still relies on.
  claim (result is :finish) == @is_done(fold)
  claim if result is :preserve(sectors) | :overwrite(sectors) {
    @is_next_batch(fold, sectors)
      and is_rising(sectors)
      and sectors.size <= step_size
      and @is_shielded(base, sectors) == (result is :overwrite(_))
  }

  batch = @overlaid_sectors(fold.trial, fold.next_sector, step_size)
  if batch.is_empty() { return :finish }
  if @is_shielded(base, batch) { :overwrite(batch) } else { :preserve(batch) }
}

// Notes that the database's file now has these sectors of the accepted trial.
pub fn Stack.record_folded(edit self, sectors: [Int]) {
  proved require @fold is some(fold) and @is_next_batch(fold, sectors), @is_shielded(base, sectors)

  // The fold resumes just past them, so it always moves on.
  claim old @fold is some(was)
    and @fold is some(now)
    and now.trial == was.trial
    and was.next_sector < now.next_sector == sectors[sectors.size - 1] + 1

  // A later write keeps them, and all that it kept before.
  claim @base_slot_count == max(old @base_slot_count, sectors[sectors.size - 1] + 1)
  claim identical(self, Stack { ..old self, fold: @fold, base_slot_count: @base_slot_count })
  claim every files: Files {
    if every sector in sectors {
      files.get(Place { layer: base, slot: sector }) == contents(old self, files, base, sector)
    } {
      keeps_contents(old self, self, files, except: none)
    }
  }

  edit fold = @fold else panic("a fold is under way")
  fold.next_sector = sectors[sectors.size - 1] + 1
  @base_slot_count = max(@base_slot_count, fold.next_sector)
}

// The file now holds all that the trial showed, so the trials on it move down to the file.
pub fn Stack.finish_fold(edit self, layer: Layer) {
  require @trials.has(layer), @database() == layer
  proved require @fold is some(fold) and @is_done(fold)
  claim is_removal(old @trials, @trials, layer, base) and @fold is none
  claim @base_sector_count == (old @trials)[layer].sector_count

  // Just the trials that never showed what this one did are outdated now.
  claim @version_of(base) == (old self).version_of(layer)
  claim keeps_history(old self, self, except: base)

  // Whoever now reads from another place used to read what the accepted trial did.
  claim every reader: Layer {
    every sector: Int {
      if reader != layer {
        source(@trials, reader, sector) == source(old @trials, reader, sector)
          or (source(old @trials, reader, sector) == source(old @trials, layer, sector)
            and source(@trials, reader, sector) == Place { layer: base, slot: sector })
      }
    }
  } by {
    only_readers_of_the_fold_move(old @trials, @trials, layer, reader, sector)
  }

  // The database's file shows exactly what the accepted trial did.
  claim every files: Files { keeps_contents(old self, self, files, except: none) }

  proof every_sector_is_kept(self, layer, @sector_count(layer) - 1)
  @fold = none
  @base_sector_count = @trials[layer].sector_count
  @base_version = @trials[layer].version
  remove(edit @trials, layer, base)
  _ = @digests.swap_remove(layer)
}
