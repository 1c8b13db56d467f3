// Takes a trial back to its starting point.
part of stack

// The trial goes back to its starting point, once the trials on it have been given the sectors that
// it edited. Its new file holds those in `kept`, in that order.
pub fn Stack.reset(edit self, layer: Layer, kept: [Int], digests: [Digest]) {
  require kept.size == digests.size
  require @trials[layer].starting_point is some(start)
    and 0 <= start.sector_count <= @trials[layer].sector_count
  proved require @trials.has(layer), @fold is none, @keeps_enough(layer, kept)
  proved require every sector: Int {
    if @trials[layer].has_edited(sector) { is_hidden(@trials, layer, sector) }
  }

  claim differ_only_in(old @trials, @trials, layer) and @fold is none
  claim @trials[layer].name == (old @trials)[layer].name

  // Only its own files are replaced.
  claim @trials[layer].file_revision == (old @trials)[layer].file_revision + 1
  claim every slot, digest in digests { @digest_at(Place { layer, slot }) == digest }
  claim every place: Place {
    place.layer == layer or @digest_at(place) == (old self).digest_at(place)
  }

  // It holds just what's kept, with no gaps, and none of that as an edit.
  claim are_preserved_in_order(@trials[layer].copies, kept)
  claim @trials[layer].is_at_starting_point()

  // It has the size and the history that it had at its starting point.
  claim keeps_history(old self, self, except: layer)
  claim (old @trials)[layer].starting_point is some(start)
    and @sector_count(layer) == start.sector_count
    and (start.history.is_empty() or @trials[layer].history == start.history)

  // It shows its starting point, and every other layer shows what it did.
  claim every files: ResetFiles {
    if is_sound(old self) and files.are_ready(old self, layer, kept) {
      files.show_reset(old self, self, layer)
    }
  } by {
    reset_shows_starting_point(old self, self, files, layer, kept)
  }

  was = @trials[layer]
  point = was.starting_point else panic("the trial has a starting point")
  history = if point.history.is_empty() {
    @inferred_history(layer, kept.is_empty() and point.sector_count == @sector_count(was.parent))
  } else {
    copy point.history
  }

  version = history[history.size - 1]
  @last_id = max(@last_id, Size(version))
  @trials[layer] = Trial {
    ..was,
    sector_count: point.sector_count,
    copies: preserved_copies(kept),
    version,
    history,
    starting_point: StartingPoint { sector_count: point.sector_count, history },
    file_revision: was.file_revision + 1,
  }

  @digests[layer] = digests
}

// `kept` has each sector that the trial holds and hasn't edited, and each original that lies past
// the end of the layer under it.
pub spec fn Stack.keeps_enough(self, layer: Layer, kept: [Int]) -> Bool {
  trial = @trials.get(layer) else return false
  point = trial.starting_point else return false
  (every sector, _ in trial.copies { kept.has(sector) or not point.relies_on(sector) })
    and every sector in point.sectors { kept.has(sector) or sector < @readable_count(trial.parent) }
}

// How many sectors a trial could read from this layer.
pub fn Stack.readable_count(self, layer: Layer) -> Int {
  @trials.get(layer)?.sector_count else @base_slot_count
}

fn preserved_copies(sectors: [Int]) -> Map<Int, SectorCopy> {
  claim are_preserved_in_order(result, sectors)

  var copies = Map<Int, SectorCopy>()
  for slot, sector in sectors { copies[sector] = SectorCopy { slot, is_preserved: true } }
  copies
}

spec fn are_preserved_in_order(copies: Map<Int, SectorCopy>, sectors: [Int]) -> Bool {
  (every sector in sectors { copies.has(sector) })
    and every sector, own in copies { own.is_preserved and sectors.get(own.slot) == sector }
}
