// What the manifest's changes mean for the contents of the files. Only proofs use this.
part of stack

// No two sectors share a slot, no layer shows a sector that isn't kept anywhere, and no layer has
// seen the next version.
pub spec fn is_sound(stack: Stack) -> Bool {
  0 <= stack.base_sector_count <= stack.base_slot_count
    and (every _, trial in stack.trials { has_distinct_slots(trial) and is_backed(stack, trial) })
    and has_only_past_versions(stack)
    and if stack.fold is some(fold) {
      stack.trials.has(fold.trial) and 0 <= fold.next_sector <= stack.base_slot_count
    }
}

spec fn has_only_past_versions(stack: Stack) -> Bool {
  stack.base_version <= stack.last_id and every _, trial in stack.trials {
    trial.version <= stack.last_id
      and (every version in trial.history { version <= stack.last_id })
      and if trial.starting_point is some(point) {
        every version in point.history { version <= stack.last_id }
      }
  }
}

spec fn has_distinct_slots(trial: Trial) -> Bool {
  every sector, own in trial.copies {
    every other, its in trial.copies { other == sector or its.slot != own.slot }
  }
}

// The layer under the trial has each sector that the trial lacks.
spec fn is_backed(stack: Stack, trial: Trial) -> Bool {
  end = stack.trials.get(trial.parent)?.sector_count else stack.base_slot_count
  trial.sector_count >= 0 and every sector in end..trial.sector_count { trial.copies.has(sector) }
}

// Every sector that a layer shows has a place. If that's in the database's file, it's in the part
// that a write keeps.
pub proof fn every_sector_is_kept(stack: Stack, layer: Layer, sector: Int) {
  about is_sound(stack), source(stack.trials, layer, sector)

  decreases layer

  claim if is_sound(stack) and 0 <= sector < stack.sector_count(layer) {
    source(stack.trials, layer, sector) is some(place)
      and if place.layer == base { place.slot == sector and sector < stack.base_slot_count }
  }

  if stack.trials.get(layer) is some(trial) { every_sector_is_kept(stack, trial.parent, sector) }
}

// What each slot of each file holds.
pub type Files = Map<Place, List<u8>>

// What a command reads for a sector. As in a command, `base` is the accepted trial during a fold.
pub spec fn contents(stack: Stack, files: Files, layer: Layer, sector: Int) -> List<u8>? {
  files.get(try source(stack.trials, shown_by(stack, layer), sector))
}

spec fn shown_by(stack: Stack, layer: Layer) -> Layer {
  if layer == base and stack.fold is some(fold) { fold.trial } else { layer }
}

// As far as a fold has come, the database's file holds what the accepted trial shows.
pub spec fn is_consistent(stack: Stack, files: Files) -> Bool {
  is_sound(stack)
    and if stack.fold is some(fold) {
      every sector in 0..min(fold.next_sector, stack.sector_count(fold.trial)) {
        files.get(Place { layer: base, slot: sector }) == contents(stack, files, base, sector)
      }
    }
}

// Replacing the manifest leaves the database and each remaining trial with the same contents, and
// leaves a fold able to resume.
pub spec fn keeps_contents(before: Stack, after: Stack, files: Files, except: Layer?) -> Bool {
  if is_consistent(before, files) {
    is_consistent(after, files) and every layer: Layer {
      if layer != except and remains(before, after, layer) {
        count = before.sector_count(shown_by(before, layer))
        after.sector_count(shown_by(after, layer)) == count and every sector in 0..count {
          contents(after, files, layer, sector) == contents(before, files, layer, sector)
        }
      }
    }
  }
}

// These slots of the trial's file hold what it shows for these sectors.
pub spec fn holds_copies(
  stack: Stack,
  files: Files,
  layer: Layer,
  sectors: [Int],
  slots: [Size],
) -> Bool {
  sectors.size == slots.size and every index, sector in sectors {
    files.get(Place { layer, slot: slots[index] }) == contents(stack, files, layer, sector)
  }
}

// The files before and after a reset, and the originals that the trial's starting point had.
spec data ResetFiles { was: Files, now: Files, originals: Map<Int, List<u8>> }

spec fn ResetFiles.starting_contents(self, before: Stack, layer: Layer, sector: Int) -> List<u8>? {
  if before.trials.get(layer)?.has_edited(sector) == true {
    @originals.get(sector)
  } else {
    contents(before, @was, layer, sector)
  }
}

// Only the trial's file is new. It holds the starting point's sectors in `kept`, and the layer
// under the trial has each other original.
spec fn ResetFiles.are_ready(self, before: Stack, layer: Layer, kept: [Int]) -> Bool {
  trial = before.trials.get(layer) else return false
  point = trial.starting_point else return false
  (every place: Place { place.layer == layer or @now.get(place) == @was.get(place) })
    and (every slot, sector in kept {
      @now.get(Place { layer, slot }) == @starting_contents(before, layer, sector)
    })
    and every sector in point.sectors {
      kept.has(sector) or contents(before, @was, trial.parent, sector) == @originals.get(sector)
    }
}

spec fn ResetFiles.show_reset(self, before: Stack, after: Stack, layer: Layer) -> Bool {
  every reader: Layer {
    every sector in 0..after.sector_count(reader) {
      contents(after, @now, reader, sector)
        == if reader == layer {
          @starting_contents(before, layer, sector)
        } else {
          contents(before, @was, reader, sector)
        }
    }
  }
}

// A writer may write here, or cut this off its file, before it has replaced the manifest.
pub spec fn is_spare(stack: Stack, place: Place) -> Bool {
  if stack.trials.get(place.layer) is some(trial) {
    return every _, own in trial.copies { own.slot != place.slot }
  }

  fold = stack.fold else return false
  place.slot >= stack.base_slot_count
    or (place.slot >= fold.next_sector and is_hidden(stack.trials, base, place.slot))
}

// It's safe to write these slots of the layer's file, and to cut it off after `kept` slots.
pub spec fn only_loses_spare_places(
  stack: Stack,
  layer: Layer,
  written: [Size],
  kept: Int,
) -> Bool {
  every slot: Size {
    if written.has(slot) or slot >= kept { is_spare(stack, Place { layer, slot }) }
  }
}

// Whatever a killed or failed command leaves in the spare places, every layer shows what it did,
// and a fold can resume.
pub proof fn spare_places_are_unseen(stack: Stack, was: Files, now: Files) {
  require is_consistent(stack, was)
  require every place: Place { is_spare(stack, place) or now.get(place) == was.get(place) }
  claim every layer: Layer {
    every sector in 0..stack.sector_count(shown_by(stack, layer)) {
      if layer == base or stack.trials.has(layer) {
        contents(stack, now, layer, sector) == contents(stack, was, layer, sector)
      }
    }
  } by {
    source_is_not_spare(stack, shown_by(stack, layer), sector)
  }

  claim is_consistent(stack, now)
}
