// What the manifest's changes mean for the contents of the files. Only proofs use this.
part of stack

// No two sectors share a slot, and no layer shows a sector that isn't kept anywhere.
pub spec fn is_sound(stack: Stack) -> Bool {
  0 <= stack.base_sector_count <= stack.base_slot_count
    and (every _, trial in stack.trials { has_distinct_slots(trial) and is_backed(stack, trial) })
    and if stack.fold is some(fold) {
      stack.trials.has(fold.trial) and 0 <= fold.next_sector <= stack.base_slot_count
    }
}

spec fn has_distinct_slots(trial: Trial) -> Bool {
  every sector, own in trial.copies {
    every other, its in trial.copies { other == sector or its.slot != own.slot }
  }
}

// The layer under the trial has each sector that the trial lacks.
spec fn is_backed(stack: Stack, trial: Trial) -> Bool {
  end = stack.trials.get(trial.parent)?.sector_count else stack.base_slot_count
  trial.sector_count >= 0 and every sector in end..trial.sector_count { trial.copies.has(sector) }
}

// Every sector that a layer shows has a place. If that's in the database's file, it's in the part
// that a write keeps.
pub proof fn every_sector_is_kept(stack: Stack, layer: Layer, sector: Int) {
  decreases layer
  claim if is_sound(stack) and 0 <= sector < stack.sector_count(layer) {
    source(stack.trials, layer, sector) is some(place)
      and if place.layer == base { place.slot == sector and sector < stack.base_slot_count }
  }

  if stack.trials.get(layer) is some(trial) { every_sector_is_kept(stack, trial.parent, sector) }
}
