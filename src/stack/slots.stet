// Which slots of each layer's file are in use, and the digest of what each one holds.
part of stack

// The number of slots up to the last one that's in use.
pub fn Trial.slot_count(self) -> Size {
  claim every _, own in @copies { own.slot < result }

  var count: Size = 0
  for _, own in @copies { count = max(count, own.slot + 1) }
  count
}

// The lowest slots that hold none of the trial's sectors. A new copy never goes over the one that
// it replaces, which readers and a restart still need until the change is saved.
pub fn Trial.free_slots(self, count: Size) -> List<Size> {
  claim result.size == count and are_free(self, result)

  var is_used = List.filled(@slot_count(), false)
  for _, own in @copies { is_used[own.slot] = true }

  var slots = List<Size>(), slot: Size = 0
  while slots.size < count {
    if slot >= is_used.size or not is_used[slot] { slots.push(slot) }
    slot += 1
  }

  slots
}

// The slots rise, so no two are the same, and none holds a sector of the trial.
pub spec fn are_free(trial: Trial, slots: [Size]) -> Bool {
  (every i in 1..slots.size { slots[i - 1] < slots[i] }) and every slot in slots {
    every _, own in trial.copies { own.slot != slot }
  }
}

fn Trial.add_copies(edit self, sectors: [Int], slots: [Size], is_preserved: Bool) {
  require sectors.size == slots.size
  proved require is_rising(sectors), are_free(self, slots)
  claim gains_copies(old self, self, sectors, slots, is_preserved)
  claim if has_distinct_slots(old self) { has_distinct_slots(self) }

  for index, sector in sectors {
    invariant gains_copies(old self, self, sectors[..index], slots[..index], is_preserved)
    invariant are_free(self, slots[index..])
    invariant if has_distinct_slots(old self) { has_distinct_slots(self) }

    @copies[sector] = SectorCopy { slot: slots[index], is_preserved }
  }
}

// Each of the sectors is now in the slot that was written for it, and no other sector's copy has
// come, gone or moved.
pub spec fn gains_copies(
  before: Trial,
  after: Trial,
  sectors: [Int],
  slots: [Size],
  is_preserved: Bool,
) -> Bool {
  sectors.size == slots.size
    and (every index, sector in sectors {
      after.copies.get(sector) == SectorCopy { slot: slots[index], is_preserved }
    })
    and every other: Int {
      sectors.has(other) or after.copies.get(other) == before.copies.get(other)
    }
}

pub fn is_rising(sectors: [Int]) -> Bool {
  every i in 1..sectors.size { sectors[i - 1] < sectors[i] }
}

// The sectors that the layer's own file has to hold. That leaves out those of the database's file
// that a killed fold may have overwritten already.
pub fn Stack.held_sectors(self, layer: Layer) -> List<Int> {
  if @trials.get(layer) is some(trial) { return trial.copies.keys() }

  all = List.filled_by(@base_slot_count, sector => sector)
  fold = @fold else return all
  all.filter(sector => sector < fold.next_sector or @place(fold.trial, sector)?.layer == base)
}

pub fn Stack.digest_at(self, place: Place) -> Digest {
  @digests.get(place.layer)?.get(place.slot) else no_digest
}

// Notes what has been written to these slots of the layer's file.
pub fn Stack.record_digests(edit self, layer: Layer, slots: [Size], digests: [Digest]) {
  require slots.size == digests.size
  proved require every i in 1..slots.size { slots[i - 1] < slots[i] }
  claim gains_digests(old self, self, layer, slots, digests)
  claim identical(self, Stack { ..old self, digests: @digests })

  edit known = @digests.get_or_insert(layer, [])
  spec before = known
  for index, slot in slots {
    invariant every done in 0..index { known.get(slots[done]) == digests[done] }

    // Growing the list gives no other slot a digest.
    invariant every other: Int {
      (any written in slots { written == other })
        or (known.get(other) else no_digest) == (before.get(other) else no_digest)
    }

    known.grow_to(slot + 1, no_digest)
    known[slot] = digests[index]
  }
}

// Each of these slots of the layer's file has its new digest, and every other slot has its old one.
pub spec fn gains_digests(
  before: Stack,
  after: Stack,
  layer: Layer,
  slots: [Size],
  digests: [Digest],
) -> Bool {
  slots.size == digests.size
    and (every index, slot in slots { after.digest_at(Place { layer, slot }) == digests[index] })
    and every place: Place {
      (place.layer == layer and any slot in slots { slot == place.slot })
        or after.digest_at(place) == before.digest_at(place)
    }
}
