fn Stack.write(edit self, layer: Layer, sectors: [Int], sector_count: Int = 8) {
  originals = @trials[layer].starting_point?.to_keep(sectors) else panic("it has a starting point")
  @record_originals(layer, originals, List.filled(originals.size, no_digest))
  @record_edit(layer, sectors, @trials[layer].free_slots(sectors.size), sector_count)
}

test "a sector comes from the topmost copy" {
  var stack = Stack(8)
  lower = stack.start("lower", base)
  stack.write(lower, [1, 2])
  upper = stack.start("upper", lower)
  stack.write(upper, [2])

  expect stack.place(upper, 3) == Place { layer: base, slot: 3 }
  expect stack.place(upper, 1) == Place { layer: lower, slot: 0 }
  expect stack.place(upper, 2) == Place { layer: upper, slot: 0 }
  expect stack.place(lower, 2) == Place { layer: lower, slot: 1 }
  expect stack.place(upper, 8) is none
}

test "a trial is preserved only the sectors that it shows and lacks" {
  var stack = Stack(8)
  trial = stack.start("trial", base)
  stack.write(trial, [2])
  expect stack.trials[trial].to_preserve([1, 2, 3, 8]) == [1, 3]
  expect not stack.is_shielded(base, [1, 2, 3, 8])

  stack.record_preserved(trial, [1, 3], [1, 2])
  expect stack.is_shielded(base, [1, 2, 3, 8])
}

test "a slot is used again only after the change that freed it" {
  var stack = Stack(8)
  trial = stack.start("trial", base)
  stack.write(trial, [4, 5])
  stack.write(trial, [4])
  expect stack.place(trial, 4) == Place { layer: trial, slot: 2 }
  expect stack.trials[trial].free_slots(3) == [0, 3, 4]
}

test "a fold preserves and then overwrites each batch, and resumes just past it" {
  var stack = Stack(8)
  sale = stack.start("sale", base)
  idle = stack.start("idle", base)
  stack.write(sale, [1, 5, 8, 9], sector_count: 10)
  stack.begin_fold(sale)
  expect stack.next_step(Fold { trial: sale }, 2) == :preserve([1, 5])

  stack.record_preserved(idle, [1, 5], [0, 1])
  expect stack.next_step(Fold { trial: sale }, 2) == :overwrite([1, 5])
  stack.record_folded([1, 5])
  expect stack.fold == Fold { trial: sale, next_sector: 6 } and stack.base_slot_count == 8

  // The sibling ends before these, so it needs no copies.
  expect stack.next_step(Fold { trial: sale, next_sector: 6 }, 2) == :overwrite([8, 9])
  stack.record_folded([8, 9])
  expect stack.fold == Fold { trial: sale, next_sector: 10 } and stack.base_slot_count == 10
  expect stack.next_step(Fold { trial: sale, next_sector: 10 }, 2) == :finish
}
