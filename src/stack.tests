fn Stack.write(edit self, layer: Layer, sectors: [Int], sector_count: Int = 8) {
  @record_edit(layer, sectors, @trials[layer].free_slots(sectors.size), sector_count)
}

test "a sector comes from the topmost copy" {
  var stack = Stack(8)
  lower = stack.start("lower", base)
  stack.write(lower, [1, 2])
  upper = stack.start("upper", lower)
  stack.write(upper, [2])

  expect stack.place(upper, 3) == Place { layer: base, slot: 3 }
  expect stack.place(upper, 1) == Place { layer: lower, slot: 0 }
  expect stack.place(upper, 2) == Place { layer: upper, slot: 0 }
  expect stack.place(lower, 2) == Place { layer: lower, slot: 1 }
  expect stack.place(upper, 8) is none
}

test "a trial is preserved only the sectors that it shows and lacks" {
  var stack = Stack(8)
  trial = stack.start("trial", base)
  stack.write(trial, [2])
  expect stack.trials[trial].to_preserve([1, 2, 3, 8]) == [1, 3]
  expect not stack.is_shielded(base, [1, 2, 3, 8])

  stack.record_preserved(trial, [1, 3], [1, 2])
  expect stack.is_shielded(base, [1, 2, 3, 8])
}

test "a slot is used again only after the change that freed it" {
  var stack = Stack(8)
  trial = stack.start("trial", base)
  stack.write(trial, [4, 5])
  stack.write(trial, [4])
  expect stack.place(trial, 4) == Place { layer: trial, slot: 2 }
  expect stack.trials[trial].free_slots(3) == [0, 3, 4]
}
