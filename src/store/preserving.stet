// Before sectors change in a layer, copies them to the trials that still read them from it.
part of store

// Lets these sectors change in `layer` without any trial above it seeing that. Only the trials that
// lie directly on it need copies, since they hide it from the rest.
fn Store.shield(edit self, layer: Layer, changing: [Int]) {
  claim if succeeds { @stack.is_shielded(layer, changing) }
  claim if succeeds {
    stack.preserves_just(old @stack.trials, @stack.trials, (old @stack).children(layer), changing)
  }

  claim every other: Layer { @stack.is_frozen(other) == (old @stack).is_frozen(other) }
  claim stack.keeps_starting_points(old @stack.trials, @stack.trials)

  children = @stack.children(layer)
  for index, child in children {
    invariant stack.preserves_just(old @stack.trials, @stack.trials, children[..index], changing)
    invariant every other: Layer { @stack.is_frozen(other) == (old @stack).is_frozen(other) }
    invariant stack.keeps_starting_points(old @stack.trials, @stack.trials)

    @preserve(child, changing)
  }
}

// Gives the trial its own copy of each of these sectors that it still reads from below.
fn Store.preserve(edit self, layer: Layer, changing: [Int]) {
  claim if succeeds {
    stack.preserves_just(old @stack.trials, @stack.trials, [layer], changing)
  }

  claim every other: Layer { @stack.is_frozen(other) == (old @stack).is_frozen(other) }
  claim stack.keeps_starting_points(old @stack.trials, @stack.trials)

  // The slots that it records have been given what the trial shows for those sectors.
  claim before Stack.record_preserved(_, gainer, recorded, slots) {
    last View.read(source, asked) returned read_batch
      and source.layer == gainer
      and asked == recorded
      and last Store.write(_, target, written) returned filled
      and target == gainer
      and written == read_batch
      and filled == slots
  }

  needed = @stack.trials[layer].to_preserve(changing)
  if needed.is_empty() { return }
  batch = @view(layer).read(needed)
  slots = @write(layer, batch)

  // allow(slow-guard): the stack checks that no sector comes twice, which costs little.
  @stack.record_preserved(layer, needed, slots)
}
