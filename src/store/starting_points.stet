// Reads and writes start files. A trial's originals, laid over it, show its starting point.
part of store

// What the layer under the trial showed when the trial was started or last rebased.
pub fn Store.starting_point(self, name: Str) -> Tree {
  layer = @trial_with_starting_point(name)
  point = @stack.trials[layer].starting_point else panic("that was checked")
  Tree.rewound(@view(layer), @originals(layer), point.sector_count / sectors.per_page)
}

fn Store.trial_with_starting_point(self, name: Str) -> Layer {
  if name == base_name {
    fail error.other("base has no starting point, since it isn't a trial")
  }

  layer = @layer(name)
  if @stack.trials[layer].starting_point is none {
    fail error.other("the trial {name} has no starting point, since an older version started it")
  }

  layer
}

// The sectors that the trial has edited, as they were at its starting point.
fn Store.originals(self, layer: Layer) -> Batch {
  claim if succeeds and @stack.trials[layer].starting_point is some(start) {
    result.numbers == start.sectors
  }

  var batch = Batch()
  if @stack.trials[layer].starting_point is some(point) and not point.sectors.is_empty() {
    source = Source.open(@folder, file_names.start_file(@stack, layer))
    batch.read_from(source.file(), 0, point.sectors, point.digests)
  }

  batch
}

// Lets the trial edit these sectors without its starting point seeing that.
fn Store.keep_originals(edit self, layer: Layer, changing: [Int]) {
  claim every other: Layer { @stack.is_frozen(other) == (old @stack).is_frozen(other) }
  claim if succeeds { @stack.trials[layer].has_originals(changing) }

  // It writes over none of those that it has kept before.
  claim before Batch.write_to(_, _, written, kept) {
    kept == (old @stack).trials[layer].starting_point?.sectors.size
      and (every index, slot in written { slot == kept + index })
      and Store.wait_for_old_readers returned _
  }

  // Those that it records have been written, as the trial shows them, and it had none of them.
  claim before Stack.record_originals(layers, keeper, recorded, sealed) {
    last View.read(source, asked) returned read_batch
      and source.layer == keeper
      and asked == recorded
      and last Batch.write_to(written, _, _, _) returned made
      and written == read_batch
      and made == sealed
      and layers.trials[keeper].starting_point is some(was)
      and every sector in recorded { changing.has(sector) and was.relies_on(sector) }
  }

  point = @stack.trials[layer].starting_point else return
  needed = point.to_keep(changing)
  if needed.is_empty() { return }
  batch = @view(layer).read(needed)
  kept_slots = point.sectors.size
  slots = List.filled_by(needed.size, index => Size(kept_slots + index))

  @wait_for_old_readers()
  file = @open_trial_file(file_names.start_file(@stack, layer))

  // Other files often begin with the same sectors. Without the mark, one that had been given this
  // name would pass for this file, and be cut short.
  digests = batch.write_to(file, slots, kept_slots, mark: u32.wrap(layer))
  @stack.record_originals(layer, needed, digests)
}
