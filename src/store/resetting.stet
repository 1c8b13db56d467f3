// Takes back a trial's own edits, by giving it a new overlay file that lacks them.
part of store

// Takes the trial back to its starting point, in one commit.
pub fn Store.reset(edit self, name: Str) {
  // However it succeeds, the trial is left with no edit.
  claim if succeeds {
    last Store.trial_with_starting_point(_, name) returned target
      and every sector: Int { not @stack.trials[target].has_edited(sector) }
  }

  // The sectors that it records have been written, and nothing is committed before that.
  claim before Stack.reset(_, target, recorded, sealed) {
    last Store.kept_by_reset(_, target) returned batch
      and batch.numbers == recorded
      and last Store.write_next_file(_, target, written) returned made
      and written == batch
      and made == sealed
      and Store.commit never called
  }

  layer = @trial_with_starting_point(name)
  if @stack.fold is not none { fail @unfinished_fold() }

  edited = @stack.trials[layer].edited_sectors()
  if edited.is_empty() { return }

  kept = @kept_by_reset(layer)
  @shield(layer, edited)
  digests = @write_next_file(layer, kept)
  @stack.reset(layer, kept.numbers, digests)
  @commit()
}

// What the trial has to hold to show its starting point: the sectors that were preserved for it,
// and the originals that the layer under it no longer has.
fn Store.kept_by_reset(self, layer: Layer) -> Batch {
  claim if succeeds { @stack.keeps_enough(layer, result.numbers) }

  // No edited sector is read from the trial.
  claim before View.read(source, asked) {
    source.layer != layer or every sector in asked { not @stack.trials[layer].has_edited(sector) }
  }

  trial = @stack.trials[layer]
  var kept = @view(layer).read(trial.unedited_sectors())
  originals = @originals(layer)
  below = @view(trial.parent)
  end = @stack.readable_count(trial.parent)
  for index, sector in originals.numbers {
    invariant every done in originals.numbers[..index] { kept.numbers.has(done) or done < end }

    original = originals.payload(index)
    if sector >= end or below.read([sector]).payloads != original { kept.add(sector, original) }
  }

  kept
}

// Writes the file that will replace the trial's, with no gaps, and returns its digests.
fn Store.write_next_file(edit self, layer: Layer, batch: Batch) -> List<Digest> {
  claim before Store.open_trial_file(_, opened) {
    opened == file_names.next_overlay_file(old @stack, layer)
  }

  claim if succeeds and not batch.numbers.is_empty() {
    last Batch.write_to(saved, _, written, _) returned sealed
      and saved == batch
      and sealed == result
      and every index, slot in written { slot == index }
  }

  if batch.numbers.is_empty() { return [] }
  file = @open_trial_file(file_names.next_overlay_file(@stack, layer))
  batch.write_to(file, List.filled_by(batch.numbers.size, slot => Size(slot)), 0)
}
