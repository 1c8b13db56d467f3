// The inductions behind the stack's claims. Each follows one sector down from one reader.
part of stack

spec fn is_acyclic(trials: Trials) -> Bool {
  every layer, trial in trials {
    0 <= trial.parent < layer and (trial.parent == base or trials.has(trial.parent))
  }
}

// No trial that lies directly on `layer` reads the sector from it.
spec fn is_hidden(trials: Trials, layer: Layer, sector: Int) -> Bool {
  every _, trial in trials {
    trial.parent != layer or sector >= trial.sector_count or trial.copies.has(sector)
  }
}

spec fn differ_only_in(before: Trials, after: Trials, layer: Layer) -> Bool {
  before.has(layer)
    and after.has(layer)
    and after[layer].parent == before[layer].parent
    and every other: Layer {
      other == layer or identical(after.get(other), before.get(other))
    }
}

proof fn base_is_unread(trials: Trials, reader: Layer, sector: Int) {
  require is_acyclic(trials), is_hidden(trials, base, sector), trials.has(reader)
  decreases reader
  claim source(trials, reader, sector)?.layer != base

  if trials[reader].parent != base { base_is_unread(trials, trials[reader].parent, sector) }
}

proof fn reads_only_from_under(trials: Trials, reader: Layer, layer: Layer, sector: Int) {
  decreases reader
  claim if layer != base and source(trials, reader, sector)?.layer == layer {
    is_at_or_under(trials, reader, layer)
  }

  if trials.get(reader) is some(trial) and 0 <= trial.parent < reader {
    reads_only_from_under(trials, trial.parent, layer, sector)
  }
}

proof fn order_is_kept(before: Trials, after: Trials, layer: Layer, top: Layer, other: Layer) {
  require differ_only_in(before, after, layer)
  decreases top
  claim is_at_or_under(after, top, other) == is_at_or_under(before, top, other)

  if before.get(top) is some(trial) and 0 <= trial.parent < top {
    order_is_kept(before, after, layer, trial.parent, other)
  }
}

proof fn start_is_unseen(before: Trials, after: Trials, layer: Layer, reader: Layer, sector: Int) {
  require is_acyclic(before), layer != base, not before.has(layer)
  require every other: Layer {
    other == layer or identical(after.get(other), before.get(other))
  }

  decreases reader
  claim reader == layer or source(after, reader, sector) == source(before, reader, sector)

  if before.get(reader) is some(trial) {
    start_is_unseen(before, after, layer, trial.parent, sector)
  }
}

proof fn edit_is_unseen(before: Trials, after: Trials, layer: Layer, reader: Layer, sector: Int) {
  require is_acyclic(before), differ_only_in(before, after, layer)
  require after[layer].sector_count >= before[layer].sector_count
  require (reader != layer and is_hidden(before, layer, sector))
    or after[layer].copies.get(sector) == before[layer].copies.get(sector)
  decreases reader
  claim if source(before, reader, sector) is not none {
    source(after, reader, sector) == source(before, reader, sector)
  }

  if before.get(reader) is some(trial)
      and sector < trial.sector_count
      and not trial.copies.has(sector) {
    edit_is_unseen(before, after, layer, trial.parent, sector)
  }
}

proof fn restart_is_unseen(
  before: Trials,
  after: Trials,
  layer: Layer,
  reader: Layer,
  sector: Int,
) {
  require is_acyclic(before), differ_only_in(before, after, layer), after[layer].copies.is_empty()
  require (reader != layer and is_hidden(before, layer, sector))
    or sector >= before[layer].sector_count
    or (sector < after[layer].sector_count and not before[layer].copies.has(sector))
  decreases reader
  claim if source(before, reader, sector) is not none {
    source(after, reader, sector) == source(before, reader, sector)
  }

  if before.get(reader) is some(trial) and trial.relies_on(sector) {
    restart_is_unseen(before, after, layer, trial.parent, sector)
  }
}

// A reader either reads the sector through `layer`, or doesn't notice any change to that.
proof fn only_readers_of_the_layer_move(
  before: Trials,
  after: Trials,
  layer: Layer,
  reader: Layer,
  sector: Int,
) {
  require is_acyclic(before), differ_only_in(before, after, layer)
  decreases reader
  claim (source(after, reader, sector) == source(before, reader, sector)
      and source(before, reader, sector)?.layer != layer)
    or (source(after, reader, sector) == source(after, layer, sector)
      and source(before, reader, sector) == source(before, layer, sector)
      and (reader == layer or (reader > layer and not is_hidden(before, layer, sector))))

  if before.get(reader) is some(trial) {
    only_readers_of_the_layer_move(before, after, layer, trial.parent, sector)
  }
}

proof fn reset_shows_starting_point(
  before: Stack,
  after: Stack,
  files: ResetFiles,
  layer: Layer,
  kept: [Int],
) {
  require is_sound(before), before.fold is none, after.fold is none
  require after.base_sector_count == before.base_sector_count
  require differ_only_in(before.trials, after.trials, layer)
  require before.trials[layer].starting_point?.sector_count == after.trials[layer].sector_count
  require after.trials[layer].sector_count <= before.trials[layer].sector_count
  require are_preserved_in_order(after.trials[layer].copies, kept)
  require before.keeps_enough(layer, kept), files.are_ready(before, layer, kept)
  require every sector: Int {
    if before.trials[layer].has_edited(sector) { is_hidden(before.trials, layer, sector) }
  }

  claim files.show_reset(before, after, layer)

  prove every sector in 0..after.sector_count(layer) {
    contents(after, files.now, layer, sector) == files.starting_contents(before, layer, sector)
  } by {
    only_readers_of_the_layer_move(
      before.trials,
      after.trials,
      layer,
      before.trials[layer].parent,
      sector,
    )
  }

  prove every reader: Layer {
    every sector in 0..after.sector_count(reader) {
      reader == layer
        or contents(after, files.now, reader, sector) == contents(before, files.was, reader, sector)
    }
  } by {
    only_readers_of_the_layer_move(before.trials, after.trials, layer, reader, sector)
  }
}

proof fn only_readers_of_the_copy_move(
  before: Trials,
  after: Trials,
  layer: Layer,
  reader: Layer,
  sector: Int,
) {
  require is_acyclic(before), differ_only_in(before, after, layer)
  require after[layer].sector_count == before[layer].sector_count
  decreases reader
  claim source(after, reader, sector) == source(before, reader, sector)
    or (after[layer].copies.get(sector) != before[layer].copies.get(sector)
      and source(after, reader, sector) == source(after, layer, sector)
      and source(before, reader, sector) == source(before, layer, sector))

  if before.get(reader) is some(trial) {
    only_readers_of_the_copy_move(before, after, layer, trial.parent, sector)
  }
}

// `after` lacks `layer`, and the trials that were on it are on `new_parent`.
spec fn is_removal(before: Trials, after: Trials, layer: Layer, new_parent: Layer) -> Bool {
  (every other: Layer { after.has(other) == (other != layer and before.has(other)) })
    and every other, trial in after {
      identical(trial.copies, before[other].copies)
        and trial.sector_count == before[other].sector_count
        and trial.name == before[other].name
        and trial.version == before[other].version
        and trial.starting_point == before[other].starting_point
        and trial.history == before[other].history
        and trial.parent
          == if before[other].parent == layer { new_parent } else { before[other].parent }
    }
}

proof fn discard_is_unseen(
  before: Trials,
  after: Trials,
  layer: Layer,
  reader: Layer,
  sector: Int,
) {
  require is_acyclic(before), before.has(layer), reader != layer
  require is_removal(before, after, layer, before[layer].parent)
  require is_hidden(before, layer, sector) or not before[layer].copies.has(sector)
  decreases reader
  claim if source(before, reader, sector) is not none {
    source(after, reader, sector) == source(before, reader, sector)
  }

  if after.get(reader) is some(trial) {
    discard_is_unseen(before, after, layer, trial.parent, sector)
  }
}

proof fn only_readers_of_the_fold_move(
  before: Trials,
  after: Trials,
  layer: Layer,
  reader: Layer,
  sector: Int,
) {
  require is_acyclic(before), before.has(layer), reader != layer
  require is_removal(before, after, layer, base)
  decreases reader
  claim source(after, reader, sector) == source(before, reader, sector)
    or (source(before, reader, sector) == source(before, layer, sector)
      and source(after, reader, sector) == Place { layer: base, slot: sector })

  if after.get(reader) is some(trial) {
    only_readers_of_the_fold_move(before, after, layer, trial.parent, sector)
  }
}

// Preserving a batch gives the fold no more sectors to move.
pub proof fn batch_is_kept(before: Stack, after: Stack, fold: Fold, batch: [Int], end: Int) {
  require preserves_just(before.trials, after.trials, before.children(base), batch)
  require before.is_next_batch(fold, batch)
  decreases end - fold.next_sector
  claim overlaid(after.trials, fold.trial, fold.next_sector, end)
    == overlaid(before.trials, fold.trial, fold.next_sector, end)

  if fold.next_sector < end {
    batch_is_kept(before, after, fold, batch, end - 1)
    preserving_only_overlays(
      before.trials,
      after.trials,
      before.children(base),
      batch,
      fold.trial,
      end - 1,
    )
  }
}

proof fn preserving_only_overlays(
  before: Trials,
  after: Trials,
  shielded: [Layer],
  batch: [Int],
  reader: Layer,
  sector: Int,
) {
  require preserves_just(before, after, shielded, batch)
  decreases reader
  claim source(after, reader, sector) == source(before, reader, sector)
    or (batch.has(sector) and source(after, reader, sector)?.layer != base)

  if before.get(reader) is some(trial) and 0 <= trial.parent < reader {
    preserving_only_overlays(before, after, shielded, batch, trial.parent, sector)
  }
}

proof fn source_is_not_spare(stack: Stack, reader: Layer, sector: Int) {
  require is_sound(stack), 0 <= sector < stack.sector_count(reader)
  require stack.trials.has(reader) or stack.fold is none
  decreases reader
  claim source(stack.trials, reader, sector) is some(place) and not is_spare(stack, place)

  if stack.trials.get(reader) is some(trial)
      and trial.parent != base
      and not trial.copies.has(sector) {
    source_is_not_spare(stack, trial.parent, sector)
  }
}

proof fn copies_keep_contents(
  before: Stack,
  after: Stack,
  files: Files,
  layer: Layer,
  sectors: [Int],
  slots: [Size],
) {
  require identical(after, Stack { ..before, trials: after.trials })
  require differ_only_in(before.trials, after.trials, layer)
  require after.trials[layer].sector_count == before.trials[layer].sector_count
  require gains_copies(before.trials[layer], after.trials[layer], sectors, slots, true)
  require holds_copies(before, files, layer, sectors, slots)
  require if is_sound(before) { is_sound(after) }
  claim keeps_contents(before, after, files, except: none)

  prove every reader: Layer {
    every sector: Int {
      contents(after, files, reader, sector) == contents(before, files, reader, sector)
    }
  } by {
    only_readers_of_the_copy_move(
      before.trials,
      after.trials,
      layer,
      shown_by(before, reader),
      sector,
    )
  }
}
