// Starts, edits, rebases and discards trials.
part of store

pub fn Store.start(edit self, name: Str, parent_name: Str) {
  claim before Stack.start(_, started, parent) {
    started == name and Store.layer(_, parent_name) returned parent
  }

  if name == base_name or @stack.find(name) is not none {
    fail error.other("the name {name} is taken")
  }

  _ = @stack.start(name, @layer(parent_name))
  @commit()
}

// Makes all of a change to a trial's rows, or none of it.
pub fn Store.change<R: Owned, E>(edit self, name: Str, work: fn(edit Tree) -> R fails E) -> R {
  // The slots that it records have been given the sectors that changed.
  claim before Stack.record_edit(_, edited, recorded, slots, _) {
    last Tree.changed_sectors(_) returned batch
      and batch.numbers == recorded
      and last Store.write(_, target, written) returned filled
      and target == edited
      and written == batch
      and filled == slots
  }

  layer = @unfrozen_trial(name)
  var contents = @contents(name)
  outcome = work(edit contents)
  pending = SectorEdit.of(contents)
  if pending.is_empty() { return outcome }

  @write_edit(layer, pending)
  @commit()
  outcome
}

// Starts the trial again and edits it, in one commit. `replay` is given its starting point and its
// rows, and makes its edits to the rows of the layer under it.
pub fn Store.rebase<E>(edit self, name: Str, replay: fn(Tree, Tree, edit Tree) fails E) {
  // The trial is started again before it's edited, and nothing is committed in between.
  claim if succeeds { Stack.restart returned _ }
  claim before Stack.record_edit(_, edited, _, _, _) {
    Stack.restart(_, edited) returned _ and Store.commit never called
  }

  // The slots that it records have been given the sectors that changed.
  claim before Stack.record_edit(_, edited, recorded, slots, _) {
    last Tree.changed_sectors(_) returned batch
      and batch.numbers == recorded
      and last Store.write(_, target, written) returned filled
      and target == edited
      and written == batch
      and filled == slots
  }

  layer = @trial_with_starting_point(name)
  if @stack.fold is not none { fail @unfinished_fold() }

  var contents = @contents(@parent_name(layer))
  replay(@starting_point(name), @contents(name), edit contents)
  pending = SectorEdit.of(contents)

  @shield(layer, @stack.unshared_sectors(layer))
  @stack.restart(layer)
  if not pending.is_empty() { @write_edit(layer, pending) }
  @commit()
}

// An edit of a tree as it's stored: the sectors that changed, and how many the tree now has.
data SectorEdit { changed: Batch, sector_count: Int }

// This uses up the tree, since the store can't change while one is reading from it.
fn SectorEdit.of(take contents: Tree) -> SectorEdit {
  SectorEdit {
    changed: contents.changed_sectors(),
    sector_count: contents.page_count * sectors.per_page,
  }
}

fn SectorEdit.is_empty(self) -> Bool { @changed.numbers.is_empty() }

fn Store.write_edit(edit self, layer: Layer, pending: SectorEdit) {
  proved require @stack.trials.has(layer), not @stack.is_frozen(layer)

  // A starting point only grows by what its own trial edits.
  claim before Store.keep_originals(_, keeper, changing) {
    keeper == layer and changing == pending.changed.numbers
  }

  SectorEdit { changed, sector_count } = pending
  @keep_originals(layer, changed.numbers)
  @shield(layer, changed.numbers)
  slots = @write(layer, changed)

  // allow(slow-guard): the stack checks that no sector is repeated or missing, which costs little.
  @stack.record_edit(layer, changed.numbers, slots, sector_count)
}

pub fn Store.discard(edit self, name: Str) {
  layer = @unfrozen_trial(name)
  @shield(layer, @stack.trials[layer].copies.keys().sorted())
  @stack.discard(layer)
  @commit()
}

fn Store.unfrozen_trial(self, name: Str) -> Layer {
  claim if succeeds { @stack.trials.has(result) and not @stack.is_frozen(result) }

  layer = @trial(name)
  if @stack.is_frozen(layer) { fail @unfinished_fold() }
  layer
}
