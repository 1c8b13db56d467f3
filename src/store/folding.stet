// Accepts a trial, and folds its sectors into the database's file in steps that each commit.
part of store

// Makes the database show the trial's rows, unless it's already been accepted. `fold_step` then
// moves them into the database's file.
pub fn Store.accept(edit self, name: Str, may_overwrite: Bool) {
  claim before Stack.begin_fold(layers, accepted) {
    (may_overwrite or not layers.is_outdated(accepted)) and Store.check_fold(_, accepted) returned _
  }

  claim before Stack.begin_fold(_, _) { io.Folder.open_to_write(_, file_names.database) returned _ }

  layer = @trial(name)
  if @stack.fold is some(fold) {
    if fold.trial != layer { fail @unfinished_fold() }
    @check_folded(fold)
    return
  }

  if @stack.is_outdated(layer) and not may_overwrite {
    fail error.other(
      "accepting {name} would undo a trial that was accepted since it began. To do that, add --overwrite. To keep both, rebase it, after any trials under it"
    )
  }

  @check_fold(layer)
  @check_writable()
  @stack.begin_fold(layer)
  @commit()
}

// Accepting can't be undone, so damage in anything that the fold will copy has to be found first.
fn Store.check_fold(self, layer: Layer) {
  folded = @stack.overlaid_sectors(layer)
  @check_sectors(layer, folded)
  for child in @stack.children(stack.base) {
    @check_sectors(child, @stack.trials[child].to_preserve(folded))
  }
}

// Beginning a fold only changes the manifest, which the database's write protection wouldn't stop.
fn Store.check_writable(self) {
  claim never uses files except [io.Folder.open_to_write]

  _ = @folder.open_to_write(file_names.database, create: false)
}

// If a fold resumed on the wrong file, the right one would lack the rest. If it ended on one, it
// would remove the last good copy of what it had folded.
fn Store.check_folded(self, fold: Fold) {
  folded = @stack.overlaid_sectors(fold.trial).filter(sector => sector < fold.next_sector)
  @check_sectors(stack.base, folded)
}

// Takes the next step of the fold, which copies at most `step_size` sectors to any one file.
pub fn Store.fold_step(edit self, step_size: Int) {
  // Every step gets somewhere, so at least every second one moves the fold on or ends it.
  claim if succeeds and old @stack.fold is some(was) {
    match (old @stack).next_step(was, step_size) {
      :preserve(_) => @stack.fold == was and @stack.next_step(was, step_size) is :overwrite(_)
      :overwrite(_) => @stack.fold is some(now) and now.next_sector > was.next_sector
      :finish => @stack.fold is none
    }
  }

  claim before Stack.finish_fold(layers, _) {
    last Store.check_folded(_, checked) returned _ and layers.fold == checked
  }

  fold = @stack.fold else panic("a fold is under way")
  match @stack.next_step(fold, step_size) {
    :preserve(numbers) => {
      spec before = @stack
      @shield(stack.base, numbers)
      proof stack.batch_is_kept(before, @stack, fold, numbers, before.sector_count(fold.trial))
    }
    :overwrite(numbers) => @overwrite(numbers)
    :finish => {
      @check_folded(fold)
      @stack.finish_fold(fold.trial)
    }
  }

  @commit()
}

// Copies these sectors of the accepted trial to the database's file.
fn Store.overwrite(edit self, numbers: [Int]) {
  proved require @stack.fold is some(fold) and @stack.is_next_batch(fold, numbers)
  proved require @stack.is_shielded(stack.base, numbers), stack.is_rising(numbers)
  claim before Batch.write_to(_, _, written, kept) {
    stack.only_loses_spare_places(old @stack, stack.base, written, kept)
      and Store.wait_for_old_readers returned _
  }

  // They count as folded only once what the trial shows for them is safely in their own slots.
  claim before Stack.record_folded(layers, folded) {
    last View.read(source, asked) returned read_batch
      and source.layer == layers.database()
      and asked == folded
      and last Batch.write_to(batch, _, written, _) returned _
      and batch == read_batch
      and written.map(slot => Int(slot)) == folded
  }

  claim before Stack.record_folded(layers, _) {
    last Batch.write_to(_, _, written, _) returned sealed
      and stack.gains_digests(old @stack, layers, stack.base, written, sealed)
  }

  @wait_for_old_readers()
  file = @folder.open_to_write(file_names.database, create: false)
  @written_files.add(file_names.database)
  slots = numbers.map(number => Size(number))
  digests = @view(@stack.database()).read(numbers).write_to(file, slots, @stack.base_slot_count)
  @stack.record_digests(stack.base, slots, digests)
  @stack.record_folded(numbers)
}

// Says how far the fold has come, if one is under way.
pub fn Store.fold_status(self) -> Text? {
  fold = try @stack.fold
  name = @stack.trials[fold.trial].name
  left = @stack.overlaid_sectors(fold.trial, fold.next_sector).size
  "{name} is accepted, with {left.with_noun("sector", "sectors")} left to fold. Accept it again to go on"
}

fn Store.unfinished_fold(self) -> error.Error {
  error.other("finish accepting {@stack.trials[@stack.database()].name} first")
}
