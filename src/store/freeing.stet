// Gives back the room that the saved manifest doesn't need. A writer does this when it begins, and
// after each commit.
part of store

// No rows depend on this, and the next writer tries again, so its failure is only a warning.
fn Store.free_space_or_warn(self) {
  @free_unused_space() catch e { Log.line("overlay: couldn't free unused space: {e}") }
}

// Cuts off what lies past the last slot that each file needs, and removes the files that no trial
// has any more, and any drafts.
fn Store.free_unused_space(self) {
  claim before io.File.resize(_, _) { Store.wait_for_old_readers returned _ }
  claim before io.Folder.remove(_, removed) {
    if not file_names.is_draft(removed) {
      Store.wait_for_old_readers returned _
        and last file_names.owner_of_file(_) returned some(owner)
        and owner.layer != stack.base
        and @stack.trials.get(owner.layer)?.file_revision != owner.revision
    }
  }

  @wait_for_old_readers()
  for layer, trial in @stack.trials {
    @truncate_layer_file(layer, trial.slot_count())
    if trial.starting_point is some(point) { @truncate_start_file(layer, point.sectors.size) }
  }

  if @stack.fold is not none {
    // If the database's file is write-protected, this can wait until the fold is able to go on.
    @truncate_layer_file(
      stack.base, @stack.base_slot_count,
    ) catch io.Error { reason: :denied, .. } {}
  }

  for name in @folder.list_names() {
    if file_names.is_draft(name)
        or (file_names.owner_of_file(name) is some(owner) and @is_left_over(name, owner)) {
      @folder.remove(name)
    }
  }
}

fn Store.truncate_layer_file(self, layer: Layer, kept_slots: Int) {
  proved require stack.only_loses_spare_places(@stack, layer, [], kept_slots)
  claim before io.File.resize(_, size) { size >= kept_slots * sectors.slot_size }

  name = file_names.layer_file(@stack, layer)
  @truncate_unless_damaged(
    name,
    kept_slots,
    () => @check_sectors(layer, @stack.held_sectors(layer)),
  )
}

fn Store.truncate_start_file(self, layer: Layer, kept_slots: Int) {
  name = file_names.start_file(@stack, layer)
  @truncate_unless_damaged(name, kept_slots, () => _ = @originals(layer))
}

// `check` reads the sectors that the file should have.
fn Store.truncate_unless_damaged(
  self,
  name: Str,
  kept_slots: Int,
  check: fn() fails error.Error | io.Error,
) {
  claim before io.File.resize(_, size) { size >= kept_slots * sectors.slot_size }

  needed = kept_slots * sectors.slot_size
  if @size_of(name) <= needed { return }

  // A file that's too long may be another one under the wrong name, whose end is still needed.
  if not @written_files.has(name) {
    check() catch error.Error(_) { return }
  }

  file = @folder.open_to_write(name, create: false)
  file.resize(needed)
  file.sync()
}

// Whether the file is from a trial that's gone, from before a rebase or a reset, or from one that
// wasn't committed.
fn Store.is_left_over(self, name: Str, owner: FileOwner) -> Bool {
  trial = @stack.trials.get(owner.layer) else return @stack.is_gone(owner.layer)
  if trial.name != owner.name or trial.file_revision == owner.revision { return false }

  // If the trial's sectors can't be read, the manifest may be an older copy, and this their new
  // home.
  if owner.revision > trial.file_revision and not @written_files.has(name) {
    @check_sectors(owner.layer, @stack.held_sectors(owner.layer)) catch _ { return false }
  }

  true
}
