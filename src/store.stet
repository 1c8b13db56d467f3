// A database's folder. Its manifest holds the stack of trials, and says where every sector is.
//
// A writer only writes where the saved manifest doesn't point, syncs that, and then replaces the
// manifest. So a crash leaves the old state or the new one, and at worst some space to free.
//
// A command opens the folder once, and reaches every file through that. The folder's path may lead
// to another one by the time it ends, such as a restored backup.
part store/locking, store/editing, store/preserving, store/starting_points
part store/resetting, store/folding, store/freeing

import error
import file_trees
import io
import system
import ./file_names { FileOwner }
import ./manifest
import ./permissions
import ./sectors { Batch, Digest, Source }
import ./stack { Fold, Layer, Stack }
import ./tree { Tree }
import ./view { View }

// What commands call the database, in place of a trial's name.
pub const base_name = "base"

pub type Store {
  folder: io.Folder,
  generation: u64,
  pub readonly stack: Stack,
  written_files: Set<Text> = Set(),  // those that this command has begun to write
  _lock: Lock,
}
  // A change isn't reported as done until it has been committed.
  claim every pub method {
    if succeeds and not identical(@stack, old @stack) {
      last Store.commit(committed) returned _ and identical(committed.stack, @stack)
    }
  }

  claim every pub method {
    if succeeds { Store.commit never failed }
  }

// Makes a database with the tree's pages. The folder appears whole or not at all.
pub fn create(folder: Path, contents: Tree) {
  options = system.TreeOptions {
    max_total_bytes: Size.largest(),
    mode: 0o666,
    allow_empty_target: true,
  }

  file_trees.save_tree_with(folder, options, (edit files) => {
    var digests = List<Digest>()
    files.add_file(file_names.database, fill: add => {
      var sealed = List<u8>()
      for number in 0..contents.page_count {
        page = contents.page(number)
        for index in 0..sectors.per_page {
          payload = sectors.of_page(page.bytes, index)
          digests.push(sectors.seal(edit sealed, number * sectors.per_page + index, payload))
        }

        add(sealed)
        sealed.clear()
      }
    })

    var layers = Stack(digests.size)
    layers.record_digests(stack.base, List.filled_by(digests.size, slot => Size(slot)), digests)
    files.add_file(file_names.manifest, fill: add => add(manifest.encode(0, layers)))
    for generation in [u64(0), 1] {
      files.add_file(file_names.readers_lock(generation), fill: _ => {})
    }
  })
}

pub fn open_folder(path: Path) -> io.Folder {
  io.Folder.open_to_edit(path) catch io.Error { reason: :missing, .. } {
    fail manifest.no_database(path.display())
  }
}

pub fn Store.layer(self, name: Str) -> Layer {
  // No name leads to the database's file while that's half folded.
  claim if name == base_name {
    succeeds and result == if @stack.fold is some(fold) { fold.trial } else { stack.base }
  } else if succeeds {
    @stack.trials.has(result) and @stack.trials[result].name == name
  }

  if name == base_name { return @stack.database() }
  @stack.find(name) else fail error.other("there's no trial {name}")
}

pub fn Store.parent_name(self, layer: Layer) -> Str {
  parent = @stack.trials.get(layer)?.parent else stack.base
  if @stack.trials.get(parent) is some(trial) { trial.name } else { base_name }
}

pub fn Store.view(self, layer: Layer) -> View { View(@folder, @stack, layer) }

// What the layer with this name shows.
pub fn Store.contents(self, name: Str) -> Tree { Tree.over(@view(@layer(name))) }

pub fn Store.layer_file_size(self, layer: Layer) -> Int {
  @size_of(file_names.layer_file(@stack, layer))
}

pub fn Store.start_file_size(self, trial: Layer) -> Int {
  @size_of(file_names.start_file(@stack, trial))
}

fn Store.size_of(self, file_name: Str) -> Int { @folder.stat(file_name)?.size else 0 }

fn Store.trial(self, name: Str) -> Layer {
  if name == base_name {
    fail error.other("the database only changes when a trial is accepted")
  }

  @layer(name)
}

fn Store.check_sectors(self, layer: Layer, numbers: [Int]) {
  source = @view(layer)
  for chunk in numbers.chunks(2048) { _ = source.read(chunk) }
}

fn Store.open_trial_file(edit self, name: Str) -> io.File {
  file = permissions.open_or_add(@folder, name)
  @written_files.add(name)
  file
}

// Writes to free slots of the trial's file, and returns those. Once an edit of the trial is
// recorded, commit before calling it again, since the saved manifest needs the slots that were
// freed.
fn Store.write(edit self, layer: Layer, batch: Batch) -> List<Size> {
  claim if succeeds {
    @stack.trials.has(layer) and stack.are_free(@stack.trials[layer], result)
  }

  claim before Batch.write_to(_, _, written, kept) {
    stack.only_loses_spare_places(old @stack, layer, written, kept)
      and Store.wait_for_old_readers returned _
  }

  claim if succeeds {
    last Batch.write_to(saved, _, written, _) returned _ and saved == batch and written == result
  }

  claim if succeeds {
    last Batch.write_to(_, _, written, _) returned sealed
      and stack.gains_digests(old @stack, @stack, layer, written, sealed)
  }

  @wait_for_old_readers()
  file = @open_trial_file(file_names.layer_file(@stack, layer))
  trial = @stack.trials[layer]
  slots = trial.free_slots(batch.numbers.size)
  digests = batch.write_to(file, slots, trial.slot_count())
  @stack.record_digests(layer, slots, digests)
  slots
}

// Nothing that was written counts until this replaces the manifest.
fn Store.commit(edit self) {
  claim if succeeds {
    last manifest.encode(_, layers) returned encoded
      and identical(layers, @stack)
      and last io.Folder.save(_, _, saved, _, is_durable) returned _
      and saved == encoded
      and is_durable
  }

  // Once it's saved, nothing makes it look as if it had failed.
  claim if io.Folder.save returned _ { succeeds }

  // Two locks can only tell the readers of two manifests apart.
  claim before io.Folder.save(_, _, _) { Store.wait_for_old_readers returned _ }

  @wait_for_old_readers()
  @generation += 1
  @folder.save(file_names.manifest, manifest.encode(@generation, @stack)) catch e {
    fail error.other("{e}, but the change may have been saved")
  }

  @free_space_or_warn()
}
