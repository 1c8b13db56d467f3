// A database's folder. Its manifest holds the stack of trials, and says where every sector is.
//
// A writer only writes where the saved manifest doesn't point, syncs that, and then replaces the
// manifest. So a crash leaves the old state or the new one, and at worst some space to free.
//
// Readers never wait for a writer. Manifests are numbered, and a reader holds one of two shared
// locks, by whether its manifest's number is even. Before it changes any file, the writer waits for
// the lock that new readers no longer take. From then on, nobody needs what only the old manifest
// pointed to.
//
// A command opens the folder once, and reaches every file through that. The folder's path may lead
// to another one by the time it ends, such as a restored backup.
part store/resetting, store/folding, store/freeing

import error
import file_trees
import io
import system
import ./file_names { FileOwner }
import ./manifest
import ./permissions
import ./sectors { Batch, Digest, Source }
import ./stack { Fold, Layer, Stack }
import ./tree { Tree }
import ./view { View }

// What commands call the database, in place of a trial's name.
pub const base_name = "base"

// A writer locks the folder, and a reader one of the two files that are there for that.
type Lock = writer(io.Lock) | reader(io.File)

pub type Store {
  folder: io.Folder,
  generation: u64,
  pub readonly stack: Stack,
  written_files: Set<Text> = Set(),  // those that this command has begun to write
  _lock: Lock,
}
  // A change isn't reported as done until it has been committed.
  claim every pub method {
    if succeeds and not identical(@stack, old @stack) {
      last Store.commit(committed) returned _ and identical(committed.stack, @stack)
    }
  }

  claim every pub method {
    if succeeds { Store.commit never failed }
  }

// Makes a database with the tree's pages. The folder appears whole or not at all.
pub fn create(folder: Path, contents: Tree) {
  options = system.TreeOptions {
    max_total_bytes: Size.largest(),
    mode: 0o666,
    allow_empty_target: true,
  }

  file_trees.save_tree_with(folder, options, (edit files) => {
    var digests = List<Digest>()
    files.add_file(file_names.database, fill: add => {
      var sealed = List<u8>()
      for number in 0..contents.page_count {
        page = contents.page(number)
        for index in 0..sectors.per_page {
          payload = sectors.of_page(page.bytes, index)
          digests.push(sectors.seal(edit sealed, number * sectors.per_page + index, payload))
        }

        add(sealed)
        sealed.clear()
      }
    })

    var layers = Stack(digests.size)
    layers.record_digests(stack.base, List.filled_by(digests.size, slot => Size(slot)), digests)
    files.add_file(file_names.manifest, fill: add => add(manifest.encode(0, layers)))
    for generation in [u64(0), 1] {
      files.add_file(file_names.readers_lock(generation), fill: _ => {})
    }
  })
}

pub fn open_folder(path: Path) -> io.Folder {
  io.Folder.open_to_edit(path) catch io.Error { reason: :missing, .. } {
    fail manifest.no_database(path.display())
  }
}

pub fn open_to_read(take folder: io.Folder) -> Store {
  loop {
    expected = manifest.peek_generation(folder)

    // A writer only takes this lock once it has saved a later manifest, so look again.
    lock = open_readers_lock(folder, expected)
    lock.lock(wait: 1ms, shared: true) catch io.Error { reason: :busy, .. } { continue }

    (generation, layers) = manifest.load(folder)
    if generation == expected {
      return Store { folder, generation, stack: layers, _lock: :reader(lock) }
    }
  }
}

// Runs a command that writes. If it fails, the room that it took without committing is given back.
pub fn as_writer<R: Owned, E>(take folder: io.Folder, work: fn(edit Store) -> R fails E) -> R {
  var database = open_to_write(folder)
  work(edit database) catch e {
    // Only the saved manifest can say how far it got. If this fails too, the next writer frees it.
    database.recover() catch _ {}
    fail e
  }
}

// Writers take turns.
pub fn open_to_write(take folder: io.Folder) -> Store {
  _ = manifest.open(folder)  // This says so if there's no database.
  lock = folder.lock()
  var database = Store { folder, generation: 0, stack: Stack(0), _lock: :writer(lock) }
  database.recover()
  database
}

// Starts again from the saved manifest, however the last change ended.
fn Store.recover(edit self) {
  claim before Store.free_space_or_warn(_) { io.Folder.sync returned _ }

  (generation, layers) = manifest.load(@folder)
  @generation = generation
  @stack = layers

  // The last writer may have been killed in the middle of its commit. If its manifest isn't
  // durable, a power cut would bring back the one before, whose slots we're about to use again.
  @folder.sync()
  @free_space_or_warn()
}

pub fn Store.layer(self, name: Str) -> Layer {
  // No name leads to the database's file while that's half folded.
  claim if name == base_name {
    succeeds and result == if @stack.fold is some(fold) { fold.trial } else { stack.base }
  } else if succeeds {
    @stack.trials.has(result) and @stack.trials[result].name == name
  }

  if name == base_name { return @stack.database() }
  @stack.find(name) else fail error.other("there's no trial {name}")
}

pub fn Store.parent_name(self, layer: Layer) -> Str {
  parent = @stack.trials.get(layer)?.parent else stack.base
  if @stack.trials.get(parent) is some(trial) { trial.name } else { base_name }
}

pub fn Store.view(self, layer: Layer) -> View { View(@folder, @stack, layer) }

// What the layer with this name shows.
pub fn Store.contents(self, name: Str) -> Tree { Tree.over(@view(@layer(name))) }

// What the layer under the trial showed when the trial was started or last rebased.
pub fn Store.starting_point(self, name: Str) -> Tree {
  layer = @trial_with_starting_point(name)
  point = @stack.trials[layer].starting_point else panic("that was checked")
  Tree.rewound(@view(layer), @originals(layer), point.sector_count / sectors.per_page)
}

pub fn Store.start(edit self, name: Str, parent_name: Str) {
  claim before Stack.start(_, started, parent) {
    started == name and Store.layer(_, parent_name) returned parent
  }

  if name == base_name or @stack.find(name) is not none {
    fail error.other("the name {name} is taken")
  }

  _ = @stack.start(name, @layer(parent_name))
  @commit()
}

// Makes all of a change to a trial's rows, or none of it.
pub fn Store.change<R: Owned, E>(edit self, name: Str, work: fn(edit Tree) -> R fails E) -> R {
  // The slots that it records have been given the sectors that changed.
  claim before Stack.record_edit(_, edited, recorded, slots, _) {
    last Tree.changed_sectors(_) returned batch
      and batch.numbers == recorded
      and last Store.write(_, target, written) returned filled
      and target == edited
      and written == batch
      and filled == slots
  }

  layer = @unfrozen_trial(name)
  var contents = @contents(name)
  outcome = work(edit contents)
  pending = SectorEdit.of(contents)
  if pending.is_empty() { return outcome }

  @write_edit(layer, pending)
  @commit()
  outcome
}

// Starts the trial again and edits it, in one commit. `replay` is given its starting point and its
// rows, and makes its edits to the rows of the layer under it.
pub fn Store.rebase<E>(edit self, name: Str, replay: fn(Tree, Tree, edit Tree) fails E) {
  // The trial is started again before it's edited, and nothing is committed in between.
  claim if succeeds { Stack.restart returned _ }
  claim before Stack.record_edit(_, edited, _, _, _) {
    Stack.restart(_, edited) returned _ and Store.commit never called
  }

  // The slots that it records have been given the sectors that changed.
  claim before Stack.record_edit(_, edited, recorded, slots, _) {
    last Tree.changed_sectors(_) returned batch
      and batch.numbers == recorded
      and last Store.write(_, target, written) returned filled
      and target == edited
      and written == batch
      and filled == slots
  }

  layer = @trial_with_starting_point(name)
  if @stack.fold is not none { fail @unfinished_fold() }

  var contents = @contents(@parent_name(layer))
  replay(@starting_point(name), @contents(name), edit contents)
  pending = SectorEdit.of(contents)

  @shield(layer, @stack.unshared_sectors(layer))
  @stack.restart(layer)
  if not pending.is_empty() { @write_edit(layer, pending) }
  @commit()
}

// An edit of a tree as it's stored: the sectors that changed, and how many the tree now has.
data SectorEdit { changed: Batch, sector_count: Int }

// This uses up the tree, since the store can't change while one is reading from it.
fn SectorEdit.of(take contents: Tree) -> SectorEdit {
  SectorEdit {
    changed: contents.changed_sectors(),
    sector_count: contents.page_count * sectors.per_page,
  }
}

fn SectorEdit.is_empty(self) -> Bool { @changed.numbers.is_empty() }

fn Store.write_edit(edit self, layer: Layer, pending: SectorEdit) {
  proved require @stack.trials.has(layer), not @stack.is_frozen(layer)

  // A starting point only grows by what its own trial edits.
  claim before Store.keep_originals(_, keeper, changing) {
    keeper == layer and changing == pending.changed.numbers
  }

  SectorEdit { changed, sector_count } = pending
  @keep_originals(layer, changed.numbers)
  @shield(layer, changed.numbers)
  slots = @write(layer, changed)

  // allow(slow-guard): the stack checks that no sector is repeated or missing, which costs little.
  @stack.record_edit(layer, changed.numbers, slots, sector_count)
}

pub fn Store.discard(edit self, name: Str) {
  layer = @unfrozen_trial(name)
  @shield(layer, @stack.trials[layer].copies.keys().sorted())
  @stack.discard(layer)
  @commit()
}

pub fn Store.layer_file_size(self, layer: Layer) -> Int {
  @size_of(file_names.layer_file(@stack, layer))
}

pub fn Store.start_file_size(self, trial: Layer) -> Int {
  @size_of(file_names.start_file(@stack, trial))
}

fn Store.size_of(self, file_name: Str) -> Int { @folder.stat(file_name)?.size else 0 }

fn Store.trial(self, name: Str) -> Layer {
  if name == base_name {
    fail error.other("the database only changes when a trial is accepted")
  }

  @layer(name)
}

fn Store.unfrozen_trial(self, name: Str) -> Layer {
  claim if succeeds { @stack.trials.has(result) and not @stack.is_frozen(result) }

  layer = @trial(name)
  if @stack.is_frozen(layer) { fail @unfinished_fold() }
  layer
}

fn Store.trial_with_starting_point(self, name: Str) -> Layer {
  if name == base_name {
    fail error.other("base has no starting point, since it isn't a trial")
  }

  layer = @layer(name)
  if @stack.trials[layer].starting_point is none {
    fail error.other("the trial {name} has no starting point, since an older version started it")
  }

  layer
}

fn Store.check_sectors(self, layer: Layer, numbers: [Int]) {
  source = @view(layer)
  for chunk in numbers.chunks(2048) { _ = source.read(chunk) }
}

// Lets these sectors change in `layer` without any trial above it seeing that. Only the trials that
// lie directly on it need copies, since they hide it from the rest.
fn Store.shield(edit self, layer: Layer, changing: [Int]) {
  claim if succeeds { @stack.is_shielded(layer, changing) }
  claim if succeeds {
    stack.preserves_just(old @stack.trials, @stack.trials, (old @stack).children(layer), changing)
  }

  claim every other: Layer { @stack.is_frozen(other) == (old @stack).is_frozen(other) }
  claim stack.keeps_starting_points(old @stack.trials, @stack.trials)

  children = @stack.children(layer)
  for index, child in children {
    invariant stack.preserves_just(old @stack.trials, @stack.trials, children[..index], changing)
    invariant every other: Layer { @stack.is_frozen(other) == (old @stack).is_frozen(other) }
    invariant stack.keeps_starting_points(old @stack.trials, @stack.trials)

    @preserve(child, changing)
  }
}

// Gives the trial its own copy of each of these sectors that it still reads from below.
fn Store.preserve(edit self, layer: Layer, changing: [Int]) {
  claim if succeeds {
    stack.preserves_just(old @stack.trials, @stack.trials, [layer], changing)
  }

  claim every other: Layer { @stack.is_frozen(other) == (old @stack).is_frozen(other) }
  claim stack.keeps_starting_points(old @stack.trials, @stack.trials)

  // The slots that it records have been given what the trial shows for those sectors.
  claim before Stack.record_preserved(_, gainer, recorded, slots) {
    last View.read(source, asked) returned read_batch
      and source.layer == gainer
      and asked == recorded
      and last Store.write(_, target, written) returned filled
      and target == gainer
      and written == read_batch
      and filled == slots
  }

  needed = @stack.trials[layer].to_preserve(changing)
  if needed.is_empty() { return }
  batch = @view(layer).read(needed)
  slots = @write(layer, batch)

  // allow(slow-guard): the stack checks that no sector comes twice, which costs little.
  @stack.record_preserved(layer, needed, slots)
}

// The sectors that the trial has edited, as they were at its starting point.
fn Store.originals(self, layer: Layer) -> Batch {
  claim if succeeds and @stack.trials[layer].starting_point is some(start) {
    result.numbers == start.sectors
  }

  var batch = Batch()
  if @stack.trials[layer].starting_point is some(point) and not point.sectors.is_empty() {
    source = Source.open(@folder, file_names.start_file(@stack, layer))
    batch.read_from(source.file(), 0, point.sectors, point.digests)
  }

  batch
}

// Lets the trial edit these sectors without its starting point seeing that.
fn Store.keep_originals(edit self, layer: Layer, changing: [Int]) {
  claim every other: Layer { @stack.is_frozen(other) == (old @stack).is_frozen(other) }
  claim if succeeds { @stack.trials[layer].has_originals(changing) }

  // It writes over none of those that it has kept before.
  claim before Batch.write_to(_, _, written, kept) {
    kept == (old @stack).trials[layer].starting_point?.sectors.size
      and (every index, slot in written { slot == kept + index })
      and Store.wait_for_old_readers returned _
  }

  // Those that it records have been written, as the trial shows them, and it had none of them.
  claim before Stack.record_originals(layers, keeper, recorded, sealed) {
    last View.read(source, asked) returned read_batch
      and source.layer == keeper
      and asked == recorded
      and last Batch.write_to(written, _, _, _) returned made
      and written == read_batch
      and made == sealed
      and layers.trials[keeper].starting_point is some(was)
      and every sector in recorded { changing.has(sector) and was.relies_on(sector) }
  }

  point = @stack.trials[layer].starting_point else return
  needed = point.to_keep(changing)
  if needed.is_empty() { return }
  batch = @view(layer).read(needed)
  kept_slots = point.sectors.size
  slots = List.filled_by(needed.size, index => Size(kept_slots + index))

  @wait_for_old_readers()
  file = @open_trial_file(file_names.start_file(@stack, layer))

  // Other files often begin with the same sectors. Without the mark, one that had been given this
  // name would pass for this file, and be cut short.
  digests = batch.write_to(file, slots, kept_slots, mark: u32.wrap(layer))
  @stack.record_originals(layer, needed, digests)
}

fn Store.open_trial_file(edit self, name: Str) -> io.File {
  file = permissions.open_or_add(@folder, name)
  @written_files.add(name)
  file
}

// Writes to free slots of the trial's file, and returns those. Once an edit of the trial is
// recorded, commit before calling it again, since the saved manifest needs the slots that were
// freed.
fn Store.write(edit self, layer: Layer, batch: Batch) -> List<Size> {
  claim if succeeds {
    @stack.trials.has(layer) and stack.are_free(@stack.trials[layer], result)
  }

  claim before Batch.write_to(_, _, written, kept) {
    stack.only_loses_spare_places(old @stack, layer, written, kept)
      and Store.wait_for_old_readers returned _
  }

  claim if succeeds {
    last Batch.write_to(saved, _, written, _) returned _ and saved == batch and written == result
  }

  claim if succeeds {
    last Batch.write_to(_, _, written, _) returned sealed
      and stack.gains_digests(old @stack, @stack, layer, written, sealed)
  }

  @wait_for_old_readers()
  file = @open_trial_file(file_names.layer_file(@stack, layer))
  trial = @stack.trials[layer]
  slots = trial.free_slots(batch.numbers.size)
  digests = batch.write_to(file, slots, trial.slot_count())
  @stack.record_digests(layer, slots, digests)
  slots
}

// Nothing that was written counts until this replaces the manifest.
fn Store.commit(edit self) {
  claim if succeeds {
    last manifest.encode(_, layers) returned encoded
      and identical(layers, @stack)
      and last io.Folder.save(_, _, saved, _, is_durable) returned _
      and saved == encoded
      and is_durable
  }

  // Once it's saved, nothing makes it look as if it had failed.
  claim if io.Folder.save returned _ { succeeds }

  // Two locks can only tell the readers of two manifests apart.
  claim before io.Folder.save(_, _, _) { Store.wait_for_old_readers returned _ }

  @wait_for_old_readers()
  @generation += 1
  @folder.save(file_names.manifest, manifest.encode(@generation, @stack)) catch e {
    fail error.other("{e}, but the change may have been saved")
  }

  @free_space_or_warn()
}

// Waits until no reader is using the manifest before this one.
fn Store.wait_for_old_readers(self) {
  drained = open_readers_lock(@folder, @generation + 1)
  drained.lock()
  _ = take drained
}

fn open_readers_lock(folder: io.Folder, generation: u64) -> io.File {
  permissions.open_or_add(folder, file_names.readers_lock(generation))
}
