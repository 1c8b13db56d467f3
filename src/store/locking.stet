// Opens the store as a reader or as the writer.
//
// Readers never wait for a writer. Manifests are numbered, and a reader holds one of two shared
// locks, by whether its manifest's number is even. Before it changes any file, the writer waits for
// the lock that new readers no longer take. From then on, nobody needs what only the old manifest
// pointed to.
part of store

// A writer locks the folder, and a reader one of the two files that are there for that.
type Lock = writer(io.Lock) | reader(io.File)

pub fn open_to_read(take folder: io.Folder) -> Store {
  loop {
    expected = manifest.peek_generation(folder)

    // A writer only takes this lock once it has saved a later manifest, so look again.
    lock = open_readers_lock(folder, expected)
    lock.lock(wait: 1ms, shared: true) catch io.Error { reason: :busy, .. } { continue }

    (generation, layers) = manifest.load(folder)
    if generation == expected {
      return Store { folder, generation, stack: layers, _lock: :reader(lock) }
    }
  }
}

// Runs a command that writes. If it fails, the room that it took without committing is given back.
pub fn as_writer<R: Owned, E>(take folder: io.Folder, work: fn(edit Store) -> R fails E) -> R {
  var database = open_to_write(folder)
  work(edit database) catch e {
    // Only the saved manifest can say how far it got. If this fails too, the next writer frees it.
    database.recover() catch _ {}
    fail e
  }
}

// Writers take turns.
pub fn open_to_write(take folder: io.Folder) -> Store {
  _ = manifest.open(folder)  // This says so if there's no database.
  lock = folder.lock()
  var database = Store { folder, generation: 0, stack: Stack(0), _lock: :writer(lock) }
  database.recover()
  database
}

// Starts again from the saved manifest, however the last change ended.
fn Store.recover(edit self) {
  claim before Store.free_space_or_warn(_) { io.Folder.sync returned _ }

  (generation, layers) = manifest.load(@folder)
  @generation = generation
  @stack = layers

  // The last writer may have been killed in the middle of its commit. If its manifest isn't
  // durable, a power cut would bring back the one before, whose slots we're about to use again.
  @folder.sync()
  @free_space_or_warn()
}

// Waits until no reader is using the manifest before this one.
fn Store.wait_for_old_readers(self) {
  drained = open_readers_lock(@folder, @generation + 1)
  drained.lock()
  _ = take drained
}

fn open_readers_lock(folder: io.Folder, generation: u64) -> io.File {
  permissions.open_or_add(folder, file_names.readers_lock(generation))
}
