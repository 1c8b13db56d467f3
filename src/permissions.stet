// Adds files to a database's folder. Their owner can read and write them, and nobody else can do
// more than the database's own file allows.
//
// Copying a write-protected database's permissions makes a file read-only for a moment, and a kill
// would leave it so. So a file begins as an empty, hidden draft, and is only named once it's ready.
// A draft may be removed at any time, even if a reader is making a lock of it.
import file_details
import io
import unix
import ./file_names

const owner_read_write = 0o600

// Opens a file to write, and makes it if it's missing.
pub fn open_or_add(folder: io.Folder, name: Str) -> io.File {
  loop {
    return folder.open_to_write(name, create: false) catch io.Error { reason: :missing, .. } {
      database = folder.open(file_names.database)
      added = add(folder, name, database) catch e { fail folder.error(name, e.reason) }
      added else continue
    }
  }
}

// Returns none if another command has taken the name, or removed the draft.
fn add(folder: io.Folder, name: Str, database: io.File) -> io.File? {
  draft_name = file_names.draft(Random.below(Int.max_value()))

  // Until it has the database's group, it's for its owner alone. It stays so if it can't have that.
  draft = folder.create_new(draft_name, replacing: none, mode: owner_read_write)
  {
    give_permissions(database, draft)
    folder.rename_new(draft_name, name)
  } catch e {
    folder.remove(draft_name, durable: false)
    if e.reason is :exists | :missing { return none }
    fail e
  }

  io.File.of(draft.into_handle(), folder.name_of(name))
}

fn give_permissions(database: io.File, file: io.File) {
  allowed = 0o666 & ~umask()
  _ = file_details.copy_permissions(database, file, mask: allowed)
  copied = file_details.metadata_of(file).mode
  mode = copied | (owner_read_write & allowed)
  if mode != copied { file_details.set_metadata(file, mode: mode) }
}

// The only way to read it is to set it.
fn umask() -> Int {
  mask = ProcessControl.umask(0o777)
  _ = ProcessControl.umask(mask)
  mask
}
