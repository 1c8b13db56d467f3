// Adds files to a database's folder, none of which allows more than the database's own file does.
import file_details
import io
import unix
import ./view

// Opens a file to write. If it has to be made, its name is only synced if `durable` is true.
pub fn open_or_add(folder: io.Folder, name: Str, durable: Bool) -> io.File {
  folder.open_to_write(name, create: false) catch io.Error { reason: :missing, .. } {
    add(folder, name, durable)
  }
}

fn add(folder: io.Folder, name: Str, durable: Bool) -> io.File {
  database = folder.open(view.base_file_name)

  // Until it has the database's group, it's for its owner alone. It stays so if it can't have that.
  mode = file_details.metadata_of(database).mode & 0o600
  file = folder.open_to_write(name, mode: mode, durable: durable)
  _ = file_details.copy_permissions(database, file, mask: 0o666 & ~umask())
  file
}

// The only way to read it is to set it.
fn umask() -> Int {
  mask = ProcessControl.umask(0o777)
  _ = ProcessControl.umask(mask)
  mask
}
