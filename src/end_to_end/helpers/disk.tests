// Reads and changes the simulated machine's files, without running a command.
import error
import file_details
import io
import server/scenarios { main_host, read_file_bytes, remove_file, write_file }
import ../../file_names
import ../../sector_model { Payloads }
import ../../store

// Runs `work` on the disk that the commands use.
pub fn on_disk<R: Owned>(work: fn() -> R fails error.Error | io.Error) -> R {
  main_host().run_function(() => work() catch e { panic("{e}") })
}

pub fn bytes_of(path: Str) -> List<u8> { read_file_bytes(path) else panic("the file is there") }

pub fn slot_of(file: [u8], slot: Int) -> [u8]? { file.slice(slot * 512, (slot + 1) * 512) }

pub fn flip_bit(path: Str, at: Int) {
  var contents = bytes_of(path)
  contents[at] ^= 1
  write_file(path, contents)
}

// The bytes of files, by their paths.
pub type Snapshot = Map<Text, List<u8>>

// Every file on the disk, in the database's folder or not.
pub fn snapshot() -> Snapshot {
  main_host()
    .edit_disk(disk => Map.of_pairs(disk.files.map((path, bytes) => (copy path, copy bytes))))
}

pub fn snapshot_where(is_wanted: fn(Str) -> Bool) -> Snapshot {
  var files = snapshot()
  files.retain((path, _) => is_wanted(path))
  files
}

// The database's file, and each trial's overlay file and start file.
pub fn sector_files() -> Snapshot {
  snapshot_where(
    path => path == "db/database" or path.ends_with(".overlay") or path.ends_with(".start")
  )
}

// Makes the disk hold just these files.
pub fn restore(files: Snapshot) {
  for path, _ in snapshot() {
    if not files.has(path) { remove_file(path) }
  }

  for path, bytes in files { write_file(path, bytes) }
}

// The bytes of the files in a folder, or in one that a link leads to, by their names.
pub fn read_folder(folder: Path) -> Map<Text, List<u8>> {
  on_disk(() => Map.of(io.list_names(folder), name => (copy name, io.read("{folder}/{name}"))))
}

// The size of all of the layer's files.
pub fn room_taken_by(layer: Str) -> Int {
  start = if layer == "base" { "db/database" } else { "db/{layer}." }
  snapshot_where(path => path.starts_with(start)).values().sum(bytes => bytes.size)
}

// Who may do what with a file.
pub data Access { mode: Int, group: Int }

pub fn access_to_files() -> Map<Text, Access> {
  on_disk(() => Map.of(io.list_names("db"), name => {
    details = file_details.metadata("db/{name}", false) else panic("the file is there")
    (copy name, Access { mode: details.mode, group: details.group })
  }))
}

// The simulated disk holds a file's owner to its mode, even if that's root.
pub fn set_database_mode(mode: Int) { on_disk(() => file_details.chmod("db/database", mode)) }

// Opens the database as a reader, to look at what no command prints.
fn inspect<R: Owned>(look: fn(store.Store) -> R fails error.Error | io.Error) -> R {
  on_disk(() => look(store.open_to_read(store.open_folder("db"))))
}

pub fn payloads_of(layer: Str) -> Payloads {
  inspect(database => sector_model.payloads_of(database, layer))
}

// The file and the slot of each sector that the layer reads to list its rows.
pub fn slots_of_rows(layer: Str) -> List<(Text, Int)> {
  inspect(database => {
    layers = database.stack
    top = database.layer(layer)

    // Page 1 only lists the free pages.
    numbers = List.filled_by(layers.sector_count(top), it => it).filter(it => it / 8 != 1)
    places = numbers.filter_map(sector => layers.place(top, sector))
    places.map(place => ("db/{file_names.layer_file(layers, place.layer)}", place.slot))
  })
}

// How much of the layers' files lies past the last slot that the manifest needs in each.
pub fn wasted_bytes() -> Int {
  slot_count = inspect(database => {
    layers = database.stack
    layers.base_slot_count + layers.trials.values().sum(trial => {
      trial.slot_count() + (trial.starting_point?.sectors.size else 0)
    })
  })

  sector_files().values().sum(bytes => bytes.size) - slot_count * 512
}
