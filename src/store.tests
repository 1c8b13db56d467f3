import system { Disks, FakeDisk }
import tasks
import unix
import ./rebasing
import ./rows
import ./tables

with Fs, Disk, FileInfo, FileControl, Disks = FakeDisk.new(),
  Process, ProcessControl = unix.FakeProcess.new()

fn Store.price(self, name: Str) -> Text {
  row = rows.get(@contents(name), "items", "a") else panic("the row is there")
  row[1]
}

fn Store.set_price(edit self, name: Str, price: Str) {
  @change(name, (edit contents) => rows.put(edit contents, "items", ["a", price]))
}

fn Store.fold(edit self, name: Str) {
  @accept(name, false)
  while @stack.fold is not none { @fold_step(1) }
}

// A database whose trial "sale" has the price 1.
fn with_sale() -> Store {
  create("db", Tree.empty())
  var writer = open_to_write(open_folder("db"))
  writer.start("sale", base_name)
  writer.set_price("sale", "1")
  writer
}

test "a reader doesn't wait for a writer, even one that's waiting for older readers" {
  writer = with_sale()
  _waiting = io.lock("db/{file_names.readers_lock(writer.generation + 1)}")
  expect open_to_read(open_folder("db")).price("sale") == "1"
}

test "a reader that's overtaken by a commit reads the new manifest, and doesn't wait" {
  writer = with_sale()
  _waiting = io.lock("db/{file_names.readers_lock(writer.generation)}")
  generations = tasks.map_index(2, task => {
    if task == 0 { return open_to_read(open_folder("db")).generation }
    _ = tasks.sleep(1s)
    io.save("db/manifest", manifest.encode(writer.generation + 1, writer.stack))
    writer.generation + 1
  })

  expect generations[0] == generations[1]
}

// A reader opens the database before a writer does `work`, and only reads well after that. Returns
// the price that each of them finds in the layer, the reader's first.
fn prices_with_slow_reader<E>(layer: Str, work: fn(edit Store) fails E) -> List<Text> {
  tasks.map_index(2, task => {
    if task == 0 {
      reader = open_to_read(open_folder("db"))
      _ = tasks.sleep(5s)
      return reader.price(layer)
    }

    _ = tasks.sleep(1s)
    var writer = open_to_write(open_folder("db"))
    work(edit writer)
    writer.price(layer)
  })
}

test "a slow reader keeps its rows while edits would reuse their slots" {
  _ = with_sale()
  prices = prices_with_slow_reader("sale", (edit writer) => {
    for price in ["2", "3", "4"] { writer.set_price("sale", price) }
  })

  expect prices == ["1", "4"]
}

test "a slow reader of the database keeps its rows while a fold would overwrite them" {
  var first = with_sale()
  first.fold("sale")
  first.start("later", base_name)
  first.set_price("later", "2")
  _ = take first
  expect prices_with_slow_reader(base_name, (edit writer) => writer.fold("later")) == ["1", "2"]
}

test "a slow reader keeps its rows while a rebase would remove their file" {
  _ = with_sale()
  prices = prices_with_slow_reader("sale", (edit writer) => {
    writer.rebase("sale", (_, _, edit under) => rows.put(edit under, "items", ["a", "2"]))
  })

  expect prices == ["1", "2"]
}

test "a slow reader keeps its rows while a reset would remove their file" {
  _ = with_sale()
  prices = prices_with_slow_reader("sale", (edit writer) => {
    writer.reset("sale")
    writer.set_price("sale", "2")
  })

  expect prices == ["1", "2"]
}

test "a running fold doesn't let go of the trial if the disk has lost what it wrote" {
  var writer = with_sale()
  before = io.read("db/database")
  writer.accept("sale", false)
  writer.fold_step(100)
  io.save("db/database", before)
  expect writer.fold_step(100) fails error.Error { .. }
  expect open_to_read(open_folder("db")).price(base_name) == "1"
}

// What a layer holds: maybe one long row, and maybe many others with a cell of this size.
data Contents { has_long_row: Bool, cell_size: Int? }

fn Store.fill(edit self, name: Str, contents: Contents, long_key: Str, long_size: Int) {
  @change(name, (edit tree) => {
    _ = tables.import_csv(edit tree, "items", "sku,note")
    rows.remove(edit tree, "items", long_key)
    if contents.has_long_row {
      rows.put(edit tree, "items", [long_key, "x".repeat(long_size)])
    }

    for number in 0..60 {
      match contents.cell_size {
        some(size) => rows.put(edit tree, "items", ["m{number}", name.pad_end(size)])
        none => rows.remove(edit tree, "items", "m{number}")
      }
    }
  })
}

// How many bytes are read to compare the three layers in each way.
fn bytes_to_compare(layers: [Contents], long_key: Str, long_size: Int) -> Int {
  create("db{long_size}", Tree.empty())
  var writer = open_to_write(open_folder("db{long_size}"))
  writer.start("under", base_name)
  writer.fill("under", layers[0], long_key, long_size)
  writer.start("trial", "under")
  writer.fill("trial", layers[1], long_key, long_size)
  writer.fill("under", layers[2], long_key, long_size)

  start = writer.starting_point("trial")
  trial = writer.contents("trial")
  under = writer.contents("under")
  before = Disk.read_at.calls.size
  _ = tables.list_changes(start, trial)
  _ = tables.list_changes(under, trial)
  _ = rebasing.list_conflicts(start, trial, under)
  Disk.read_at.calls[before..].sum(call => if call.result is :ok(count) { count } else { 0 })
}

test "whichever layers have a long row, comparing them reads it just a few times" {
  set_time_limit(120s)
  size = each(5, 800)
  long_key = each("a", "z")
  layers = List.filled_by(3, _ => Contents {
    has_long_row: each(false, true),
    cell_size: each(none, size),
  })

  long_size = 50_000

  // Three comparisons read it twice on each side, and the layer under the trial is read twice more.
  // Its pages may be half empty.
  allowance = (3 * 2 * 2 + 2) * 2 * long_size
  expect bytes_to_compare(layers, long_key, long_size)
    <= bytes_to_compare(layers, long_key, 1) + allowance
}
