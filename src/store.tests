import system { Disks, FakeDisk }
import tasks
import unix
import ./rows

with Fs, Disk, FileInfo, FileControl, Disks = FakeDisk.new(),
  Process, ProcessControl = unix.FakeProcess.new()

fn Store.price(self, name: Str) -> Text {
  row = rows.get(Tree.over(@view(@layer(name))), "items", "a") else panic("the row is there")
  row[1]
}

fn Store.set_price(edit self, name: Str, price: Str) {
  @change(name, (edit contents) => rows.put(edit contents, "items", ["a", price]))
}

fn Store.fold(edit self, name: Str) {
  @accept(name, false)
  while @stack.fold is not none { @fold_step(1) }
}

// A database whose trial "sale" has the price 1.
fn with_sale() -> Store {
  create("db", Tree.empty())
  var writer = open_to_write(open_folder("db"))
  writer.start("sale", base_name)
  writer.set_price("sale", "1")
  writer
}

test "a reader doesn't wait for a writer, even one that's waiting for older readers" {
  writer = with_sale()
  _waiting = io.lock("db/{readers_lock_name(writer.generation + 1)}")
  expect open_to_read(open_folder("db")).price("sale") == "1"
}

test "a slow reader keeps its rows while edits would reuse their slots" {
  _ = with_sale()
  prices = tasks.map_index(2, task => {
    if task == 0 {
      reader = open_to_read(open_folder("db"))
      _ = tasks.sleep(5s)
      return reader.price("sale")
    }

    _ = tasks.sleep(1s)
    var writer = open_to_write(open_folder("db"))
    for price in ["2", "3", "4"] { writer.set_price("sale", price) }
    writer.price("sale")
  })

  expect prices == ["1", "4"]
}

test "a reader that's overtaken by a commit reads the new manifest, and doesn't wait" {
  writer = with_sale()
  _waiting = io.lock("db/{readers_lock_name(writer.generation)}")
  generations = tasks.map_index(2, task => {
    if task == 0 { return open_to_read(open_folder("db")).generation }
    _ = tasks.sleep(1s)
    io.save("db/manifest", encode_manifest(writer.generation + 1, writer.stack))
    writer.generation + 1
  })

  expect generations[0] == generations[1]
}

test "a slow reader of the database keeps its rows while a fold would overwrite them" {
  var first = with_sale()
  first.fold("sale")
  first.start("later", base_name)
  first.set_price("later", "2")
  _ = take first
  prices = tasks.map_index(2, task => {
    if task == 0 {
      reader = open_to_read(open_folder("db"))
      _ = tasks.sleep(5s)
      return reader.price(base_name)
    }

    _ = tasks.sleep(1s)
    var writer = open_to_write(open_folder("db"))
    writer.fold("later")
    writer.price(base_name)
  })

  expect prices == ["1", "2"]
}

test "a running fold doesn't let go of the trial if the disk has lost what it wrote" {
  var writer = with_sale()
  before = io.read("db/database")
  writer.accept("sale", false)
  writer.fold_step(100)
  io.save("db/database", before)
  expect writer.fold_step(100) fails error.Error { .. }
  expect open_to_read(open_folder("db")).price(base_name) == "1"
}

test "a slow reader keeps its rows while a rebase would remove their file" {
  _ = with_sale()
  prices = tasks.map_index(2, task => {
    if task == 0 {
      reader = open_to_read(open_folder("db"))
      _ = tasks.sleep(5s)
      return reader.price("sale")
    }

    _ = tasks.sleep(1s)
    var writer = open_to_write(open_folder("db"))
    writer.rebase("sale", (_, _, edit under) => rows.put(edit under, "items", ["a", "2"]))
    writer.price("sale")
  })

  expect prices == ["1", "2"]
}

test "a slow reader keeps its rows while a reset would remove their file" {
  _ = with_sale()
  prices = tasks.map_index(2, task => {
    if task == 0 {
      reader = open_to_read(open_folder("db"))
      _ = tasks.sleep(5s)
      return reader.price("sale")
    }

    _ = tasks.sleep(1s)
    var writer = open_to_write(open_folder("db"))
    writer.reset("sale")
    writer.set_price("sale", "2")
    writer.price("sale")
  })

  expect prices == ["1", "2"]
}
