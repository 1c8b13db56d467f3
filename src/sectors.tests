import system { FakeDisk }

with Fs, Disk, FileInfo, FileControl = FakeDisk.new()

fn batch_of(numbers: [Int]) -> Batch {
  var batch = Batch()
  for number in numbers { batch.add(number, List.filled(payload_size, u8(number))) }
  batch
}

fn read_back(first_slot: Int, numbers: [Int]) -> Batch {
  var batch = Batch()
  batch.read_from(io.open("file"), first_slot, numbers)
  batch
}

test "sectors are read back from the slots that they were written to" {
  batch_of([7, 9, 20]).write_to(io.open_to_write("file"), [0, 1, 3], 0)
  expect read_back(0, [7, 9]) == batch_of([7, 9]) and read_back(3, [20]) == batch_of([20])
}

test "a write drops the slots that are no longer needed" {
  batch_of([7, 8, 9]).write_to(io.open_to_write("file"), [0, 1, 2], 0)
  batch_of([5]).write_to(io.open_to_write("file"), [0], 2)
  expect read_back(0, [5, 8]) == batch_of([5, 8]) and io.read("file").size == 2 * slot_size
}

test "a sector that's changed, misplaced, blank or missing is refused" {
  batch_of([7, 8, 9]).write_to(io.open_to_write("file"), [0, 1, 3], 0)
  at = each(0, payload_size - 1, slot_size - 1)
  Fs.files["file"][at] ^= 1
  expect read_back(0, [7]) fails error.Error { .. }
  expect read_back(1, [9]) fails error.Error { .. }
  expect read_back(2, [0]) fails error.Error { .. }
  expect read_back(4, [9]) fails error.Error { .. }
}

test "every changed bit of a sector is noticed" {
  batch_of([7]).write_to(io.open_to_write("file"), [0], 0)
  for bit in 0..slot_size * 8 {
    Fs.files["file"][bit / 8] ^= u8(1 << (bit % 8))
    expect read_back(0, [7]) fails error.Error { .. }
    Fs.files["file"][bit / 8] ^= u8(1 << (bit % 8))
  }

  expect read_back(0, [7]) == batch_of([7])
}
