import system { FakeDisk }

with Fs, Disk, FileInfo, FileControl = FakeDisk.new()

fn batch_of(numbers: [Int]) -> Batch {
  var batch = Batch()
  for number in numbers { batch.add(number, List.filled(payload_size, u8(number))) }
  batch
}

fn write(numbers: [Int], slots: [Size], kept_slots: Int = 0) -> List<Digest> {
  batch_of(numbers).write_to(io.open_to_write("file"), slots, kept_slots)
}

fn read_back(first_slot: Int, numbers: [Int], committed: [Digest]) -> Batch {
  var batch = Batch()
  batch.read_from(io.open("file"), first_slot, numbers, committed)
  batch
}

// Runs the test with these digests, and again with none, as in the first format.
fn known_or_not(digests: List<Digest>) -> List<Digest> {
  if each(true, false) { digests } else { digests.map(_ => no_digest) }
}

test "sectors are read back from the slots that they were written to" {
  digests = known_or_not(write([7, 9, 20], [0, 1, 3]))
  expect read_back(0, [7, 9], digests[..2]) == batch_of([7, 9])
  expect read_back(3, [20], digests[2..]) == batch_of([20])
}

test "a write drops the slots that are no longer needed" {
  first = write([7, 8, 9], [0, 1, 2])
  second = write([5], [0], kept_slots: 2)
  expect read_back(0, [5, 8], [second[0], first[1]]) == batch_of([5, 8])
  expect io.read("file").size == 2 * slot_size
}

test "a sector that's changed, misplaced, blank or missing is refused" {
  digests = known_or_not(write([7, 8, 9], [0, 1, 3]))
  at = each(0, payload_size - 1, slot_size - 1)
  Fs.files["file"][at] ^= 1
  expect read_back(0, [7], [digests[0]]) fails error.Error { .. }
  expect read_back(1, [9], [digests[1]]) fails error.Error { .. }
  expect read_back(2, [0], [digests[2]]) fails error.Error { .. }
  expect read_back(4, [9], [digests[2]]) fails error.Error { .. }
}

test "every changed bit of a sector is noticed" {
  digests = known_or_not(write([7], [0]))
  for bit in 0..slot_size * 8 {
    Fs.files["file"][bit / 8] ^= u8(1 << (bit % 8))
    expect read_back(0, [7], digests) fails error.Error { .. }
    Fs.files["file"][bit / 8] ^= u8(1 << (bit % 8))
  }

  expect read_back(0, [7], digests) == batch_of([7])
}

test "another copy of a sector is refused, even if it has the same checksum" {
  digests = write([7], [0])

  // These are the bits of the CRC's polynomial.
  for at, bits in [u8(0xf1), 0x76, 0xec, 0x05, 0x01] { Fs.files["file"][at] ^= bits }
  expect read_back(0, [7], [no_digest]) != batch_of([7])
  expect read_back(0, [7], digests) fails error.Error { .. }
}
