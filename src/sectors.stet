// Files of 512-byte slots, each of which can hold a sector.
//
// Every sector has its own checksum. One for the whole page would make each edit change a second
// sector. It covers the sector's number too, so a sector that's in the wrong slot is noticed.
import crc
import error
import io

pub const slot_size = 512
pub const payload_size = 508
pub const per_page = 8

pub fn of_page(page: [u8], index: Int) -> [u8] { page[index * payload_size..][..payload_size] }

// Some sectors' numbers, and their contents one after another.
pub type Batch { pub readonly numbers: List<Int> = [], pub readonly payloads: List<u8> = [] }

pub fn Batch.new() -> Batch { Batch {} }

pub fn Batch.add(edit self, number: Int, payload: [u8]) {
  require payload.size == payload_size

  @numbers.push(number)
  @payloads.extend(payload)
}

// Adds the given sectors, which the file holds in a row from `first_slot` on.
pub fn Batch.read_from(edit self, file: io.File, first_slot: Int, numbers: [Int]) {
  stored = file.read_exact(first_slot * slot_size, numbers.size * slot_size)
    else fail error.other("{file.name} is damaged: it's too short")

  for index, number in numbers {
    payload = stored[index * slot_size..][..payload_size]
    if stored.load_le32(index * slot_size + payload_size) != checksum(number, payload) {
      fail error.other("{file.name} is damaged: sector {number} fails its checksum")
    }

    @add(number, payload)
  }
}

// Writes each sector to its slot, and syncs the file. Only the first `kept_slots` hold anything
// that's needed.
pub fn Batch.write_to(self, file: io.File, slots: [Size], kept_slots: Int) {
  require slots.size == @numbers.size
  claim before io.File.resize(_, size) { size >= kept_slots * slot_size }

  // It doesn't succeed until all that it wrote is synced.
  claim if succeeds { io.File.sync returned _ and io.File.write_at never failed }
  claim before io.File.write_at(_, _, _) { io.File.sync never called }

  // What a failed run added may never have reached the disk, and writing over it doesn't mend that.
  if file.size() > kept_slots * slot_size { file.resize(kept_slots * slot_size) }

  var run = List<u8>()
  for index, slot in slots {
    seal(edit run, @numbers[index], @payloads[index * payload_size..][..payload_size])
    if slots.get(index + 1) != slot + 1 or run.size >= max_write_size {
      file.write_at((slot + 1) * slot_size - run.size, run)
      run.clear()
    }
  }

  file.sync()
}

const max_write_size = 1 << 20

// Adds a sector as it's stored.
pub fn seal(edit out: List<u8>, number: Int, payload: [u8]) {
  out.extend(payload)
  out.put_le32(checksum(number, payload))
}

fn checksum(number: Int, payload: [u8]) -> u32 {
  crc.crc32c(crc.crc32c(0, u64(number).le_bytes()), payload)
}
