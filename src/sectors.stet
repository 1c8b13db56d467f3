// Files of 512-byte slots, each of which can hold a sector.
//
// Every sector has its own checksum. One for the whole page would make each edit change a second
// sector. It covers the sector's number too, so a sector that's in the wrong slot is noticed.
//
// Any whole copy of the sector passes that checksum, however old or whoever's it is. So a read goes
// by the digest that the manifest has for the slot, and only by the checksum if it has none.
import crc
import error
import io
import xxh

pub const slot_size = 512
pub const payload_size = 508
pub const per_page = 8

pub fn of_page(page: [u8], index: Int) -> [u8] { page[index * payload_size..][..payload_size] }

pub type Digest = u64

// This stands for none. Every command reads all of the digests, and optionals would slow that down.
pub const no_digest: Digest = 0

// A file to read sectors from. If it's missing, that's only damage once one of them is needed.
pub type Source = found(io.File) | missing(name: Text)

pub fn Source.open(folder: io.Folder, name: Str) -> Source {
  file = folder.open(name) catch io.Error { reason: :missing, .. } {
    return :missing(folder.name_of(name))
  }

  :found(file)
}

pub fn Source.file(self) -> read io.File {
  match self {
    :found(file) => file
    :missing(name) => fail error.other("{name} is damaged: it's missing")
  }
}

// Some sectors' numbers, and their contents one after another.
pub type Batch { pub readonly numbers: List<Int> = [], pub readonly payloads: List<u8> = [] }

pub fn Batch.new() -> Batch { Batch {} }

pub fn Batch.add(edit self, number: Int, payload: [u8]) {
  require payload.size == payload_size

  @numbers.push(number)
  @payloads.extend(payload)
}

pub fn Batch.payload(self, index: Int) -> [u8] { @payloads[index * payload_size..][..payload_size] }

// Adds the given sectors, which the file holds in a row from `first_slot` on. `committed` has the
// digest that each one should have.
pub fn Batch.read_from(
  edit self,
  file: io.File,
  first_slot: Int,
  numbers: [Int],
  committed: [Digest],
) {
  claim if succeeds { @numbers == old @numbers + numbers }

  // It only succeeds if each slot that has a digest matches it.
  claim if succeeds {
    last io.File.read_exact(_, at, _) returned some(found)
      and at == first_slot * slot_size
      and every index, number in numbers {
        committed[index] == no_digest
          or committed[index] == digest(number, found[index * slot_size..][..slot_size])
      }
  }

  stored = file.read_exact(first_slot * slot_size, numbers.size * slot_size)
    else fail error.other("{file.name} is damaged: it's too short")

  for index, number in numbers {
    sealed = stored[index * slot_size..][..slot_size]
    if not is_intact(number, sealed, committed[index]) {
      fail error.other("{file.name} is damaged: sector {number} fails its checksum")
    }

    @add(number, sealed[..payload_size])
  }
}

// Writes each sector to its slot, syncs the file and returns their digests. Only the first
// `kept_slots` hold anything that's needed. `mark` is passed to `seal`.
pub fn Batch.write_to(
  self,
  file: io.File,
  slots: [Size],
  kept_slots: Int,
  mark: u32 = 0,
) -> List<Digest> {
  require slots.size == @numbers.size
  claim before io.File.resize(_, size) { size >= kept_slots * slot_size }
  claim if succeeds { not result.has(no_digest) }

  // It doesn't succeed until all that it wrote is synced.
  claim if succeeds { io.File.sync returned _ and io.File.write_at never failed }
  claim before io.File.write_at(_, _, _) { io.File.sync never called }

  // What a failed run added may never have reached the disk, and writing over it doesn't mend that.
  if file.size() > kept_slots * slot_size { file.resize(kept_slots * slot_size) }

  var run = List<u8>(), digests = List<Digest>()
  for index, slot in slots {
    digests.push(seal(edit run, @numbers[index], @payload(index), mark))
    if slots.get(index + 1) != slot + 1 or run.size >= max_write_size {
      file.write_at((slot + 1) * slot_size - run.size, run)
      run.clear()
    }
  }

  file.sync()
  digests
}

const max_write_size = 1 << 20

// Adds a sector as it's stored, and returns its digest. A `mark` sets it apart from other copies
// with the same contents, and it can then only be checked by its digest.
pub fn seal(edit out: List<u8>, number: Int, payload: [u8], mark: u32 = 0) -> Digest {
  out.extend(payload)
  out.put_le32(checksum(number, payload) ^ mark)
  digest(number, out.last_items(slot_size))
}

fn is_intact(number: Int, sealed: [u8], committed: Digest) -> Bool {
  if committed != no_digest { return digest(number, sealed) == committed }
  sealed.load_le32(payload_size) == checksum(number, sealed[..payload_size])
}

fn digest(number: Int, sealed: [u8]) -> Digest {
  claim result != no_digest

  hash = xxh.xxh64(sealed, seed: u64(number))
  if hash == no_digest { ~hash } else { hash }
}

fn checksum(number: Int, payload: [u8]) -> u32 {
  crc.crc32c(crc.crc32c(0, u64(number).le_bytes()), payload)
}
