// Ways in which a disk can damage one file of a database.
import crc
import ./sectors { payload_size, slot_size }

pub type Damage =
  | flipped(at: Int)
  | resealed(slot: Int)  // It's another copy of the same sector, with a good checksum of its own.
  | blanked(slot: Int)
  | misplaced(slot: Int)  // It has the next slot's bytes.
  | cut(size: Int)
  | removed

// Every slot is flipped somewhere and resealed, and is damaged in one of the other ways too.
pub fn of_slots(file_size: Int) -> List<Damage> {
  var all: List<Damage> = [:removed]
  slot_count = file_size / slot_size
  for slot in 0..slot_count {
    all.push(:flipped(slot * slot_size + (slot_size - 1 + slot * 37) % slot_size))
    all.push(:resealed(slot))
    all.push(match slot % 3 {
      0 => :cut(slot * slot_size + slot % 2 * 100)
      1 if slot + 1 < slot_count => :misplaced(slot)
      else => :blanked(slot)
    })
  }

  all
}

// Returns none if the file is gone.
pub fn Damage.done_to(self, take bytes: List<u8>) -> List<u8>? {
  match self {
    :flipped(at) => bytes[at] ^= u8(1 << (at % 8))
    :resealed(slot) => reseal(edit bytes[slot * slot_size..], slot * 37 % payload_size)
    :blanked(slot) => for at in 0..slot_size { bytes[slot * slot_size + at] = 0 }
    :misplaced(slot) => bytes.copy_items((slot + 1) * slot_size, slot * slot_size, slot_size)
    :cut(size) => bytes.truncate(size)
    :removed => return none
  }

  bytes
}

// A CRC changes by the same bits whatever came before, so this needn't know the sector's number.
fn reseal(edit stored: [u8], at: Int) {
  was = crc.crc32c(0, stored[..payload_size])
  stored[at] ^= 1
  change = was ^ crc.crc32c(0, stored[..payload_size])
  stored.store_le32(payload_size, stored.load_le32(payload_size) ^ change)
}
