// Ways in which a disk can damage one file of a database.
import ./sectors { slot_size }

pub type Damage =
  | flipped(at: Int)
  | blanked(slot: Int)
  | misplaced(slot: Int)  // It has the next slot's bytes.
  | cut(size: Int)
  | removed

// Every slot is flipped somewhere, and is damaged in one of the other ways too.
pub fn of_slots(file_size: Int) -> List<Damage> {
  var all: List<Damage> = [:removed]
  slot_count = file_size / slot_size
  for slot in 0..slot_count {
    all.push(:flipped(slot * slot_size + (slot_size - 1 + slot * 37) % slot_size))
    all.push(match slot % 3 {
      0 => :cut(slot * slot_size + slot % 2 * 100)
      1 if slot + 1 < slot_count => :misplaced(slot)
      else => :blanked(slot)
    })
  }

  all
}

// Returns none if the file is gone.
pub fn Damage.done_to(self, take bytes: List<u8>) -> List<u8>? {
  match self {
    :flipped(at) => bytes[at] ^= u8(1 << (at % 8))
    :blanked(slot) => for at in 0..slot_size { bytes[slot * slot_size + at] = 0 }
    :misplaced(slot) => bytes.copy_items((slot + 1) * slot_size, slot * slot_size, slot_size)
    :cut(size) => bytes.truncate(size)
    :removed => return none
  }

  bytes
}
