// Remembers the last few blocks that were freed at each place. A record is just numbers, so it
// holds no page, and since no address is issued twice it can't come to mean another block.
import ./places { PlaceCount }

// How many records each place has.
pub type Depth = Int where it >= 0

// No list can have more items than this, and no machine has the memory for so many.
pub const max_records = 1 << 48

// A freed block. Its addresses were start..end, which takes in any padding.
pub data Record { start: Int, size: Int, end: Int, made_at: u16, freed_at: u16 }

pub fn Record.has(self, address: Int) -> Bool { @start <= address < @end }

// It has no addresses, so it's never found.
const blank = Record { start: 0, size: 0, end: 0, made_at: 0, freed_at: 0 }

pub type Records {
  pub readonly depth: Depth,
  // Each place has a ring of `depth` records, and the rings lie end to end.
  rings: List<Record>,
  // The position of the oldest record in each place's ring.
  oldest: List<Size>,
}

pub fn Records.new(place_count: PlaceCount, depth: Depth) -> Records {
  require depth <= max_records / place_count

  Records {
    depth,
    rings: List.filled(place_count * depth, blank),
    oldest: List.filled(if depth > 0 { place_count } else { 0 }, 0),
  }
}

// Puts the record in place of the oldest one that was freed at the same place.
pub fn Records.add(edit self, record: Record) {
  require @depth > 0

  place = Int(record.freed_at)
  position = @oldest[place]
  @rings[place * @depth + position] = record
  @oldest[place] = if position + 1 < @depth { position + 1 } else { 0 }
}

// Returns the record that has the address.
pub fn Records.find(self, address: Int) -> Record? {
  @rings.first_where(record => record.has(address))
}
