// Remembers the last few blocks that were freed at each place. A record is just numbers, so it
// holds no page, and since no address is issued twice it can't come to mean another block.
//
// A hash table finds a record from any of its addresses, in the same time however many records
// there are. The key is the record's span, which is the smallest aligned run of 2^n addresses that
// holds its block. An address is in just one run of each length, so there are few keys to try.
import ./places { PlaceCount }

// How many records each place has.
pub type Depth = Int where it >= 0

// No list can have more items than this, and no machine has the memory for so many.
pub const max_records = 1 << 48

// A freed block. Its addresses were start..end, which takes in any padding.
pub data Record { start: Int, size: Int, end: Int, made_at: u16, freed_at: u16 }

pub fn Record.has(self, address: Int) -> Bool { @start <= address < @end }

// It has no addresses, so it's never found.
const blank = Record { start: 0, size: 0, end: 0, made_at: 0, freed_at: 0 }

// Marks an empty bucket or the end of a chain.
const nothing = -1

pub type Records {
  pub readonly depth: Depth,
  // Each place has a ring of `depth` records, and the rings lie end to end.
  rings: List<Record>,
  // The position of the oldest record in each place's ring.
  oldest: List<Size>,
  // Each record that isn't blank is in its bucket's chain. These hold indexes into `rings`.
  buckets: List<Int>,
  next: List<Int>,
}

pub fn Records.new(place_count: PlaceCount, depth: Depth) -> Records {
  require depth <= max_records / place_count

  count = place_count * depth
  Records {
    depth,
    rings: List.filled(count, blank),
    oldest: List.filled(if depth > 0 { place_count } else { 0 }, 0),
    buckets: List.filled(count, nothing),
    next: List.filled(count, nothing),
  }
}

// Puts the record in place of the oldest one that was freed at the same place.
pub fn Records.add(edit self, record: Record) {
  require @depth > 0

  place = Int(record.freed_at)
  position = @oldest[place]
  index = place * @depth + position
  if @rings[index] != blank { @forget(index) }
  @rings[index] = record
  @next[index] = replace(edit @buckets[record.bucket(@buckets.size)], index)
  @oldest[place] = if position + 1 < @depth { position + 1 } else { 0 }
}

// Returns the record that has the address.
pub fn Records.find(self, address: Int) -> Record? {
  if @depth == 0 { return none }

  for span_bits in 0..64 {
    var index = @buckets[bucket_of(address, span_bits, @buckets.size)]
    while index != nothing {
      if @rings[index].has(address) { return @rings[index] }
      index = @next[index]
    }
  }

  none
}

// Takes a record out of its chain, and leaves a blank.
fn Records.forget(edit self, index: Int) {
  bucket = replace(edit @rings[index], blank).bucket(@buckets.size)
  if @buckets[bucket] == index {
    @buckets[bucket] = @next[index]
    return
  }

  var previous = @buckets[bucket]
  while @next[previous] != index { previous = @next[previous] }
  @next[previous] = @next[index]
}

// Blocks don't overlap, so no two have the same span.
fn Record.bucket(self, bucket_count: Size) -> Int {
  bucket_of(@start, u64(@start ^ (@end - 1)).bit_width(), bucket_count)
}

// The bucket for the run of 2^span_bits addresses that has this one. A loop frees blocks at a fixed
// stride, so the key is mixed twice: one multiplication would put some strides in a few buckets.
fn bucket_of(address: Int, span_bits: Int, bucket_count: Size) -> Int {
  hash = (u64.wrap(address >> span_bits) ^ (u64(span_bits) << 58)) *% 0x9e37_79b9_7f4a_7c15
  Int(((hash ^ (hash >> 32)) *% 0x9e37_79b9_7f4a_7c15).mul_high(u64(bucket_count)))
}
