// Remembers the last few blocks that were freed at each place. A record is just numbers, so it
// holds no page, and since no address is issued twice it can't come to mean another block.
//
// A hash table finds a record from any of its addresses, in the same time however many records
// there are. The key is the record's span, which is the smallest aligned run of 2^n addresses that
// holds its block. An address is in just one run of each length, so there are few keys to try.
import ./memory { resident_list }
import ./places { PlaceCount }
import ./proofs/chains { Link, is_in, leads_to, moved_to_front }

part proofs/records

// How many records each place has.
pub type Depth = Int where it >= 0

// No list can have more items than this, and no machine has the memory for so many.
pub const max_records = 1 << 48

// A freed block. Its addresses were start..end, which takes in any padding.
pub data Record { start: Int, size: Int, end: Int, made_at: u16, freed_at: u16 }

pub fn Record.has(self, address: Int) -> Bool { @start <= address < @end }

// It has no addresses, so it's never found.
const blank = Record { start: -1, size: 0, end: -1, made_at: 0, freed_at: 0 }

// Marks an empty bucket or the end of a chain.
const nothing = -1

pub type Records {
  pub readonly depth: Depth,
  // Each place has a ring of `depth` records, and the rings lie end to end.
  rings: List<Record>,
  // The position of the oldest record in each place's ring.
  oldest: List<Size>,
  // Each record that isn't blank is in its bucket's chain. These hold indexes into `rings`.
  buckets: List<Int>,
  next: List<Int>,
  links: ProofOnly<List<Link>>,
}
  claim @rings.size == @buckets.size == @next.size == @oldest.size * @depth
  claim (@depth == 0) == (@rings.size == 0)
  claim every position in @oldest { position < @depth }
  claim are_in_rings(@rings, @depth)
  claim are_keyed(@rings, @links, @buckets.size)
  claim are_chained(@next, @links, @buckets)

// How many places have a ring.
pub spec fn Records.ring_count(self) -> Int { @oldest.size }

// The record of the block that was freed at that place, with `age` more frees there since.
pub spec fn Records.recent(self, place: Int, age: Int) -> Record? {
  claim every address: Int {
    if result is some(record) and record.has(address) { @covers(address) }
  }

  if not (0 <= place < @oldest.size and 0 <= age < @depth) { return none }
  back = @oldest[place] - 1 - age
  record = try @rings.get(place * @depth + if back < 0 { back + @depth } else { back })
  if record == blank { none } else { record }
}

// Whether any record has the address.
pub spec fn Records.covers(self, address: Int) -> Bool {
  opaque
  any record in @rings { record.has(address) }
}

// Whether that's now its place's newest record, and the only other change is that the rest of that
// place's have aged by one.
pub spec fn Records.added(self, before: Records, record: Record) -> Bool {
  @depth == before.depth and every place: Int {
    every age in 0..@depth {
      @recent(place, age)
        == if place != record.freed_at {
          before.recent(place, age)
        } else if age == 0 {
          record
        } else {
          before.recent(place, age - 1)
        }
    }
  }
}

pub fn Records.new(place_count: PlaceCount, depth: Depth) -> Records {
  require depth <= max_records / place_count
  claim result.depth == depth and (depth == 0 or result.ring_count() == place_count)
  claim every address: Int { not result.covers(address) }

  count = place_count * depth
  Records {
    depth,
    rings: resident_list(count, blank),
    oldest: resident_list(if depth > 0 { place_count } else { 0 }, 0),
    buckets: resident_list(count, nothing),
    next: resident_list(count, nothing),
    links: proof_only(unlinked(count)),
  }
}

// Writes the record over the oldest one that was freed at the same place.
pub fn Records.add(edit self, record: Record) {
  proved require record.freed_at < @ring_count() and 0 <= record.start < record.end
  claim @added(old self, record) and @ring_count() == (old self).ring_count()
  claim every address: Int {
    if @covers(address) { record.has(address) or (old self).covers(address) }
  }

  claim never panics

  place = Int(record.freed_at)
  position = @oldest[place]
  index = place * @depth + position
  if @rings[index] != blank { @forget(index) }
  @rings[index] = record
  bucket = record.bucket(@buckets.size)
  @links = proof_only(moved_to_front(@links, index, bucket, @buckets[bucket]))
  @next[index] = replace(edit @buckets[bucket], index)
  @oldest[place] = if position + 1 < @depth { position + 1 } else { 0 }
}

// Returns the record that has the address.
pub fn Records.find(self, address: Int) -> Record? {
  claim (result is not none) == @covers(address)
  claim if result is some(record) {
    record.has(address) and any age in 0..@depth { @recent(record.freed_at, age) == record }
  }

  claim never panics
  claim terminates

  if @buckets.is_empty() { return none }

  for span_bits in 0..64 {
    invariant every record in @rings {
      if record.has(address) { record.span_bits() >= span_bits }
    }

    bucket = bucket_of(address, span_bits, @buckets.size)
    prove every at, record in @rings {
      if record.has(address) and record.span_bits() == span_bits { is_in(@links, at, bucket) }
    } by {
      span_holds_block(record, address)
    }

    var index = @buckets[bucket]
    while index != nothing {
      invariant index == nothing or is_in(@links, index, bucket)
      invariant every at, record in @rings {
        if record.has(address) and is_in(@links, at, bucket) { leads_to(@links, index, at) }
      }

      decreases if index == nothing { 0 } else { @links[index].rank + 1 }

      proof is_recent(self, index)
      if @rings[index].has(address) { return @rings[index] }
      index = @next[index]
    }
  }

  none
}

// Takes a record out of its chain, and leaves a blank.
fn Records.forget(edit self, index: Int) {
  proved require 0 <= index < @rings.size and @rings[index] != blank
  claim @rings == (old @rings).with_item_at(index, blank)
  claim never panics
  claim terminates

  spec before = self
  @links = proof_only(moved_to_front(@links, index, nothing, nothing))
  bucket = replace(edit @rings[index], blank).bucket(@buckets.size)
  if @buckets[bucket] == index {
    @buckets[bucket] = @next[index]
    return
  }

  var previous = @buckets[bucket]
  while @next[previous] != index {
    invariant previous != index and is_in(before.links, previous, bucket)
    invariant leads_to(before.links, previous, index)
    decreases before.links[previous].rank

    previous = @next[previous]
  }

  @next[previous] = @next[index]
}

// Blocks don't overlap, so no two have the same span.
fn Record.span_bits(self) -> Int { u64(@start ^ (@end - 1)).bit_width() }

fn Record.bucket(self, bucket_count: Size) -> Int {
  require 0 <= @start < @end
  claim never panics

  bucket_of(@start, @span_bits(), bucket_count)
}

// The bucket for the run of 2^span_bits addresses that has this one. A loop frees blocks at a fixed
// stride, so the key is mixed twice: one multiplication would put some strides in a few buckets.
fn bucket_of(address: Int, span_bits: Int, bucket_count: Size) -> Int {
  claim if bucket_count > 0 { 0 <= result < bucket_count }

  hash = (u64.wrap(address >> span_bits) ^ (u64(span_bits) << 58)) *% 0x9e37_79b9_7f4a_7c15
  Int(((hash ^ (hash >> 32)) *% 0x9e37_79b9_7f4a_7c15).mul_high(u64(bucket_count)))
}
