// Turns the region's live blocks into records, for a free or a clear.
part of region

import ./records { Record, Records }

// Whether the record has the block's addresses and size, and the place where it was made.
pub spec fn Extent.matches(self, record: Record) -> Bool {
  (@start, @size, @end) == (record.start, record.size, record.end) and @made_at == record.made_at
}

// Whether those blocks are now that place's newest records, with the last of them first, and the
// only other change is that the rest of that place's have aged by as many.
pub spec fn were_recorded(
  records: Records,
  before: Records,
  blocks: [Extent],
  freed_at: Int,
) -> Bool {
  records.depth == before.depth
    and records.ring_count() == before.ring_count()
    and every place: Int {
      every age in 0..records.depth {
        if place != freed_at {
          records.recent(place, age) == before.recent(place, age)
        } else if age < blocks.size {
          records.recent(place, age) is some(record)
            and blocks[blocks.size - 1 - age].matches(record)
            and record.freed_at == freed_at
        } else {
          records.recent(place, age) == before.recent(place, age - blocks.size)
        }
      }
    }
}

// Whether each address that has gained a record is a live block's.
pub spec fn Region.explains_records(self, records: Records, before: Records) -> Bool {
  every address: Int {
    if records.covers(address) { before.covers(address) or @extent_at(address) is not none }
  }
}

// The record that a live block would leave, if it was freed at that place.
pub inline fn Region.record_of(self, block: Block, freed_at: Place) -> Record {
  Record {
    start: block.start,
    size: block.size,
    end: @end_of(block),
    made_at: u16(@place_of(block)),
    freed_at: u16(freed_at),
  }
}

// Records each live block as freed at that place, lowest address first, but doesn't remove any.
pub fn Region.record_all(edit self, edit records: Records, freed_at: Place) {
  proved require @has_whole_blocks() and freed_at < records.ring_count()
  claim were_recorded(records, old records, (old self).blocks(), freed_at)
  claim (old self).explains_records(records, old records)
  claim never panics
  claim terminates

  spec before = records
  count = @order_frames_in_stack()
  @walk(@free_frames[@free_count..@free_count + count], (block, reached) => {
    invariant were_recorded(records, before, @blocks_below(reached), freed_at)
    invariant @explains_records(records, before)

    records.add(@record_of(block, freed_at))
  })
}
