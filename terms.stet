// The words that OnceHeap's claims are written in. None of this is compiled.
part of onceheap

// A live block, as claims see it. Its addresses are start..end, which takes in any padding.
pub type Extent = region.Extent

// The live block that has the address.
pub spec fn OnceHeap.block_at(self, address: Int) -> Extent? { @region.extent_at(address) }

// The live blocks, lowest address first.
pub spec fn OnceHeap.blocks(self) -> [Extent] { @region.blocks() }

// The byte at a live address.
pub spec fn OnceHeap.byte_at(self, address: Int) -> u8 { @region.byte_at(address) }

// Whether those bytes are at that address.
pub spec fn OnceHeap.holds(self, start: Int, bytes: [u8]) -> Bool {
  every address in start..start + bytes.size { @byte_at(address) == bytes[address - start] }
}

// Whether those bytes have been put at that address, and no other byte has changed.
pub spec fn OnceHeap.wrote(self, before: OnceHeap, start: Int, bytes: [u8]) -> Bool {
  every address: Int {
    is_written = start <= address < start + bytes.size
    @byte_at(address) == if is_written { bytes[address - start] } else { before.byte_at(address) }
  }
}

// Whether each block that was live, and still is, has the same bytes.
pub spec fn OnceHeap.kept_contents(self, before: OnceHeap) -> Bool {
  every address: Int {
    if before.block_at(address) is not none and @block_at(address) is not none {
      @byte_at(address) == before.byte_at(address)
    }
  }
}

// Whether the heap is past the point where it could issue that address.
pub spec fn OnceHeap.is_spent(self, address: Int) -> Bool { @space.is_spent(address) }

// Whether all later blocks of that size and lifetime will be above the address.
pub spec fn OnceHeap.is_past(self, address: Int, size: Int, lifetime: Lifetime) -> Bool {
  if not 0 <= size <= max_small_size { return address < @space.next_page * page_size }
  address < @space.floor(group_of(size, lifetime))
}

// Whether no block is at that address, and none will be given it.
pub spec fn OnceHeap.is_dead(self, address: Address) -> Bool {
  @is_spent(Int(address)) and @block_at(Int(address)) is none
}

// Whether the virtual page has real bytes behind it.
pub spec fn OnceHeap.has_frame(self, page: Int) -> Bool { @table.mapped.has(page) }

// Whether any of the page's addresses is a live block's.
pub spec fn OnceHeap.has_block_on(self, page: Int) -> Bool {
  any address in page * page_size..(page + 1) * page_size { @block_at(address) is not none }
}

// How many pages live blocks are holding.
pub spec fn OnceHeap.pages_held(self) -> Int {
  @region.mapped.keys().count(page => @has_block_on(page))
}

// How many new pages a block would take.
pub spec fn OnceHeap.pages_needed(self, size: Int, lifetime: Lifetime) -> Int {
  if size > max_small_size { return size.ceil_div(page_size) }
  Int(size >= 0 and @space.open_page(group_of(size, lifetime)) is none)
}

// Where the group's next block will go, if that's on a page which has a live block.
spec fn OnceHeap.next_shared_slot(self, group: Group) -> Int? {
  page = try @space.open_page(group)
  if @region.is_held(page) { @space.floor(group) } else { none }
}

// Whether each group that was filling such a page is still at the same slot, apart from `moved`.
spec fn OnceHeap.kept_shared_slots(self, before: OnceHeap, moved: Group?) -> Bool {
  every group in 0..group_count {
    if group != moved and before.next_shared_slot(group) is some(slot) {
      @next_shared_slot(group) == slot
    }
  }
}

// Whether a new block at `start` took just its group's next slot, and cost no other group the room
// beside a live block.
pub spec fn OnceHeap.filled_in_order(
  self,
  before: OnceHeap,
  start: Int,
  size: Int,
  lifetime: Lifetime,
) -> Bool {
  if not 0 <= size <= max_small_size { return @kept_shared_slots(before, none) }
  group = group_of(size, lifetime)
  slot_size = groups.slot_size_of(group)
  start == before.space.floor(group)
    and (groups.is_last_slot(start, slot_size) or @next_shared_slot(group) == start + slot_size)
    and @kept_shared_slots(before, group)
}

// Whether that's a true reason to refuse a block which takes so many new pages.
pub spec fn OnceHeap.is_short_of(self, error: AllocationError, pages: Int) -> Bool {
  match error {
    :out_of_memory => pages > @page_count - @pages_held()
    :out_of_addresses => (@space.next_page + pages) * page_size > Int.max_value()
    :negative_size(_) => false
  }
}

// Whether the address is in a live block, and the `count` bytes at `offset` from it are within that
// block's size.
pub spec fn OnceHeap.can_reach(self, address: Address, offset: Int, count: Int) -> Bool {
  target = Int(address) + offset
  @block_at(Int(address)) is some(block)
    and block.start <= target
    and target + count <= block.start + block.size
}

// Whether that's the failure for an address that no live block has.
pub spec fn OnceHeap.explains_absence(self, error: AccessError, address: Address) -> Bool {
  error == if @is_spent(Int(address)) { :dead(address) } else { :unissued(address) }
}

// Whether that's the failure for an access that can't be made.
pub spec fn OnceHeap.explains(
  self,
  error: AccessError,
  address: Address,
  offset: Int,
  count: Int,
) -> Bool {
  block = @block_at(Int(address)) else return @explains_absence(error, address)
  error is :out_of_bounds(overrun)
    and (overrun.address, overrun.offset, overrun.count) == (address, offset, count)
    and (Int(overrun.block), overrun.block_size) == (block.start, block.size)
}

// Whether the only change to the live blocks is a new one of `size` zeros, on new addresses.
pub spec fn OnceHeap.gained(self, before: OnceHeap, start: Int, size: Int) -> Bool {
  @block_at(start) is some(block)
    and block.start == start
    and block.size == size
    and block.made_at == before.place
    and block.end >= start + max(size, 1)
    and every address: Int {
      if block.has(address) {
        @block_at(address) == block and not before.is_spent(address) and @byte_at(address) == 0
      } else {
        @block_at(address) == before.block_at(address)
      }
    }
}

// Whether the only change to the live blocks is that the one which started there has gone.
pub spec fn OnceHeap.lost(self, before: OnceHeap, start: Int) -> Bool {
  before.block_at(start) is some(block) and every address: Int {
    @block_at(address) == if block.has(address) { none } else { before.block_at(address) }
  }
}

// A freed block, as claims see it. Its addresses were start..end, which takes in any padding.
pub type Record = records.Record

// How many freed blocks it remembers for each place.
pub spec fn OnceHeap.depth(self) -> Int { @records.depth }

// The record of the block that was freed at that place, with `age` more frees there since.
pub spec fn OnceHeap.recent(self, place: Int, age: Int) -> Record? { @records.recent(place, age) }

// Whether that's a true record of the block, if it was freed at that place.
pub spec fn is_record_of(record: Record, block: Extent, freed_at: Int) -> Bool {
  block.matches(record) and record.freed_at == freed_at
}

// Whether the block which started there is now the current place's newest record, and the only
// other change to the records is that the rest of that place's have aged by one.
pub spec fn OnceHeap.recorded(self, before: OnceHeap, start: Int) -> Bool {
  if before.depth() == 0 { return identical(@records, before.records) }
  before.block_at(start) is some(block)
    and @recent(before.place, 0) is some(record)
    and is_record_of(record, block, before.place)
    and @records.added(before.records, record)
}

// Whether the blocks that were live are now the newest records of the place that was current, with
// the highest first, and the only other change is that the rest of that place's have aged by as
// many.
pub spec fn OnceHeap.recorded_all(self, before: OnceHeap) -> Bool {
  region.were_recorded(@records, before.records, before.blocks(), before.place)
}
