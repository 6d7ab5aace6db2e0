// A heap that never repeats an address, so that every use of a freed block is caught, however much
// later it comes.
//
// Blocks get virtual addresses, which a page table maps onto a fixed region of bytes. When a page's
// last block is freed, its bytes are used for a new page, and its addresses stay dead.
//
// This file has the heap and its calls, each with its claims. The package also offers
// - `describe`, `list` and `report`, in explain.stet
// - the failures and their messages, in failures.stet
// - the words that the claims use, in terms.stet, and two lemmas, in lemmas.stet.
//
// The calls' helpers are in private/, and the structures that a heap is made of are in heap/.

pub module

import ./heap/addresses { AddressSpace, Page }
import ./heap/groups { Group, SmallSize, alignment, group_count, group_of, max_small_size }
import ./heap/page_table { PageTable }
import ./heap/places
import ./heap/records { Records, max_records }
import ./heap/region { Block, Region }

part explain, failures, lemmas, terms
part private/allocating, private/freeing, private/idle_pages, private/lookup, proofs/onceheap

pub const page_size = groups.page_size

// How many pages of real bytes a heap has.
pub type PageCount = page_table.FrameCount

// A number that the runtime picks, such as a line of the program that it's running.
pub type Place = places.Place
pub type PlaceCount = places.PlaceCount

// How many freed blocks a heap remembers for each place.
pub type Depth = records.Depth

// How long a block is expected to live: :short, :medium or :long. Blocks with different lifetimes
// never share a page. A wrong guess costs memory, and never safety.
pub type Lifetime = groups.Lifetime

// A virtual address. Convert with Int(address) and Address(number). Any number is safe to try, but
// an address only means something to the heap that issued it. No block is ever at 0.
pub type Address = distinct Int

// Writes the address as in "0x1f30". The last three digits are its offset in its page.
pub fn Address.hex(self) -> Text { "0x{u64.wrap(Int(self)).hex(1)}" }

// It's unique because a copy would issue the same addresses as the original.
pub unique type OnceHeap {
  space: AddressSpace,
  table: PageTable,
  region: Region,
  records: Records,
  // The frame behind each group's open page, to save a lookup. It's stale if the group has none.
  open_frames: [u32; group_count],
  pub readonly page_count: PageCount,
  pub readonly place_count: PlaceCount,
  // The current place, where blocks are now being made and freed.
  pub readonly place: Place,
  pub readonly live_blocks: Int,
  pub readonly live_bytes: Int,
}
  claim are_in_step(@table, @region, @page_count)
  claim are_mapped(@space, @region, @open_frames)
  claim @region.has_whole_blocks()
  claim are_spent(@space, @region)
  claim @place < @place_count and @region.has_places == (@place_count > 1)
  claim @records.depth == 0 or @records.ring_count() == @place_count

  // A record's addresses are all dead.
  claim are_dead(@records, @space, @region)

  // No write reaches an address that's still to be issued, so a new block starts as zeros.
  claim are_blank(@space, @region)

  // A page has real bytes only while it has a live block, or is open.
  claim every page, _ in @region.mapped { @region.is_held(page) or is_open(@space, @region, page) }

  claim every pub method {
    every address: Int {
      if (old self).is_spent(address) { @is_spent(address) }
    }
  }

  claim every pub method { @page_count == old @page_count }
  claim every pub method {
    @place_count == old @place_count and @depth() == (old self).depth()
  }
  claim every pub method except [set_place, clear] { @place == old @place }

  // Only a free or a clear makes or drops a record.
  claim every pub method except [free, clear] { identical(@records, old @records) }

  // No group goes back to a lower address.
  claim every pub method { @space.is_ahead_of(old @space) }

  // Only an allocation uses up new pages of addresses, and only that or a clear closes a page.
  claim every pub method except [allocate] { @space.next_page == old @space.next_page }
  claim every pub method except [allocate, clear] { identical(@space, old @space) }

  // A dead address stays dead.
  claim every pub method {
    every address: Int {
      if (old self).is_dead(Address(address)) { @is_dead(Address(address)) }
    }
  }

  // A live block stays live, at the same address and with the same size and place.
  claim every pub method except [free, clear] {
    every address: Int {
      if (old self).block_at(address) is some(block) { @block_at(address) == block }
    }
  }

  // Its contents only change by a write or a store, and those say just which bytes they change.
  claim every pub method except [write, store_byte, store_int] { @kept_contents(old self) }

// Makes a heap with page_count * page_size bytes for blocks, which remembers the last `depth`
// blocks that were freed at each of its places. It takes all of its memory now.
pub fn OnceHeap.new(
  page_count: PageCount,
  place_count: PlaceCount = 1,
  depth: Depth = 0,
) -> OnceHeap {
  require depth <= max_records / place_count
  claim result.page_count == page_count and result.space.next_page == 1
  claim result.place_count == place_count and result.place == 0 and result.depth() == depth
  claim every address: Int {
    result.block_at(address) is none and not result.is_spent(address)
  }

  claim never panics

  OnceHeap {
    space: AddressSpace.new(),
    table: PageTable.new(page_count),
    region: Region.new(page_count, place_count > 1),
    records: Records.new(place_count, depth),
    open_frames: [0; group_count],
    page_count,
    place_count,
    place: 0,
    live_blocks: 0,
    live_bytes: 0,
  }
}

// Sets the current place, which has to be from 0 to place_count - 1.
pub fn OnceHeap.set_place(edit self, place: Int) fails PlaceError {
  claim if 0 <= place < @place_count { succeeds } else { fails :no_such_place(place) }
  claim identical(self, if succeeds { OnceHeap { ..old self, place } } else { old self })
  claim never allocates
  claim never panics

  if not 0 <= place < @place_count { fail :no_such_place(place) }
  @place = place
}

// Makes a block of `size` zero bytes, at an address that this heap has never issued before.
pub fn OnceHeap.allocate(edit self, size: Int, lifetime: Lifetime) -> Address
    fails AllocationError {
  claim if fails { identical(self, old self) }
  claim if succeeds { @gained(old self, Int(result), size) }
  claim if size < 0 { fails :negative_size(size) }
  claim if size >= 0 and fails error {
    (old self).is_short_of(error, (old self).pages_needed(size, lifetime))
  }

  claim never allocates
  claim never panics except [OnceHeap.add_to_totals]
  claim terminates

  // It uses up no more pages of addresses than it needs.
  claim if succeeds {
    @space.next_page == old @space.next_page + (old self).pages_needed(size, lifetime)
  }

  // All of the block's addresses are new. An empty block has one.
  claim if succeeds {
    every address in Int(result)..Int(result) + max(size, 1) {
      @is_spent(address) and not (old self).is_spent(address)
    }
  }

  // A block on a new page is above all the earlier ones, and any other is above its group's.
  claim if succeeds and (old self).pages_needed(size, lifetime) > 0 {
    every earlier: Int {
      if (old self).is_spent(earlier) { earlier < Int(result) }
    }
  }

  claim if succeeds {
    @is_past(Int(result), size, lifetime) and not (old self).is_past(Int(result), size, lifetime)
  }

  claim if succeeds { Int(result) > 0 and Int(result) % alignment == 0 }

  // A page with a live block is filled slot by slot, and isn't closed until it's full.
  claim if succeeds { @filled_in_order(old self, Int(result), size, lifetime) }

  if size < 0 { fail :negative_size(size) }

  start = if size <= max_small_size {
    @allocate_small(size, lifetime)
  } else {
    @allocate_large(size)
  }

  @add_to_totals(1, size)
  Address(start)
}

// Frees the block that starts at that address. Its addresses are dead from then on.
pub fn OnceHeap.free(edit self, address: Address) fails AccessError {
  claim if (old self).is_dead(address) { fails :dead(address) }
  claim if fails { identical(self, old self) }
  claim succeeds
    == ((old self).block_at(Int(address)) is some(block) and block.start == Int(address))
  claim if succeeds {
    @lost(old self, Int(address)) and @recorded(old self, Int(address))
  }

  claim if fails error {
    if @is_live(address) {
      error == :not_block_start(address)
    } else {
      @explains_absence(error, address)
    }
  }

  claim never allocates
  claim never panics except [OnceHeap.add_to_totals]
  claim terminates

  // All of the block's addresses are dead.
  claim if succeeds and (old self).block_at(Int(address)) is some(block) {
    every inside in block.start..block.end { @is_dead(Address(inside)) }
  }

  block = @live_block(address)
  if block.start != Int(address) { fail :not_block_start(address) }

  if @records.depth == 0 { @release(block) } else { @release_and_record(block) }
  @add_to_totals(-1, -block.size)
}

// Frees every live block, lowest address first, at the current place. It then recycles every page
// and sets the place to 0, so that the next run has all the room of a new heap. It gives no
// addresses back, so the earlier runs' stay dead.
pub fn OnceHeap.clear(edit self) {
  claim every address: Int { @block_at(address) is none }
  claim @pages_in_use() == 0 and @table_parts() == 0
  claim @live_blocks == 0 and @live_bytes == 0 and @place == 0
  claim @recorded_all(old self)
  claim never allocates
  claim never panics
  claim terminates

  // All of the blocks' addresses are dead.
  claim every address: Int {
    if (old self).block_at(address) is not none { @is_dead(Address(address)) }
  }

  // No page is left open, so the next run's blocks take just the pages that a new heap's would.
  claim every group in 0..group_count { @space.open_page(group) is none }

  if @records.depth > 0 { @region.record_all(edit @records, @place) }
  @space.close_all()
  @table.clear()
  @region.clear()
  @place = 0
  @live_blocks = 0
  @live_bytes = 0
}

// Fills `out` with the bytes at `offset` from the address.
//
// Here and in the other accesses, the address picks the block, and may be anywhere in it. The
// offset can't leave that block, so passing one catches an overrun that adding it to the address
// might not.
pub fn OnceHeap.read(self, address: Address, offset: Int, edit out: [u8]) fails AccessError {
  claim succeeds == @can_reach(address, offset, out.size)
  claim if fails error { @explains(error, address, offset, out.size) }
  claim if @is_dead(address) { fails :dead(address) }
  claim if succeeds { @holds(Int(address) + offset, out) } else { out == old out }
  claim never allocates
  claim never panics
  claim terminates

  block = @check_access(address, offset, out.size)
  var done = 0
  while done < out.size {
    invariant 0 <= done <= out.size and @holds(Int(address) + offset, out[..done])
    decreases out.size - done

    piece = @piece(block, address, offset + done, out.size - done)
    out[done..done + piece.size].copy_from(piece)
    done += piece.size
  }
}

// Copies the bytes to `offset` from the address. If they don't all fit, none is written.
pub fn OnceHeap.write(edit self, address: Address, offset: Int, bytes: [u8]) fails AccessError {
  claim succeeds == (old self).can_reach(address, offset, bytes.size)
  claim if fails error { (old self).explains(error, address, offset, bytes.size) }
  claim if (old self).is_dead(address) { fails :dead(address) }
  claim if fails { identical(self, old self) }
  claim if succeeds { @wrote(old self, Int(address) + offset, bytes) }
  claim never allocates
  claim never panics
  claim terminates

  block = @check_access(address, offset, bytes.size)
  var done = 0
  while done < bytes.size {
    invariant 0 <= done <= bytes.size and @wrote(old self, Int(address) + offset, bytes[..done])
    decreases bytes.size - done

    edit piece = @piece(block, address, offset + done, bytes.size - done)
    piece.copy_from(bytes[done..done + piece.size])
    done += piece.size
  }
}

pub fn OnceHeap.load_byte(self, address: Address, offset: Int) -> u8 fails AccessError {
  claim succeeds == @can_reach(address, offset, 1)
  claim if fails error { @explains(error, address, offset, 1) }
  claim if @is_dead(address) { fails :dead(address) }
  claim if succeeds { result == @byte_at(Int(address) + offset) }
  claim never allocates
  claim never panics
  claim terminates

  @piece(@check_access(address, offset, 1), address, offset, 1)[0]
}

pub fn OnceHeap.store_byte(edit self, address: Address, offset: Int, value: u8) fails AccessError {
  claim succeeds == (old self).can_reach(address, offset, 1)
  claim if fails error { (old self).explains(error, address, offset, 1) }
  claim if (old self).is_dead(address) { fails :dead(address) }
  claim if fails { identical(self, old self) }
  claim if succeeds { @wrote(old self, Int(address) + offset, [value]) }
  claim never allocates
  claim never panics
  claim terminates

  block = @check_access(address, offset, 1)
  @piece(block, address, offset, 1)[0] = value
}

// Reads eight bytes, lowest first, at any offset. That's enough to hold an Address.
pub fn OnceHeap.load_int(self, address: Address, offset: Int) -> Int fails AccessError {
  claim succeeds == @can_reach(address, offset, 8)
  claim if fails error { @explains(error, address, offset, 8) }
  claim if @is_dead(address) { fails :dead(address) }
  claim if succeeds { @holds(Int(address) + offset, u64.wrap(result).le_bytes()) }
  claim never allocates
  claim never panics
  claim terminates

  piece = @piece(@check_access(address, offset, 8), address, offset, 8)
  if piece.size == 8 { return Int.wrap(piece.load_le64(0)) }

  // It crosses from one page to the next.
  var bytes = [u8(0); 8]
  @read(address, offset, edit bytes)
  Int.wrap(bytes.load_le64(0))
}

pub fn OnceHeap.store_int(edit self, address: Address, offset: Int, value: Int) fails AccessError {
  claim succeeds == (old self).can_reach(address, offset, 8)
  claim if fails error { (old self).explains(error, address, offset, 8) }
  claim if (old self).is_dead(address) { fails :dead(address) }
  claim if fails { identical(self, old self) }
  claim if succeeds {
    @wrote(old self, Int(address) + offset, u64.wrap(value).le_bytes())
  }

  claim never allocates
  claim never panics
  claim terminates

  block = @check_access(address, offset, 8)
  edit piece = @piece(block, address, offset, 8)
  if piece.size == 8 {
    piece.store_le64(0, u64.wrap(value))
  } else {
    @write(address, offset, u64.wrap(value).le_bytes())
  }
}

// Whether the address belongs to a block that hasn't been freed.
pub fn OnceHeap.is_live(self, address: Address) -> Bool {
  claim result == (@block_at(Int(address)) is not none)
  claim never allocates
  claim never panics
  claim terminates

  @find_block(Int(address)) is not none
}

// Returns the size that the address's block was allocated with.
pub fn OnceHeap.size_of(self, address: Address) -> Int fails AccessError {
  claim if @is_dead(address) { fails :dead(address) }
  claim if @block_at(Int(address)) is some(block) {
    succeeds and result == block.size
  } else {
    fails
  }

  claim if fails error { @explains_absence(error, address) }
  claim never allocates
  claim never panics
  claim terminates

  @live_block(address).size
}

// How many of the heap's pages have real bytes behind them now.
pub fn OnceHeap.pages_in_use(self) -> Int {
  claim result == @table.mapped.size()
  claim never allocates

  @page_count - @region.free_count
}

// How many parts the page table has now. It's never more than pages_in_use.
pub fn OnceHeap.table_parts(self) -> Int {
  claim 0 <= result <= @pages_in_use() <= @page_count
  claim never allocates

  @table.leaves_in_use
}

// Neither total can be more than the region's size, but that isn't proved, so they're guarded.
fn OnceHeap.add_to_totals(edit self, blocks: Int, bytes: Int) {
  @live_blocks += blocks
  @live_bytes += bytes
}
