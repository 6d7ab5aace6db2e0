// Finds the addresses and the frames for a new block.
part of onceheap

inline fn OnceHeap.allocate_small(edit self, size: SmallSize, lifetime: Lifetime) -> Int {
  claim if succeeds {
    result == (old @space).floor(group_of(size, lifetime))
      and @is_past(result, size, lifetime)
      and result % alignment == 0
  }

  claim if fails error {
    (old self).is_short_of(error, (old self).pages_needed(size, lifetime))
  }

  claim if succeeds { @gained(old self, result, size) } else { identical(self, old self) }
  claim if succeeds { @filled_in_order(old self, result, size, lifetime) }
  claim if succeeds {
    @space.next_page == old @space.next_page + (old self).pages_needed(size, lifetime)
  }

  claim @moved_on(old self)

  group = group_of(size, lifetime)
  if @space.open_page(group) is none { @open_new_page(group) }
  spec opened = self
  start = @space.take_slot(group)
  @region.add_block(@open_frames[group], start, size, @place)

  // The other groups are on other pages, so the new block changes nothing for them.
  prove every other in 0..group_count {
    other == group or @next_shared_slot(other) == opened.next_shared_slot(other)
  }

  start
}

// A large block's pages are consecutive, but its frames needn't be, so any free ones will do.
fn OnceHeap.allocate_large(edit self, size: Int) -> Int {
  proved require size > max_small_size
  claim if succeeds { result == old @space.next_page * page_size }
  claim if succeeds {
    @space.next_page == old @space.next_page + size.ceil_div(page_size)
  }

  claim if fails error { (old self).is_short_of(error, size.ceil_div(page_size)) }
  claim if succeeds { @gained(old self, result, size) } else { identical(self, old self) }
  claim @moved_on(old self) and @kept_shared_slots(old self, none)

  pages = size.ceil_div(page_size)
  @make_room(pages)
  spec before = self
  first = @space.take_pages(pages)
  start = first * page_size
  spec extent = Extent { start, size, end: start + pages * page_size, made_at: @place }
  for page in first..first + pages {
    invariant are_in_step(@table, @region, @page_count)
    invariant @region.free_count == before.region.free_count - (page - first)
    invariant every other: Int {
      if first <= other < page {
        @region.is_held(other)
      } else {
        is_page_same(@region, before.region, other)
      }
    }

    invariant every address: Int {
      is_done = start <= address < page * page_size
      @region.extent_at(address) == if is_done { extent } else { before.region.extent_at(address) }
    }

    invariant every address: Int { @region.byte_at(address) == before.region.byte_at(address) }

    @table.map(page, @region.take_for_large_block(start, size, @place, proof_only(page)))
  }

  // Each earlier block ends on an earlier page, so the new one has overwritten no part of it.
  prove every address: Int {
    if before.region.extent_at(address) is some(block) { block.end <= start }
  } by {
    if before.region.extent_at(address) is some(block) {
      prove before.region.extent_at(block.end - 1) == block
    }
  }

  start
}

fn OnceHeap.open_new_page(edit self, group: Group) {
  proved require @space.open_page(group) is none
  claim if succeeds { @space.floor(group) == (old @space).floor(group) }
  claim if succeeds { @space.next_page == old @space.next_page + 1 }
  claim if fails error { (old self).is_short_of(error, 1) }
  claim if succeeds { @space.open_page(group) is not none } else { identical(self, old self) }
  claim @has_same_blocks(old self) and @moved_on(old self) and @kept_shared_slots(old self, none)

  @make_room(1)
  page = @space.open(group)
  @open_frames[group] = @region.take_for_group(group, page * page_size)
  @table.map(page, @open_frames[group])
}

// Makes sure that there are addresses and frames for that many new pages, or changes nothing.
fn OnceHeap.make_room(edit self, pages: Int) {
  claim @space.next_page == old @space.next_page
  claim if fails error { (old self).is_short_of(error, pages) }
  claim if succeeds {
    pages <= @region.free_count and pages <= @space.pages_left()
  } else {
    identical(self, old self)
  }

  claim @has_same_blocks(old self) and @moved_on(old self) and @opened_nothing(old self)
  claim @kept_shared_slots(old self, none)

  proof other_pages_are_idle(self)
  shortfall = pages - @region.free_count
  if shortfall > 0 and shortfall > @idle_page_count() { fail AllocationError.out_of_memory }
  if pages > @space.pages_left() { fail AllocationError.out_of_addresses }
  if shortfall > 0 { @recycle_idle_pages() }
}
