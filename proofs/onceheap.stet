// How a OnceHeap's address space, page table and region fit together.
part of onceheap

// The table sends each page to the frame that the region took for it, and has room for every frame.
spec fn are_in_step(table: PageTable, region: Region, page_count: Int) -> Bool {
  identical(table.mapped, region.mapped)
    and table.capacity() == region.capacity() == page_count
    and table.is_pruned()
}

// Only a page that has been handed out is mapped, and each open page is mapped for its group.
spec fn are_mapped(space: AddressSpace, region: Region, open_frames: [u32; group_count]) -> Bool {
  (every page, _ in region.mapped { page < space.next_page }) and every group in 0..group_count {
    if space.open_page(group) is some(page) {
      region.mapped.get(page) == open_frames[group] and region.group_on(page) == group
    }
  }
}

// A live block's addresses are spent.
spec fn are_spent(space: AddressSpace, region: Region) -> Bool {
  every address: Int {
    if region.extent_at(address) is not none { space.is_spent(address) }
  }
}

spec fn are_blank(space: AddressSpace, region: Region) -> Bool {
  every address: Int { space.is_spent(address) or region.byte_at(address) == 0 }
}

spec fn are_dead(records: Records, space: AddressSpace, region: Region) -> Bool {
  every address: Int {
    if records.covers(address) {
      space.is_spent(address) and region.extent_at(address) is none
    }
  }
}

spec fn is_open(space: AddressSpace, region: Region, page: Int) -> Bool {
  region.group_on(page) is some(group)
    and 0 <= group < group_count
    and space.open_page(group) == page
}

spec fn is_idle(space: AddressSpace, region: Region, group: Int) -> Bool {
  0 <= group < group_count and space.open_page(group) is some(page) and not region.is_held(page)
}

// How many of the groups before `end` have an idle page.
spec fn idle_count(space: AddressSpace, region: Region, end: Int) -> Int {
  range_list(0, end).count(group => is_idle(space, region, group))
}

spec fn is_page_same(region: Region, before: Region, page: Int) -> Bool {
  region.mapped.get(page) == before.mapped.get(page)
    and region.group_on(page) == before.group_on(page)
    and region.is_held(page) == before.is_held(page)
}

// Whether that's the live block which has the address, with its mark on that address's page.
spec fn OnceHeap.is_found(self, block: Block, address: Int) -> Bool {
  @block_at(address) is some(extent)
    and block.start == extent.start
    and block.size == extent.size
    and @region.is_in_slot(address, block.frame, block.slot)
}

spec fn OnceHeap.has_same_blocks(self, before: OnceHeap) -> Bool {
  every address: Int { @block_at(address) == before.block_at(address) }
}

// Whether no address has been taken back, no group has gone backward, and no live block's bytes
// have changed.
spec fn OnceHeap.moved_on(self, before: OnceHeap) -> Bool {
  @kept_contents(before) and @space.is_ahead_of(before.space) and every address: Int {
    if before.is_spent(address) { @is_spent(address) }
  }
}

spec fn OnceHeap.opened_nothing(self, before: OnceHeap) -> Bool {
  every group in 0..group_count {
    if before.space.open_page(group) is none { @space.open_page(group) is none }
  }
}

// Each mapped page that has no live block is some group's idle page, and no group has two.
proof fn other_pages_are_idle(heap: OnceHeap) {
  claim heap.region.mapped.size()
    <= heap.pages_held() + idle_count(heap.space, heap.region, group_count)

  pages = heap.region.mapped.keys()
  empty = pages.filter(page => not heap.has_block_on(page))
  idle = range_list(0, group_count).filter(group => is_idle(heap.space, heap.region, group))
  prove every page in empty { not heap.region.is_held(page) } by {
    if heap.region.is_held(page) { region.held_page_has_block(heap.region, page) }
  }

  prove every page in empty {
    heap.region.mapped.has(page) and is_open(heap.space, heap.region, page)
  }

  prove every group in 0..group_count { range_list(0, group_count)[group] == group }
  prove every group in 0..group_count {
    if is_idle(heap.space, heap.region, group) { idle.has(group) }
  }

  pigeonhole(empty, page => heap.region.group_on(page) else 0, idle)
}
