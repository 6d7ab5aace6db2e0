// Removes a live block, and recycles each closed page that it leaves empty.
part of onceheap

// This is a path of its own, so that it doesn't slow down `free` for a heap that has no records.
fn OnceHeap.release_and_record(edit self, block: Block) {
  proved require @is_found(block, block.start) and @records.depth > 0
  claim @lost(old self, block.start) and @kept_contents(old self) and identical(@space, old @space)
  claim @recorded(old self, block.start)

  record = @region.record_of(block, @place)
  @release(block)
  @records.add(record)
}

inline fn OnceHeap.release(edit self, block: Block) {
  if block.size <= max_small_size { @free_small(block) } else { @free_large(block) }
}

inline fn OnceHeap.free_small(edit self, block: Block) {
  proved require @is_found(block, block.start) and block.size <= max_small_size
  claim @lost(old self, block.start) and @kept_contents(old self) and identical(@space, old @space)

  @region.remove_block(block.frame, block.slot, proof_only(block.start))
  if not @region.is_empty(block.frame) { return }

  page = block.start / page_size
  if @space.open_page(@region.group_in(block.frame)) != page {
    recycle(edit @table, edit @region, page)
  }
}

fn OnceHeap.free_large(edit self, block: Block) {
  proved require @is_found(block, block.start) and block.size > max_small_size
  claim @lost(old self, block.start) and @kept_contents(old self) and identical(@space, old @space)

  spec extent = @block_at(block.start) else never
  first = block.start / page_size

  // The loop's pages are just the block's addresses.
  prove block.start == first * page_size and block.slot == 0
  prove extent.end == block.start + block.size.ceil_div(page_size) * page_size

  for page in first..first + block.size.ceil_div(page_size) {
    invariant are_in_step(@table, @region, @page_count)
    invariant every other: Int {
      if first <= other < page {
        not @region.mapped.has(other)
      } else {
        is_page_same(@region, old @region, other)
      }
    }

    invariant every address: Int {
      is_done = block.start <= address < page * page_size
      @region.extent_at(address) == if is_done { none } else { (old @region).extent_at(address) }
    }

    invariant every address: Int {
      is_done = block.start <= address < page * page_size
      @region.byte_at(address) == if is_done { 0 } else { (old @region).byte_at(address) }
    }

    prove @region.extent_at(page * page_size) == extent
    frame = @table.unmap(page)
    @region.remove_block(frame, block.slot, proof_only(page * page_size))
    @region.recycle(frame, proof_only(page))
  }
}

fn recycle(edit table: PageTable, edit region: Region, page: Page) {
  proved require are_in_step(table, region, region.capacity())
  proved require region.mapped.has(page) and not region.is_held(page)
  claim are_in_step(table, region, (old region).capacity()) and region.recycled(old region, page)

  region.recycle(table.unmap(page), proof_only(page))
}
