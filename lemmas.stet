// Facts about every heap, which a user's own proofs can cite. None of this is compiled.
part of onceheap

// A page whose addresses are all dead has no real bytes. That's true of every heap that a caller
// can see, so the page was recycled by the call that freed its last block, or that closed it.
pub proof fn dead_page_is_recycled(heap: OnceHeap, page: Int) {
  require every address in page * page_size..(page + 1) * page_size {
    heap.is_spent(address) and heap.block_at(address) is none
  }

  claim not heap.has_frame(page)

  if heap.region.is_held(page) { region.held_page_has_block(heap.region, page) }
}

// The blocks that a clear frees are just the live ones, each once and lowest address first.
pub proof fn blocks_are_live_and_in_order(heap: OnceHeap) {
  spec blocks = heap.blocks()

  claim every block in blocks { heap.block_at(block.start) == block }
  claim every address: Int {
    if heap.block_at(address) is some(block) { blocks.has(block) }
  }

  claim every later in 0..blocks.size {
    every at in 0..later { blocks[at].start < blocks[later].start }
  }

  region.blocks_are_listed(heap.region, addresses.page_limit * page_size)
  prove every address: Int {
    if heap.block_at(address) is some(block) { blocks.has(block) }
  } by {
    if heap.block_at(address) is some(block) { prove heap.block_at(block.start) == block }
  }
}
