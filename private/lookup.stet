// Goes from an address to its live block and its real bytes, or to the reason why it has none.
part of onceheap

inline fn OnceHeap.find_block(self, address: Int) -> Block? {
  claim if result is some(block) { @is_found(block, address) } else { @block_at(address) is none }

  if address < 0 { return none }
  @region.find_block(try @table.frame_of(address / page_size), address)
}

inline fn OnceHeap.live_block(self, address: Address) -> Block {
  @find_block(Int(address)) else fail @why_no_block(address)
}

inline fn OnceHeap.check_access(self, address: Address, offset: Int, count: Size) -> Block {
  claim succeeds == @can_reach(address, offset, count)
  claim if succeeds { @is_found(result, Int(address)) }
  claim if fails error { @explains(error, address, offset, count) }

  block = @live_block(address)

  // The offset may be any Int, so it's only compared until it's known to be in range.
  inside = Int(address) - block.start
  if -inside <= offset <= block.size - inside - count { return block }
  overrun = Overrun { address, offset, count, block: Address(block.start), block_size: block.size }
  fail AccessError.out_of_bounds(overrun)
}

// Returns the real bytes for as much of a checked access as is on one page. The block has to be the
// one that was found at that address.
inline fn OnceHeap.piece(
  self,
  block: Block,
  address: Address,
  offset: Int,
  count: Size,
) -> edit [u8] {
  target = Int(address) + offset
  frame = if is_same_page(target, Int(address)) { block.frame } else { @frame_behind(target) }
  @region.page(frame)[target & (page_size - 1)..].first_items(count)
}

inline fn is_same_page(a: Int, b: Int) -> Bool {
  claim if a >= 0 and b >= 0 { result == (a / page_size == b / page_size) }

  (a ^ b) < page_size
}

fn OnceHeap.frame_behind(self, address: Int) -> u32 {
  @table.frame_of(address / page_size) else panic("all of a live block's pages are mapped")
}

// The answer doesn't depend on the table, so it's the same before and after a page is recycled.
fn OnceHeap.why_no_block(self, address: Address) -> AccessError {
  if @space.is_unissued(Int(address)) { :unissued(address) } else { :dead(address) }
}
