// Visits the live blocks in order of address, for the list, the report and a clear. It goes by the
// frames and not the pages, since there are more and more pages as the heap ages.
part of region

// The live blocks, lowest address first.
pub spec fn Region.blocks(self) -> [Extent] { @blocks_below(page_limit * page_size) }

// Those that start below `end`.
pub spec fn Region.blocks_below(self, end: Int) -> [Extent] {
  if end <= 0 { return [] }
  lower = @blocks_below(end - 1)
  if @extent_at(end - 1) is some(block) and block.start == end - 1 {
    lower + [block]
  } else {
    lower
  }
}

// Visits each live block once, lowest address first.
pub fn Region.each_block(self, visit: fn(Block)) {
  proved require @has_whole_blocks()

  @walk(frames_in_order(@layouts), (block, _) => visit(block))
}

// Puts the frames for a walk above the top of the stack of free frames, which has room there for
// each frame that's in use. Returns how many there are.
inline fn Region.order_frames_in_stack(edit self) -> Size {
  proof held_frames_are_mapped(self)
  put_frames_in_order(edit @free_frames[@free_count..], @layouts)
}

// Gives `visit` each live block, and an address below which all the blocks have been visited. That
// address is only there so that a caller's invariant can say how far the walk has got.
inline fn Region.walk(self, frames: [u32], visit: fn(Block, Int)) {
  proved require @has_whole_blocks() and is_walk_order(frames, @layouts)

  var reached = 0, next_start = 0
  for at, frame in frames {
    invariant 0 <= next_start <= page_limit * page_size and next_start % page_size == 0
    invariant @blocks_below(next_start) == @blocks_below(reached)
    invariant every earlier in 0..at { @layouts[frames[earlier]].start < next_start }

    start = @layouts[frame].start
    if start < next_start { continue }  // A large block is in each of its frames.
    proof nothing_is_skipped(self, frames, at, next_start, start)
    for slot in 0..@layouts[frame].slot_limit() {
      invariant @blocks_below(@layouts[frame].edge(slot)) == @blocks_below(reached)

      proof slot_adds_its_block(self, frame, slot)
      if @block_in(frame, slot) is some(block) {
        visit(block, reached)
        reached = block.start + 1
      }
    }

    next_start = start + page_size
  }

  proof nothing_is_skipped(self, frames, frames.size, next_start, page_limit * page_size)
}

// No slot from this one on starts in the frame, so a walk needn't look at their marks.
fn Layout.slot_limit(self) -> Int {
  proved require @is_valid()
  claim 1 <= result <= max_slots and @edge(result) == @start + page_size

  page_size.ceil_div(@slot_size)
}
