// How a Region's layouts and marks stand for its live blocks.
part of region

// A frame is at a position in the stack of free frames, or is behind a virtual page.
spec type Role = free(Int) | behind(Int)

spec fn all_free(count: Int) -> [Role] {
  range_list(0, count).map(frame => Role.free(count - 1 - frame))
}

// Each frame is in the stack once, or else behind just one page.
spec fn are_assigned(
  roles: [Role],
  mapped: SpecMap<Int, u32>,
  stack: [u32],
  free_count: Int,
) -> Bool {
  free_count <= stack.size
    and (every at in 0..free_count { stack[at] < roles.size and roles[stack[at]] == :free(at) })
    and (every page, frame in mapped { frame < roles.size and roles[frame] == :behind(page) })
    and every frame, role in roles {
      if role is :behind(page) { mapped.get(page) is some(found) and found == frame }
    }
}

// Each frame's layout suits its page, and agrees with its marks.
spec fn are_laid_out(roles: [Role], layouts: [Layout], marks: [[u8; max_slots]]) -> Bool {
  roles.size == layouts.size == marks.size
    and (every frame, layout in layouts {
      layout.live_count == marks[frame].count(mark => mark != 0)
    })
    and (every frame, layout in layouts {
      match roles[frame] {
        :free(_) => layout.live_count == 0
        :behind(page) => layout.is_for(page)
      }
    })
    and every frame, layout in layouts {
      every slot, mark in marks[frame] { mark == 0 or layout.can_hold(slot, mark - 1) }
    }
}

spec fn is_large_block_on(page: Int, start: Int, size: Int) -> Bool {
  size > max_small_size
    and start % page_size == 0
    and page_size <= start <= page * page_size < start + size <= page_limit * page_size
}

// Whether its fields agree, as a large block's or else as a group's.
spec fn Layout.is_valid(self) -> Bool {
  if @is_large() { return @reciprocal == 0 }
  @group < group_count
    and @slot_size == slot_size_of(@group)
    and @reciprocal == (1 << reciprocal_bits).ceil_div(@slot_size)
}

spec fn Layout.is_for(self, page: Int) -> Bool {
  @is_valid()
    and 1 <= page < page_limit
    and if @is_large() {
      is_large_block_on(page, @start, @slot_size)
    } else {
      @start == page * page_size
    }
}

// Whether that slot can have a block with so much padding.
spec fn Layout.can_hold(self, slot: Int, padding: Int) -> Bool {
  if @is_large() { return slot == 0 and padding == 0 }
  0 <= slot < max_slots
    and (slot + 1) * @slot_size <= page_size
    and 0 <= padding <= min(@slot_size, max_padding)
}

// The slot that has that offset in the page.
spec fn Layout.slot_at(self, offset: Int) -> Int {
  if @is_large() or @slot_size == 0 { 0 } else { offset / @slot_size }
}

spec fn extent_in(layout: Layout, marks: [u8], places: [u16], offset: Int) -> Extent? {
  slot = layout.slot_at(offset)
  mark = marks.get(slot) else 0
  if mark == 0 { return none }
  start = layout.start + slot * layout.slot_size
  room = if layout.is_large() {
    layout.slot_size.ceil_div(page_size) * page_size
  } else {
    layout.slot_size
  }

  made_at = places.get(slot) else 0
  Extent { start, size: layout.slot_size - (mark - 1), end: start + room, made_at }
}

// A frame's count of live blocks is never above 0 with no block to show for it.
pub proof fn held_page_has_block(region: Region, page: Int) {
  require region.is_held(page)
  claim any address in page * page_size..(page + 1) * page_size {
    region.extent_at(address) is not none
  }

  frame = region.mapped.get(page) else never
  layout = region.layouts[frame]
  if region.marks[frame].find_where(mark => mark != 0) is some(slot) {
    prove region.extent_at(page * page_size + slot * layout.slot_size) is not none
  }
}

// Each frame that has a live block is behind a page of its own.
proof fn held_frames_are_mapped(region: Region) {
  claim region.layouts.count(layout => layout.live_count > 0) <= region.mapped.size()

  held = range_list(0, region.layouts.size).filter(frame => region.layouts[frame].live_count > 0)
  prove held.size == region.layouts.count(layout => layout.live_count > 0)
  pigeonhole(
    held,
    frame => if region.roles.get(frame) is some(:behind(page)) { page } else { 0 },
    region.mapped.keys(),
  )
}

// The list has each live block once, lowest address first.
pub proof fn blocks_are_listed(region: Region, end: Int) {
  spec blocks = region.blocks_below(end)

  claim every block in blocks { block.start < end and region.extent_at(block.start) == block }
  claim every later in 0..blocks.size {
    every at in 0..later { blocks[at].start < blocks[later].start }
  }

  claim every address in 0..end {
    if region.is_start(address) {
      any block in blocks { block.start == address }
    }
  }

  decreases max(end, 0)

  if end > 0 { blocks_are_listed(region, end - 1) }
}

pub spec fn Region.is_start(self, address: Int) -> Bool {
  @extent_at(address) is some(block) and block.start == address
}

proof fn gap_adds_no_block(region: Region, from: Int, to: Int) {
  require from <= to and every address in from..to { not region.is_start(address) }
  claim region.blocks_below(to) == region.blocks_below(from)
  decreases to - from

  if from < to { gap_adds_no_block(region, from, to - 1) }
}

// No block starts between the frames before `at` in the line, and the rest.
proof fn nothing_is_skipped(region: Region, frames: [u32], at: Int, from: Int, to: Int) {
  require is_line_of(frames, region.layouts) and 0 <= at <= frames.size
  require 0 <= from <= to and from % page_size == 0 and to % page_size == 0
  require every earlier in 0..at { region.layouts[frames[earlier]].start < from }
  require at == frames.size or to == region.layouts[frames[at]].start
  claim region.blocks_below(to) == region.blocks_below(from)

  prove every address in from..to { not region.is_start(address) } by {
    if region.is_start(address) {
      prove every later in at..frames.size {
        start_at(frames, at, region.layouts) <= start_at(frames, later, region.layouts)
      }
    }
  }

  gap_adds_no_block(region, from, to)
}

// Where that slot begins, or the end of the layout's first page if that's sooner.
spec fn Layout.edge(self, slot: Int) -> Int {
  @start + min(slot * if @is_large() { page_size } else { @slot_size }, page_size)
}

// The only block that can start between two edges is the slot's own.
proof fn slot_adds_its_block(region: Region, frame: u32, slot: Int) {
  require region.has_whole_blocks() and 0 <= slot < max_slots
  require frame < region.layouts.size and region.layouts[frame].live_count > 0

  spec layout = region.layouts[frame]
  spec lower = region.blocks_below(layout.edge(slot))

  claim if region.block_in(frame, slot) is some(block) {
    region.extent_at(block.start) is some(extent)
      and extent.matches(region.record_of(block, 0))
      and 0 <= extent.start < extent.end
      and region.blocks_below(layout.edge(slot + 1)) == lower + [extent]
  } else {
    region.blocks_below(layout.edge(slot + 1)) == lower
  }

  :behind(page) = region.roles[frame] else never
  from = layout.edge(slot)
  to = layout.edge(slot + 1)
  is_live = region.marks[frame][slot] != 0
  if layout.is_large() {
    prove region.marks[frame][0] != 0
    extent = region.extent_at(page * page_size) else never
    prove every address in layout.start..layout.start + page_size {
      region.extent_at(address) == extent
    }
  } else {
    prove every address in from..to {
      address / page_size == page and layout.slot_at(address % page_size) == slot
    }
  }

  prove every address in from..to { region.is_start(address) == (is_live and address == from) }
  if is_live { prove from < to }
  gap_adds_no_block(region, from + Int(is_live), to)
}
