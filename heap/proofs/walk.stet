// Why a walk over the frames visits each live block once, lowest address first.
part of region

// Each frame that has a live block is behind a page of its own.
proof fn held_frames_are_mapped(region: Region) {
  claim region.layouts.count(layout => layout.live_count > 0) <= region.mapped.size()

  held = range_list(0, region.layouts.size).filter(frame => region.layouts[frame].live_count > 0)
  prove held.size == region.layouts.count(layout => layout.live_count > 0)
  pigeonhole(
    held,
    frame => if region.roles.get(frame) is some(:behind(page)) { page } else { 0 },
    region.mapped.keys(),
  )
}

// The list has each live block once, lowest address first.
pub proof fn blocks_are_listed(region: Region, end: Int) {
  spec blocks = region.blocks_below(end)

  claim every block in blocks { block.start < end and region.extent_at(block.start) == block }
  claim every later in 0..blocks.size {
    every at in 0..later { blocks[at].start < blocks[later].start }
  }

  claim every address in 0..end {
    if region.is_start(address) {
      any block in blocks { block.start == address }
    }
  }

  decreases max(end, 0)

  if end > 0 { blocks_are_listed(region, end - 1) }
}

pub spec fn Region.is_start(self, address: Int) -> Bool {
  @extent_at(address) is some(block) and block.start == address
}

proof fn gap_adds_no_block(region: Region, from: Int, to: Int) {
  require from <= to and every address in from..to { not region.is_start(address) }
  claim region.blocks_below(to) == region.blocks_below(from)
  decreases to - from

  if from < to { gap_adds_no_block(region, from, to - 1) }
}

// No block starts between the frames before `at` and the rest.
proof fn nothing_is_skipped(region: Region, frames: [u32], at: Int, from: Int, to: Int) {
  require is_walk_order(frames, region.layouts) and 0 <= at <= frames.size
  require 0 <= from <= to and from % page_size == 0 and to % page_size == 0
  require every earlier in 0..at { region.layouts[frames[earlier]].start < from }
  require at == frames.size or to == region.layouts[frames[at]].start
  claim region.blocks_below(to) == region.blocks_below(from)

  prove every address in from..to { not region.is_start(address) } by {
    if region.is_start(address) {
      prove every later in at..frames.size {
        start_at(frames, at, region.layouts) <= start_at(frames, later, region.layouts)
      }
    }
  }

  gap_adds_no_block(region, from, to)
}

// Where that slot begins, or the end of the layout's first page if that's sooner.
spec fn Layout.edge(self, slot: Int) -> Int {
  @start + min(slot * if @is_large() { page_size } else { @slot_size }, page_size)
}

// The only block that can start between two edges is the slot's own.
proof fn slot_adds_its_block(region: Region, frame: u32, slot: Int) {
  require region.has_whole_blocks() and 0 <= slot < max_slots
  require frame < region.layouts.size and region.layouts[frame].live_count > 0

  spec layout = region.layouts[frame]
  spec lower = region.blocks_below(layout.edge(slot))

  claim if region.block_in(frame, slot) is some(block) {
    region.extent_at(block.start) is some(extent)
      and (extent.start, extent.size) == (block.start, block.size)
      and (extent.end, extent.made_at) == (region.end_of(block), region.place_of(block))
      and 0 <= extent.start < extent.end
      and region.blocks_below(layout.edge(slot + 1)) == lower + [extent]
  } else {
    region.blocks_below(layout.edge(slot + 1)) == lower
  }

  :behind(page) = region.roles[frame] else never
  from = layout.edge(slot)
  to = layout.edge(slot + 1)
  is_live = region.marks[frame][slot] != 0
  if layout.is_large() {
    prove region.marks[frame][0] != 0
    extent = region.extent_at(page * page_size) else never
    prove every address in layout.start..layout.start + page_size {
      region.extent_at(address) == extent
    }
  } else {
    prove every address in from..to {
      address / page_size == page and layout.slot_at(address % page_size) == slot
    }
  }

  prove every address in from..to { region.is_start(address) == (is_live and address == from) }
  if is_live { prove from < to }
  gap_adds_no_block(region, from + Int(is_live), to)
}
