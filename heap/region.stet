// The fixed region of real bytes, cut into frames of one page each, with a record of which slots in
// each frame hold a live block. The records are kept apart from the bytes, where no write to a
// block can reach them.
import ./groups { Group, alignment, page_size, slot_size_of }
import ./page_table { FrameCount }

const max_slots = page_size / alignment

// Every access has to find its slot, and multiplying by a reciprocal is much faster than dividing.
// With this many bits, the answer is exact for every offset in a page.
const reciprocal_bits = 24

// How a frame is cut into slots. `start` is the virtual address of the first.
//
// Each of a large block's frames has one slot, which is the whole block and so may start on an
// earlier page. Its reciprocal is 0, which sends every address there, and it has no use for
// `group`.
data Layout { start: Int, slot_size: Size, reciprocal: u32, live_count: u16, group: u8 }

// A live block, and where its record is.
pub data Block { start: Int, size: Int, frame: u32, slot: Int }

pub type Region {
  pages: List<[u8; page_size]>,
  layouts: List<Layout>,
  // A slot's mark is 0 if it has no live block, and otherwise one more than the block's padding.
  marks: List<[u8; max_slots]>,
  // The first free_count of these are a stack of the frames that aren't in use.
  free_frames: List<u32>,
  pub readonly free_count: Size,
}

pub fn Region.new(frame_count: FrameCount) -> Region {
  unused = Layout { start: 0, slot_size: 0, reciprocal: 0, live_count: 0, group: 0 }
  Region {
    pages: List.filled(frame_count, [u8(0); page_size]),
    layouts: List.filled(frame_count, unused),
    marks: List.filled(frame_count, [u8(0); max_slots]),
    free_frames: List.filled_by(frame_count, index => u32(frame_count - 1 - index)),
    free_count: frame_count,
  }
}

// Takes a free frame for a group's page, whose address is `start`.
pub fn Region.take_for_group(edit self, group: Group, start: Int) -> u32 {
  slot_size = slot_size_of(group)
  reciprocal = u32((1 << reciprocal_bits).ceil_div(slot_size))
  @take_frame(Layout { start, slot_size, reciprocal, live_count: 0, group: u8(group) })
}

// Takes a free frame for one of the pages of a large block, which is live from now on.
pub fn Region.take_for_large_block(edit self, start: Int, size: Size) -> u32 {
  frame = @take_frame(Layout { start, slot_size: size, reciprocal: 0, live_count: 0, group: 0 })
  @add_block(frame, start, size)
  frame
}

// The frame is zeroed, so that a new block never shows what a dead one held.
fn Region.take_frame(edit self, layout: Layout) -> u32 {
  @free_count -= 1
  frame = @free_frames[@free_count]
  @layouts[frame] = layout
  @page(frame).fill(0)
  frame
}

// The frame has to be empty, which leaves all of its marks at 0 for its next use.
pub fn Region.recycle(edit self, frame: u32) {
  require @is_empty(frame)

  @free_frames[@free_count] = frame
  @free_count += 1
}

pub fn Region.page(self, frame: u32) -> edit [u8] { @pages[frame][..] }

pub fn Region.is_empty(self, frame: u32) -> Bool { @layouts[frame].live_count == 0 }

pub fn Region.group_in(self, frame: u32) -> Group { @layouts[frame].group }

pub fn Region.add_block(edit self, frame: u32, address: Int, size: Size) {
  edit layout = @layouts[frame]
  @marks[frame][layout.slot_of(address)] = u8(layout.slot_size - size + 1)
  layout.live_count += 1
}

pub fn Region.remove_block(edit self, frame: u32, slot: Int) {
  @marks[frame][slot] = 0
  @layouts[frame].live_count -= 1
}

// Returns the live block whose slot has that address, given the frame behind the address's page.
pub inline fn Region.block_at(self, frame: u32, address: Int) -> Block? {
  layout = @layouts[frame]
  slot = layout.slot_of(address)
  mark = @marks[frame][slot]
  if mark == 0 { return none }
  start = layout.start + slot * layout.slot_size
  Block { start, size: layout.slot_size - (mark - 1), frame, slot }
}

fn Layout.slot_of(self, address: Int) -> Int {
  ((address & (page_size - 1)) * @reciprocal) >> reciprocal_bits
}
