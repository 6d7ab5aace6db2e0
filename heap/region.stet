// The fixed region of real bytes, cut into frames of one page each, with a mark for each slot that
// holds a live block. The marks are kept apart from the bytes, where no write to a block can reach
// them.
//
// This file is about frames and slots. walk.stet visits the live blocks in order of address, and
// recording.stet makes their records.
import ./addresses { page_limit }
import ./groups {
  Group, alignment, group_count, is_slot, max_padding, max_small_size, page_size, slot_size_of,
}
import ./memory { resident_list }
import ./page_table { FrameCount }
import ./places { Place }

part frame_order, recording, walk, proofs/frame_order, proofs/region, proofs/walk

const max_slots = page_size / alignment

// Every access has to find its slot, and multiplying by a reciprocal is much faster than dividing.
// With this many bits, the answer is exact for every offset in a page.
const reciprocal_bits = 24

// How a frame is cut into slots. `start` is the virtual address of the first.
//
// Each of a large block's frames has one slot, which is the whole block and so may start on an
// earlier page. Its reciprocal is 0, which sends every address there, and it has no use for
// `group`.
data Layout { start: Int, slot_size: Size, reciprocal: u32, live_count: u16, group: u8 }

// Whether it's a large block's frame, and not a group's.
spec fn Layout.is_large(self) -> Bool { @slot_size > max_small_size }

// A live block, and where its mark is.
pub data Block { start: Int, size: Int, frame: u32, slot: Int }

// A live block, as proofs see it. Its addresses are start..end, which takes in any padding.
pub spec data Extent { start: Int, size: Int, end: Int, made_at: Int }

pub spec fn Extent.has(self, address: Int) -> Bool { @start <= address < @end }

pub type Region {
  pages: List<[u8; page_size]>,
  layouts: List<Layout>,
  // A slot's mark is 0 if it has no live block, and otherwise one more than the block's padding.
  marks: List<[u8; max_slots]>,
  // Where each slot's live block was made. It's left empty if that can only be place 0.
  places: List<[u16; max_slots]>,
  pub readonly has_places: Bool,
  // The first free_count of these are a stack of the frames that aren't in use.
  free_frames: List<u32>,
  pub readonly free_count: Size,
  // The frame that was taken for each virtual page, and what each frame is doing.
  pub readonly mapped: ProofOnly<SpecMap<Int, u32>>,
  roles: ProofOnly<List<Role>>,
}
  claim @pages.size == @layouts.size == @marks.size == @free_frames.size == @roles.size
  claim @places.size == if @has_places { @layouts.size } else { 0 }
  claim @mapped.size() + @free_count == @layouts.size <= 0xffff_ffff
  claim are_assigned(@roles, @mapped, @free_frames, @free_count)
  claim are_laid_out(@roles, @layouts, @marks)

  claim every pub method except [page] { @capacity() == (old self).capacity() }

// How many frames it has.
pub spec fn Region.capacity(self) -> Int { @layouts.size }

// The live block that has the address.
pub spec fn Region.extent_at(self, address: Int) -> Extent? {
  if address < 0 { return none }
  frame = try @mapped.get(address / page_size)
  places = if @has_places { @places[frame][..] } else { [] }
  extent_in(@layouts[frame], @marks[frame], places, address % page_size)
}

// Whether all of each live block's addresses lead to that block.
pub spec fn Region.has_whole_blocks(self) -> Bool {
  every address: Int {
    if @extent_at(address) is some(block) {
      every inside in block.start..block.end { @extent_at(inside) == block }
    }
  }
}

// The real byte behind the address, or 0 if there's none.
pub spec fn Region.byte_at(self, address: Int) -> u8 {
  if address < 0 { return 0 }
  frame = @mapped.get(address / page_size) else return 0
  @pages[frame][address % page_size]
}

// The group that a mapped page was taken for, unless it's a large block's.
pub spec fn Region.group_on(self, page: Int) -> Int? {
  layout = @layouts[try @mapped.get(page)]
  if layout.is_large() { none } else { Int(layout.group) }
}

// Whether the page is mapped, and has a live block.
pub spec fn Region.is_held(self, page: Int) -> Bool {
  @mapped.get(page) is some(frame) and @layouts[frame].live_count > 0
}

// Whether all the other pages have the same blocks and bytes as they did.
pub spec fn Region.only_changed(self, before: Region, page: Int) -> Bool {
  (every other: Int {
    other == page
      or (@group_on(other) == before.group_on(other) and @is_held(other) == before.is_held(other))
  })
    and every address: Int {
      address / page_size == page
        or (@extent_at(address) == before.extent_at(address)
          and @byte_at(address) == before.byte_at(address))
    }
}

pub fn Region.new(frame_count: FrameCount, has_places: Bool) -> Region {
  claim result.mapped.is_empty() and result.capacity() == frame_count
  claim result.has_places == has_places

  unused = Layout { start: 0, slot_size: 0, reciprocal: 0, live_count: 0, group: 0 }
  Region {
    pages: resident_list(frame_count, [u8(0); page_size]),
    layouts: resident_list(frame_count, unused),
    marks: resident_list(frame_count, [u8(0); max_slots]),
    places: resident_list(if has_places { frame_count } else { 0 }, [u16(0); max_slots]),
    has_places,
    free_frames: List.filled_by(frame_count, index => u32(frame_count - 1 - index)),
    free_count: frame_count,
    mapped: proof_only(SpecMap<Int, u32>()),
    roles: proof_only(all_free(frame_count)),
  }
}

// Removes every block, and frees every frame. A frame's bytes are zeroed when it's next taken.
pub fn Region.clear(edit self) {
  claim @mapped.is_empty()
  claim never panics

  count = @layouts.size
  for frame in 0..count {
    if @layouts[frame].live_count > 0 {
      @marks[frame].fill(0)
      @layouts[frame].live_count = 0
    }

    @free_frames[frame] = u32(count - 1 - frame)
  }

  @free_count = count
  @mapped = proof_only(SpecMap<Int, u32>())
  @roles = proof_only(all_free(count))
}

// Takes a free frame for a group's page, whose address is `start`.
pub fn Region.take_for_group(edit self, group: Group, start: Int) -> u32 {
  spec page = start / page_size

  proved require @can_take(page) and start % page_size == 0
  claim @took(old self, page, result)
  claim @group_on(page) == group and not @is_held(page)
  claim every address in start..start + page_size { @extent_at(address) is none }

  slot_size = slot_size_of(group)
  reciprocal = u32((1 << reciprocal_bits).ceil_div(slot_size))
  layout = Layout { start, slot_size, reciprocal, live_count: 0, group: u8(group) }
  @take_frame(layout, proof_only(page))
}

// Takes a free frame for one of the pages of a large block, which is live from now on.
pub fn Region.take_for_large_block(
  edit self,
  start: Int,
  size: Size,
  made_at: Place,
  page: ProofOnly<Int>,
) -> u32 {
  spec extent = Extent { start, size, end: start + size.ceil_div(page_size) * page_size, made_at }

  proved require @can_take(page) and is_large_block_on(page, start, size)
  proved require @has_places or made_at == 0
  claim @took(old self, page, result)
  claim @group_on(page) is none and @is_held(page)
  claim every address in page * page_size..(page + 1) * page_size { @extent_at(address) == extent }

  layout = Layout { start, slot_size: size, reciprocal: 0, live_count: 0, group: 0 }
  frame = @take_frame(layout, page)
  @mark(frame, start, size, made_at)
  frame
}

// Whether there's a free frame, and the page is one that could be given it.
pub spec fn Region.can_take(self, page: Int) -> Bool {
  @free_count > 0 and 1 <= page < page_limit and not @mapped.has(page)
}

// Whether the page has just been given that frame, with its bytes all 0.
pub spec fn Region.took(self, before: Region, page: Int, frame: u32) -> Bool {
  frame < @capacity()
    and identical(@mapped, before.mapped.with_entry(page, frame))
    and @only_changed(before, page)
    and every address in page * page_size..(page + 1) * page_size { @byte_at(address) == 0 }
}

// The frame is zeroed, so that a new block never shows what a dead one held.
fn Region.take_frame(edit self, layout: Layout, page: ProofOnly<Int>) -> u32 {
  proved require @can_take(page) and layout.is_for(page) and layout.live_count == 0
  claim @took(old self, page, result) and @layouts[result] == layout

  @free_count -= 1
  frame = @free_frames[@free_count]
  @layouts[frame] = layout
  @mapped = proof_only(@mapped.with_entry(page, frame))
  @roles = proof_only(@roles.with_item_at(frame, :behind(page)))
  @page(frame).fill(0)
  frame
}

// The frame has to be empty, which leaves all of its marks at 0 for its next use.
pub fn Region.recycle(edit self, frame: u32, page: ProofOnly<Int>) {
  require @is_empty(frame)
  proved require @mapped.get(page) == frame
  claim @recycled(old self, page)

  @mapped = proof_only(@mapped.without(page))
  @roles = proof_only(@roles.with_item_at(frame, :free(@free_count)))
  @free_frames[@free_count] = frame
  @free_count += 1
}

// Whether the page's frame has just been freed, and no block has changed.
pub spec fn Region.recycled(self, before: Region, page: Int) -> Bool {
  identical(@mapped, before.mapped.without(page))
    and @free_count == before.free_count + 1
    and @only_changed(before, page)
    and every address: Int { @extent_at(address) == before.extent_at(address) }
}

pub fn Region.page(self, frame: u32) -> edit [u8] { @pages[frame][..] }

pub fn Region.is_empty(self, frame: u32) -> Bool { @layouts[frame].live_count == 0 }

pub fn Region.group_in(self, frame: u32) -> Group { @layouts[frame].group }

// Makes a small block live, in an empty slot of its group's page.
pub fn Region.add_block(edit self, frame: u32, address: Int, size: Size, made_at: Place) {
  spec page = address / page_size
  spec slot_size = slot_size_of((old self).group_on(page) else 0)
  spec extent = Extent { start: address, size, end: address + slot_size, made_at }

  proved require @mapped.get(page) == frame and @group_on(page) is not none
  proved require is_slot(address, slot_size) and size <= slot_size <= size + max_padding
  proved require @extent_at(address) is none
  proved require @has_places or made_at == 0
  claim @only_marked(old self, page) and @is_held(page)
  claim every other: Int {
    @extent_at(other) == if extent.has(other) { extent } else { (old self).extent_at(other) }
  }

  @mark(frame, address, size, made_at)
}

// Whether nothing has changed but which blocks are live on that page.
pub spec fn Region.only_marked(self, before: Region, page: Int) -> Bool {
  identical(@mapped, before.mapped)
    and @only_changed(before, page)
    and @group_on(page) == before.group_on(page)
    and every address: Int { @byte_at(address) == before.byte_at(address) }
}

inline fn Region.mark(edit self, frame: u32, address: Int, size: Size, made_at: Place) {
  proved require frame < @layouts.size and @roles[frame] is :behind(_)
  proved require @layouts[frame].can_hold(
    @layouts[frame].slot_of(address),
    @layouts[frame].slot_size - size,
  )
  proved require @marks[frame][@layouts[frame].slot_of(address)] == 0

  edit layout = @layouts[frame]
  @marks[frame][layout.slot_of(address)] = u8(layout.slot_size - size + 1)
  layout.live_count += 1
  if @has_places { @places[frame][layout.slot_of(address)] = u16(made_at) }
}

// Removes the block that has the address, from that address's page.
pub fn Region.remove_block(edit self, frame: u32, slot: Int, address: ProofOnly<Int>) {
  spec page = address / page_size
  spec removed = (old self).extent_at(address) else Extent { start: 0, size: 0, end: 0, made_at: 0 }

  proved require @is_in_slot(address, frame, slot) and @extent_at(address) is not none
  claim @only_marked(old self, page)
  claim if @group_on(page) is none { not @is_held(page) }
  claim every other: Int {
    is_removed = removed.has(other) and other / page_size == page
    @extent_at(other) == if is_removed { none } else { (old self).extent_at(other) }
  }

  @marks[frame][slot] = 0
  @layouts[frame].live_count -= 1
}

// Whether that's the frame and the slot that the address is in.
pub spec fn Region.is_in_slot(self, address: Int, frame: u32, slot: Int) -> Bool {
  address >= 0
    and @mapped.get(address / page_size) == frame
    and slot == @layouts[frame].slot_at(address % page_size)
}

// Returns the live block whose slot has that address, given the frame behind the address's page.
pub inline fn Region.find_block(self, frame: u32, address: Int) -> Block? {
  proved require address >= 0 and @mapped.get(address / page_size) == frame
  claim (result is none) == (@extent_at(address) is none)
  claim if result is some(block) and @extent_at(address) is some(extent) {
    block.start == extent.start
      and block.size == extent.size
      and @is_in_slot(address, block.frame, block.slot)
  }

  claim if result is some(block) { block.frame < @capacity() and 0 <= block.slot < max_slots }

  @block_in(frame, @layouts[frame].slot_of(address))
}

inline fn Region.block_in(self, frame: u32, slot: Int) -> Block? {
  layout = @layouts[frame]
  mark = @marks[frame][slot]
  if mark == 0 { return none }
  start = layout.start + slot * layout.slot_size
  Block { start, size: layout.slot_size - (mark - 1), frame, slot }
}

// Where a live block was made.
pub fn Region.place_of(self, block: Block) -> Place {
  claim every address: Int {
    if @is_in_slot(address, block.frame, block.slot) and @extent_at(address) is some(extent) {
      result == extent.made_at
    }
  }

  if @has_places { @places[block.frame][block.slot] } else { 0 }
}

// The address just past a live block's padding.
pub fn Region.end_of(self, block: Block) -> Int {
  claim if @is_in_slot(block.start, block.frame, block.slot)
      and @extent_at(block.start) is some(extent)
      and (extent.start, extent.size) == (block.start, block.size) {
    result == extent.end
  }

  slot_size = @layouts[block.frame].slot_size
  block.start + if slot_size > max_small_size { block.size.round_up(page_size) } else { slot_size }
}

fn Layout.slot_of(self, address: Int) -> Int {
  claim if @is_valid() and address >= 0 { result == @slot_at(address % page_size) }

  ((address & (page_size - 1)) * @reciprocal) >> reciprocal_bits
}
