// How a Region's layouts and marks stand for its live blocks.
part of region

// A frame is at a position in the stack of free frames, or is behind a virtual page.
spec type Role = free(Int) | behind(Int)

spec fn all_free(count: Int) -> [Role] {
  range_list(0, count).map(frame => Role.free(count - 1 - frame))
}

// Each frame is in the stack once, or else behind just one page.
spec fn are_assigned(
  roles: [Role],
  mapped: SpecMap<Int, u32>,
  stack: [u32],
  free_count: Int,
) -> Bool {
  free_count <= stack.size
    and (every at in 0..free_count { stack[at] < roles.size and roles[stack[at]] == :free(at) })
    and (every page, frame in mapped { frame < roles.size and roles[frame] == :behind(page) })
    and every frame, role in roles {
      if role is :behind(page) { mapped.get(page) is some(found) and found == frame }
    }
}

// Each frame's layout suits its page, and agrees with its marks.
spec fn are_laid_out(roles: [Role], layouts: [Layout], marks: [[u8; max_slots]]) -> Bool {
  roles.size == layouts.size == marks.size
    and (every frame, layout in layouts {
      layout.live_count == marks[frame].count(mark => mark != 0)
    })
    and (every frame, layout in layouts {
      match roles[frame] {
        :free(_) => layout.live_count == 0
        :behind(page) => layout.is_for(page)
      }
    })
    and every frame, layout in layouts {
      every slot, mark in marks[frame] { mark == 0 or layout.can_hold(slot, mark - 1) }
    }
}

spec fn is_large_block_on(page: Int, start: Int, size: Int) -> Bool {
  size > max_small_size
    and start % page_size == 0
    and page_size <= start <= page * page_size < start + size <= page_limit * page_size
}

// Whether its fields agree, as a large block's or else as a group's.
spec fn Layout.is_valid(self) -> Bool {
  if @is_large() { return @reciprocal == 0 }
  @group < group_count
    and @slot_size == slot_size_of(@group)
    and @reciprocal == (1 << reciprocal_bits).ceil_div(@slot_size)
}

spec fn Layout.is_for(self, page: Int) -> Bool {
  @is_valid()
    and 1 <= page < page_limit
    and if @is_large() {
      is_large_block_on(page, @start, @slot_size)
    } else {
      @start == page * page_size
    }
}

// Whether that slot can have a block with so much padding.
spec fn Layout.can_hold(self, slot: Int, padding: Int) -> Bool {
  if @is_large() { return slot == 0 and padding == 0 }
  0 <= slot < max_slots
    and (slot + 1) * @slot_size <= page_size
    and 0 <= padding <= min(@slot_size, max_padding)
}

// The slot that has that offset in the page.
spec fn Layout.slot_at(self, offset: Int) -> Int {
  if @is_large() or @slot_size == 0 { 0 } else { offset / @slot_size }
}

spec fn extent_in(layout: Layout, marks: [u8], places: [u16], offset: Int) -> Extent? {
  slot = layout.slot_at(offset)
  mark = marks.get(slot) else 0
  if mark == 0 { return none }
  start = layout.start + slot * layout.slot_size
  room = if layout.is_large() {
    layout.slot_size.ceil_div(page_size) * page_size
  } else {
    layout.slot_size
  }

  made_at = places.get(slot) else 0
  Extent { start, size: layout.slot_size - (mark - 1), end: start + room, made_at }
}

// A frame's count of live blocks is never above 0 with no block to show for it.
pub proof fn held_page_has_block(region: Region, page: Int) {
  require region.is_held(page)
  claim any address in page * page_size..(page + 1) * page_size {
    region.extent_at(address) is not none
  }

  frame = region.mapped.get(page) else never
  layout = region.layouts[frame]
  if region.marks[frame].find_where(mark => mark != 0) is some(slot) {
    prove region.extent_at(page * page_size + slot * layout.slot_size) is not none
  }
}
