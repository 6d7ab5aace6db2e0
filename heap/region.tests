import ./groups { group_count, group_of }

test "every offset in a page is given the slot that dividing would give it" {
  for group in 0..group_count {
    var region = Region.new(1, false)
    layout = region.layouts[region.take_for_group(group, 0x5000)]
    for offset in 0..page_size {
      expect layout.slot_of(0x5000 + offset) == offset / slot_size_of(group)
    }
  }
}

test "a block is found from anywhere in its slot, until it's removed" {
  var region = Region.new(2, true)
  frame = region.take_for_group(group_of(40, :short), 0x5000)
  region.add_block(frame, 0x5030, 40, 7)
  block = Block { start: 0x5030, size: 40, frame, slot: 1 }
  expect region.find_block(frame, 0x5030) == block and region.find_block(frame, 0x505f) == block
  expect region.find_block(frame, 0x502f) is none and region.find_block(frame, 0x5060) is none
  expect not region.is_empty(frame)
  expect region.place_of(block) == 7 and region.end_of(block) == 0x5060

  region.remove_block(frame, block.slot, proof_only(block.start))
  expect region.find_block(frame, 0x5030) is none and region.is_empty(frame)
}

test "a recycled frame comes back zeroed" {
  var region = Region.new(1, false)
  frame = region.take_for_group(0, 0x1000)
  region.page(frame).fill(7)
  expect region.free_count == 0
  region.recycle(frame, proof_only(1))
  expect region.take_for_group(5, 0x2000) == frame and region.page(frame).all(byte => byte == 0)
}

// The starts are from a small range, so that there are ties, as a large block's frames are.
test "the frames that have a live block are put in order, in both ways" (frames: List<(u8, Bool)>) {
  layouts = frames.map(((start, is_live)) => {
    Layout { start: start % 32, slot_size: 0, reciprocal: 0, live_count: u16(is_live), group: 0 }
  })

  live = List.filled_by(frames.size, frame => u32(frame)).filter(frame => frames[frame].1)
  var room = List.filled(live.size + each(0, 1), u32(0))
  expect put_frames_in_order(edit room, layouts) == live.size
  for ordered in [copy room[..live.size], frames_in_order(layouts)] {
    expect ordered.sorted() == live
    expect ordered.map(frame => layouts[frame].start).is_sorted()
  }
}
