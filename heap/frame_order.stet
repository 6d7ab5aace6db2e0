// Finds the frames that a walk has to visit, and puts them in order of address.
//
// There are two ways. The list and the report mustn't change the heap, but may take memory, so they
// sort a list of their own with the prelude's fast sort. A clear may change the heap, but mustn't
// take memory, so it uses room that the region has to spare, and a slower sort.
part of region

// Returns the frames that have a live block, lowest start first.
fn frames_in_order(layouts: [Layout]) -> List<u32> {
  proved require layouts.size <= 0xffff_ffff
  claim is_walk_order(result, layouts)

  var frames = List.filled(layouts.size, u32(0))
  count = find_held_frames(edit frames, layouts)
  frames.truncate(count)
  frames.sort_by_int(frame => layouts[frame].start)
  frames
}

// Puts the same frames at the front of `room`, and returns how many there are.
fn put_frames_in_order(edit room: [u32], layouts: [Layout]) -> Size {
  proved require layouts.count(layout => layout.live_count > 0) <= room.size
  proved require layouts.size <= 0xffff_ffff
  claim result <= room.size and is_walk_order(room[..result], layouts)
  claim never panics
  claim terminates

  count = find_held_frames(edit room, layouts)
  sort_by_start(edit room[..count], layouts)
  count
}

// Puts the frames that have a live block at the front of `frames`, and returns how many there are.
fn find_held_frames(edit frames: [u32], layouts: [Layout]) -> Size {
  proved require layouts.count(layout => layout.live_count > 0) <= frames.size
  proved require layouts.size <= 0xffff_ffff
  claim result <= frames.size and are_held_frames(frames[..result], layouts)
  claim never panics
  claim terminates

  var count = 0
  for frame, layout in layouts {
    invariant count == layouts[..frame].count(other => other.live_count > 0)

    if layout.live_count == 0 { continue }
    frames[count] = u32(frame)
    count += 1
  }

  count
}

// A heapsort. The prelude's sorts may allocate, and sort_unstable doesn't claim to sort.
fn sort_by_start(edit frames: [u32], layouts: [Layout]) {
  proved require are_frames(frames, layouts)
  claim is_permutation(frames, old frames) and are_in_order(frames, layouts)
  claim never panics
  claim terminates

  for root in reverse 0..frames.size / 2 {
    invariant are_frames(frames, layouts) and is_permutation(frames, old frames)

    // The tree is built from its leaves up, and ends with the latest frame at its root.
    invariant is_tree(frames, root, frames.size, layouts)

    sift_down(edit frames, root, frames.size, layouts)
  }

  for end in reverse 0..frames.size {
    invariant is_tree(frames, 0, end, layouts) and is_settled(frames, end, layouts)

    prove every at in 0..=end {
      start_at(frames, at, layouts) <= start_at(frames, 0, layouts)
    } by {
      root_is_latest(frames, end + 1, at, layouts)
    }

    frames.swap(0, end)
    sift_down(edit frames, 0, end, layouts)
  }
}

// Moves the frame at `root` down the tree in frames[..end], until no child of it starts later.
fn sift_down(edit frames: [u32], root: Size, end: Size, layouts: [Layout]) {
  proved require root <= end <= frames.size and are_frames(frames, layouts)
  proved require is_tree(frames, root + 1, end, layouts)
  claim are_frames(frames, layouts) and is_permutation(frames, old frames)
  claim is_tree(frames, root, end, layouts)
  claim if is_settled(old frames, end, layouts) { is_settled(frames, end, layouts) }
  claim never panics
  claim terminates

  var at = root
  while 2 * at + 1 < end {
    invariant every below in 1..end {
      parent = (below - 1) / 2
      if parent >= root and parent != at {
        start_at(frames, below, layouts) <= start_at(frames, parent, layouts)
      }
    }

    invariant every below in 1..end {
      if (below - 1) / 2 == at and at > root {
        start_at(frames, below, layouts) <= start_at(frames, (at - 1) / 2, layouts)
      }
    }

    decreases end - at

    var child = 2 * at + 1
    if child + 1 < end and layouts[frames[child]].start < layouts[frames[child + 1]].start {
      child += 1
    }

    if layouts[frames[child]].start <= layouts[frames[at]].start { return }
    frames.swap(at, child)
    at = child
  }
}
