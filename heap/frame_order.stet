// Puts frames in order of address without taking any memory, so that a clear can't run out of it.
part of region

// Puts the frames that have a live block at the front of `line`, lowest start first, and returns
// how many there are.
fn line_up(edit line: [u32], layouts: [Layout]) -> Size {
  proved require layouts.count(layout => layout.live_count > 0) <= line.size
  proved require layouts.size <= 0xffff_ffff
  claim result <= line.size and is_line_of(line[..result], layouts)
  claim never panics
  claim terminates

  var count = 0
  for frame, layout in layouts {
    invariant count == layouts[..frame].count(other => other.live_count > 0)
    invariant every at in 0..count { line[at] < frame and layouts[line[at]].live_count > 0 }
    invariant every other in 0..frame {
      if layouts[other].live_count > 0 { line[..count].has(u32(other)) }
    }

    if layout.live_count == 0 { continue }
    line[count] = u32(frame)
    count += 1
  }

  sort_by_start(edit line[..count], layouts)
  count
}

// A heapsort. The prelude's sorts may allocate, and sort_unstable doesn't claim to sort.
fn sort_by_start(edit frames: [u32], layouts: [Layout]) {
  proved require are_frames(frames, layouts)
  claim is_permutation(frames, old frames) and are_in_order(frames, layouts)
  claim never panics
  claim terminates

  for root in reverse 0..frames.size / 2 {
    invariant are_frames(frames, layouts) and is_permutation(frames, old frames)

    // The tree is built from its leaves up, and ends with the latest frame at its root.
    invariant is_tree(frames, root, frames.size, layouts)

    sift_down(edit frames, root, frames.size, layouts)
  }

  for end in reverse 0..frames.size {
    invariant is_tree(frames, 0, end, layouts) and is_settled(frames, end, layouts)

    prove every at in 0..=end {
      start_at(frames, at, layouts) <= start_at(frames, 0, layouts)
    } by {
      root_is_latest(frames, end + 1, at, layouts)
    }

    frames.swap(0, end)
    sift_down(edit frames, 0, end, layouts)
  }
}

// Moves the frame at `root` down the tree in frames[..end], until no child of it starts later.
fn sift_down(edit frames: [u32], root: Size, end: Size, layouts: [Layout]) {
  proved require root <= end <= frames.size and are_frames(frames, layouts)
  proved require is_tree(frames, root + 1, end, layouts)
  claim are_frames(frames, layouts) and is_permutation(frames, old frames)
  claim is_tree(frames, root, end, layouts)
  claim if is_settled(old frames, end, layouts) { is_settled(frames, end, layouts) }
  claim never panics
  claim terminates

  var at = root
  while 2 * at + 1 < end {
    invariant every below in 1..end {
      parent = (below - 1) / 2
      if parent >= root and parent != at {
        start_at(frames, below, layouts) <= start_at(frames, parent, layouts)
      }
    }

    invariant every below in 1..end {
      if (below - 1) / 2 == at and at > root {
        start_at(frames, below, layouts) <= start_at(frames, (at - 1) / 2, layouts)
      }
    }

    decreases end - at

    var child = 2 * at + 1
    if child + 1 < end and layouts[frames[child]].start < layouts[frames[child + 1]].start {
      child += 1
    }

    if layouts[frames[child]].start <= layouts[frames[at]].start { return }
    frames.swap(at, child)
    at = child
  }
}
