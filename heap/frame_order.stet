// Puts frames in order of address without taking any memory, so that a clear can't run out of it.
part of region

// Puts the frames that have a live block at the front of `line`, lowest start first, and returns
// how many there are.
fn line_up(edit line: [u32], layouts: [Layout]) -> Size {
  var count = 0
  for frame, layout in layouts {
    if layout.live_count == 0 { continue }
    line[count] = u32(frame)
    count += 1
  }

  sort_by_start(edit line[..count], layouts)
  count
}

// A heapsort. The prelude's sorts may allocate, and sort_unstable doesn't claim to sort.
fn sort_by_start(edit frames: [u32], layouts: [Layout]) {
  for root in reverse 0..frames.size / 2 { sift_down(edit frames, root, frames.size, layouts) }
  for end in reverse 1..frames.size {
    frames.swap(0, end)
    sift_down(edit frames, 0, end, layouts)
  }
}

// Moves the frame at `root` down the tree in frames[..end], until no child of it starts later.
fn sift_down(edit frames: [u32], root: Size, end: Size, layouts: [Layout]) {
  var at = root
  while 2 * at + 1 < end {
    var child = 2 * at + 1
    if child + 1 < end and layouts[frames[child]].start < layouts[frames[child + 1]].start {
      child += 1
    }

    if layouts[frames[child]].start <= layouts[frames[at]].start { return }
    frames.swap(at, child)
    at = child
  }
}
