// What it means for frames to be in order, and to be partway there.
part of region

// Whether those are just the frames that have a live block, lowest start first.
spec fn is_walk_order(frames: [u32], layouts: [Layout]) -> Bool {
  are_held_frames(frames, layouts) and are_in_order(frames, layouts)
}

spec fn are_held_frames(frames: [u32], layouts: [Layout]) -> Bool {
  (every frame in frames { frame < layouts.size and layouts[frame].live_count > 0 })
    and (every frame, layout in layouts {
      if layout.live_count > 0 {
        any at in 0..frames.size { frames[at] == frame }
      }
    })
}

spec fn are_frames(frames: [u32], layouts: [Layout]) -> Bool {
  every frame in frames { frame < layouts.size }
}

spec fn start_at(frames: [u32], at: Int, layouts: [Layout]) -> Int {
  if 0 <= at < frames.size and frames[at] < layouts.size { layouts[frames[at]].start } else { 0 }
}

spec fn are_in_order(frames: [u32], layouts: [Layout]) -> Bool { is_settled(frames, 0, layouts) }

// Whether each frame from `end` on starts no earlier than any that's before it.
spec fn is_settled(frames: [u32], end: Int, layouts: [Layout]) -> Bool {
  every later in end..frames.size {
    every at in 0..later {
      start_at(frames, at, layouts) <= start_at(frames, later, layouts)
    }
  }
}

// Whether no frame in root..end has a child there that starts later.
spec fn is_tree(frames: [u32], root: Int, end: Int, layouts: [Layout]) -> Bool {
  every below in 1..end {
    parent = (below - 1) / 2
    if parent >= root {
      start_at(frames, below, layouts) <= start_at(frames, parent, layouts)
    }
  }
}

proof fn root_is_latest(frames: [u32], end: Int, at: Int, layouts: [Layout]) {
  require is_tree(frames, 0, end, layouts) and 0 <= at < end
  claim start_at(frames, at, layouts) <= start_at(frames, 0, layouts)
  decreases at

  if at > 0 { root_is_latest(frames, end, (at - 1) / 2, layouts) }
}
