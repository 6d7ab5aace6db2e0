import random

test "a leaf is pruned when its last page is unmapped" {
  var table = PageTable.new(4)
  table.map(16, 3)
  table.map(31, 0)
  table.map(32, 1)
  expect table.leaves_in_use == 2
  expect table.unmap(16) == 3 and table.leaves_in_use == 2
  expect table.unmap(31) == 0 and table.leaves_in_use == 1
  expect table.frame_of(16) is none and table.frame_of(31) is none and table.frame_of(32) == 1
}

test "a table for one frame can map any number of pages in turn" {
  var table = PageTable.new(1)
  for bit in 0..51 {
    table.map(1 << bit, 0)
    expect table.frame_of(1 << bit) == 0 and table.unmap(1 << bit) == 0
    expect table.frame_of(1 << bit) is none and table.leaves_in_use == 0
  }
}

// There are only eight buckets, so the chains get long enough to prune from their middles.
test "it agrees with a Map, and keeps just the leaves that it needs" (seed: u32) {
  var rng = random.new(seed), table = PageTable.new(7), model = Map<Int, u32>()
  pages = List.filled_by(12, _ => rng.below(1 << 50)).flat_map(page => [page, page + 1])
  for step in 0..150 {
    page = pages[rng.below(pages.size)]
    if model.swap_remove(page) is some(frame) {
      expect table.unmap(page) == frame
    } else if model.size < 7 {
      table.map(page, u32(step))
      model[page] = u32(step)
    }

    expect pages.all(other => table.frame_of(other) == model.get(other))
    expect table.leaves_in_use == Set.of(model.keys().map(other => other / leaf_size)).size
  }
}
