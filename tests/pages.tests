// How a page fills and closes, for every size of block that fits on one.
import onceheap { Address, OnceHeap, page_size }

// The plain version in model.tests asks the heap which pages are open, so this checks that they
// close on time.
test "a page closes with the last block that fits on it, whatever the size" {
  for size in 0..=page_size {
    var measured = OnceHeap.new(2), fits = 0
    while Int(measured.allocate(size, :medium)) < 2 * page_size { fits += 1 }

    var heap = OnceHeap.new(1)
    for block in List.filled_by(fits, _ => heap.allocate(size, :medium)) { heap.free(block) }
    expect heap.pages_in_use() == 0 and heap.table_parts() == 0
  }
}

// The test above counts what the heap puts on a page, so this checks that no more would have fit.
test "a page is filled from end to end, and takes at most twice its blocks' size" {
  for size in 0..=page_size / 2 {
    var heap = OnceHeap.new(1)
    first = heap.allocate(size, :medium)
    slot_size = Int(heap.allocate(size, :medium) - first)
    fits = page_size / slot_size
    for slot in 2..fits {
      expect heap.allocate(size, :medium) == first + Address(slot * slot_size)
    }

    expect heap.allocate(size, :medium) fails :out_of_memory
    expect page_size <= 2 * fits * max(size, 8)
  }
}
