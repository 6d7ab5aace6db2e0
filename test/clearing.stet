// Clears a 256 MiB heap that's full of small blocks, and one whose frames are out of order, and
// checks that the next run has all of the room each time.
import onceheap { Address, FreedBlock, OnceHeap, page_size }
import random
import ./helpers/check { check }

const page_count = 65_536
const depth = 100_000

// There have to be at least `depth` live blocks, so that the highest of them take every record.
fn clear_and_check(edit heap: OnceHeap) {
  blocks = heap.list()
  heap.set_place(1)
  heap.clear()
  check(heap.pages_in_use() == 0 and heap.table_parts() == 0, "a page was never recycled")
  check(heap.list().is_empty() and heap.live_blocks == 0, "a block is still live")
  for block in blocks {
    check(not heap.is_live(block.start), "an old address is live")
  }

  for block in blocks.last_items(depth) {
    freed = FreedBlock { start: block.start, size: block.size, made_at: 0, freed_at: 1 }
    check(heap.describe(block.start) == :freed(freed), "a high block's record is wrong or missing")
  }

  for block in blocks[..blocks.size - depth].last_items(depth) {
    check(heap.describe(block.start) == :no_record(block.start), "a low block's record was kept")
  }
}

fn fill_with_small_blocks(edit heap: OnceHeap) {
  for _ in 0..page_count * 256 { _ = heap.allocate(16, :short) }
  check(heap.pages_in_use() == page_count, "the heap isn't full")
}

// Frees blocks at random, so that later pages get frames from all over the region.
fn churn(edit heap: OnceHeap, edit rng: random.Rng) {
  var blocks = List<Address>()
  for _ in 0..1_000_000 {
    size = rng.below(if rng.below(64) == 0 { 17_000 } else { 256 })
    blocks.push(heap.allocate(size, :short))
    if blocks.size > 2 * depth { heap.free(blocks.swap_remove(rng.below(blocks.size))) }
  }
}

fn main() {
  var heap = OnceHeap.new(page_count, 2, depth), rng = random.new(1)
  churn(edit heap, edit rng)
  clear_and_check(edit heap)
  fill_with_small_blocks(edit heap)
  clear_and_check(edit heap)
  _ = heap.allocate(page_count * page_size, :short)
}
