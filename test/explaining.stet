// Explains a heap that has the most places, a million records and a million live blocks, after its
// region has been used many times over.
import onceheap { Address, FreedBlock, LiveBlock, OnceHeap, ReportRow }
import random
import ./helpers/check { check }

const page_count = 4096
const place_count = 65_536
const depth = 16

// Makes a block somewhere and frees it, at each place in turn.
fn free_everywhere(edit heap: OnceHeap, edit rng: random.Rng) -> List<FreedBlock> {
  List.filled_by(place_count, freed_at => {
    made_at = rng.below(place_count)
    size = 1 + rng.below(if rng.below(16) == 0 { 17_000 } else { 256 })
    heap.set_place(made_at)
    start = heap.allocate(size, :short)
    heap.set_place(freed_at)
    heap.free(start)
    FreedBlock { start, size, made_at, freed_at }
  })
}

fn main() {
  var heap = OnceHeap.new(page_count, place_count, depth), rng = random.new(1)
  rounds = List.filled_by(3 * depth, _ => free_everywhere(edit heap, edit rng))

  // Each page has 256 blocks from as many places, and each place has a block on 16 pages.
  live = List.filled_by(page_count * 256, index => {
    made_at = index % place_count
    heap.set_place(made_at)
    LiveBlock { start: heap.allocate(10, :long), size: 10, made_at }
  })

  check(heap.pages_in_use() == page_count, "the heap isn't full")
  check(heap.list() == live, "the list is wrong")
  rows =
    List.filled_by(place_count, place => ReportRow { place, blocks: 16, bytes: 160, pages: 16 })
  check(heap.report() == rows, "the report is wrong")
  for block in live {
    check(heap.describe(block.start) == :live(block), "a live block is wrong")
  }

  for block in rounds[2 * depth - 1] {
    check(heap.describe(block.start) == :no_record(block.start), "an old record was kept")
  }

  for blocks in rounds[2 * depth..] {
    for block in blocks {
      last = block.start + Address(block.size - 1)
      check(heap.describe(last) == :freed(block), "a recent record is wrong or missing")
    }
  }
}
