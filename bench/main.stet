// Times the heap's calls on a 256 MiB region. Each load also checks its answers, at a size and an
// age that the tests don't reach.
import onceheap { Address, OnceHeap, page_size }
import random

const page_count = 65_536

fn timed<E>(name: Str, count: Int, work: fn() fails E) fails E {
  start = Clock.monotonic()
  work()
  nanoseconds = F64((Clock.monotonic() - start).micros()) * 1000.0 / F64(count)
  Console.print("{name.pad_end(44)}{nanoseconds.to_fixed(1).pad_start(8)} ns")
}

fn time_one_block(edit heap: OnceHeap) {
  rounds = 100_000_000
  timed("allocate and free one block", rounds, () => {
    for _ in 0..rounds { heap.free(heap.allocate(24, :short)) }
  })
}

// Each block holds its own address, and is freed when the queue comes back around to it.
fn time_queue(edit heap: OnceHeap) {
  var rng = random.new(1), queue = List.filled_by(10_000, _ => labeled(edit heap, 8))
  laps = 2000
  timed("allocate, store, load and free, mixed sizes", laps * queue.size, () => {
    for _ in 0..laps {
      for edit block in queue {
        check_label(heap, block)
        heap.free(block)
        block = labeled(edit heap, 8 + rng.below(250))
      }
    }
  })

  for block in queue { heap.free(block) }
}

fn time_loads(edit heap: OnceHeap, block_count: Int) {
  var rng = random.new(2)
  blocks = List.filled_by(block_count, _ => labeled(edit heap, 32))
  rounds = 20_000_000
  timed("load, among {block_count.with_commas()} blocks", rounds, () => {
    for _ in 0..rounds { check_label(heap, blocks[rng.below(block_count)]) }
  })

  for block in blocks { heap.free(block) }
  timed("refuse a load, among as many dead blocks", rounds, () => {
    for _ in 0..rounds {
      _ = heap.load_int(blocks[rng.below(block_count)], 0) catch :dead(_) { continue }
      panic("a freed block was read")
    }
  })
}

// The table's worst case: nearly every page is live, and no two of them share a part of it.
fn time_scattered_pages(edit heap: OnceHeap) {
  var rng = random.new(3), survivors = List<Address>()
  for _ in 0..page_count - 100 {
    survivors.push(labeled(edit heap, page_size))
    heap.free(heap.allocate(15 * page_size, :short))
  }

  rounds = 20_000_000
  timed("load, with every page scattered", rounds, () => {
    for _ in 0..rounds { check_label(heap, survivors[rng.below(survivors.size)]) }
  })

  for block in survivors { heap.free(block) }
}

fn time_whole_region(edit heap: OnceHeap) {
  bytes = List.filled_by(page_count * page_size, index => u8(index % 251))
  var out = List.filled(bytes.size, u8(1))
  timed("one block fills the region, for each page", page_count, () => {
    block = heap.allocate(bytes.size, :long)
    heap.write(block, 0, bytes)
    heap.read(block, 0, edit out)
    heap.free(block)
  })

  if out != bytes { panic("a block's contents changed") }
}

fn time_records() {
  var heap = OnceHeap.new(page_count, 1000, 100), rng = random.new(4)
  blocks = List.filled_by(1_000_000, _ => heap.allocate(24, :long))
  rounds = 20_000_000
  timed("allocate and free, with 100,000 records", rounds, () => {
    for round in 0..rounds {
      heap.set_place(round % heap.place_count)
      heap.free(heap.allocate(24, :short))
    }
  })

  timed("list and report, for each block", blocks.size, () => {
    if heap.list().size != heap.report()[0].blocks { panic("the list and the report disagree") }
  })

  for block in blocks { heap.free(block) }
  timed("describe a forgotten block", blocks.size, () => {
    for _ in blocks {
      if heap.describe(blocks[rng.below(blocks.size - 100)]) is not :no_record(_) {
        panic("an old record was kept")
      }
    }
  })
}

fn time_clear(depth: Int) {
  var heap = OnceHeap.new(page_count, 1, depth)
  count = page_count * 128
  for _ in 0..count { _ = heap.allocate(24, :short) }
  timed("clear, depth {depth}, for each block", count, () => heap.clear())
  rounds = 1000
  timed("clear again, for each page", rounds * page_count, () => {
    for _ in 0..rounds { heap.clear() }
  })
}

fn labeled(edit heap: OnceHeap, size: Int) -> Address {
  block = heap.allocate(size, :medium)
  heap.store_int(block, 0, Int(block))
  block
}

fn check_label(heap: OnceHeap, block: Address) {
  if heap.load_int(block, 0) != Int(block) { panic("a block's contents changed") }
}

fn main() {
  var heap = OnceHeap.new(page_count)
  time_one_block(edit heap)
  time_queue(edit heap)
  time_loads(edit heap, 1000)
  time_loads(edit heap, 8_000_000)
  time_scattered_pages(edit heap)
  time_whole_region(edit heap)
  if heap.pages_in_use() != 0 or heap.table_parts() != 0 { panic("a page was never recycled") }
  time_records()
  for depth in [0, 100] { time_clear(depth) }
}
