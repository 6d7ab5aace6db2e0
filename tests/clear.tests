// Clearing the heap between runs, as a user of the package sees it.
import onceheap { Address, OnceHeap, page_size }
import ./helpers { freed, listed, row }

// Allocates short-lived blocks until one is refused for want of memory, and returns how many fit.
fn OnceHeap.fill_with(edit self, size: Int) -> Int {
  var count = 0
  loop {
    _ = @allocate(size, :short) catch :out_of_memory { return count }
    count += 1
  }
}

fn OnceHeap.expect_empty(self) {
  expect (@live_blocks, @live_bytes, @pages_in_use(), @table_parts()) == (0, 0, 0, 0)
  expect @list().is_empty() and @report().is_empty() and @place == 0
}

test "a clear leaves no block and no page, and so does a second" {
  var heap = OnceHeap.new(16)
  _ = heap.allocate(8, :short)
  _ = heap.allocate(100, :long)
  _ = heap.allocate(5000, :short)
  expect (heap.live_blocks, heap.live_bytes, heap.pages_in_use()) == (3, 5108, 4)
  for _ in 0..2 {
    heap.clear()
    heap.expect_empty()
    expect heap.page_count == 16
  }
}

test "clearing a new heap only resets its place" {
  var heap = OnceHeap.new(1, 10, each(0, 2))
  heap.set_place(9)
  heap.clear()
  heap.expect_empty()
  expect heap.place_count == 10 and heap.allocate(8, :short) == 0x1000
}

test "a full heap has all of its room again after a clear" {
  var heap = OnceHeap.new(4)
  expect heap.fill_with(16) == 1024
  heap.clear()
  expect heap.allocate(16_384, :short) succeeds
  heap.clear()
  expect heap.fill_with(16) == 1024
}

test "a clear recycles an empty open page, so the next run doesn't start on a half-used one" {
  var heap = OnceHeap.new(2)
  for block in List.filled_by(100, _ => heap.allocate(16, :short)) { heap.free(block) }
  expect heap.pages_in_use() == 1
  heap.clear()
  expect heap.pages_in_use() == 0
  _ = heap.allocate(16, :long)
  expect heap.fill_with(16) == 256
}

test "a run doesn't see the last one's bytes" {
  var heap = OnceHeap.new(1), out = List.filled(4096, u8(0xee))
  heap.write(heap.allocate(4096, :short), 0, List.filled(4096, u8(255)))
  heap.clear()
  heap.read(heap.allocate(4096, :short), 0, edit out)
  expect out.all(byte => byte == 0)
}

test "the last run's addresses stay dead, with the unused end of its open page" {
  var heap = OnceHeap.new(3)
  expect heap.allocate(8, :short) == 0x1000 and heap.allocate(5000, :short) == 0x2000
  heap.clear()
  expect heap.size_of(0x4000) fails :unissued(0x4000)
  expect heap.allocate(8, :short) == 0x4000 and heap.allocate(5000, :short) == 0x5000

  stale = Address(each(0x1000, 0x1010, 0x1fff, 0x2000, 0x3fff))
  expect heap.load_byte(stale, 0) fails :dead(stale)
  expect heap.store_byte(stale, 0, 1) fails :dead(stale)
  expect heap.free(stale) fails :dead(stale)
  expect heap.describe(stale) == :no_record(stale)
}

test "a stray address below a run's first block is the last run's, but an offset stays its own" {
  var heap = OnceHeap.new(16, 100, 4)
  heap.set_place(3)
  expect heap.allocate(4096, :short) == 0x1000
  expect heap.load_int(0xff8, 0) fails :unissued(0xff8)
  expect heap.load_int(0x1000, -8) fails :out_of_bounds(_)
  heap.set_place(0)
  heap.clear()

  heap.set_place(3)
  expect heap.allocate(4096, :short) == 0x2000
  expect heap.load_int(0x1ff8, 0) fails :dead(0x1ff8)
  expect heap.describe(0x1ff8) == freed(0x1000, 4096, 3, 0)
  expect heap.load_int(0x2000, -8) fails :out_of_bounds(_)
}

test "a clear frees at the current place, and keeps the heap's places and depth" {
  var heap = OnceHeap.new(16, 10, 2)
  heap.set_place(5)
  blocks = List.filled_by(2, _ => heap.allocate(40, :short))
  heap.set_place(9)
  heap.clear()
  expect heap.place == 0
  expect blocks.all(block => heap.describe(block) == freed(block, 40, 5, 9))

  fresh = heap.allocate(24, :short)
  expect heap.report() == [row(0, 1, 24, 1)]
  expect heap.set_place(10) fails :no_such_place(10)
  heap.set_place(9)
  heap.free(fresh)
  expect heap.describe(fresh) == freed(fresh, 24, 0, 9)
  expect heap.describe(blocks[0]) == :no_record(blocks[0])
  expect heap.describe(blocks[1]) == freed(blocks[1], 40, 5, 9)
}

// Neither the order that they were made in nor the order of their frames is the addresses' order.
test "the highest blocks are the ones remembered, and a large one counts once" {
  depth = each(1..8)
  var heap = OnceHeap.new(6, 10, depth)
  heap.set_place(1)
  pages = List.filled_by(6, _ => heap.allocate(page_size, :long))
  for index in [2, 0, 5, 1, 4] { heap.free(pages[index]) }
  first = heap.allocate(0, :short)
  large = heap.allocate(10_000, :short)
  last = heap.allocate(100, :long)
  second = heap.allocate(16, :short)
  earlier = heap.allocate(16, :short)
  heap.set_place(9)
  heap.free(earlier)
  heap.clear()

  newest_first = [
    (last, 100),
    (large, 10_000),
    (second, 16),
    (first, 0),
    (pages[3], page_size),
    (earlier, 16),
  ]
  for age, (start, size) in newest_first {
    inside = start + Address(max(size - 1, 0))
    expect heap.describe(inside)
      == if age < depth { freed(start, size, 1, 9) } else { :no_record(inside) }
  }

  expect heap.describe(pages[4]) == freed(pages[4], page_size, 1, 1)
}

test "the largest small blocks and the smallest large ones are reported and cleared together" {
  var heap = OnceHeap.new(4, 10, 4)
  heap.set_place(1)
  expect [2048, 2049, 2048, 2049].map(size => heap.allocate(size, :short))
    == [0x1000, 0x2000, 0x1800, 0x3000]
  expect heap.report() == [row(1, 4, 8194, 3)]

  heap.set_place(2)
  heap.clear()
  expect heap.describe(0x17ff) == freed(0x1000, 2048, 1, 2)
  expect heap.describe(0x1fff) == freed(0x1800, 2048, 1, 2)
  expect heap.describe(0x2fff) == freed(0x2000, 2049, 1, 2)
  expect heap.describe(0x3fff) == freed(0x3000, 2049, 1, 2)
  expect heap.describe(0x4000) == :never_given(0x4000)
}

// The large block's two frames lie on either side of the small blocks' frame.
test "the list, the report and a clear find the same blocks, and pass over an empty open page" {
  var heap = OnceHeap.new(5, 10, 3)
  heap.set_place(1)
  expect heap.allocate(4096, :short) == 0x1000
  expect heap.allocate(16, :long) == 0x2000
  expect heap.allocate(4096, :short) == 0x3000
  heap.free(0x1000)
  heap.free(0x3000)
  expect heap.allocate(5000, :short) == 0x4000
  expect heap.allocate(40, :short) == 0x6000
  heap.free(0x6000)
  expect heap.allocate(16, :long) == 0x2010
  expect heap.list() == [listed(0x2000, 16, 1), listed(0x2010, 16, 1), listed(0x4000, 5000, 1)]
  expect heap.report() == [row(1, 3, 5032, 3)] and heap.pages_in_use() == 4

  heap.set_place(9)
  heap.clear()
  expect heap.describe(0x2000) == freed(0x2000, 16, 1, 9)
  expect heap.describe(0x2010) == freed(0x2010, 16, 1, 9)
  expect heap.describe(0x5fff) == freed(0x4000, 5000, 1, 9)
  expect heap.describe(0x6000) == freed(0x6000, 40, 1, 1)
  expect heap.allocate(20_480, :short) == 0x7000
}

test "a clear at a place of its own leaves the program's frees as they were" {
  var heap = OnceHeap.new(16, 100, 4)
  heap.set_place(3)
  expect heap.allocate(8, :short) == 0x1000
  heap.set_place(9)
  heap.free(0x1000)
  for _ in 0..100 { _ = heap.allocate(100, :short) }
  heap.set_place(0)
  heap.clear()
  expect heap.describe(0x4bd0) == freed(0x4bd0, 100, 9, 0)
  expect heap.describe(0x1000) == freed(0x1000, 8, 3, 9)
}

test "a clear that has no block to free drops no record" {
  var heap = OnceHeap.new(1, 1, 1)
  block = heap.allocate(8, :short)
  if each(true, false) { heap.free(block) } else { heap.clear() }
  heap.clear()
  expect heap.describe(block) == freed(block, 8, 0, 0)
}

test "a program that leaks can be run again and again, and is only blamed for its own run" {
  set_time_limit(120s)
  var heap = OnceHeap.new(16, 10, 2)
  for _ in 0..10_000 {
    heap.set_place(9)
    for _ in 0..100 { _ = heap.allocate(100, :short) }
    expect heap.report() == [row(9, 100, 10_000, 3)]
    heap.clear()
  }
}
