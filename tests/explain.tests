// Places, descriptions, the list and the report, as a user of the package sees them.
import onceheap { Address, Lifetime, LiveBlock, OnceHeap, page_size }
import ./helpers { freed, listed, live, row }

fn OnceHeap.allocate_at(edit self, place: Int, size: Int, lifetime: Lifetime = :short) -> Address {
  @set_place(place)
  @allocate(size, lifetime)
}

fn OnceHeap.free_at(edit self, place: Int, address: Address) {
  @set_place(place)
  @free(address)
}

test "the place starts at 0, and can be set to any that the heap has" {
  count = each(1, 10, 65_536)
  var heap = OnceHeap.new(1, count, 1)
  expect heap.place == 0 and heap.place_count == count
  block = heap.allocate_at(count - 1, 8)
  expect heap.describe(block) == live(block, 8, count - 1)

  bad = each(-1, count, count + 65_536, Int.min_value(), Int.max_value())
  expect heap.set_place(bad) fails :no_such_place(bad)
  expect heap.place == count - 1

  heap.free(block)
  expect heap.describe(block) == freed(block, 8, count - 1, count - 1)
}

test "a block answers for all of its addresses, padding included, before and after it's freed" {
  var heap = OnceHeap.new(6, 10, 1)
  (size, room) = each((0, 16), (10, 16), (1025, 1184), (2049, 4096), (5000, 8192))
  first = heap.allocate_at(3, size)
  second = heap.allocate_at(4, size)
  heap.set_place(5)
  inside = first + Address(each(0, size, room - 1))
  expect heap.describe(inside) == live(first, size, 3)
  expect heap.describe(first + Address(room)) == live(second, size, 4)
  beyond = second + Address(room)
  expect heap.describe(beyond) == :never_given(beyond)

  heap.free(first)
  expect heap.describe(inside) == freed(first, size, 3, 5)
  expect heap.describe(first + Address(room)) == live(second, size, 4)
}

test "a block doesn't inherit the place of the one that had its bytes" {
  var heap = OnceHeap.new(2, 10)
  heap.free(heap.allocate_at(7, 2 * page_size))
  size = each(8, 2 * page_size)
  block = heap.allocate_at(0, size)
  expect heap.describe(block + Address(size - 1)) == live(block, size, 0)
}

test "a record outlasts a busy loop at another place, and a second free" {
  var heap = OnceHeap.new(16, 10, 2)
  expect heap.allocate_at(3, 8) == 0x1000
  for address in [Address(0x1000), 0x100f] { expect heap.describe(address) == live(0x1000, 8, 3) }

  heap.free_at(7, 0x1000)
  first = freed(0x1000, 8, 3, 7)
  expect heap.describe(0x1000) == first and heap.describe(0x100f) == first
  for address in [Address(0x1010), 0, -1] { expect heap.describe(address) == :never_given(address) }
  expect heap.load_byte(0x1000, 0) fails :dead(0x1000)

  heap.set_place(9)
  for _ in 0..100_000 { heap.free(heap.allocate(8, :short)) }
  last_two = [Address(0x187a00), 0x1879f0]
  expect heap.describe(0x1000) == first
  expect last_two.all(start => heap.describe(start) == freed(start, 8, 9, 9))
  expect heap.describe(0x1879e0) == :no_record(0x1879e0)
  for start in [Address(0x187a00), 0x1879f0, 0x1879e0] {
    expect heap.load_byte(start, 0) fails :dead(start)
  }

  expect heap.pages_in_use() == 1 and heap.list().is_empty() and heap.report().is_empty()

  for place in [10, -1] { expect heap.set_place(place) fails :no_such_place(place) }
  expect heap.place == 9
  for _ in 0..2 { expect heap.free(0x1000) fails :dead(0x1000) }
  expect heap.describe(0x1000) == first
  expect last_two.all(start => heap.describe(start) == freed(start, 8, 9, 9))
}

test "a large block's record holds no page, and lasts until the next free at its place" {
  var heap = OnceHeap.new(3, 10, 1)
  expect heap.allocate_at(1, 5000) == 0x1000
  heap.free_at(2, 0x1000)
  expect heap.pages_in_use() == 0
  expect heap.allocate_at(4, 12_288) == 0x3000
  expect heap.describe(0x2fff) == freed(0x1000, 5000, 1, 2)
  expect heap.describe(0x5fff) == live(0x3000, 12_288, 4)

  heap.free_at(2, 0x3000)
  expect heap.describe(0x2fff) == :no_record(0x2fff)
  expect heap.describe(0x5fff) == freed(0x3000, 12_288, 4, 2)
}

test "a recycled page's blocks have their records, and its unused end has none" {
  var heap = OnceHeap.new(1, 2, 100)
  blocks = List.filled_by(85, _ => heap.allocate_at(0, 40))
  for block in blocks { heap.free_at(1, block) }
  expect heap.pages_in_use() == 0
  expect blocks.all(block => heap.describe(block) == freed(block, 40, 0, 1))
  expect heap.describe(0x1fef) == freed(0x1fc0, 40, 0, 1)
  expect heap.describe(0x1ff0) == :no_record(0x1ff0)
}

test "giving up an empty open page keeps its block's record, and makes its unused end dead" {
  var heap = OnceHeap.new(1, 10, 2)
  expect heap.allocate_at(3, 8) == 0x1000
  heap.free_at(4, 0x1000)
  expect heap.describe(0x1010) == :never_given(0x1010)

  expect heap.allocate(100, :long) == 0x2000
  expect heap.describe(0x1000) == freed(0x1000, 8, 3, 4)
  expect heap.describe(0x1010) == :no_record(0x1010)
}

test "a free that's refused drops no record" {
  var heap = OnceHeap.new(1, 1, 1)
  stale = heap.allocate(32, :short)
  kept = heap.allocate(32, :short)
  heap.free(stale)
  expect heap.free(each(stale, kept + 16, kept + 32, 0)) fails _
  expect heap.describe(stale) == freed(stale, 32, 0, 0)
  expect heap.describe(kept) == live(kept, 32, 0)
}

test "any number can be described" {
  var heap = OnceHeap.new(1, 10, each(0, 2))
  _ = heap.allocate(16, :short)
  address = Address(each(0, -1, 0xfff, 0x1010, 0x2000, Int.min_value(), Int.max_value()))
  expect heap.describe(address) == :never_given(address)
}

test "a heap that's made from just a page count has one place, and keeps no records" {
  var heap = OnceHeap.new(16)
  expect heap.set_place(1) fails :no_such_place(1)
  expect heap.allocate(8, :short) == 0x1000
  expect heap.describe(0x1000) == live(0x1000, 8, 0)
  expect heap.report() == [row(0, 1, 8, 1)]
  heap.free(0x1000)
  expect heap.describe(0x1000) == :no_record(0x1000)
}

test "the list is in order of address, and has a large block once, however the frames lie" {
  var heap = OnceHeap.new(6, 10)
  pages = List.filled_by(6, place => heap.allocate_at(place, page_size))
  for index in [0, 5, 2, 4] { heap.free(pages[index]) }
  large = heap.allocate_at(8, 10_000)
  small = List.filled_by(256, index => heap.allocate_at(index % 10, index % 17))
  heap.free(small[1])

  var expected: List<LiveBlock> = [
    listed(pages[1], page_size, 1),
    listed(pages[3], page_size, 3),
    listed(large, 10_000, 8),
  ]
  for index, start in small {
    if index != 1 { expected.push(listed(start, index % 17, index % 10)) }
  }

  expect heap.list() == expected
}

test "a full heap shows what's holding it" {
  var heap = OnceHeap.new(4, 10, 0)
  _ = heap.allocate_at(1, 16)
  _ = heap.allocate_at(5, 100, :long)
  _ = heap.allocate_at(5, 0)
  _ = heap.allocate_at(2, 5000)
  expect heap.allocate(32, :short) fails :out_of_memory
  expect heap.list() == [
    listed(0x1000, 16, 1),
    listed(0x1010, 0, 5),
    listed(0x2000, 100, 5),
    listed(0x3000, 5000, 2),
  ]
  expect heap.report() == [row(2, 1, 5000, 2), row(5, 2, 100, 2), row(1, 1, 16, 1)]

  heap.free(0x1010)
  expect heap.describe(0x1010) == :no_record(0x1010)
  expect heap.report() == [row(2, 1, 5000, 2), row(1, 1, 16, 1), row(5, 1, 100, 1)]
}

test "a page counts once for each place that has blocks on it, however they're mixed" {
  var heap = OnceHeap.new(5, 65_536)
  for index in 0..258 {
    _ = heap.allocate_at(if index % 2 == 0 { 65_535 } else { 0 }, 1)
  }

  for _ in 0..2 { _ = heap.allocate_at(65_535, page_size) }
  heap.free(heap.allocate_at(4, 100))
  expect heap.report() == [row(65_535, 131, 129 + 2 * page_size, 4), row(0, 129, 129, 2)]
}

test "each answer can be printed as a sentence" {
  var heap = OnceHeap.new(1, 10, 1)
  block = heap.allocate_at(3, 1)
  expect "{heap.describe(block + 4)}"
    == "the block of 1 byte at 0x1000 was made at place 3, and is still live"

  heap.free_at(7, block)
  expect "{heap.describe(block + 4)}"
    == "the block of 1 byte at 0x1000 was made at place 3, and freed at place 7"

  heap.free(heap.allocate(1, :short))
  expect "{heap.describe(block + 4)}"
    == "address 0x1004 is dead: either its block was freed and has been forgotten, "
      + "or it never had one"

  expect "{heap.describe(0)}" == "address 0x0 has never been given to a block"
  expect "{onceheap.PlaceError.no_such_place(10)}" == "the heap has no place 10"
}

test "a negative address is printed as its 64 bits" {
  heap = OnceHeap.new(1)
  message = "{heap.load_byte(-1, 0)}" catch e { "{e}" }
  expect message == "address 0xffffffffffffffff has never been given to a block"
  expect "{heap.describe(Address(Int.min_value()))}"
    == "address 0x8000000000000000 has never been given to a block"
}
