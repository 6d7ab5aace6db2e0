// Places, descriptions, the list and the report, as a user of the package sees them.
import onceheap { Address, Lifetime, LiveBlock, OnceHeap, page_size }

fn OnceHeap.allocate_at(edit self, place: Int, size: Int, lifetime: Lifetime = :short) -> Address {
  @set_place(place)
  @allocate(size, lifetime)
}

fn live(start: Address, size: Int, made_at: Int) -> LiveBlock { LiveBlock { start, size, made_at } }

test "the place starts at 0, and can be set to any that the heap has" {
  count = each(1, 10, 65_536)
  var heap = OnceHeap.new(1, count)
  expect heap.place == 0 and heap.place_count == count
  block = heap.allocate_at(count - 1, 8)
  expect heap.describe(block) == :live(live(block, 8, count - 1))

  bad = each(-1, count, count + 65_536, Int.min_value(), Int.max_value())
  expect heap.set_place(bad) fails :no_such_place(bad)
  expect heap.place == count - 1
}

test "a live block answers for all of its addresses, padding included" {
  var heap = OnceHeap.new(6, 10)
  (size, room) = each((0, 16), (10, 16), (1025, 1184), (2049, 4096), (5000, 8192))
  first = heap.allocate_at(3, size)
  second = heap.allocate_at(4, size)
  heap.set_place(5)
  expect heap.describe(first + Address(each(0, size, room - 1))) == :live(live(first, size, 3))
  expect heap.describe(first + Address(room)) == :live(live(second, size, 4))
  beyond = second + Address(room)
  expect heap.describe(beyond) == :never_given(beyond)
}

test "a block doesn't inherit the place of the one that had its bytes" {
  var heap = OnceHeap.new(2, 10)
  heap.free(heap.allocate_at(7, 2 * page_size))
  size = each(8, 2 * page_size)
  block = heap.allocate_at(0, size)
  expect heap.describe(block + Address(size - 1)) == :live(live(block, size, 0))
}

test "any number can be described" {
  var heap = OnceHeap.new(1, 10)
  _ = heap.allocate(16, :short)
  address = Address(each(0, -1, 0xfff, 0x1010, 0x2000, Int.min_value(), Int.max_value()))
  expect heap.describe(address) == :never_given(address)
}

test "a heap that's made from just a page count has one place, and keeps no records" {
  var heap = OnceHeap.new(16)
  expect heap.set_place(1) fails :no_such_place(1)
  expect heap.allocate(8, :short) == 0x1000
  expect heap.describe(0x1000) == :live(live(0x1000, 8, 0))
  heap.free(0x1000)
  expect heap.describe(0x1000) == :no_record(0x1000)
}

test "each answer can be printed as a sentence" {
  var heap = OnceHeap.new(1, 10)
  block = heap.allocate_at(3, 1)
  expect "{heap.describe(block + 4)}"
    == "the block of 1 byte at 0x1000 was made at place 3, and is still live"

  heap.free(block)
  expect "{heap.describe(block + 4)}"
    == "address 0x1004 is dead: either its block was freed and has been forgotten, "
      + "or it never had one"

  expect "{heap.describe(0)}" == "address 0x0 has never been given to a block"
  expect "{onceheap.PlaceError.no_such_place(10)}" == "the heap has no place 10"
}
