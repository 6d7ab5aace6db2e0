test "a freed block is refused in the same way before and after its page is recycled" {
  var heap = OnceHeap.new(1)
  stale = heap.allocate(24, :short)
  expect heap.is_live(stale) and heap.size_of(stale) == 24
  heap.free(stale)

  var previous = stale
  for _ in 0..5000 {
    address = heap.allocate(24, :short)
    expect address > previous
    expect not heap.is_live(stale)
    expect heap.size_of(stale) fails :dead(stale)
    expect heap.free(stale) fails :dead(stale)
    heap.free(address)
    previous = address
  }
}

test "a closed page is recycled by the call that frees its last block" {
  var heap = OnceHeap.new(4)
  blocks = List.filled_by(4, _ => heap.allocate(1024, :short))
  for block in blocks[1..] { heap.free(block) }
  expect heap.pages_in_use() == 1 and heap.table_parts() == 1
  heap.free(blocks[0])
  expect heap.pages_in_use() == 0 and heap.table_parts() == 0
}

test "an open page waits for its group's next block" {
  var heap = OnceHeap.new(4)
  first = heap.allocate(16, :short)
  heap.free(first)
  expect heap.pages_in_use() == 1
  expect heap.allocate(16, :short) == first + 16
}

test "blocks share a page only if they're alike in size and lifetime" {
  var heap = OnceHeap.new(4)
  expect heap.allocate(10, :short) == 0x1000
  expect heap.allocate(10, :long) == 0x2000
  expect heap.allocate(100, :short) == 0x3000
  expect heap.allocate(16, :short) == 0x1010
  expect heap.live_blocks == 4 and heap.live_bytes == 136
}

test "an empty block has an address of its own" {
  var heap = OnceHeap.new(1)
  first = heap.allocate(0, :short)
  second = heap.allocate(0, :short)
  heap.free(first)
  expect not heap.is_live(first) and heap.size_of(second) == 0
}

test "an access of no bytes is checked like any other" {
  var heap = OnceHeap.new(1), out = List<u8>()
  expect heap.allocate(0, :short) == 0x1000
  expect heap.read(0x1000, 0, edit out) succeeds
  expect heap.write(0x1000, 0, "") succeeds
  overrun = Overrun { address: 0x1000, offset: 1, count: 0, block: 0x1000, block_size: 0 }
  expect heap.read(0x1000, 1, edit out) fails :out_of_bounds(overrun)
  expect heap.free(0x100f) fails :not_block_start(0x100f)

  heap.free(0x1000)
  expect heap.read(0x1000, 0, edit out) fails :dead(0x1000)
  expect heap.write(0x1000, 0, "") fails :dead(0x1000)
}

test "an address that was never issued is refused" {
  var heap = OnceHeap.new(1)
  _ = heap.allocate(16, :short)
  address = Address(each(0, -1, 0xfff, 0x1010, 0x2000, Int.min_value(), Int.max_value()))
  expect not heap.is_live(address)
  expect heap.free(address) fails :unissued(address)
}

test "a block can't be freed from its middle" {
  var heap = OnceHeap.new(1)
  block = heap.allocate(32, :short)
  expect heap.free(block + 16) fails :not_block_start(block + 16)
  expect heap.is_live(block)
}

fn OnceHeap.contents(self, block: Address) -> List<u8> {
  var bytes = List.filled(@size_of(block), u8(0xee))
  @read(block, 0, edit bytes)
  bytes
}

test "what's written is read back, from the block's address or from inside it" {
  var heap = OnceHeap.new(1), word = [u8(0); 3]
  block = heap.allocate(7, :short)
  heap.write(block, 1, "otter")
  expect heap.contents(block) == concat([[0], "otter", [0]])
  heap.read(block + 4, -1, edit word)
  expect word[..] == "ter".bytes
}

test "a stale address can't reach the block that got its bytes" {
  var heap = OnceHeap.new(1), out = [u8(0); 4]
  blocks = List.filled_by(2, _ => heap.allocate(2048, :short))
  heap.write(blocks[0], 0, "gull")
  for block in blocks { heap.free(block) }
  fresh = heap.allocate(2048, :short)

  stale = blocks[0] + each(0, 1, 2047)
  offset = each(0, Int(fresh - stale))
  expect heap.write(stale, offset, "oops") fails :dead(stale)
  expect heap.read(stale, offset, edit out) fails :dead(stale)
  expect heap.contents(fresh).all(byte => byte == 0)
}

test "an access has to fit the size that was asked for, and not just the slot" {
  var heap = OnceHeap.new(1)
  blocks = List.filled_by(3, _ => heap.allocate(10, :short))
  offset = each(-16, -1, 9, 10, 16, Int.min_value(), Int.max_value())
  expect heap.write(blocks[1], offset, "hi") fails :out_of_bounds(_)
  expect blocks.all(block => heap.contents(block).all(byte => byte == 0))
  expect heap.write(blocks[1], 8, "hi") succeeds
  expect heap.write(blocks[1], 10, "") succeeds
}

test "a large block is whole though its frames are scattered" {
  var heap = OnceHeap.new(6)
  pages = List.filled_by(6, _ => heap.allocate(page_size, :long))
  for index in [0, 4, 2] { heap.free(pages[index]) }
  large = heap.allocate(10_000, :short)
  pattern = List.filled_by(10_000, index => u8(index % 251))
  heap.write(large, 0, pattern)
  expect heap.contents(large) == pattern
  expect [1, 3, 5].all(index => heap.contents(pages[index]).all(byte => byte == 0))

  // This goes back from an address on the third page, to cross from the first to the second.
  var out = [u8(0); 20]
  heap.read(large + 9000, -4910, edit out)
  expect out[..] == pattern[4090..4110]
  expect heap.read(large, 9981, edit out) fails :out_of_bounds(_)
  expect heap.free(large + page_size) fails :not_block_start(_)

  heap.free(large)
  expect heap.pages_in_use() == 3
  stale = large + each(0, 4096, 9999)
  expect heap.size_of(stale) fails :dead(stale)
}

test "a number is stored lowest byte first, even across two pages" (value: Int) {
  var heap = OnceHeap.new(2)
  block = heap.allocate(4104, :short)
  offset = each(0, 3, 4088, 4089, 4095, 4096)
  heap.store_int(block, offset, value)
  expect heap.load_int(block, offset) == value
  expect heap.contents(block)[offset..offset + 8] == u64.wrap(value).le_bytes()[..]

  heap.store_byte(block, offset + 7, 0x80)
  expect heap.load_byte(block, offset + 7) == 0x80 and heap.load_int(block, offset) < 0
}

// Some of these addresses are on the target's page, and some are on a page before or after it.
test "a load or a store counts its offset from the address, wherever in the block that is" {
  var heap = OnceHeap.new(3)
  block = heap.allocate(9000, :short)
  var expected = List.filled_by(9000, index => u8(index % 251))
  heap.write(block, 0, expected)

  inside = each(1, 4095, 4096, 8999)
  position = each(0, 13, 4088, 4092, 4096, 8190, 8992)
  address = block + Address(inside)
  offset = position - inside
  expect heap.load_byte(address, offset) == expected[position]
  expect heap.load_int(address, offset) == Int.wrap(expected.load_le64(position))

  heap.store_byte(address, offset, 0xff)
  expected[position] = 0xff
  expect heap.contents(block) == expected

  heap.store_int(address, offset, 0x0102_0304_0506_0708)
  expected[position..position + 8].copy_from([8, 7, 6, 5, 4, 3, 2, 1])
  expect heap.contents(block) == expected
}

test "an overrun names the access that was tried, and the block that it didn't fit" {
  var heap = OnceHeap.new(3), out = [u8(0); 3]
  size = each(40, 5000)
  block = heap.allocate(size, :short)
  address = block + 20
  offset = each(-21, size - 20)
  one = Overrun { address, offset, count: 1, block, block_size: size }
  three = Overrun { ..one, count: 3 }
  eight = Overrun { ..one, count: 8 }
  expect heap.load_byte(address, offset) fails :out_of_bounds(one)
  expect heap.store_byte(address, offset, 1) fails :out_of_bounds(one)
  expect heap.read(address, offset, edit out) fails :out_of_bounds(three)
  expect heap.write(address, offset, "owl") fails :out_of_bounds(three)
  expect heap.load_int(address, offset) fails :out_of_bounds(eight)
  expect heap.store_int(address, offset, 1) fails :out_of_bounds(eight)
}

test "a block's padding is live while the block is, and can't be read" {
  var heap = OnceHeap.new(2)
  (size, room) = each((10, 16), (1025, 1184), (5000, 8192))
  block = heap.allocate(size, :short)
  padding = block + Address(each(size, room - 1))
  expect heap.is_live(padding) and heap.size_of(padding) == size
  expect not heap.is_live(block + Address(room))
  expect heap.load_byte(padding, 0) fails :out_of_bounds(_)

  heap.free(block)
  expect heap.load_byte(padding, 0) fails :dead(padding)
}

test "loads and stores are refused as reads and writes are" {
  var heap = OnceHeap.new(2)
  size = each(12, 5000)
  block = heap.allocate(size, :short)
  expect heap.load_byte(block, each(-1, size)) fails :out_of_bounds(_)
  expect heap.store_byte(block, each(-1, size), 1) fails :out_of_bounds(_)
  expect heap.load_int(block, each(-1, size - 7)) fails :out_of_bounds(_)
  expect heap.store_int(block, each(-1, size - 7), 1) fails :out_of_bounds(_)
  expect heap.load_byte(block, size - 1) == 0 and heap.load_int(block, size - 8) == 0

  heap.free(block)
  expect heap.load_byte(block, 0) fails :dead(block)
  expect heap.store_byte(block, 0, 1) fails :dead(block)
  expect heap.load_int(block, 0) fails :dead(block)
  expect heap.store_int(block, 0, 1) fails :dead(block)
}

test "one block can fill the region, and an impossible size is refused" {
  var heap = OnceHeap.new(3)
  expect heap.allocate(-1, :short) fails :negative_size(-1)
  expect heap.allocate(each(3 * page_size + 1, Int.max_value()), :short) fails :out_of_memory
  expect heap.size_of(heap.allocate(3 * page_size, :short)) == 3 * page_size
}

test "a full heap refuses a block until a page is recycled" {
  var heap = OnceHeap.new(1)
  blocks = List.filled_by(2, _ => heap.allocate(2048, :short))
  heap.free(blocks[0])
  expect heap.allocate(2048, :short) fails :out_of_memory
  heap.free(blocks[1])
  expect heap.allocate(2048, :short) == 0x2000
}

test "an open page with no live block is given up when its bytes are needed" {
  var heap = OnceHeap.new(3)
  kept = heap.allocate(16, :long)
  stale = heap.allocate(16, :short)
  heap.free(stale)
  heap.free(heap.allocate(100, :short))

  // Giving them up wouldn't be enough here, so they stay.
  expect heap.allocate(3 * page_size, :short) fails :out_of_memory
  expect heap.pages_in_use() == 3

  heap.free(heap.allocate(2 * page_size, :short))
  expect heap.pages_in_use() == 1 and heap.is_live(kept)
  expect heap.size_of(stale) fails :dead(stale)
  expect heap.allocate(16, :short) == 0x6000
}

test "all the empty open pages are given up at once, and their unused ends are dead" {
  var heap = OnceHeap.new(3)
  blocks = [16, 32, 48].map(size => heap.allocate(size, :short))
  for block in blocks { heap.free(block) }
  skipped = blocks[each(0..3)] + 0x800
  expect heap.size_of(skipped) fails :unissued(skipped)

  _ = heap.allocate(64, :short)
  expect heap.pages_in_use() == 1
  expect heap.size_of(skipped) fails :dead(skipped)
}

test "a page with a live block stays open when the empty ones are given up" {
  var heap = OnceHeap.new(2)
  kept = heap.allocate(16, :long)
  heap.free(heap.allocate(16, :short))
  _ = heap.allocate(each(100, page_size), :short)
  expect heap.allocate(16, :long) == kept + 16
}

// No test could run for long enough to use up the addresses, so this skips all but the last few.
fn heap_near_the_end(page_count: PageCount, pages_left: Int) -> OnceHeap {
  var heap = OnceHeap.new(page_count)
  _ = heap.space.take_pages(heap.space.pages_left() - pages_left)
  heap
}

test "a heap that runs out of addresses doesn't start again" {
  var heap = heap_near_the_end(4, 1)
  for _ in 0..2 { heap.free(heap.allocate(2048, :short)) }
  expect heap.allocate(2048, :short) fails :out_of_addresses
}

test "a large block can have the last addresses, and is refused if it needs more" {
  pages_left = each(1, 2, 3)
  var heap = heap_near_the_end(8, pages_left)
  size = pages_left * page_size
  expect heap.allocate(size + each(1, 2 * page_size), :long) fails :out_of_addresses
  expect heap.pages_in_use() == 0 and heap.live_blocks == 0

  block = heap.allocate(size, :long)
  expect Int(block) + size == 0x7fff_ffff_ffff_f000
  heap.store_int(block, size - 8, -2)
  expect heap.load_int(block + Address(size - 1), -7) == -2
  expect heap.load_byte(block, each(size, Int.max_value())) fails :out_of_bounds(_)

  heap.free(block)
  expect heap.allocate(each(0, page_size), :long) fails :out_of_addresses
  expect heap.load_byte(block, 0) fails :dead(block)
}

test "a block that's refused for want of addresses costs no group its open page" {
  var heap = heap_near_the_end(2, 2)
  first = heap.allocate(16, :short)
  heap.free(first)
  expect heap.allocate(2 * page_size, :short) fails :out_of_addresses
  expect heap.pages_in_use() == 1 and heap.allocate(16, :short) == first + 16
}

test "if both memory and addresses have run out, the failure is about memory" {
  var heap = heap_near_the_end(1, 1)
  _ = heap.allocate(16, :short)
  expect heap.allocate(each(100, 5000), :short) fails :out_of_memory
}

test "a clear gives no addresses back, even when they have run out" {
  var heap = heap_near_the_end(4, 2)
  blocks = List.filled_by(2, _ => {
    block = heap.allocate(16, :short)
    heap.clear()
    block
  })

  expect blocks == [0x7fff_ffff_ffff_d000, 0x7fff_ffff_ffff_e000]
  expect heap.allocate(16, :short) fails :out_of_addresses
  for block in blocks { expect heap.load_byte(block, 0) fails :dead(block) }
}

test "each refusal says what went wrong" {
  overrun = Overrun { address: 0x1004, offset: 6, count: 1, block: 0x1000, block_size: 10 }
  expect "{AccessError.out_of_bounds(overrun)}"
    == "can't reach 1 byte at offset 6 from 0x1004: the block at 0x1000 has 10 bytes"

  expect "{AccessError.dead(0x1f30)}" == "address 0x1f30 is dead: whatever was there has been freed"
  expect "{AccessError.unissued(0)}" == "address 0x0 has never been given to a block"
  expect "{AccessError.not_block_start(0x1001)}" == "address 0x1001 isn't the start of its block"
  expect "{AllocationError.negative_size(-1)}" == "a block can't have -1 bytes"
  expect "{AllocationError.out_of_addresses}" == "the heap has used up its addresses"
  expect "{AllocationError.out_of_memory}"
    == "the heap doesn't have enough free pages for that block"
}
