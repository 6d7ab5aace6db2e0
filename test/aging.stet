// Sends 16 GiB of blocks through a 4 MiB region, while a few blocks from every age stay alive.
import onceheap { Address, Lifetime, OnceHeap }
import random

data Labeled { address: Address, size: Int }

// A block has its own address at both ends, so that one which overlapped it would show.
fn labeled(edit heap: OnceHeap, size: Int, lifetime: Lifetime) -> Labeled {
  address = heap.allocate(size, lifetime)
  for offset in [0, size - 8] {
    if heap.load_int(address, offset) != 0 { panic("a new block isn't zeroed") }
    heap.store_int(address, offset, Int(address))
  }

  Labeled { address, size }
}

fn check_and_free(edit heap: OnceHeap, block: Labeled) {
  for offset in [0, block.size - 8] {
    if heap.load_int(block.address, offset) != Int(block.address) { panic("a block changed") }
  }

  heap.free(block.address)
}

fn main() {
  var heap = OnceHeap.new(1024), rng = random.new(1)
  var recent = List.filled_by(100, _ => labeled(edit heap, 16, :short))
  var survivors = List<Labeled>(), stale = List<Address>()
  for round in 0..4_000_000 {
    index = rng.below(recent.size)
    check_and_free(edit heap, recent[index])
    if round % 100 == 0 { stale.push(recent[index].address) }
    size = 16 + rng.below(if round % 2 == 0 { 256 } else { 17_000 })
    recent[index] = labeled(edit heap, size, :short)
    if round % 20_000 == 0 {
      survivors.push(labeled(edit heap, 16 + rng.below(4000), :long))
    }

    if heap.table_parts() > heap.pages_in_use() { panic("the table kept an empty part") }
  }

  for address in stale {
    _ = heap.load_byte(address, 0) catch :dead(_) { continue }
    panic("a freed block was read")
  }

  for block in recent + survivors { check_and_free(edit heap, block) }

  // Nothing has leaked if one block can have the whole region.
  heap.free(heap.allocate(heap.page_count * onceheap.page_size, :short))
  if heap.pages_in_use() != 0 or heap.table_parts() != 0 { panic("a page was never recycled") }
}
