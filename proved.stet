// Laws about several calls. This file is only here for its proofs, and users can't import it.
import ./onceheap { AccessError, Address, Description, Extent, Lifetime, OnceHeap, page_size }

// Every call that can change a heap.
pub type Call =
  | allocate(Int, Lifetime)
  | free(Address)
  | write(Address, Int, List<u8>)
  | store_byte(Address, Int, u8)
  | store_int(Address, Int, Int)
  | set_place(Int)
  | clear

// No address is issued twice: two blocks don't share one, whatever is done between them.
pub fn allocate_twice(
  edit heap: OnceHeap,
  first: (Int, Lifetime),
  calls: [Call],
  second: (Int, Lifetime),
) -> (Int, Int) {
  claim if succeeds {
    result.0 + max(first.0, 1) <= result.1 or result.1 + max(second.0, 1) <= result.0
  }

  earlier = Int(heap.allocate(first.0, first.1))
  for call in calls {
    invariant every address in earlier..earlier + max(first.0, 1) { heap.is_spent(address) }

    make(edit heap, call) catch _ {}
  }

  later = Int(heap.allocate(second.0, second.1))

  (earlier, later)
}

// Blocks of one size and lifetime get increasing addresses, whatever is done between them.
pub fn allocate_alike(
  edit heap: OnceHeap,
  size: Int,
  lifetime: Lifetime,
  calls: [Call],
) -> (Int, Int) {
  claim if succeeds { result.0 < result.1 }

  earlier = Int(heap.allocate(size, lifetime))
  for call in calls {
    invariant heap.is_past(earlier, size, lifetime)

    make(edit heap, call) catch _ {}
  }

  (earlier, Int(heap.allocate(size, lifetime)))
}

// Every call that uses a block.
pub type Use =
  | read(Int, Size)
  | load_byte(Int)
  | load_int(Int)
  | size_of
  | write(Int, List<u8>)
  | store_byte(Int, u8)
  | store_int(Int, Int)
  | free

// Once a block is freed, any use of any of its addresses is refused as :dead, whatever is done in
// between.
pub fn use_after_free(
  edit heap: OnceHeap,
  start: Address,
  calls: [Call],
  stale: Address,
  use: Use,
) {
  spec was_its_address =
    (old heap).block_at(Int(stale)) is some(block) and block.start == Int(start)

  claim if was_its_address { fails AccessError.dead(stale) }

  heap.free(start)
  for call in calls {
    invariant if was_its_address { heap.is_dead(stale) }

    make(edit heap, call) catch _ {}
  }

  match use {
    :read(offset, count) => {
      var out = List.filled(count, u8(0))
      heap.read(stale, offset, edit out)
    }
    :load_byte(offset) => _ = heap.load_byte(stale, offset)
    :load_int(offset) => _ = heap.load_int(stale, offset)
    :size_of => _ = heap.size_of(stale)
    :write(offset, bytes) => heap.write(stale, offset, bytes)
    :store_byte(offset, value) => heap.store_byte(stale, offset, value)
    :store_int(offset, value) => heap.store_int(stale, offset, value)
    :free => heap.free(stale)
  }
}

// A clear leaves no room behind: whatever was done before it, a block of any size that the region
// could hold is given next, unless the addresses have run out.
pub fn allocate_after_clear(edit heap: OnceHeap, size: Size, lifetime: Lifetime) -> Address {
  claim if size <= heap.page_count * page_size { succeeds or fails :out_of_addresses }

  heap.clear()
  heap.allocate(size, lifetime)
}

// A number of blocks that have been freed at one place.
pub spec data Frees { count: Int }

// A freed block is described truly, from any of its addresses, until `depth` more blocks have been
// freed at the same place. From then on it has no record. Nothing else that's done makes any
// difference. This returns the description, and how many such frees there were.
pub fn describe_after_free(
  edit heap: OnceHeap,
  start: Address,
  calls: [Call],
  stale: Address,
) -> (Description, ProofOnly<Frees>) {
  spec before = old heap

  claim if before.block_at(Int(stale)) is some(block) and block.start == Int(start) {
    succeeds and is_description_of(result.0, stale, block, before, result.1.count)
  }

  place = heap.place
  heap.free(start)
  spec extent = before.block_at(Int(start)) else never
  prove if extent.has(Int(stale)) { is_only_record(heap, stale, extent, place, 0) }

  frees =
    make_all(edit heap, calls, place, stale, proof_only(extent), proof_only(Frees { count: 0 }))
  (heap.describe(stale), frees)
}

// The same goes for the block at that index among those that a clear frees, and those above it
// count as later frees. Its addresses are dead, whatever is done afterward.
pub fn describe_after_clear(
  edit heap: OnceHeap,
  index: Size,
  calls: [Call],
  stale: Address,
) -> (Description, ProofOnly<Frees>) {
  spec before = old heap
  spec blocks = before.blocks()

  proved require index < heap.blocks().size and heap.blocks()[index].has(Int(stale))
  claim heap.is_dead(stale)
  claim is_description_of(result.0, stale, blocks[index], before, result.1.count)

  proof onceheap.blocks_are_live_and_in_order(heap)
  prove heap.block_at(Int(stale)) == blocks[index]
  prove every at, block in blocks {
    if block.has(Int(stale)) { at == index }
  }

  place = heap.place
  heap.clear()
  spec above = Frees { count: blocks.size - 1 - index }
  prove is_only_record(heap, stale, blocks[index], place, above.count)

  frees = make_all(edit heap, calls, place, stale, proof_only(blocks[index]), proof_only(above))
  (heap.describe(stale), frees)
}

// Whether that's the answer for a block that was freed at the place which was current `before`,
// with `age` more frees there since.
spec fn is_description_of(
  description: Description,
  stale: Address,
  block: Extent,
  before: OnceHeap,
  age: Int,
) -> Bool {
  if age >= before.depth() { return description == :no_record(stale) }
  description is :freed(freed)
    and (Int(freed.start), freed.size) == (block.start, block.size)
    and (freed.made_at, freed.freed_at) == (block.made_at, before.place)
}

// Whether the address is dead, and no record has it but the block's own, which has that place and
// age unless it's too old.
spec fn is_only_record(
  heap: OnceHeap,
  stale: Address,
  block: Extent,
  place: Int,
  age: Int,
) -> Bool {
  heap.is_dead(stale)
    and (age >= heap.depth()
      or (heap.recent(place, age) is some(record) and onceheap.is_record_of(record, block, place)))
    and every other_place: Int {
      every other_age in 0..heap.depth() {
        if heap.recent(other_place, other_age) is some(other) and other.has(Int(stale)) {
          other_place == place and other_age == age
        }
      }
    }
}

// Makes the calls, and adds the blocks that they free at that place to `earlier`.
fn make_all(
  edit heap: OnceHeap,
  calls: [Call],
  place: Int,
  stale: Address,
  block: ProofOnly<Extent>,
  earlier: ProofOnly<Frees>,
) -> ProofOnly<Frees> {
  spec was_only_record = is_only_record(old heap, stale, block, place, earlier.count)

  proved require earlier.count >= 0
  claim heap.depth() == (old heap).depth() and result.count >= 0
  claim if was_only_record { is_only_record(heap, stale, block, place, result.count) }

  var frees = earlier
  for call in calls {
    frees = frees_at(edit heap, call, place, stale, block, frees)
  }

  frees
}

// The same for one call. A clear frees each live block.
fn frees_at(
  edit heap: OnceHeap,
  call: Call,
  place: Int,
  stale: Address,
  block: ProofOnly<Extent>,
  earlier: ProofOnly<Frees>,
) -> ProofOnly<Frees> {
  proved require earlier.count >= 0
  claim heap.depth() == (old heap).depth() and result.count >= 0
  claim if is_only_record(old heap, stale, block, place, earlier.count) {
    is_only_record(heap, stale, block, place, result.count)
  }

  is_there = heap.place == place
  match call {
    :free(address) => {
      heap.free(address) catch _ { return earlier }
      proof_only(Frees { count: earlier.count + Int(is_there) })
    }
    :clear => {
      proof onceheap.blocks_are_live_and_in_order(heap)
      spec live = heap.blocks().size
      heap.clear()
      proof_only(Frees { count: earlier.count + if is_there { live } else { 0 } })
    }
    else => {
      make(edit heap, call) catch _ {}
      earlier
    }
  }
}

// Whether the call frees, or writes through, one of that block's addresses. A clear frees them all.
spec fn is_aimed_at(call: Call, block: Extent) -> Bool {
  match call {
    :allocate(_, _) | :set_place(_) => false
    :clear => true
    :free(address)
      | :write(address, _, _)
      | :store_byte(address, _, _)
      | :store_int(address, _, _) => block.has(Int(address))
  }
}

// A live block keeps its address, size, place and contents through any calls that aren't aimed at
// it. It doesn't matter what offsets they have, or whether they're refused.
pub fn leave_alone(edit heap: OnceHeap, address: Int, calls: [Call]) {
  spec before = old heap

  claim if before.block_at(address) is some(block)
      and every call in calls { not is_aimed_at(call, block) } {
    heap.block_at(address) == block and heap.byte_at(address) == before.byte_at(address)
  }

  for call in calls {
    invariant if before.block_at(address) is some(block)
        and every other in calls { not is_aimed_at(other, block) } {
      heap.block_at(address) == block and heap.byte_at(address) == before.byte_at(address)
    }

    make(edit heap, call) catch _ {}
  }
}

// A number that's stored is loaded back.
pub fn store_and_load(edit heap: OnceHeap, address: Address, offset: Int, value: Int) -> Int {
  claim if (old heap).can_reach(address, offset, 8) { succeeds and result == value }

  heap.store_int(address, offset, value)
  heap.load_int(address, offset)
}

fn make(edit heap: OnceHeap, call: Call) {
  claim every kept: Int {
    if (old heap).block_at(kept) is some(block) and not is_aimed_at(call, block) {
      heap.block_at(kept) == block and heap.byte_at(kept) == (old heap).byte_at(kept)
    }
  }

  claim call is :free(_) | :clear or every place: Int {
    every age: Int { heap.recent(place, age) == (old heap).recent(place, age) }
  }

  match call {
    :allocate(size, lifetime) => _ = heap.allocate(size, lifetime)
    :free(address) => heap.free(address)
    :write(address, offset, bytes) => heap.write(address, offset, bytes)
    :store_byte(address, offset, value) => heap.store_byte(address, offset, value)
    :store_int(address, offset, value) => heap.store_int(address, offset, value)
    :set_place(place) => heap.set_place(place)
    :clear => heap.clear()
  }
}
