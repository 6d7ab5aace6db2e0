// Laws about several calls. This file is only here for its proofs, and users can't import it.
import ./onceheap { Address, Lifetime, OnceHeap }

// Every call that can change a heap.
pub type Call =
  | allocate(Int, Lifetime)
  | free(Address)
  | write(Address, Int, List<u8>)
  | store_byte(Address, Int, u8)
  | store_int(Address, Int, Int)

// No address is issued twice: two blocks don't share one, whatever is done between them.
pub fn allocate_twice(
  edit heap: OnceHeap,
  first: (Int, Lifetime),
  calls: [Call],
  second: (Int, Lifetime),
) -> (Int, Int) {
  claim if succeeds {
    result.0 + max(first.0, 1) <= result.1 or result.1 + max(second.0, 1) <= result.0
  }

  earlier = Int(heap.allocate(first.0, first.1))
  for call in calls {
    invariant every address in earlier..earlier + max(first.0, 1) { heap.is_spent(address) }

    make(edit heap, call) catch _ {}
  }

  later = Int(heap.allocate(second.0, second.1))

  (earlier, later)
}

fn make(edit heap: OnceHeap, call: Call) {
  match call {
    :allocate(size, lifetime) => _ = heap.allocate(size, lifetime)
    :free(address) => heap.free(address)
    :write(address, offset, bytes) => heap.write(address, offset, bytes)
    :store_byte(address, offset, value) => heap.store_byte(address, offset, value)
    :store_int(address, offset, value) => heap.store_int(address, offset, value)
  }
}
