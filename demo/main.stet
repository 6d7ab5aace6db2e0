// A program that uses the package. It keeps a linked list of scores in the heap, and makes the
// classic mistake of freeing a node that another still points to.
import onceheap { Address, OnceHeap }

// A node is two numbers: a score, and the address of the next node.
const score_offset = 0
const next_offset = 8
const node_size = 16
const null = Address(0)

fn new_node(edit heap: OnceHeap, score: Int, next: Address) -> Address {
  node = heap.allocate(node_size, :medium)
  heap.store_int(node, score_offset, score)
  heap.store_int(node, next_offset, Int(next))
  node
}

fn total(heap: OnceHeap, first: Address) -> Int {
  var sum = 0, node = first
  while node != null {
    sum += heap.load_int(node, score_offset)
    node = Address(heap.load_int(node, next_offset))
  }

  sum
}

fn print_total(heap: OnceHeap, first: Address) {
  sum = total(heap, first) catch e {
    Console.print("Oops: {e}")
    return
  }

  Console.print("The scores add up to {sum}")
}

fn main() {
  var heap = OnceHeap.new(16)  // That's 64 KiB.
  last = new_node(edit heap, 30, null)
  first = new_node(edit heap, 12, last)
  print_total(heap, first)

  heap.free(last)
  print_total(heap, first)

  // An ordinary heap would give `last` to one of these, and the list would seem to work again.
  for score in 0..100_000 { heap.free(new_node(edit heap, score, null)) }
  newest = new_node(edit heap, 99, null)
  Console.print("100,000 nodes later, the newest is at {newest.hex()}")
  Console.print("Pages in use: {heap.pages_in_use()} of {heap.page_count}")
  print_total(heap, first)
}
