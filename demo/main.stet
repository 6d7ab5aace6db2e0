// A program that uses the package. It keeps a linked list of scores in the heap, and makes two
// classic mistakes: it frees a node that another still points to, and it never frees some others.
//
// It plays the part of a runtime, so each place is the line of a child's program that's being run.
import onceheap { Address, OnceHeap }

// A node is two numbers: a score, and the address of the next node.
const score_offset = 0
const next_offset = 8
const node_size = 16
const null = Address(0)

fn new_node(edit heap: OnceHeap, line: Int, score: Int, next: Address) -> Address {
  heap.set_place(line)
  node = heap.allocate(node_size, :medium)
  heap.store_int(node, score_offset, score)
  heap.store_int(node, next_offset, Int(next))
  node
}

fn free_node(edit heap: OnceHeap, line: Int, node: Address) {
  heap.set_place(line)
  heap.free(node)
}

fn total(heap: OnceHeap, first: Address) -> Int {
  var sum = 0, node = first
  while node != null {
    sum += heap.load_int(node, score_offset)
    node = Address(heap.load_int(node, next_offset))
  }

  sum
}

fn print_total(heap: OnceHeap, first: Address) {
  sum = total(heap, first) catch e {
    Console.print("Oops: {e}")
    if e is :dead(address) { Console.print("  {heap.describe(address)}") }
    return
  }

  Console.print("The scores add up to {sum}")
}

// Frees all but one node in every 300, which is enough to fill the heap.
fn leak(edit heap: OnceHeap) {
  for score in 0..100_000 {
    node = new_node(edit heap, 8, score, null)
    if score % 300 != 0 { free_node(edit heap, 9, node) }
  }
}

fn print_report(heap: OnceHeap) {
  for row in heap.report() {
    blocks = row.blocks.with_noun("block", "blocks")
    pages = row.pages.with_noun("page", "pages")
    Console.print("  line {row.place} has left {blocks}, of {row.bytes} bytes, on {pages}")
  }
}

fn main() {
  // That's 64 KiB, for a program of up to 100 lines. Each line's last 4 frees are remembered.
  var heap = OnceHeap.new(16, place_count: 100, depth: 4)
  last = new_node(edit heap, 1, 30, null)
  first = new_node(edit heap, 2, 12, last)
  print_total(heap, first)

  free_node(edit heap, 3, last)
  print_total(heap, first)

  // An ordinary heap would give `last` to one of these, and the list would seem to work again.
  for score in 0..100_000 { free_node(edit heap, 5, new_node(edit heap, 4, score, null)) }
  newest = new_node(edit heap, 6, 99, null)
  Console.print("100,000 nodes later, the newest is at {newest.hex()}")
  Console.print("Pages in use: {heap.pages_in_use()} of {heap.page_count}")
  print_total(heap, first)

  leak(edit heap) catch e {
    Console.print("Oops: {e}")
    print_report(heap)
  }
}
