// Makes a heap and uses it, for test/growing.sh. It prints how many KiB the resident memory grew by
// after the heap was made, and then how many in all.
//
// Keep this a plain program. One that starts tasks or other programs allocates in another way,
// which hides some of the growth.
import io
import onceheap { OnceHeap, page_size }

type Work = page_blocks | free_everywhere | two_runs | everything

fn fill(edit heap: OnceHeap, size: Int) {
  for _ in 0..heap.page_count * page_size / size { _ = heap.allocate(size, :short) }
  if heap.pages_in_use() != heap.page_count { panic("the heap isn't full") }
}

fn free_everywhere(edit heap: OnceHeap, depth: Int) {
  for _ in 0..depth {
    for place in 0..heap.place_count {
      heap.set_place(place)
      heap.free(heap.allocate(16, :short))
    }
  }
}

// Reaches every byte of the region, every slot, every place and every record, and as many parts of
// the table as there can be. It takes no memory of its own.
fn use_everything(edit heap: OnceHeap, depth: Int) {
  var bytes = [u8(1); page_size]
  for _ in 0..heap.page_count {
    // Passing over some addresses gives each page its own part of the table.
    for _ in 0..15 { heap.free(heap.allocate(page_size, :short)) }
    block = heap.allocate(page_size, :long)
    heap.write(block, 0, bytes)
    heap.read(block, 0, edit bytes)
  }

  if heap.table_parts() != heap.page_count { panic("the table isn't full") }
  heap.clear()
  free_everywhere(edit heap, depth + 1)
  heap.clear()
  heap.set_place(heap.place_count - 1)
  fill(edit heap, 16)
  heap.clear()
}

fn Work.run(self, edit heap: OnceHeap, depth: Int) {
  match self {
    :page_blocks => fill(edit heap, page_size)
    :free_everywhere => free_everywhere(edit heap, depth)
    :two_runs => {
      for _ in 0..2 {
        heap.set_place(9)
        fill(edit heap, 16)
        heap.clear()
      }
    }
    :everything => use_everything(edit heap, depth)
  }
}

fn resident_kib() -> Int {
  for line in io.read_text("/proc/self/smaps_rollup").lines() {
    if line.words().list() is ["Rss:", number, "kB"] { return number_in(number) }
  }

  panic("the system didn't give the resident memory")
}

fn number_in(text: Str) -> Int { text.to_int() else panic("{text} isn't a number") }

fn main() {
  [pages, places, depth, name] = Env.args() else panic("give PAGES PLACES DEPTH WORK")
  work = Work.from_name(name) else panic("there's no such work")

  before = resident_kib()
  var heap = OnceHeap.new(number_in(pages), number_in(places), number_in(depth))
  made = resident_kib()
  work.run(edit heap, number_in(depth))
  used = resident_kib()

  // Using the heap here also keeps its memory from being given back before that reading.
  if heap.describe(0x1000) is :never_given(_) { panic("the heap wasn't used") }
  Console.print("{used - made} {used - before}")
}
