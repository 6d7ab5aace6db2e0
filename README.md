# onceheap

This is a heap for a teaching runtime, such as one that runs children's programs in a coding club. An ordinary heap gives a freed block's address to a later block, so a program with a stale reference may work on one run and not on the next. This heap never repeats an address, so it refuses every use of a freed block, however much later that comes. It still recycles the memory behind dead blocks, so a small heap can serve a program that runs for a long time.

## Using it from a runtime

Add it to your Stet project with `stet add PATH/TO/THIS/FOLDER club/onceheap`. This small runtime runs a child's program twice, and explains its two mistakes. It sets a *place* before each line of that program. A place is any number that you pick, and the heap uses it to say where a block was made or freed.

```stet
import club/onceheap { AccessError, OnceHeap }

// Lines are numbered from 1, so this place is no line of the child's program.
const clearing_place = 0

// This stands for the child's program. Line 2 leaks, and line 4 uses a stale reference.
fn run(edit heap: OnceHeap) {
  heap.set_place(1)
  score = heap.allocate(8, :short)
  heap.store_int(score, 0, 42)
  Console.print("The score is {heap.load_int(score, 0)}")

  heap.set_place(2)
  for _ in 0..400 { _ = heap.allocate(100, :short) }

  heap.set_place(3)
  heap.free(score)

  heap.set_place(4)
  heap.store_int(score, 0, 43)
}

fn main() {
  // It has 16 pages of 4,096 bytes, and remembers the last 4 frees at each of 100 places.
  var heap = OnceHeap.new(16, place_count: 100, depth: 4)

  for number in 1..=2 {
    Console.print("Run {number}")
    run(edit heap) catch e {
      Console.print("Oops at line {heap.place}: {e}")
      if e is AccessError(:dead(address)) { Console.print("  {heap.describe(address)}") }
    }

    for row in heap.report() {
      Console.print("Line {row.place} left {row.blocks} blocks on {row.pages} pages")
    }

    heap.set_place(clearing_place)  // Otherwise the child's last line is blamed for these frees.
    heap.clear()
  }
}
```

It prints this:

```text
Run 1
The score is 42
Oops at line 4: address 0x1000 is dead: whatever was there has been freed
  the block of 8 bytes at 0x1000 was made at place 1, and freed at place 3
Line 2 left 400 blocks on 12 pages
Run 2
The score is 42
Oops at line 4: address 0xe000 is dead: whatever was there has been freed
  the block of 8 bytes at 0xe000 was made at place 1, and freed at place 3
Line 2 left 400 blocks on 12 pages
```

Without the clear, the second run would be out of memory. With it, each run has as much room as on a new heap. Keep one heap for all the runs, since a clear gives no addresses back, and so a reference from an earlier run is caught too.

demo/main.stet is a longer example, with a linked list. Run it with `stet build demo/main.stet -o tmp/demo && tmp/demo`.

## What's proved, and what's only tested

These rules are proved for a heap of any shape, and any series of calls:
- **No address is issued twice.** Two blocks never share even one address.
- **A freed block stays dead.** After `free` or `clear`, every read, write, load, store, `size_of` or `free` through any of its addresses fails as `:dead`.
- **A live block is left alone.** It keeps its address, size and place. It starts as zeros, a write or a store changes just the bytes that it names, and a read or a load returns what's there.
- **An access can't leave its block.** It succeeds exactly when its address is live and its bytes are within the block's size. `free` accepts just a live block's start, and `set_place` just the heap's places.
- **A call that's refused changes nothing,** and its failure gives a true reason. For instance, `:out_of_memory` means that the block needs more new pages than live blocks have left over.
- **A closed page with no live block is recycled at once,** and the page table keeps nothing for it. A page is closed once it can take no more blocks. One with a live block is filled in order, and closes just when it's full or the heap is cleared.
- **Addresses increase for each size and lifetime,** and a block on a new page is above all earlier blocks. Each block starts at a multiple of 16, and never at 0.
- **A description is true.** It gives a live block's start, size and place. It does the same for a freed block, and says where that was freed, until `depth` more blocks have been freed there. From then on the block is forgotten. It never calls a block freed unless `free` or `clear` freed it.
- **A clear leaves no block and no page.** The totals and the place are then 0, and the next block can be as large as the whole heap, unless the addresses have run out.
- **Allocating, freeing, clearing, describing and the accesses always end.** They can't panic, apart from the overflow checks on the totals in `allocate` and `free`. In a native build, they never call the system's allocator.

These are only tested, mostly against a plain model that remembers every block:
- The list and the report are right, as are `live_blocks`, `live_bytes` and the exact value of `table_parts()`.
- Blocks of different lifetimes never share a page.
- Each block gets the smallest slot that holds it, and a full page is at least half data if its blocks have 8 bytes or more.
- An empty open page keeps its bytes until they're needed, and `:out_of_memory` wins if the addresses have run out too.
- A whole run on a cleared heap is given and refused just the blocks that it would be on a new one.
- The same calls give the same addresses, contents, failures and recycling, with places and records or without.
- Using a heap takes no more memory. On Linux, resident memory rises by less than 256 KiB as a heap is filled.
- A bad argument to `new` stops the program.
- Failures, descriptions and addresses are printed properly, and the example above prints what's shown.

Speed and the separate sizes of the bookkeeping, places and records are only measured.

## Limits that could mislead a child

The heap goes by the address that it's given, and can't tell where that came from.
- **An address just past a block can reach its neighbor,** even after the block is freed. If you allocate 16 bytes twice and free the first block, its address plus 16 still reads the second. So pass an index as the offset, which can't leave the block, and don't add it to the address.
- **Another heap may accept a stale address.** Every heap starts at 0x1000, so an address that's dead in one can be live in another. Clear one heap between runs, instead of making a new one.
- **A stray address may fail differently after a clear.** Just below a run's first block, it's `:unissued` on the first run. On later runs it's `:dead`, and may be described as an earlier run's block, with nothing to say so. A stray offset is `:out_of_bounds` on every run.

Its answers can also be surprising.
- **An address that never had a block can be called freed.** The unused end of a closed page is dead, so a load there says "whatever was there has been freed". `describe` gives both possible causes.
- **A nearly empty heap can be full.** A slot is never reused, so one live block holds its whole page. Keeping every 256th block of 16 bytes fills 16 pages with 256 live bytes. The report shows which line is holding the pages. A longer lifetime for the blocks that are kept would pack them together.
- **A clear can be mistaken for the child's own frees.** Its blocks are remembered as freed at the current place, and push out that place's older frees. So set aside a place for clearing, as the example does.
- **An old free is forgotten** after `depth` more at the same place. The reference is still refused, but `describe` can't name its lines.

## Calls

| Call | What it does |
|-|-|
| `OnceHeap.new(page_count, place_count = 1, depth = 0)` | Makes a heap, which can't be copied. It keeps a *record* of the last `depth` blocks that were freed at each place. It stops the program unless `page_count` is from 1 to 2^32 - 1, `place_count` is from 1 to 65,536, `depth` is 0 or more, and the machine has the memory. |
| `allocate(size, lifetime)` | Returns the address of `size` zero bytes, from none to the whole heap. The lifetime is your guess: `:short`, `:medium` or `:long`. |
| `free(address)` | Frees the block that starts there. |
| `clear()` | Frees every live block, lowest address first, at the current place. It then recycles every page and sets the place to 0. It keeps the records, and never fails. |
| `read(address, offset, edit out)`, `write(address, offset, bytes)` | Copies bytes out or in. The address picks the block, and may point anywhere in it. |
| `load_byte`, `load_int`, `store_byte`, `store_int` | Does the same for one byte, or a little-endian 64-bit number at any offset. |
| `is_live(address)`, `size_of(address)` | Asks about a block. |
| `live_blocks`, `live_bytes`, `page_count`, `pages_in_use()`, `table_parts()` | Says how full the heap is. |
| `set_place(place)`, `place`, `place_count` | Sets or reads the current place, which starts at 0. |
| `describe(address)` | Says which block has the address, or had it. It takes any number, and never fails. |
| `list()` | Returns every live block, lowest address first, with its `start`, `size` and `made_at`. |
| `report()` | Returns a row for each `place` that made a live block, with its `blocks`, their `bytes`, and the `pages` that hold any of them. A shared page counts for each of its places. The most pages come first, and the lower place wins a tie. |

`Int(address)` and `Address(number)` convert an address, so you can store one in a block, and `address.hex()` prints it. No block is at 0, so that can be your null. The same calls on a new heap always give the same addresses.

You can match on a failure or a description, or print it as a sentence.

| Failure | When |
|-|-|
| `:dead(address)` | The block there was freed, or the heap skipped that address. A second `free` gets this too. |
| `:unissued(address)` | The address is below 0x1000, as null is, or the heap hasn't reached it yet. |
| `:out_of_bounds(overrun)` | The access doesn't fit in the size that the block was allocated with. |
| `:not_block_start(address)` | `free` was given an address in the middle of a block. |
| `:negative_size(size)` | `allocate` was asked for less than nothing. |
| `:out_of_memory` | Live blocks are holding the pages that the new block needs, or it's larger than the whole heap. |
| `:out_of_addresses` | The heap has been through 2^63 bytes of addresses. It never starts again, even after a clear. |
| `:no_such_place(place)` | `set_place` was given a number below 0, or `place_count` or more. |

| Description | When |
|-|-|
| `:live(block)` | The address is in a live block or its padding. The block has `start`, `size` and `made_at`. |
| `:freed(block)` | The block was freed, and the heap still has its record. It has those fields, and `freed_at`. |
| `:no_record(address)` | The address is dead, and either its block has been forgotten or it never had one. |
| `:never_given(address)` | An access there would fail as `:unissued`. |

## Pages and memory

Blocks of up to 2,048 bytes are grouped by size and lifetime. Each group fills the slots of one *open* page at a time, and the page *closes* with its last slot. A larger block gets a run of pages to itself. Each new page is above all the earlier ones, and a small table maps it to any free part of the heap's real bytes.

To choose a `page_count`, allow twice the size of your data, counting each block as at least 8 bytes. Add a page for each group that's in use, which is at most 69, and one for each small block that will outlive its neighbors.

Bookkeeping takes about 9% on top of the pages. Having more than one place adds 512 bytes for each page. A depth above 0 adds 48 bytes for each of the `place_count * depth` records, and 8 for each place. A record holds no page.

`new` takes all of that memory at once. This is only promised for a native build, since in JavaScript or WebAssembly the engine decides when memory is real. The list and the report use your program's own memory, so they work on a full heap.

## Speed

bench/main.stet times a 256 MiB heap. Build and run it with `stet build bench/main.stet -o tmp/bench && tmp/bench`. On a shared x86-64 server, it gave about these times:

| Work | Time |
|-|-|
| Allocating and freeing a small block | 15 ns |
| A load, among 1,000 blocks | 11 ns |
| A load, at random among 8,000,000 blocks | 120 ns |
| Refusing a stale load | 55 to 200 ns |
| Allocating and freeing a small block, with 100,000 records | 75 ns |
| Describing a forgotten block, with as many | 800 ns |
| The list and the report together, for each live block | 16 ns |
| A clear, for each of the region's pages, in use or not | 5 to 40 ns |
| A clear with a depth of 100, for each of 8,000,000 live blocks | 20 ns |

Describing, the list, the report and a clear don't slow down with the heap's age.

## Using it in your own proofs

The claims are on the type and its calls in onceheap.stet and explain.stet, in words that terms.stet defines. proved.stet has those about several calls. None of them runs in your program, though your own release proves some of them again, which can take most of a minute the first time.

A program that says `must not panic` can't use this package, though one that says `must only panic explicitly` can. Your own `claim never panics` can cover the accesses and `clear`, but not `allocate` or `free`.
