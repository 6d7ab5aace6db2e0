# onceheap

This is a heap for a teaching runtime, such as one that runs children's programs in a coding club. An ordinary heap gives a freed block's address to a later block, so a program with a stale reference may work on one run and not on the next. This heap never repeats an address, so it refuses every use of a freed block, however much later that comes. It still recycles the memory behind dead blocks, so a small heap can serve a program that runs for a long time.

## Using it from a runtime

Add it to your Stet project with `stet add PATH/TO/THIS/FOLDER club/onceheap`. This small runtime runs a child's program twice, and explains its two mistakes. It sets a *place* before each line of that program. A place is any number that you pick, and the heap uses it to say where a block was made or freed.

```stet
import club/onceheap { AccessError, OnceHeap }

// Lines are numbered from 1, so this place is no line of the child's program.
const clearing_place = 0

// This stands for the child's program. Line 2 leaks, and line 4 uses a stale reference.
fn run(edit heap: OnceHeap) {
  heap.set_place(1)
  score = heap.allocate(8, :short)
  heap.store_int(score, 0, 42)
  Console.print("The score is {heap.load_int(score, 0)}")

  heap.set_place(2)
  for _ in 0..400 { _ = heap.allocate(100, :short) }

  heap.set_place(3)
  heap.free(score)

  heap.set_place(4)
  heap.store_int(score, 0, 43)
}

fn main() {
  // It has 16 pages of 4,096 bytes, and remembers the last 4 frees at each of 100 places.
  var heap = OnceHeap.new(16, place_count: 100, depth: 4)

  for number in 1..=2 {
    Console.print("Run {number}")
    run(edit heap) catch e {
      Console.print("Oops at line {heap.place}: {e}")
      if e is AccessError(:dead(address)) { Console.print("  {heap.describe(address)}") }
    }

    for row in heap.report() {
      Console.print("Line {row.place} left {row.blocks} blocks on {row.pages} pages")
    }

    heap.set_place(clearing_place)  // Otherwise the child's last line is blamed for these frees.
    heap.clear()
  }
}
```

It prints this:

```text
Run 1
The score is 42
Oops at line 4: address 0x1000 is dead: whatever was there has been freed
  the block of 8 bytes at 0x1000 was made at place 1, and freed at place 3
Line 2 left 400 blocks on 12 pages
Run 2
The score is 42
Oops at line 4: address 0xe000 is dead: whatever was there has been freed
  the block of 8 bytes at 0xe000 was made at place 1, and freed at place 3
Line 2 left 400 blocks on 12 pages
```

Without the clear, the second run would be out of memory. With it, each run has as much room as on a new heap. Keep one heap for all the runs, since a clear gives no addresses back, and so a reference from an earlier run is caught too.

demo/main.stet is a longer example, with a linked list. Run it with `stet build demo/main.stet -o tmp/demo && tmp/demo`.

## Records and clearing

For each place, the heap remembers the last `depth` blocks that were freed there. Only a further free at the same place drops a record, so a busy loop can't push out another line's. A record holds no page.

`describe` takes any number, and gives one of four answers. Match on it to read the facts, or print it as a sentence. A block answers for all of its addresses, padding included.

| Answer | When |
|-|-|
| `:live(block)` | The block is live. It has `start`, `size` and `made_at`. |
| `:freed(block)` | The block was freed, and is remembered. It has those, and `freed_at`. |
| `:no_record(address)` | The address is dead, and either its block has been forgotten or it never had one. |
| `:never_given(address)` | An access there would fail as `:unissued`. |

`new` takes all the memory for places and records. A heap with one place and a depth of 0 needs none.

| If a heap has | It takes this much more |
|-|-|
| More than one place | 512 bytes for each page, which is 12.5% of the region |
| A depth above 0 | 48 bytes for each of its `place_count * depth` records, and 8 for each place |

So 1,000 places with a depth of 10 take 488,000 bytes, and 16 pages add 8,192. The list and the report are ordinary lists of your program's, and take nothing from the region, so they work on a full heap.

A clear gives no addresses back, so each run gets new ones, and a reference from an earlier run fails as `:dead`. It keeps the records too. Its blocks are freed lowest address first, at the current place, so the highest `depth` of them are remembered there, and push out that place's older records. To tell them from the program's own frees, set aside a place for clearing, and set it first, as the example does.

The heap goes by the address alone, so a stray one may not fail in the same way on every run. Just below a run's first block, it's `:unissued` on the first run. After a clear it's `:dead`, and may be described as an earlier run's block, with nothing to say that it's from another run. An offset that leaves its block is `:out_of_bounds` on every run, so pass an index as the offset.

## Calls

| Call | What it does |
|-|-|
| `OnceHeap.new(page_count, place_count = 1, depth = 0)` | Makes a heap, which can't be copied. It takes all of its memory at once (in a native build, as below), and stops the program if the machine hasn't that much, if `page_count` isn't from 1 to 2^32 - 1, if `place_count` isn't from 1 to 65,536, or if `depth` is negative. |
| `allocate(size, lifetime)` | Returns the address of `size` zero bytes, aligned to 16. The size can be from 0 to the whole region. The lifetime is your guess: `:short`, `:medium` or `:long`. |
| `free(address)` | Frees the block that starts there. |
| `clear()` | Frees every live block, lowest address first, at the current place. It then recycles every page, open or not, and sets the place to 0. It never fails, and takes no memory. |
| `read(address, offset, edit out)`, `write(address, offset, bytes)` | Copies bytes out or in. |
| `load_byte`, `load_int`, `store_byte`, `store_int` | The same for one byte, or a little-endian 64-bit number at any offset. |
| `is_live(address)`, `size_of(address)` | Asks about a block. |
| `live_blocks`, `live_bytes`, `page_count`, `pages_in_use()`, `table_parts()` | Says how full the heap is. |
| `set_place(place)`, `place`, `place_count` | Sets or reads the current place, which starts at 0. Blocks are made and freed at the current place. |
| `describe(address)` | Says which block has the address, or had it. It never fails. |
| `list()` | Returns every live block, lowest address first, with its `start`, `size` and `made_at`. |
| `report()` | Returns a row for each place that made a live block, with the `place`, its `blocks`, their `bytes`, and the `pages` that hold any of them. A shared page counts for each of its places. The most pages come first, and the lower place wins a tie. |

`Int(address)` and `Address(number)` convert an address, so you can store one in a block, and `address.hex()` prints it. No block is at 0, so that can be your null. The same calls always give the same addresses, and an address only means something to the heap that issued it.

An access's address picks the block, and may point anywhere in it. Its offset can't leave that block. **Pass an index as the offset, and don't add it to the address,** since a sum that runs past the end could be the address of a live neighbor, even after your block is freed. That goes for an address just past the end, too.

| Failure | When |
|-|-|
| `:dead(address)` | The block there was freed. A second `free` gets this too, and so does an address that the heap skipped, such as the unused end of a page that filled up or was cleared. |
| `:unissued(address)` | The address is below 0x1000, as null is, or the heap hasn't reached it yet. |
| `:out_of_bounds(overrun)` | The access doesn't fit in the size that the block was allocated with. |
| `:not_block_start(address)` | `free` was given an address in the middle of a block. |
| `:negative_size(size)` | `allocate` was asked for less than nothing. |
| `:out_of_memory` | Live blocks are holding the pages that the new block needs, or it's larger than the whole region. |
| `:out_of_addresses` | The heap has been through 2^63 bytes of addresses. It never starts again, even after a clear. |
| `:no_such_place(place)` | `set_place` was given a number below 0, or `place_count` or more. |

## How it works

Blocks of up to 2,048 bytes are grouped by size and lifetime. Each group fills one *open* page at a time, in order, and the page *closes* with its last slot. A larger block gets a run of pages to itself. Each new page is above all the earlier ones, and a two-level table maps it to any free part of the region.

When a closed page's last block is freed, that call recycles its bytes, and prunes its part of the table if that's now empty. Bookkeeping is set aside at the start, and is about 9% on top of the region, whatever the heap's age. Places and records are extra, as above.

`new` writes to the region and to all of that, so the system has to supply the memory there and then, and using the heap takes no more. The list and the report are your program's own memory. This is only promised for a native build. In JavaScript or WebAssembly, the engine decides when memory is real, so a program may still grow after `new`.

A slot is never reused, so **one live block holds its whole page.** That's what the lifetime is for: a `:long` block doesn't land among `:short` ones and hold their page.

To choose a `page_count`, allow twice the size of your data, counting each block as at least 8 bytes, since blocks are rounded up to slots or to whole pages. Add a page for each size and lifetime that's in use, which is at most 69, and one for each small block that will outlive its neighbors.

## Speed

bench/main.stet times a 256 MiB region. Build and run it with `stet build bench/main.stet -o tmp/bench && tmp/bench`. On a shared x86-64 server, it gave about:

| Work | Time |
|-|-|
| Allocating and freeing a small block | 15 ns |
| A load, among 1,000 blocks | 11 ns |
| A load, at random among 8,000,000 blocks | 120 ns |
| Refusing a stale load | 55 to 200 ns |
| Allocating and freeing a small block, with 100,000 records | 75 ns |
| Describing a forgotten block, with as many | 800 ns |
| The list and the report together, for each live block | 16 ns |
| A clear, for each of the region's pages, in use or not | 5 to 40 ns |
| A clear with a depth of 100, for each of 8,000,000 live blocks | 20 ns |

Records are found by hashing, and the list, the report and a clear go by the region's pages and not by addresses, so none of them slows down with the heap's age.

## What's proved, and what's tested

Proved, for a heap of any size and any series of calls:
- **No address is issued twice.** Two blocks never share even one address, whatever is done between their allocations.
- **A freed block stays dead.** `free` makes all of its block's addresses dead, as `clear` does for every block, and no later call brings one back. Every read, write, load, store, `size_of` or `free` through one fails as `:dead`.
- **A live block is left alone.** It keeps its address, size and place until it's freed. It starts as zeros, and a write or a store changes just the bytes that it names. A read or a load returns what's there.
- **An access can't leave its block.** It succeeds exactly when its address is live and its bytes are within the block's size. `free` succeeds exactly when it's given a live block's start. Otherwise each gives the failure in the table above, with the right address, offset and sizes in it.
- **A closed page with no live block is recycled at once.** Between calls, no page whose addresses are all dead has real bytes, and a page is only open while it has room for another block.
- **The table keeps nothing for a recycled page.** Each of its parts maps a page that's in use, so `table_parts()` is never more than `pages_in_use()`.
- **A block is only refused for cause.** `:out_of_memory` means that it needs more new pages than live blocks have left over, and `:out_of_addresses` that its pages would reach 2^63. A page with a live block is filled slot by slot, and isn't closed until it's full, or a clear frees its blocks.
- **Addresses increase for each size and lifetime.** A block on a new page is also above all earlier blocks, but any other may be below one of another size or lifetime. Each block's address is a multiple of 16, and none is 0.
- **A description is true.** A live block is described with its start, its size and the place that was current when it was allocated. The answer is `:never_given` exactly when an access would fail as `:unissued`. An address is only described as freed if `free` or `clear` did free its block.
- **Each place's last frees are remembered.** From any of its addresses, a freed block is described with its start, size and both places until `depth` more blocks have been freed at the same place, whatever else is done. From then on it has no record. A clear counts as a free of each live block, lowest address first, at the place that was current.
- **A clear leaves no block and no page.** After it no block is live, no page is in use or open, the table has no parts, and `live_blocks`, `live_bytes` and the place are 0. The page count, the count of places and the depth are as they were. The next block can have any size up to the whole region, unless the addresses have run out.
- **Places and records break none of these rules,** which are proved for any count of places and any depth. `set_place` accepts just the heap's places, and changes nothing but the current one.
- **A call that's refused changes nothing.**
- **Allocating, freeing, clearing, describing and the accesses always end.** They can't panic, apart from the overflow checks on `live_blocks` and `live_bytes` in `allocate` and `free`. In a native build, they never call the system's allocator.

These rules go by the address that a call is given, and not by where it came from. If you add to an address until it leaves its block, or give it to another heap, it may be some other live block's, and then it's accepted.

The claims are on the type and its calls in onceheap.stet and explain.stet, in words that terms.stet defines. proved.stet has those about several calls. The proofs go down through the page table, the records and the region to the real bytes, and none of them runs in your program. Your own release does prove some of them again, which takes about half a minute the first time.

A program that says `must not panic` can't use this package, though one that says `must only panic explicitly` can. Your own `claim never panics` can cover the accesses and `clear`, but not `allocate` or `free`.

Only tested, mostly against a plain version that remembers every block (tests/model.tests):
- That blocks of different lifetimes never share a page.
- That each block gets the smallest slot that holds it, and that a full page is at least half data if its blocks have 8 bytes or more.
- That an empty open page keeps its bytes until they're needed, and which failure you get if both memory and addresses have run out.
- The list and the report.
- That a whole run on a cleared heap is given and refused just the blocks that it would be on a new one.
- That the same calls give exactly the same addresses, contents, failures and recycling with places and records as without.
- `live_blocks` and `live_bytes`, other than straight after a clear.
- That a heap's memory is all real once it's made. test/growing.sh checks, on Linux, that resident memory rises by less than 256 KiB while heaps of many shapes are used to the full. It also checks the whole size of four heaps.
- The exact value of `table_parts()`, the failures' messages, the descriptions' sentences, and `hex()`.

test/readme.sh runs the clearing example as it's shown above, and checks that it blames no line for a clear's frees. test/aging.stet sends 16 GiB of blocks through a 4 MiB region, in the built code, test/explaining.stet checks a million records and a million live blocks at 65,536 places, and test/clearing.stet clears 16 million blocks from a full heap. Speed and the separate sizes of the bookkeeping, places and records are only measured.
