# Reviews

## 2027-01-07, at 0dfe64d

**No bug found.**

### What was tried
All of it was through callers that aren't committed.
- 9 million random steps against a separate model, on heaps of 1 to 300 pages, 1 to 65,536 places and depths of 0 to 300, with 1.8 million refusals and 27,000 clears. It checked contents, totals, the list, the report, descriptions, stale loads and that lifetimes share no page. After each clear, a new heap with no records ran alongside, and had the same refusals, pages in use and relative addresses. The first 120,000 steps also passed in JavaScript and WebAssembly builds.
- A full 1 GiB heap of a million blocks, on shuffled and reversed frames, with all 65,536 places tied in the report. The list, the report and a clear each took under 0.3 s.
- Changing one thing and comparing times: depths up to 4 million, block sizes, the gaps between live pages, and 10,000 runs with clears after 8 million frees. Nothing was unreasonably slow.
- The smallest and largest numbers as addresses and offsets, bad arguments to `new`, and copying a heap.
- The demo, and the README's three examples in another project. There, `must only panic explicitly` and a `claim never panics` over the accesses and `clear` were both proved.

### For the owner to decide
**Should `new` get real memory for all of its bookkeeping?** The README says that it "takes all of its memory at once", and rule 12 in NOTES.md says so of places and records. It does ask for all of it, but the system only supplies some when it's first used. No failure was seen, but under a tight memory limit a program could get past `new` and be stopped during a run.
- After `OnceHeap.new(65_536)`, allocating 65,536 blocks of 4,096 bytes raised the process's resident memory by 17.5 MiB, which is about 7% of the region.
- After `OnceHeap.new(16, 65_536, 1)`, allocating and freeing a block at each place raised it by 0.5 MiB.

### Known gaps that could hurt a child
Each was seen. The owner chose to keep them in the ticket at 59abd44, so they need no new decision.
- **An address just past a freed block can read its neighbor.** Allocate 16 bytes twice, store 77 in the second, and free the first. A load from the first's address plus 16 gives 77.
- **Another heap may accept a stale address.** 0x1000, freed in one heap, read the first block of another. Clearing one heap between runs avoids this.
- **A nearly empty heap can be full.** Keeping every 256th block of 16 bytes fills 16 pages with 256 live bytes.
- **An address that never had a block can be called freed.** After two small blocks and a clear, a load from 0x1800 says "whatever was there has been freed". `describe` gives both causes.

## 2027-01-07, second review, at 021c340

**No bug found.**

### What was tried
This looked where the review above didn't. All of it was through callers that aren't committed.
- **Old heaps.** One heap was aged by ordinary calls through 1 TiB of addresses (16 GiB in JavaScript and WebAssembly). At each power of two from 2^30, with 400 blocks left from earlier ages, random steps checked contents, the list, the report, records and clears against a model. The same passed from 2^41 to the last address in all three builds, in a scratch copy with a call added to skip ahead.
- **Every size from 0 to 8,200 bytes.** Each address of its pages was described and loaded, with every other block freed and again after a clear.
- **Every series of seven calls,** chosen from five allocations, two frees and a clear, on 1 to 4 pages. In all 8.4 million, a cleared heap had the same refusals, pages in use and report as a new one.
- **A block of more than 4 GiB,** with numbers stored across its 2 GiB and 4 GiB marks. It was listed, reported and cleared, and those bytes came back as zeros.
- **The two earlier versions,** 75672b6 and bc5e1c2. Two million calls with no clear gave the same addresses, contents, messages and totals as today. Memory was the same, and so was speed, within this machine's noise.
- **The README's advice on `page_count`,** for 148,000 queues and batches, each of one size from 0 to 9,000 bytes. No block was refused.
- **Live pages at Fibonacci strides,** which suit the table's hash worst. A load took at most 26 ns, on heaps of up to 2,000 pages.
- **Thirty tasks sharing a heap** while one kept clearing it, and 20,000 heaps made in isolated tasks, some of which panicked. No new block showed old bytes, and memory stayed small.
- **A user's project.** `stet release` and `stet prove deps` passed there, as `stet release --scripts` did for the package. Copying a heap, setting its fields and importing its private modules don't compile. Heaps far too large for the machine stopped the program in `new`, as the README says.

### For the owner to decide
The question above, on the memory that `new` takes, is still open. These two are new. Both follow from the rules as they're written, so neither is a bug.

**Should the README's example set aside a place for clearing?** The text below it advises that, but the example doesn't do it, and a runtime that copies it blames the child's last line for the clear's frees. On the example's heap, allocate 8 bytes at place 3. At place 9, free them, allocate 100 blocks of 100 bytes, and clear.
- The last block is described as "made at place 9, and freed at place 9", though the child never freed it.
- The one block that line 9 did free has lost its record.

**Is it all right that a stray address fails differently after a clear?** At place 3, allocate 4,096 bytes, load from that address minus 8, and clear. Then run that again.
- The first run gets `:unissued`: "address 0xff8 has never been given to a block".
- The second gets `:dead`, and is described as "the block of 4,096 bytes at 0x1000 was made at place 3, and freed at place 3". That's the first run's block, but nothing says so, and the child's program has no free in it.

Passing -8 as the offset, as the README advises, is out of bounds on both runs.
