# Reviews

## 2027-01-07, at 0dfe64d

**No bug found.**

### What was tried
All of it was through callers that aren't committed.
- 9 million random steps against a separate model, on heaps of 1 to 300 pages, 1 to 65,536 places and depths of 0 to 300, with 1.8 million refusals and 27,000 clears. It checked contents, totals, the list, the report, descriptions, stale loads and that lifetimes share no page. After each clear, a new heap with no records ran alongside, and had the same refusals, pages in use and relative addresses. The first 120,000 steps also passed in JavaScript and WebAssembly builds.
- A full 1 GiB heap of a million blocks, on shuffled and reversed frames, with all 65,536 places tied in the report. The list, the report and a clear each took under 0.3 s.
- Changing one thing and comparing times: depths up to 4 million, block sizes, the gaps between live pages, and 10,000 runs with clears after 8 million frees. Nothing was unreasonably slow.
- The smallest and largest numbers as addresses and offsets, bad arguments to `new`, and copying a heap.
- The demo, and the README's three examples in another project. There, `must only panic explicitly` and a `claim never panics` over the accesses and `clear` were both proved.

### For the owner to decide
**Should `new` get real memory for all of its bookkeeping?** The README says that it "takes all of its memory at once", and rule 12 in NOTES.md says so of places and records. It does ask for all of it, but the system only supplies some when it's first used. No failure was seen, but under a tight memory limit a program could get past `new` and be stopped during a run.
- After `OnceHeap.new(65_536)`, allocating 65,536 blocks of 4,096 bytes raised the process's resident memory by 17.5 MiB, which is about 7% of the region.
- After `OnceHeap.new(16, 65_536, 1)`, allocating and freeing a block at each place raised it by 0.5 MiB.

### Known gaps that could hurt a child
Each was seen. The owner chose to keep them in the ticket at 59abd44, so they need no new decision.
- **An address just past a freed block can read its neighbor.** Allocate 16 bytes twice, store 77 in the second, and free the first. A load from the first's address plus 16 gives 77.
- **Another heap may accept a stale address.** 0x1000, freed in one heap, read the first block of another. Clearing one heap between runs avoids this.
- **A nearly empty heap can be full.** Keeping every 256th block of 16 bytes fills 16 pages with 256 live bytes.
- **An address that never had a block can be called freed.** After two small blocks and a clear, a load from 0x1800 says "whatever was there has been freed". `describe` gives both causes.
