# Notes

## Open questions
- **How strictly do addresses increase?** SPEC.md asks for ever-increasing addresses, and also for blocks to be grouped on pages, which means that several pages are being filled at once. Here each new page is above every earlier page, and each block is above every earlier block of its group. A block can be below an earlier block of another group, as in 0x1000, 0x2000, 0x1010. Strict order would need a new virtual page whenever the group changes.
- **Is a page that's still open recycled when it's empty?** SPEC.md only promises that for a closed page. Here an open page keeps its bytes for its group's next block, unless an allocation would otherwise be refused. Then it's closed and recycled.
- **Should a nearly empty heap refuse a block?** Here one live block holds its whole page, and groups never share one. So a heap of 16 pages is full with 16 small blocks if each is in another group (816 bytes), or if each has outlived its neighbors (256 bytes). Fewer groups would help the first case. The second would need several virtual pages to share real bytes.
- **Should an address that no block ever had be called freed?** Here a skipped address, such as the unused end of a closed page, fails as `:dead`, and its message says "whatever was there has been freed". A child who overran a block could see that without ever calling `free`. Telling the two apart would need a record of every old page, but the message could name both causes.
- **Should there be a gap between blocks?** Here there's none, so the address just past a block that fills its slot is its neighbor's. A load through it reads the neighbor, even after the first block is freed. An offset can't do that. A gap would catch it, but the smallest slots would double in size.
- **Should an address be refused by another heap?** Here every heap starts at 0x1000, so that runs repeat exactly. A runtime that makes a new heap for each run has to drop its old addresses, since they may be live in the new one. `new` could take a first address.
- **Is it enough that bookkeeping is fixed?** SPEC.md prunes the table so that bookkeeping stays small. Here room for the worst case is set aside at the start, about 9% of the region, so a pruned part is reused but not given back.

## Rules that must always hold
1. No address is issued twice.
2. Any access to a freed block is refused, in the same way, however much later it comes.
3. A live block's address never changes, and its contents change only when that block is written to.
4. A closed page with no live blocks is recycled immediately.
5. The page table keeps nothing for recycled pages, so bookkeeping doesn't grow with the heap's age.
6. A block that the region could hold is refused for want of memory only if live blocks are holding the pages that it needs. A page with a live block isn't closed until it's full.
7. A call that's refused changes nothing.

## Other rules
- A slot's padding counts as part of its block when an address is looked up, so `is_live` is true there. Reading or writing the padding is out of bounds.
- When an allocation needs more pages than are free, all the empty open pages are recycled, and not just enough of them.
- A block of more than 2,048 bytes shares no page, so its lifetime is ignored.
- If both memory and addresses have run out, the failure is `:out_of_memory`.
