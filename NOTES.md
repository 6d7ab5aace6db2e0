# Notes

## Open questions
None.

## Rules that must always hold
1. No address is issued twice.
2. Any access to a freed block is refused, in the same way, however much later it comes.
3. A live block's address never changes, and its contents change only when that block is written to.
4. A closed page with no live blocks is recycled immediately, and the page table keeps nothing for it.
5. A heap costs no more as it's used or as it ages. It takes all of its memory when it's made, and in a native build that's all resident by then. None of it is for places and records if there's one place and a depth of 0. Describing, clearing, the list and the report all work on a full heap, and don't slow down with its age. The list and the report use the caller's own memory.
6. A block that the region could hold is refused for want of memory only if live blocks are holding the pages that it needs. A page with a live block isn't closed until it's full, or a clear frees its blocks.
7. A call that's refused changes nothing, and nor do describing, the list and the report.
8. A description never gives a wrong block, size or place, however often the real bytes have been reused. The last blocks freed at each place, up to the depth, are always described as freed, since only a further free at that place drops a record.
9. Places and records have no effect on addresses, contents, failures or recycling.
10. A clear never fails. It frees each live block, lowest address first, at the current place, and leaves no page in use and the place at 0. The next run has just as much room as on a new heap, except that rule 1 outranks this: a clear gives no addresses back, so a heap that has been through 2^63 bytes of them still fails with `:out_of_addresses`.

## Other rules
- Addresses increase by page and within a group, so a block can be below an earlier block of another group, as in 0x1000, 0x2000, 0x1010.
- The next run after a clear starts on the first page of addresses that the heap hasn't used, so the same program gets different addresses on each run, and `table_parts()` may differ too.
- A slot's padding counts as part of its block when an address is looked up, so `is_live` is true there. Reading or writing the padding is out of bounds.
- When an allocation needs more pages than are free, all the empty open pages are recycled, and not just enough of them.
- A block of more than 2,048 bytes shares no page, so its lifetime is ignored.
- The unused end of a page is described as never given while the page is open, and as having no record once it's closed, as by a clear.
- In the report, a block of 0 bytes counts its page, and an open page with no live block counts for no place.
