# Notes

## Open questions
- **How strictly do addresses increase?** SPEC.md asks for ever-increasing addresses, and also for blocks to be grouped on pages, which means that several pages are being filled at once. Here each new page is above every earlier page, and each block is above every earlier block of its group. A block can be below an earlier block of another group.
- **Is a page that's still open recycled when it's empty?** SPEC.md only promises that for a closed page. Here an open page keeps its bytes for its group's next block, unless an allocation would otherwise be refused. Then it's closed and recycled.

## Rules that must always hold
1. No address is issued twice.
2. Any access to a freed block is refused, in the same way, however much later it comes.
3. A live block's address never changes, and its contents change only when that block is written to.
4. A closed page with no live blocks is recycled immediately.
5. The page table keeps nothing for recycled pages, so bookkeeping doesn't grow with the heap's age.
6. A block is refused for want of memory only if live blocks are holding the pages that it needs.
7. A call that's refused changes nothing.

## Other rules
- A slot's padding counts as part of its block when an address is looked up, so `is_live` is true there. Reading or writing the padding is out of bounds.
- An address that was skipped, such as the unused end of a closed page, is reported as `:dead` though no block ever had it. Telling the two apart would need a record of every old page.
- When an allocation needs more pages than are free, all the empty open pages are recycled, and not just enough of them.
- A block of more than 2,048 bytes shares no page, so its lifetime is ignored.
- If both memory and addresses have run out, the failure is `:out_of_memory`.
