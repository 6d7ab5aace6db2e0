// A page is idle if it's open and has no live block. It keeps its frame while there are others to
// spare, so that a block which comes and goes in a loop doesn't cost a new page each time.
part of onceheap

fn OnceHeap.idle_page(self, group: Group) -> Page? {
  claim result == if is_idle(@space, @region, group) { @space.open_page(group) } else { none }

  page = try @space.open_page(group)
  if @region.is_empty(@open_frames[group]) { page } else { none }
}

fn OnceHeap.idle_page_count(self) -> Int {
  claim result == idle_count(@space, @region, group_count)

  var count = 0
  for group in 0..group_count {
    invariant count == idle_count(@space, @region, group)

    count += Int(@idle_page(group) is not none)
  }

  count
}

fn OnceHeap.recycle_idle_pages(edit self) {
  spec before = old self

  claim @region.free_count
    == before.region.free_count + idle_count(before.space, before.region, group_count)
  claim @space.next_page == before.space.next_page
  claim @has_same_blocks(before) and @moved_on(before) and @opened_nothing(before)
  claim @kept_shared_slots(before, none)

  for group in 0..group_count {
    invariant @region.free_count
      == before.region.free_count + idle_count(before.space, before.region, group)
    invariant @space.next_page == before.space.next_page
    invariant @has_same_blocks(before) and @moved_on(before) and @opened_nothing(before)
    invariant @kept_shared_slots(before, none)
    invariant every later in group..group_count {
      is_idle(@space, @region, later) == is_idle(before.space, before.region, later)
    }

    prove idle_count(before.space, before.region, group + 1)
      == idle_count(before.space, before.region, group) + Int(is_idle(@space, @region, group))

    @recycle_if_idle(group)
  }
}

fn OnceHeap.recycle_if_idle(edit self, group: Group) {
  spec before = old self

  claim @region.free_count
    == before.region.free_count + Int(is_idle(before.space, before.region, group))
  claim @space.next_page == before.space.next_page
  claim @has_same_blocks(before) and @moved_on(before) and @opened_nothing(before)
  claim @kept_shared_slots(before, none)
  claim every other in 0..group_count {
    other == group or is_idle(@space, @region, other) == is_idle(before.space, before.region, other)
  }

  page = @idle_page(group) else return
  @space.close(group)
  recycle(edit @table, edit @region, page)
}
