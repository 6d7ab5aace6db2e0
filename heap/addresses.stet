// Hands out virtual addresses, each of them once. It knows nothing of the bytes behind them, and
// has no way to take an address back.
import ./groups { Group, group_count, is_last_slot, is_slot, page_size, slot_size_of }

// Every page is below this one, so that the address of a page's end fits in an Int.
pub const page_limit = (1 << 51) - 1

// The number of a virtual page. Page 0 is never used, so that a runtime can have 0 as its null.
pub type Page = Int where 0 <= it <= page_limit

// What's left of the page that a group is filling. The page is open until nothing is left.
data Remainder { next: Int, end: Int } where 0 <= next <= end

pub type AddressSpace {
  pub readonly next_page: Page = 1,
  remainders: [Remainder; group_count] = [Remainder { next: 0, end: 0 }; group_count],
}
  claim @next_page >= 1

  // An open page is one that has been handed out, and it has room for another slot.
  claim every group, remainder in @remainders {
    remainder.end == 0
      or (page_size <= remainder.next
        and remainder.end <= @next_page * page_size
        and remainder.next + slot_size_of(group) <= remainder.end)
  }

  // What's left of it starts with a slot, and runs to the page's end.
  claim every group, remainder in @remainders {
    remainder.end == 0
      or (is_slot(remainder.next, slot_size_of(group))
        and remainder.end == (remainder.next / page_size + 1) * page_size)
  }

  // No two groups are waiting to hand out the same address.
  claim every a in 0..group_count {
    every b in 0..group_count {
      a == b
        or @remainders[a].end <= @remainders[b].next
        or @remainders[b].end <= @remainders[a].next
    }
  }

  claim every pub method {
    every address: Int {
      if (old self).is_spent(address) { @is_spent(address) }
    }
  }

  claim every pub method { @is_ahead_of(old self) }

// The lowest address that the group's next block could have.
pub spec fn AddressSpace.floor(self, group: Group) -> Int {
  remainder = @remainders[group]
  if remainder.next < remainder.end { remainder.next } else { @next_page * page_size }
}

// Whether no group has gone backward since then.
pub spec fn AddressSpace.is_ahead_of(self, before: AddressSpace) -> Bool {
  @next_page >= before.next_page
    and every group in 0..group_count { @floor(group) >= before.floor(group) }
}

// Whether the address has been handed out, or given up.
pub spec fn AddressSpace.is_spent(self, address: Int) -> Bool {
  page_size <= address < @next_page * page_size and every group in 0..group_count {
    not @remainders[group].next <= address < @remainders[group].end
  }
}

// Whether all of the `count` addresses from `start` were spent between then and now.
pub spec fn AddressSpace.spent_since(self, before: AddressSpace, start: Int, count: Int) -> Bool {
  every address in start..start + count { @is_spent(address) and not before.is_spent(address) }
}

// Whether all the other groups are where they were.
pub spec fn AddressSpace.only_moved(self, before: AddressSpace, group: Int) -> Bool {
  every other in 0..group_count {
    other == group or @remainders[other] == before.remainders[other]
  }
}

pub fn AddressSpace.new() -> AddressSpace { AddressSpace {} }

pub fn AddressSpace.pages_left(self) -> Int { page_limit - @next_page }

// Whether the address is below the first page, or may still be handed out.
pub fn AddressSpace.is_unissued(self, address: Int) -> Bool {
  claim result == not @is_spent(address)

  address < page_size
    or address >= @next_page * page_size
    or @remainders.any(remainder => remainder.next <= address < remainder.end)
}

// Returns the page that the group's next block will go on, if it has one.
pub fn AddressSpace.open_page(self, group: Group) -> Page? {
  remainder = @remainders[group]
  if remainder.next < remainder.end { remainder.next / page_size } else { none }
}

// Hands out a run of whole pages, and returns the first.
pub fn AddressSpace.take_pages(edit self, count: Int) -> Page {
  require 1 <= count <= @pages_left()
  claim @spent_since(old self, result * page_size, count * page_size)
  claim result == old @next_page and @next_page == result + count
  claim every group in 0..group_count { @open_page(group) == (old self).open_page(group) }

  first = @next_page
  @next_page += count
  first
}

// Gives the group a new page to fill.
pub fn AddressSpace.open(edit self, group: Group) -> Page {
  require @pages_left() >= 1
  claim result == old @next_page and @next_page == result + 1
  claim @open_page(group) == result and @only_moved(old self, group)

  page = @take_pages(1)
  @remainders[group] = Remainder { next: page * page_size, end: (page + 1) * page_size }
  page
}

// Gives up what's left of the group's page, for good.
pub fn AddressSpace.close(edit self, group: Group) {
  claim @open_page(group) is none and @only_moved(old self, group)

  @remainders[group] = Remainder { next: 0, end: 0 }
}

// Gives up what's left of every open page, for good.
pub fn AddressSpace.close_all(edit self) {
  claim @next_page == old @next_page and every group in 0..group_count { @open_page(group) is none }

  @remainders.fill(Remainder { next: 0, end: 0 })
}

// Hands out the next slot of the group's open page, and closes the page if that was its last.
pub fn AddressSpace.take_slot(edit self, group: Group) -> Int {
  require @open_page(group) is not none
  claim @spent_since(old self, result, slot_size_of(group))
  claim (old self).floor(group) == result < @floor(group)
  claim is_slot(result, slot_size_of(group)) and (old self).open_page(group) == result / page_size
  claim @only_moved(old self, group)
  claim @open_page(group) is none or @open_page(group) == (old self).open_page(group)
  claim if is_last_slot(result, slot_size_of(group)) {
    @open_page(group) is none
  } else {
    @open_page(group) is not none and @floor(group) == result + slot_size_of(group)
  }

  slot_size = slot_size_of(group)
  address = @remainders[group].next
  if @remainders[group].end - address >= 2 * slot_size {
    @remainders[group].next += slot_size
  } else {
    @close(group)
  }

  address
}
