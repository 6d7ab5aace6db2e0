// How proofs see items that are kept in chains, as the page table's leaves and the records are.

// Which chain an item is in, and its position there. Ranks fall along a chain.
pub spec data Link { chain: Int, rank: Int }

pub spec fn is_in(links: [Link], index: Int, chain: Int) -> Bool {
  0 <= index < links.size and links[index].chain == chain
}

// Of two items in one chain, whether a walk from the first will come to the second.
pub spec fn leads_to(links: [Link], from: Int, to: Int) -> Bool {
  0 <= from < links.size and 0 <= to < links.size and links[to].rank <= links[from].rank
}

// Puts an item in front of the one that's first in a chain.
pub spec fn moved_to_front(links: [Link], index: Int, chain: Int, first: Int) -> [Link] {
  rank = if 0 <= first < links.size { links[first].rank + 1 } else { 0 }
  if 0 <= index < links.size { links.with_item_at(index, Link { chain, rank }) } else { links }
}
