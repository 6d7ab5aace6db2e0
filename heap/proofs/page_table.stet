// How a PageTable's leaves and chains stand for its map of pages.
part of page_table

// Each leaf is in a bucket's chain, or else in this one.
const spare_chain = -1

// The real links visit all of each chain's leaves, in order of rank, and no others.
spec fn are_chained(leaves: [Leaf], links: [Link], buckets: [u32], first_spare: u32) -> Bool {
  links.size == leaves.size
    and (first_spare == nothing or is_in(links, first_spare, spare_chain))
    and (every bucket, first in buckets { first == nothing or is_in(links, first, bucket) })
    and (every index, link in links {
      first = if 0 <= link.chain < buckets.size { buckets[link.chain] } else { first_spare }
      spare_chain <= link.chain < buckets.size and link.rank >= 0 and leads_to(links, first, index)
    })
    and (every index, leaf in leaves {
      leaf.next == nothing
        or (is_in(links, leaf.next, links[index].chain)
          and links[leaf.next].rank < links[index].rank)
    })
    and every a in 0..links.size {
      every b in 0..links.size {
        if a != b and links[a].chain == links[b].chain and leads_to(links, a, b) {
          leads_to(links, leaves[a].next, b)
        }
      }
    }
}

// Each key has at most one leaf, which is in that key's bucket.
spec fn are_keyed(
  leaves: [Leaf],
  links: [Link],
  leaf_of: SpecMap<Int, u32>,
  shift: HashShift,
) -> Bool {
  links.size == leaves.size
    and (every key, index in leaf_of {
      index < leaves.size and leaves[index].key == key and links[index].chain != spare_chain
    })
    and every index, leaf in leaves {
      if links[index].chain != spare_chain {
        leaf_of.get(leaf.key) is some(found)
          and found == index
          and links[index].chain == bucket_of(leaf.key, shift)
      }
    }
}

// The leaves hold the mapped pages' frames, and nothing else.
spec fn are_filled(
  leaves: [Leaf],
  links: [Link],
  leaf_of: SpecMap<Int, u32>,
  mapped: SpecMap<Int, u32>,
) -> Bool {
  links.size == leaves.size
    and (every page, frame in mapped {
      0 <= page <= page_limit and frame != nothing and leaf_of.has(page / leaf_size)
    })
    and (every page in 0..=page_limit {
      if leaf_of.get(page / leaf_size) is some(index) {
        index < leaves.size
          and leaves[index].frames[page % leaf_size] == (mapped.get(page) else nothing)
      }
    })
    and (every leaf in leaves {
      leaf.mapped_count == leaf.frames.count(frame => frame != nothing)
    })
    and every index, leaf in leaves {
      if links[index].chain == spare_chain { leaf.mapped_count == 0 }
    }
}

spec fn all_spare(count: Int) -> [Link] {
  range_list(0, count).map(index => Link { chain: spare_chain, rank: count - index })
}

// Each leaf in use has a page of its own, which is why a spare is left whenever a frame is.
proof fn has_few_leaves(table: PageTable) {
  require table.is_pruned()
  claim 0 <= table.leaves_in_use <= table.mapped.size()
}
