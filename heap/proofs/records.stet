// How the rings and chains of Records stand for each place's recent blocks.
part of records

// A blank is in no chain, which its link gives as `nothing`.
spec fn unlinked(count: Int) -> [Link] {
  range_list(0, count).map(_ => Link { chain: nothing, rank: 0 })
}

// The real links visit all of each chain's records, in order of rank, and no others.
spec fn are_chained(next: [Int], links: [Link], buckets: [Int]) -> Bool {
  links.size == next.size
    and (every bucket, first in buckets { first == nothing or is_in(links, first, bucket) })
    and (every index, link in links {
      link.chain == nothing
        or (0 <= link.chain < buckets.size
          and link.rank >= 0
          and leads_to(links, buckets[link.chain], index))
    })
    and (every index, link in links {
      link.chain == nothing
        or next[index] == nothing
        or (is_in(links, next[index], link.chain) and links[next[index]].rank < link.rank)
    })
    and every a in 0..links.size {
      every b in 0..links.size {
        chain = links[a].chain
        if a != b and chain != nothing and chain == links[b].chain and leads_to(links, a, b) {
          leads_to(links, next[a], b)
        }
      }
    }
}

// Each record that isn't blank is in the chain of its span's bucket.
spec fn are_keyed(rings: [Record], links: [Link], bucket_count: Size) -> Bool {
  links.size == rings.size and every index, record in rings {
    if record == blank {
      links[index].chain == nothing
    } else {
      0 <= record.start < record.end and links[index].chain == record.bucket(bucket_count)
    }
  }
}

// Each record that isn't blank is in the ring of the place where it was freed.
spec fn are_in_rings(rings: [Record], depth: Int) -> Bool {
  every index, record in rings {
    record == blank or record.freed_at * depth <= index < (record.freed_at + 1) * depth
  }
}

// All of a block's addresses are in its span.
proof fn span_holds_block(record: Record, address: Int) {
  require record.start >= 0 and record.has(address)
  claim record.span_bits() < 64
  claim address >> record.span_bits() == record.start >> record.span_bits()
}

// Each record in a ring is one of its place's recent ones.
proof fn is_recent(records: Records, index: Int) {
  require 0 <= index < records.rings.size and records.rings[index] != blank

  spec record = records.rings[index]

  claim any age in 0..records.depth { records.recent(record.freed_at, age) == record }

  place = Int(record.freed_at)
  back = records.oldest[place] - 1 - (index - place * records.depth)
  prove records.recent(place, if back < 0 { back + records.depth } else { back }) == record
}
