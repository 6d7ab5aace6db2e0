import random

fn record_of(start: Int, end: Int, freed_at: Int) -> Record {
  Record { start, size: end - start, end, made_at: 0, freed_at: u16(freed_at) }
}

test "a record is found from both of its ends, whatever boundary it crosses" {
  var records = Records.new(1, 1000)
  boundary = 1 << each(13..63)
  (before, after) =
    each((16, 0), (0, 16), (16, 32), (4096, 4096), (boundary - 4096, boundary - 4096))
  record = record_of(boundary - before, boundary + after, 0)
  records.add(record)
  expect records.find(record.start) == record and records.find(record.end - 1) == record
  expect records.find(record.start - 1) is none and records.find(record.end) is none
}

// There are only nine buckets, so the chains get long enough to lose records from their middles.
test "it finds just the last records of each place" (seed: u32) {
  var rng = random.new(seed), records = Records.new(3, 3), added = List<Record>(), start = 0x1000
  for _ in 0..40 {
    end = start + 16 * (1 + rng.below(1 << rng.below(20)))
    added.push(record_of(start, end, rng.below(3)))
    records.add(added[added.size - 1])
    start = end

    for index, record in added {
      later = added[index + 1..].count(other => other.freed_at == record.freed_at)
      expected = if later < 3 { record } else { none }
      expect records.find(record.start + rng.below(record.size)) == expected
    }
  }
}

// 832,040 is a Fibonacci number, which is the worst stride for the hash's multiplier.
test "blocks that are freed at a fixed stride are spread over the buckets" {
  stride = 16 * each(1, 2, 256, 4096, 832_040, 1 << 32)
  var chain_sizes = List.filled(4096, 0)
  for step in 1..=4096 {
    chain_sizes[record_of(step * stride, step * stride + 16, 0).bucket(4096)] += 1
  }

  expect chain_sizes.all(size => size <= 10)
}
