test "every small size gets the smallest slot that holds it, without too much padding" {
  for size in 0..=max_small_size {
    for lifetime in Lifetime.all {
      slot_size = slot_size_of(group_of(size, lifetime))
      expect size <= slot_size <= size + max_padding
      expect slot_size % alignment == 0
      expect not slot_sizes.any(other => size <= other < slot_size)
    }
  }
}

test "blocks with different lifetimes are never in one group" (a: SmallSize, b: SmallSize) {
  first = each(Lifetime.all)
  second = each(Lifetime.all)
  expect first == second or group_of(a, first) != group_of(b, second)
}
