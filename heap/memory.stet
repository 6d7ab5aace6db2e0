// Makes the lists that a heap keeps, so that all of their memory is real from the start.

// Use this instead of List.filled, which may leave the system to supply a list of zeros only as
// it's written. The second fill changes no item, so only test/growing.sh would miss it.
// List.filled_by writes each item too, but it can leave a heap 2 MiB larger.
pub fn resident_list<T: Copy + Owned>(count: Size, item: T) -> List<T> {
  claim result.size == count and every index in 0..count { identical(result[index], item) }

  var list = List.filled(count, item)
  list.fill(item)
  list
}
