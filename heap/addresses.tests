import ./groups { group_of }

test "a page is filled in order, and closes with its last whole slot" {
  var space = AddressSpace.new()
  group = group_of(1360, :short)
  expect space.open_page(group) is none
  expect space.open(group) == 1
  expect space.take_slot(group) == 0x1000 and space.take_slot(group) == 0x1550
  expect space.open_page(group) == 1 and space.is_unissued(0x1aa0)
  expect space.take_slot(group) == 0x1aa0
  expect space.open_page(group) is none and not space.is_unissued(0x1fff)
}

test "each page is above all the earlier ones" {
  var space = AddressSpace.new()
  expect space.open(0) == 1 and space.take_pages(3) == 2 and space.open(1) == 5
  expect space.is_unissued(0) and not space.is_unissued(0x4fff) and space.is_unissued(0x6000)
}

test "the rest of a page that's closed early is never handed out" {
  var space = AddressSpace.new()
  _ = space.open(0)
  _ = space.take_slot(0)
  space.close(0)
  expect not space.is_unissued(0x1010)
  _ = space.open(0)
  expect space.take_slot(0) == 0x2000
}

test "the last page can be filled without overflow" {
  var space = AddressSpace.new()
  _ = space.take_pages(space.pages_left() - 1)
  group = group_of(2048, :long)
  _ = space.open(group)
  expect space.take_slot(group) == 0x7fff_ffff_ffff_e000
  expect space.take_slot(group) == 0x7fff_ffff_ffff_e800
  expect space.pages_left() == 0
}
