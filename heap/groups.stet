// Sorts blocks into groups by size and expected lifetime. A page holds blocks of just one group, in
// slots of equal size, so that blocks which are likely to die together share a page.

pub const page_size = 4096

// Every slot's size is a multiple of this, so every block's address is too.
pub const alignment = 16

// A larger block couldn't share a page with another of its size, so it gets pages of its own.
pub const max_small_size = page_size / 2

// How long a block is expected to live. It's only a hint: a wrong one costs memory and not safety.
pub type Lifetime = short | medium | long

const lifetime_count = 3
const class_count = 23
pub const group_count = lifetime_count * class_count

// The most bytes that a block can leave unused in its slot. It lets one byte give a block's size.
pub const max_padding = 254

pub type SmallSize = Int where 0 <= it <= max_small_size
pub type Group = Int where 0 <= it < group_count
pub type SlotSize = Int where alignment <= it <= max_small_size

// Above 128, most of these are the largest that fit a certain number of times in a page. The others
// are there to keep within max_padding.
const slot_sizes: [u16; class_count] = [
  16, 32, 48, 64, 80, 96, 112, 128,
  160, 192, 256, 336, 400, 512, 672, 816, 1024,
  1184, 1360, 1536, 1712, 1888, 2048,
]

// The size class for each size, in units of `alignment`, rounded up.
const classes: List<u8> = List.filled_by(max_small_size / alignment + 1, units => {
  u8(slot_sizes.count(slot_size => slot_size < units * alignment))
})

pub fn group_of(size: SmallSize, lifetime: Lifetime) -> Group {
  claim size <= slot_size_of(result) <= size + max_padding

  Int(classes[(size + alignment - 1) / alignment]) * lifetime_count + Int(lifetime)
}

pub fn slot_size_of(group: Group) -> SlotSize {
  claim result % alignment == 0

  slot_sizes[group / lifetime_count]
}

// Whether one of a page's slots starts at the address, if they're of that size.
pub spec fn is_slot(address: Int, slot_size: Int) -> Bool {
  offset = address % page_size
  address >= 0 and slot_size > 0 and offset % slot_size == 0 and offset + slot_size <= page_size
}

// Whether the page has no room for another slot after the one at that address.
pub spec fn is_last_slot(address: Int, slot_size: Int) -> Bool {
  address % page_size + 2 * slot_size > page_size
}
