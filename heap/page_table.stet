// Maps virtual pages to frames, which are the page-sized pieces of the real region.
//
// The table has two levels. A leaf covers a short run of pages, and is pruned when none of them is
// mapped. The upper level is a hash table and not a tree, because page numbers only grow: a tree
// would get deeper as the heap aged, and each old page would hold on to a whole branch.
import ./addresses { Page }

const leaf_size = 16

// Marks an unmapped page, an empty bucket or the end of a chain of leaves.
const nothing: u32 = 0xffff_ffff

// Frames and leaves are numbered by u32s other than `nothing`.
pub type FrameCount = Int where 1 <= it <= 0xffff_ffff

// A leaf is in its bucket's chain while any of its pages is mapped, and otherwise in the chain of
// spare leaves.
data Leaf { key: Page, next: u32, mapped_count: u8, frames: [u32; leaf_size] }

pub type PageTable {
  buckets: List<u32>,
  hash_shift: Int,
  leaves: List<Leaf>,
  first_spare: u32,
  pub readonly leaves_in_use: Int,
} where 1 <= hash_shift <= 63

// Makes a table that can map that many pages at once, however far apart they are.
pub fn PageTable.new(frame_count: FrameCount) -> PageTable {
  bucket_bits = u64(frame_count).bit_width()
  leaves = List.filled_by(frame_count, index => {
    next = if index + 1 < frame_count { u32(index + 1) } else { nothing }
    Leaf { key: 0, next, mapped_count: 0, frames: [nothing; leaf_size] }
  })

  PageTable {
    buckets: List.filled(1 << bucket_bits, nothing),
    hash_shift: 64 - bucket_bits,
    leaves,
    first_spare: 0,
    leaves_in_use: 0,
  }
}

pub inline fn PageTable.frame_of(self, page: Page) -> u32? {
  frame = @leaves[try @find_leaf(page / leaf_size)].frames[page % leaf_size]
  if frame == nothing { none } else { frame }
}

// The page mustn't be mapped already.
pub fn PageTable.map(edit self, page: Page, frame: u32) {
  key = page / leaf_size
  index = @find_leaf(key) else { @add_leaf(key) }
  edit leaf = @leaves[index]
  leaf.frames[page % leaf_size] = frame
  leaf.mapped_count += 1
}

// Returns the frame that the page had.
pub fn PageTable.unmap(edit self, page: Page) -> u32 {
  index = @find_leaf(page / leaf_size) else panic("only a mapped page is unmapped")
  edit leaf = @leaves[index]
  frame = replace(edit leaf.frames[page % leaf_size], nothing)
  leaf.mapped_count -= 1
  if leaf.mapped_count == 0 { @prune(index) }
  frame
}

// Fibonacci hashing, which spreads both consecutive keys and keys that are a power of two apart.
fn PageTable.bucket_of(self, key: Page) -> Int {
  Int((u64(key) *% 0x9e37_79b9_7f4a_7c15) >> @hash_shift)
}

fn PageTable.find_leaf(self, key: Page) -> u32? {
  var index = @buckets[@bucket_of(key)]
  while index != nothing {
    if @leaves[index].key == key { return index }
    index = @leaves[index].next
  }

  none
}

// There's a leaf for each frame, and a leaf in use maps at least one, so a spare is always left.
fn PageTable.add_leaf(edit self, key: Page) -> u32 {
  bucket = @bucket_of(key)
  index = @first_spare
  @first_spare = @leaves[index].next
  @leaves[index].key = key
  @leaves[index].next = replace(edit @buckets[bucket], index)
  @leaves_in_use += 1
  index
}

fn PageTable.prune(edit self, index: u32) {
  bucket = @bucket_of(@leaves[index].key)
  next = replace(edit @leaves[index].next, @first_spare)
  @first_spare = index
  @leaves_in_use -= 1

  if @buckets[bucket] == index {
    @buckets[bucket] = next
    return
  }

  var previous = @buckets[bucket]
  while @leaves[previous].next != index { previous = @leaves[previous].next }
  @leaves[previous].next = next
}
