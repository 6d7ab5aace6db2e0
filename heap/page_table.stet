// Maps virtual pages to frames, which are the page-sized pieces of the real region.
//
// The table has two levels. A leaf covers a short run of pages, and is pruned when none of them is
// mapped. The upper level is a hash table and not a tree, because page numbers only grow: a tree
// would get deeper as the heap aged, and each old page would hold on to a whole branch.
import ./addresses { Page, page_limit }
import ./memory { resident_list }
import ./proofs/chains { Link, is_in, leads_to, moved_to_front }

part proofs/page_table

const leaf_size = 16

// Marks an unmapped page, an empty bucket or the end of a chain of leaves.
const nothing: u32 = 0xffff_ffff

// Frames and leaves are numbered by u32s other than `nothing`.
pub type FrameCount = Int where 1 <= it <= 0xffff_ffff

type HashShift = Int where 1 <= it <= 63

// A leaf is in its bucket's chain while any of its pages is mapped, and otherwise in the chain of
// spare leaves.
data Leaf { key: Page, next: u32, mapped_count: u8, frames: [u32; leaf_size] }

pub type PageTable {
  buckets: List<u32>,
  hash_shift: HashShift,
  leaves: List<Leaf>,
  first_spare: u32,
  pub readonly leaves_in_use: Int,
  // What the table stands for: the frame behind each mapped page.
  pub readonly mapped: ProofOnly<SpecMap<Int, u32>>,
  // Where each key's leaf is, and where each leaf is in its chain.
  leaf_of: ProofOnly<SpecMap<Int, u32>>,
  links: ProofOnly<List<Link>>,
}
  claim @buckets.size == 1 << (64 - @hash_shift)
  claim @links.size == @leaves.size <= nothing and not @leaves.is_empty()
  claim are_chained(@leaves, @links, @buckets, @first_spare)
  claim are_keyed(@leaves, @links, @leaf_of, @hash_shift)
  claim are_filled(@leaves, @links, @leaf_of, @mapped)
  claim @leaves_in_use == @links.count(link => link.chain != spare_chain)
  claim @mapped.size() == @leaves.sum(leaf => leaf.mapped_count)

  claim every pub method { @capacity() == (old self).capacity() }
  claim every pub method {
    if (old self).is_pruned() { @is_pruned() }
  }

// How many pages it can map at once.
pub spec fn PageTable.capacity(self) -> Int { @leaves.size }

// Whether every leaf that's in use has a mapped page.
pub spec fn PageTable.is_pruned(self) -> Bool {
  opaque
  every index, leaf in @leaves { @links[index].chain == spare_chain or leaf.mapped_count > 0 }
}

// Makes a table that can map that many pages at once, however far apart they are.
pub fn PageTable.new(frame_count: FrameCount) -> PageTable {
  claim result.mapped.is_empty() and result.is_pruned() and result.capacity() == frame_count

  bucket_bits = u64(frame_count).bit_width()
  leaves = List.filled_by(frame_count, index => spare_leaf(index, frame_count))

  PageTable {
    buckets: resident_list(1 << bucket_bits, nothing),
    hash_shift: 64 - bucket_bits,
    leaves,
    first_spare: 0,
    leaves_in_use: 0,
    mapped: proof_only(SpecMap<Int, u32>()),
    leaf_of: proof_only(SpecMap<Int, u32>()),
    links: proof_only(all_spare(frame_count)),
  }
}

// Unmaps every page, which leaves the table as it was when it was new.
pub fn PageTable.clear(edit self) {
  claim @mapped.is_empty() and @is_pruned()
  claim never panics

  count = @leaves.size
  for index, edit leaf in @leaves { leaf = spare_leaf(index, count) }
  @buckets.fill(nothing)
  @first_spare = 0
  @leaves_in_use = 0
  @mapped = proof_only(SpecMap<Int, u32>())
  @leaf_of = proof_only(SpecMap<Int, u32>())
  @links = proof_only(all_spare(count))
}

// In an empty table, the chain of spares runs through all the leaves in order.
fn spare_leaf(index: Size, leaf_count: Size) -> Leaf {
  next = if index + 1 < leaf_count { u32(index + 1) } else { nothing }
  Leaf { key: 0, next, mapped_count: 0, frames: [nothing; leaf_size] }
}

pub inline fn PageTable.frame_of(self, page: Page) -> u32? {
  claim result == @mapped.get(page)
  claim never panics

  frame = @leaves[try @find_leaf(page / leaf_size)].frames[page % leaf_size]
  if frame == nothing { none } else { frame }
}

pub fn PageTable.map(edit self, page: Page, frame: u32) {
  proved require @is_pruned()
  proved require not @mapped.has(page) and frame != nothing and @mapped.size() < @capacity()
  claim never panics
  claim identical(@mapped, (old @mapped).with_entry(page, frame))

  proof has_few_leaves(self)
  key = page / leaf_size
  index = @find_leaf(key) else { @add_leaf(key) }
  edit leaf = @leaves[index]
  leaf.frames[page % leaf_size] = frame
  leaf.mapped_count += 1
  @mapped = proof_only(@mapped.with_entry(page, frame))
}

// Returns the frame that the page had.
pub fn PageTable.unmap(edit self, page: Page) -> u32 {
  proved require @mapped.has(page)
  claim never panics
  claim (old @mapped).get(page) == result and identical(@mapped, (old @mapped).without(page))

  index = @find_leaf(page / leaf_size) else panic("only a mapped page is unmapped")
  @mapped = proof_only(@mapped.without(page))
  edit leaf = @leaves[index]
  frame = replace(edit leaf.frames[page % leaf_size], nothing)
  leaf.mapped_count -= 1
  if leaf.mapped_count == 0 { @prune(index) }
  frame
}

// Fibonacci hashing, which spreads both consecutive keys and keys that are a power of two apart.
fn bucket_of(key: Page, shift: HashShift) -> Int {
  claim 0 <= result < 1 << (64 - shift)

  Int((u64(key) *% 0x9e37_79b9_7f4a_7c15) >> shift)
}

fn PageTable.find_leaf(self, key: Page) -> u32? {
  claim result == @leaf_of.get(key)

  var index = @buckets[bucket_of(key, @hash_shift)]
  while index != nothing {
    invariant index == nothing or is_in(@links, index, bucket_of(key, @hash_shift))
    invariant if @leaf_of.get(key) is some(wanted) { leads_to(@links, index, wanted) }
    decreases if index == nothing { 0 } else { @links[index].rank + 1 }

    if @leaves[index].key == key { return index }
    index = @leaves[index].next
  }

  none
}

// There's a leaf for each frame, and a leaf in use maps at least one, so a spare is always left.
fn PageTable.add_leaf(edit self, key: Page) -> u32 {
  proved require not @leaf_of.has(key) and @leaves_in_use < @leaves.size
  claim @leaf_of.get(key) == result

  bucket = bucket_of(key, @hash_shift)
  index = @first_spare
  @leaf_of = proof_only(@leaf_of.with_entry(key, index))
  @links = proof_only(moved_to_front(@links, index, bucket, @buckets[bucket]))
  @first_spare = @leaves[index].next
  @leaves[index].key = key
  @leaves[index].next = replace(edit @buckets[bucket], index)
  @leaves_in_use += 1
  index
}

fn PageTable.prune(edit self, index: u32) {
  proved require index < @leaves.size and @links[index].chain != spare_chain
  proved require @leaves[index].mapped_count == 0

  // No mapped page is in this leaf, so none is lost with it.
  prove every page, _ in @mapped { page / leaf_size != @leaves[index].key }

  spec before = self
  bucket = bucket_of(@leaves[index].key, @hash_shift)
  @leaf_of = proof_only(@leaf_of.without(@leaves[index].key))
  @links = proof_only(moved_to_front(@links, index, spare_chain, @first_spare))
  next = replace(edit @leaves[index].next, @first_spare)
  @first_spare = index
  @leaves_in_use -= 1

  if @buckets[bucket] == index {
    @buckets[bucket] = next
    return
  }

  var previous = @buckets[bucket]
  while @leaves[previous].next != index {
    invariant previous != index and is_in(before.links, previous, bucket)
    invariant leads_to(before.links, previous, index)
    decreases before.links[previous].rank

    previous = @leaves[previous].next
  }

  @leaves[previous].next = next
}
