// The calls that explain a heap to a programmer who has a bug to find. None of them changes it.
part of onceheap

pub data LiveBlock { start: Address, size: Int, made_at: Int }
pub data FreedBlock { start: Address, size: Int, made_at: Int, freed_at: Int }

// What the heap knows about an address. A block answers for its padding too.
pub type Description =
  | live(LiveBlock)
  | freed(FreedBlock)
  // The address is dead, and either its block has been forgotten or it never had one.
  | no_record(Address)
  // An access through the address would fail as :unissued.
  | never_given(Address)

LiveBlock is Shown {
  fn text(self) -> Text {
    "the block of {@size.with_noun("byte", "bytes")} at {@start.hex()} was made at place "
      + "{@made_at}, and is still live"
  }
}

FreedBlock is Shown {
  fn text(self) -> Text {
    "the block of {@size.with_noun("byte", "bytes")} at {@start.hex()} was made at place "
      + "{@made_at}, and freed at place {@freed_at}"
  }
}

Description is Shown {
  fn text(self) -> Text {
    match self {
      :live(block) => "{block}"
      :freed(block) => "{block}"
      :no_record(address) => {
        "address {address.hex()} is dead: either its block was freed and has been forgotten, "
          + "or it never had one"
      }
      :never_given(address) => "{AccessError.unissued(address)}"
    }
  }
}

// Says which block has the address, which can be any number.
pub fn OnceHeap.describe(self, address: Address) -> Description {
  if @find_block(Int(address)) is some(block) { return :live(@shown(block)) }
  if @space.is_unissued(Int(address)) { return :never_given(address) }
  Record { start, size, made_at, freed_at, .. } =
    @records.find(Int(address)) else return :no_record(address)
  :freed(FreedBlock { start: Address(start), size, made_at, freed_at })
}

// Returns every live block, lowest address first.
pub fn OnceHeap.list(self) -> List<LiveBlock> {
  var blocks = List<LiveBlock>()
  @region.each_block(block => blocks.push(@shown(block)))
  blocks
}

fn OnceHeap.shown(self, block: Block) -> LiveBlock {
  LiveBlock { start: Address(block.start), size: block.size, made_at: @region.place_of(block) }
}
