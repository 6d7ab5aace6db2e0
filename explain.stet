// The calls that explain a heap to a programmer who has a bug to find. None of them changes it.
part of onceheap

pub data LiveBlock { start: Address, size: Int, made_at: Int }
pub data FreedBlock { start: Address, size: Int, made_at: Int, freed_at: Int }

// What the heap knows about an address. A block answers for its padding too.
pub type Description =
  | live(LiveBlock)
  | freed(FreedBlock)
  // The address is dead, and either its block has been forgotten or it never had one.
  | no_record(Address)
  // An access through the address would fail as :unissued.
  | never_given(Address)

// The live blocks that were made at one place, and how many pages hold any of them.
pub data ReportRow { place: Int, blocks: Int, bytes: Int, pages: Int }

LiveBlock is Shown {
  fn text(self) -> Text {
    "the block of {@size.with_noun("byte", "bytes")} at {@start.hex()} was made at place "
      + "{@made_at}, and is still live"
  }
}

FreedBlock is Shown {
  fn text(self) -> Text {
    "the block of {@size.with_noun("byte", "bytes")} at {@start.hex()} was made at place "
      + "{@made_at}, and freed at place {@freed_at}"
  }
}

Description is Shown {
  fn text(self) -> Text {
    match self {
      :live(block) => "{block}"
      :freed(block) => "{block}"
      :no_record(address) => {
        "address {address.hex()} is dead: either its block was freed and has been forgotten, "
          + "or it never had one"
      }
      :never_given(address) => "{AccessError.unissued(address)}"
    }
  }
}

// Says which block has the address, which can be any number.
pub fn OnceHeap.describe(self, address: Address) -> Description {
  claim if @block_at(Int(address)) is some(block) {
    result is :live(live)
      and (Int(live.start), live.size, live.made_at) == (block.start, block.size, block.made_at)
  }

  claim if not @is_spent(Int(address)) { result == :never_given(address) }
  claim if @is_dead(address) { result is :freed(_) or result == :no_record(address) }

  // It's described as freed just when one of the places' recent records has the address.
  claim every place: Int {
    every age in 0..@depth() {
      if @recent(place, age) is some(record) and record.has(Int(address)) { result is :freed(_) }
    }
  }

  claim if result is :freed(freed) {
    any age in 0..@depth() {
      @recent(freed.freed_at, age) is some(record)
        and record.has(Int(address))
        and (Int(freed.start), freed.size) == (record.start, record.size)
        and freed.made_at == record.made_at
    }
  }

  claim never allocates
  claim never panics
  claim terminates

  if @find_block(Int(address)) is some(block) { return :live(@shown(block)) }
  if @space.is_unissued(Int(address)) { return :never_given(address) }
  Record { start, size, made_at, freed_at, .. } =
    @records.find(Int(address)) else return :no_record(address)
  :freed(FreedBlock { start: Address(start), size, made_at, freed_at })
}

// Returns every live block, lowest address first.
pub fn OnceHeap.list(self) -> List<LiveBlock> {
  var blocks = List<LiveBlock>()
  @region.each_block(block => blocks.push(@shown(block)))
  blocks
}

// Returns a row for each place that made a live block. The row with the most pages comes first, and
// the lower place wins a tie. A shared page counts for each of its places.
pub fn OnceHeap.report(self) -> List<ReportRow> {
  var tallies = Map<Int, Tally>()
  @region.each_block(block => {
    tallies.get_or_insert(@region.place_of(block), Tally {}).add(block)
  })

  var rows = tallies.map((place, tally) => {
    ReportRow { place, blocks: tally.blocks, bytes: tally.bytes, pages: tally.pages }
  })

  rows.sort_by(row => (-row.pages, row.place))
  rows
}

type Tally { blocks: Int = 0, bytes: Int = 0, pages: Int = 0, last_page: Int = 0 }

// Blocks have to be added in order of address, so that those which share a page come together.
fn Tally.add(edit self, block: Block) {
  @blocks += 1
  @bytes += block.size
  page = block.start / page_size
  if page != @last_page { @pages += max(block.size.ceil_div(page_size), 1) }
  @last_page = page
}

fn OnceHeap.shown(self, block: Block) -> LiveBlock {
  LiveBlock { start: Address(block.start), size: block.size, made_at: @region.place_of(block) }
}
