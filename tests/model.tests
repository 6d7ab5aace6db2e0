// Runs the heap beside a plain version that remembers every block there has ever been. It sees only
// what a user of the package would.
import onceheap {
  AccessError, Address, Description, FreedBlock, Lifetime, LiveBlock, OnceHeap, Overrun, ReportRow,
  page_size,
}
import random

data ModelBlock {
  start: Int,
  // How many addresses it has, with its padding.
  room: Int,
  lifetime: Lifetime,
  made_at: Int,
  bytes: List<u8>,
  is_live: Bool = true,
}

// An empty block still has one address.
fn ModelBlock.end(self) -> Int { @start + max(@bytes.size, 1) }

fn ModelBlock.pages(self) -> List<Int> {
  first = @start / page_size
  List.filled_by((@end() - 1) / page_size - first + 1, index => first + index)
}

// Picks one of the block's addresses.
fn ModelBlock.address(self, pick: Int) -> Address { Address(@start + pick % (@end() - @start)) }

fn ModelBlock.refusal(self, address: Address, offset: Int, count: Int) -> AccessError? {
  if not @is_live { return :dead(address) }
  position = Int(address) - @start + offset
  if 0 <= position and position + count <= @bytes.size { return none }
  block = Address(@start)
  :out_of_bounds(Overrun { address, offset, count, block, block_size: @bytes.size })
}

fn ModelBlock.shown(self) -> LiveBlock {
  LiveBlock { start: Address(@start), size: @bytes.size, made_at: @made_at }
}

type Run {
  heap: OnceHeap,
  blocks: List<ModelBlock> = [],
  writes: Int = 0,
  place_count: Int,
  depth: Int,
  place: Int = 0,
  // The index of every block that has been freed at each place, in order.
  frees: List<List<Int>>,
}

fn Run.new(page_count: Int, place_count: Int, depth: Int) -> Run {
  heap = OnceHeap.new(page_count, place_count, depth)
  Run { heap, place_count, depth, frees: List.filled(place_count, List<Int>()) }
}

fn Run.set_place(edit self, place: Int) {
  if 0 <= place < @place_count {
    @heap.set_place(place)
    @place = place
  } else {
    expect @heap.set_place(place) fails :no_such_place(place)
  }

  expect @heap.place == @place
}

fn Run.live(self) -> List<ModelBlock> { @blocks.filter(block => block.is_live) }

fn Run.live_indexes(self) -> List<Int> {
  List.filled_by(@blocks.size, index => index).filter(index => @blocks[index].is_live)
}

// Returns the first live block from that index on, or the same index if there isn't one.
fn Run.live_from(self, index: Int) -> Int {
  index + (@blocks[index..].find_where(block => block.is_live) else 0)
}

fn Run.held_pages(self) -> Set<Int> { Set.of(@live().flat_map(block => block.pages())) }

// A page is open if the heap hasn't yet reached its last address.
fn Run.is_open(self, page: Int) -> Bool {
  _ = @heap.size_of(Address((page + 1) * page_size - 1)) catch e { return e is :unissued(_) }
  false
}

fn Run.allocate(edit self, size: Int, lifetime: Lifetime) {
  pages_before = @heap.pages_in_use()
  address = @heap.allocate(size, lifetime) catch e {
    expect e == :out_of_memory and @heap.pages_in_use() == pages_before
    expect max(size.ceil_div(page_size), 1) > @heap.page_count - @held_pages().size
    return
  }

  // It's the last on its page, so any live addresses after it there are its padding.
  start = Int(address)
  var end = (start + max(size, 1)).round_up(16)
  while end % page_size != 0 and @heap.is_live(Address(end)) { end += 16 }

  bytes = List.filled(size, u8(0))
  block = ModelBlock { start, room: end - start, lifetime, made_at: @place, bytes }
  expect block.start > 0 and block.start % 16 == 0
  expect @blocks.all(other => other.end() <= block.start or block.end() <= other.start)

  // It either follows blocks of its lifetime on their page, or is above every earlier block.
  neighbors = @blocks.filter(other => other.pages().has(block.start / page_size))
  expect neighbors.all(other => other.lifetime == lifetime and other.start < block.start)
  expect not neighbors.is_empty() or @blocks.all(other => other.start < block.start)
  @blocks.push(block)
}

fn Run.free(edit self, index: Int) {
  address = Address(@blocks[index].start)
  if @blocks[index].is_live {
    @heap.free(address)
    @blocks[index].is_live = false
    @frees[@place].push(index)
  } else {
    expect @heap.free(address) fails :dead(address)
  }
}

fn Run.clear(edit self) {
  @heap.clear()
  for index in @live_indexes().sorted_by(index => @blocks[index].start) {
    @blocks[index].is_live = false
    @frees[@place].push(index)
  }

  @place = 0
  expect @heap.place == 0 and @heap.pages_in_use() == 0
}

// Writes `count` bytes at a position in the block, by way of one of its addresses, and reads them.
fn Run.access(edit self, index: Int, through: Int, position: Int, count: Int) {
  edit block = @blocks[index]
  address = block.address(through)
  offset = block.start + position - Int(address)
  @writes += 1
  bytes = List.filled_by(count, at => u8(1 + (@writes + at) % 251))
  var out = List.filled(count, u8(0))
  if block.refusal(address, offset, count) is some(refusal) {
    expect @heap.write(address, offset, bytes) fails refusal
    expect @heap.read(address, offset, edit out) fails refusal
  } else {
    @heap.write(address, offset, bytes)
    block.bytes[position..position + count].copy_from(bytes)
    @heap.read(address, offset, edit out)
    expect out == bytes
  }
}

// Loads and then stores a number at a position in the block, and does the same with a byte.
fn Run.load_and_store(edit self, index: Int, through: Int, position: Int, value: Int) {
  edit block = @blocks[index]
  address = block.address(through)
  offset = block.start + position - Int(address)
  if block.refusal(address, offset, 8) is some(refusal) {
    expect @heap.load_int(address, offset) fails refusal
    expect @heap.store_int(address, offset, value) fails refusal
  } else {
    expect @heap.load_int(address, offset) == Int.wrap(block.bytes.load_le64(position))
    @heap.store_int(address, offset, value)
    block.bytes.store_le64(position, u64.wrap(value))
  }

  byte = ~u8.wrap(value)
  if block.refusal(address, offset, 1) is some(refusal) {
    expect @heap.load_byte(address, offset) fails refusal
    expect @heap.store_byte(address, offset, byte) fails refusal
  } else {
    expect @heap.load_byte(address, offset) == block.bytes[position]
    @heap.store_byte(address, offset, byte)
    block.bytes[position] = byte
  }
}

fn Run.compare(self) {
  @compare_liveness()
  @compare_contents()
  @compare_totals()
  @compare_pages()
  @compare_descriptions()
  @compare_list_and_report()
}

fn Run.compare_liveness(self) {
  for block in @blocks {
    for address in [Address(block.start), Address(block.end() - 1)] {
      expect @heap.is_live(address) == block.is_live
      if block.is_live {
        expect @heap.size_of(address) == block.bytes.size
      } else {
        expect @heap.size_of(address) fails :dead(address)
      }
    }
  }
}

fn Run.compare_contents(self) {
  for block in @live() {
    var out = List.filled(block.bytes.size, u8(0xee))
    @heap.read(Address(block.start), 0, edit out)
    expect out == block.bytes
  }
}

fn Run.compare_totals(self) {
  live = @live()
  expect @heap.live_blocks == live.size and @heap.live_bytes == live.sum(block => block.bytes.size)
}

// The pages in use are just those that live blocks hold, and those that are open.
fn Run.compare_pages(self) {
  var pages = @held_pages()
  pages.extend(@blocks.map(block => block.start / page_size).filter(page => @is_open(page)))
  expect @heap.pages_in_use() == pages.size
  expect @heap.table_parts() == Set.of(pages.keys().map(page => page / 16)).size
}

fn Run.compare_descriptions(self) {
  for block in @blocks {
    end = block.start + block.room
    for address in [block.start - 1, block.start, end - 1, end] {
      expect @heap.describe(Address(address)) == @description(Address(address))
    }
  }
}

fn Run.compare_list_and_report(self) {
  expect @heap.list() == @list()
  report = @heap.report()
  expect report == @report()
  expect report.sum(row => row.blocks) == @heap.live_blocks
  expect report.sum(row => row.bytes) == @heap.live_bytes
}

fn Run.description(self, address: Address) -> Description {
  for index, block in @blocks {
    if not block.start <= Int(address) < block.start + block.room { continue }
    if block.is_live { return :live(block.shown()) }
    LiveBlock { start, size, made_at } = block.shown()
    for freed_at, frees in @frees {
      if frees.last_items(@depth).has(index) {
        return :freed(FreedBlock { start, size, made_at, freed_at })
      }
    }
  }

  _ = @heap.load_byte(address, 0) catch e {
    return if e is :unissued(_) { :never_given(address) } else { :no_record(address) }
  }

  panic("an address with no live block was read")
}

fn Run.list(self) -> List<LiveBlock> {
  @live().map(block => block.shown()).sorted_by(block => block.start)
}

fn Run.report(self) -> List<ReportRow> {
  var rows = List<ReportRow>()
  for place in 0..@place_count {
    made = @live().filter(block => block.made_at == place)
    bytes = made.sum(block => block.bytes.size)
    pages = Set.of(made.flat_map(block => block.pages())).size
    if not made.is_empty() {
      rows.push(ReportRow { place, blocks: made.size, bytes, pages })
    }
  }

  rows.sorted_by(row => -row.pages)  // The sort is stable, so the lower place wins a tie.
}

// Places and records change nothing else, so a heap that has none has to keep in step.
fn Run.compare_with(self, placeless: Run) {
  expect @blocks.map(block => ModelBlock { ..block, made_at: 0 }) == placeless.blocks
  expect @heap.pages_in_use() == placeless.heap.pages_in_use()
  expect @heap.table_parts() == placeless.heap.table_parts()
}

// Few sizes, so that pages fill up. They're on both sides of the edges between kinds of block.
const sizes = [0, 1, 16, 17, 1024, 1025, 1360, 2047, 2048, 2049, 4096, 4097, 9000]

type Step =
  | allocate(u8, Lifetime)
  | free(u8)
  | access(u8, u16, u16, u8)
  | load_and_store(u8, u16, u16, Int)
  | set_place(u8)
  | clear

fn Run.take_step(edit self, step: Step) {
  match step {
    :allocate(pick, lifetime) => @allocate(sizes[Int(pick) % sizes.size], lifetime)
    :free(pick) => @free(Int(pick) % @blocks.size)
    :access(pick, through, position, count) => {
      @access(Int(pick) % @blocks.size, through, Int(position) - 2, count)
    }
    :load_and_store(pick, through, position, value) => {
      @load_and_store(Int(pick) % @blocks.size, through, Int(position) - 2, value)
    }
    :set_place(pick) => @set_place(Int(pick) % 5 - 1)
    :clear => @clear()
  }
}

fn Run.take_random_step(edit self, edit rng: random.Rng, step: Int) {
  @set_place(rng.below(7) - 1)
  lifetime = Lifetime.all[rng.below(3)]
  index = rng.below(@blocks.size)
  size = @blocks[index].bytes.size
  match rng.below(8) {
    0 | 1 => @allocate(sizes[rng.below(sizes.size)], lifetime)
    2 => @allocate(rng.below(2100), lifetime)
    3..=5 => @free(@live_from(index))
    6 => {
      @access(index, rng.below(10_000), rng.below(size + 4) - 2, rng.below(9))
      @load_and_store(index, rng.below(10_000), rng.below(size + 4) - 2, -step)
    }
    else => {
      live = @live_from(index)
      live_size = @blocks[live].bytes.size
      @access(live, rng.below(10_000), 0, live_size)
      @load_and_store(live, rng.below(10_000), rng.below(live_size + 1), rng.below(1 << 62))
    }
  }
}

type SmallHeap = Int where 1 <= it <= 8
type FewPlaces = Int where 1 <= it <= 3
type SmallDepth = Int where 0 <= it <= 3

test "any few steps agree with the plain version" (
  page_count: SmallHeap,
  place_count: FewPlaces,
  depth: SmallDepth,
  steps: List<Step>,
) {
  var runs = [Run.new(page_count, place_count, depth), Run.new(page_count, 1, 0)]
  for edit run in runs { run.allocate(24, :short) }
  for step in steps {
    for edit run in runs {
      run.take_step(step)
      run.compare()
    }

    runs[0].compare_with(runs[1])
  }
}

// Generated lists are too short to go around the region many times, which this does.
test "a long run agrees with the plain version" {
  set_time_limit(120s)
  (seed, place_count, depth) = each((0, 5, 0), (1, 1, 7), (2, 5, 3), (3, 4, 40))
  page_count = each(3, 24)
  var runs = [Run.new(page_count, place_count, depth), Run.new(page_count, 1, 0)]
  var rngs = [random.new(seed), random.new(seed)]
  for edit run in runs { run.allocate(24, :short) }
  for step in 0..1500 {
    for index, edit run in runs {
      run.take_random_step(edit rngs[index], step)
      if step % 25 == 24 { run.compare() }
    }

    runs[0].compare_with(runs[1])
  }

  expect runs[0].blocks.any(block => block.start > 5 * page_count * page_size)
}

test "many runs with a clear between them agree with the plain version" {
  set_time_limit(120s)
  (seed, place_count, depth) = each((4, 1, 0), (5, 1, 7), (6, 5, 3), (7, 4, 40))
  var run = Run.new(each(3, 40), place_count, depth), rng = random.new(seed)
  run.allocate(24, :short)
  for _ in 0..12 {
    for step in 0..rng.below(120) { run.take_random_step(edit rng, step) }
    run.compare()
    run.clear()
    run.compare()
  }
}

test "a run has just the room on a cleared heap that it has on a new one" (seed: u32) {
  set_time_limit(120s)
  var rng = random.new(seed)
  page_count = 1 + rng.below(12)
  var earlier = Run.new(page_count, 5, 3)
  earlier.allocate(24, :short)
  for step in 0..rng.below(60) { earlier.take_random_step(edit rng, step) }
  earlier.clear()

  var runs = [Run.new(page_count, 5, 3), Run.new(page_count, 5, 3)], rngs = [rng, rng]
  swap(edit runs[0].heap, edit earlier.heap)
  for edit run in runs { run.allocate(24, :short) }
  shift = runs[0].blocks[0].start - runs[1].blocks[0].start
  for step in 0..60 {
    for index, edit run in runs { run.take_random_step(edit rngs[index], step) }
    expect runs[0].heap.pages_in_use() == runs[1].heap.pages_in_use()
  }

  // The same blocks were given and refused, and only their addresses are higher.
  expect runs[0].blocks
    == runs[1].blocks.map(block => ModelBlock { ..block, start: block.start + shift })
}
