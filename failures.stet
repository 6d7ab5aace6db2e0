// The ways that a call can be refused, and the message for each.
part of onceheap

pub type AllocationError = negative_size(Int) | out_of_memory | out_of_addresses

AllocationError is Shown {
  fn text(self) -> Text {
    match self {
      :negative_size(size) => "a block can't have {size} bytes"
      :out_of_memory => "the heap doesn't have enough free pages for that block"
      :out_of_addresses => "the heap has used up its addresses"
    }
  }
}

pub type AccessError =
  // No block is at that address, and none ever will be. A freed block's addresses always give this.
  | dead(Address)
  // The address is null, or the heap hasn't reached it yet.
  | unissued(Address)
  // `free` was given an address inside a live block, and not the block's own.
  | not_block_start(Address)
  | out_of_bounds(Overrun)

// An access to `count` bytes at `offset` from `address`, which didn't fit in that live block.
pub data Overrun { address: Address, offset: Int, count: Int, block: Address, block_size: Int }

AccessError is Shown {
  fn text(self) -> Text {
    match self {
      :dead(address) => "address {address.hex()} is dead: whatever was there has been freed"
      :unissued(address) => "address {address.hex()} has never been given to a block"
      :not_block_start(address) => "address {address.hex()} isn't the start of its block"
      :out_of_bounds(Overrun { address, offset, count, block, block_size }) => {
        "can't reach {count.with_noun("byte", "bytes")} at offset {offset} from {address.hex()}: "
          + "the block at {block.hex()} has {block_size.with_noun("byte", "bytes")}"
      }
    }
  }
}

pub type PlaceError = no_such_place(Int)

PlaceError is Shown {
  fn text(self) -> Text {
    match self {
      :no_such_place(place) => "the heap has no place {place}"
    }
  }
}
