// An allocator that keeps linked structures close together.

pub module

import ./internal/layout { word_size }
import ./internal/meter
import ./internal/space { Space }

pub const line_size = layout.line_size
pub const page_size = layout.page_size

// Counts the lines and pages that a traversal touches.
pub type Meter = meter.Meter

// The position of a block's first byte in its arena's memory.
pub type Address = Int

// How many empty lines of its page a block without a hint leaves for its relatives.
pub type SpareLines = space.SpareLines

// Nothing fits a block of `size` bytes. The largest block that would fit has `largest` bytes.
pub data OutOfSpace { size: Int, largest: Int }

OutOfSpace is Shown {
  fn text(self) -> Text {
    "no room for {@size} bytes: the largest free spot has {@largest}"
  }
}

// No live block starts at this address.
pub data NotABlock { address: Address }

NotABlock is Shown {
  fn text(self) -> Text { "no block starts at address {@address}" }
}

// A fixed amount of memory, and the record of which parts are in use. The record is kept apart
// from the memory, so blocks have no headers, and a stray write can't damage the allocator.
//
// `allocate` and `free` are marked `simd` for the reason that internal/space.stet gives.
pub type Arena {
  contents: List<u8>,
  space: Space,
  // The total size of the live blocks, after rounding.
  pub readonly bytes_in_use: Int,
}

// An arena of up to `eager_limit` bytes takes all of its memory from the system at once, which
// makes following links much faster. A larger one takes each page when it's first written.
pub fn Arena.new(
  page_count: Size,
  spare_lines: SpareLines = 32,
  eager_limit: Size = 1 << 30,
) -> Arena {
  Arena {
    contents: zeros(page_count * page_size, eager_limit),
    space: Space.new(page_count, spare_lines),
    bytes_in_use: 0,
  }
}

// A list that's smaller than this has little to gain from huge pages.
const least_eager_size = 4 << 20

// Stet puts a large list in the system's huge pages if its items are written one by one. It leaves
// a list that's filled with zeros unwritten, in small pages, where random reads are much slower.
fn zeros(size: Size, eager_limit: Size) -> List<u8> {
  if least_eager_size <= size <= eager_limit {
    List.filled_by(size, _ => u8(0))
  } else {
    List.filled(size, u8(0))
  }
}

// Reserves at least `size` bytes, and returns their address.
//
// `near` is the address of a block that will be visited along with this one. The new block goes in
// the line where that one starts if it fits there, or else in the same page. If neither has room,
// or no live block starts at `near`, it's placed as if there were no hint: in a line of its own,
// with room after it for its relatives.
pub simd fn Arena.allocate(edit self, size: Size, near: Address? = none) -> Address
    fails OutOfSpace {
  // A block no larger than a line never straddles two.
  claim if succeeds and 1 <= size <= 64 { result / 64 == (result + size - 1) / 64 }

  // If the hinted line has a fitting spot, the block goes there.
  claim if succeeds and near is some(relative) and (old self).fits_in_line_of(relative, size) {
    result / 64 == relative / 64
  }

  // The hint has no say in whether a request fails, and a failure changes nothing.
  claim fails == (layout.footprint(size) * word_size > (old self).largest_fit())
  claim if fails { identical(self, old self) }

  claim terminates
  claim never allocates

  words = layout.footprint(size)
  if words > @space.largest() { fail OutOfSpace { size, largest: @largest_fit() } }
  @bytes_in_use += words * word_size

  // The caller is probably about to link the two blocks.
  if near is some(relative) { @contents.prefetch(relative) }
  @space.occupy(words, near)
}

// Gives a block back. Its bytes stay as they are until someone else writes them.
pub simd fn Arena.free(edit self, address: Address) fails NotABlock {
  // Just the live blocks can be freed, and only once.
  claim succeeds == (old self).is_live(address)
  claim if succeeds { not @is_live(address) } else { identical(self, old self) }
  claim terminates
  claim never allocates

  if not @space.has_block_at(address) { fail NotABlock { address } }
  @space.release(address, edit @bytes_in_use)
}

// The size of the block at an address, after rounding, or none if no live block starts there.
pub fn Arena.size_of(self, address: Address) -> Size? {
  if @space.has_block_at(address) { @space.words_at(address) * word_size } else { none }
}

// The size of the largest block that could be allocated now.
pub fn Arena.largest_fit(self) -> Int { @space.largest() * word_size }

// One block's bytes, to read or write, or none if no live block starts at the address.
pub fn Arena.bytes(self, address: Address) -> edit [u8]? {
  size = try @size_of(address)
  @contents[address..address + size]
}

// All of the memory, indexed by address. It doesn't check that a block is live, and so it doesn't
// touch the masks, which makes it the one to use in a hot traversal.
pub inline fn Arena.memory(self) -> edit [u8] { @contents[..] }

// Whether a live block starts at an address.
pub spec fn Arena.is_live(self, address: Address) -> Bool { @space.shows_block_at(address) }

// Whether a live block starts at `address`, in a line that has `size` free bytes in a row.
spec fn Arena.fits_in_line_of(self, address: Address, size: Size) -> Bool {
  @is_live(address) and @space.has_gap_beside(address, max((size + 7) / 8, 1))
}
