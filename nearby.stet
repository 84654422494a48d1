// An allocator that keeps linked structures close together.

pub module

import ./internal/layout { word_size, words_per_line, words_per_page }
import ./internal/line
import ./internal/meter
import ./internal/pages { Pages, Placed, page_of }
import ./internal/vacancies { Vacancies }

pub const line_size = layout.line_size
pub const page_size = layout.page_size

// Counts the lines and pages that a traversal touches.
pub type Meter = meter.Meter

// The position of a block's first byte in its arena's memory.
pub type Address = Int

// How many empty lines of its page a block without a hint leaves for its relatives.
pub type SpareLines = Int where 0 <= it < layout.lines_per_page

// Nothing fits a block of `size` bytes. The largest block that would fit has `largest` bytes.
pub data OutOfSpace { size: Int, largest: Int }

OutOfSpace is Shown {
  fn text(self) -> Text {
    "no room for {@size} bytes: the largest free spot has {@largest}"
  }
}

// No live block starts at this address.
pub data NotABlock { address: Address }

NotABlock is Shown {
  fn text(self) -> Text { "no block starts at address {@address}" }
}

// A fixed amount of memory, and the record of which parts are in use. The record is kept apart
// from the memory, so blocks have no headers, and a stray write can't damage the allocator.
//
// Its busy methods are marked `simd` even where they have no vectors, since that also gets them the
// newer processors' instructions for shifting and counting bits.
pub type Arena {
  contents: List<u8>,
  pages: Pages,
  // A block of several pages fills its first one, whose entry here counts the others. Their masks
  // stay empty, and only `vacancies` knows that they're taken.
  further_pages: List<Int>,
  vacancies: Vacancies,
  spare_lines: SpareLines,
  // The total size of the live blocks, after rounding.
  pub readonly bytes_in_use: Int,
}

// An arena of up to `eager_limit` bytes takes all of its memory from the system at once, which
// makes following links much faster. A larger one takes each page when it's first written.
pub fn Arena.new(
  page_count: Size,
  spare_lines: SpareLines = 32,
  eager_limit: Size = 1 << 30,
) -> Arena {
  Arena {
    contents: zeros(page_count * page_size, eager_limit),
    pages: Pages.new(page_count),
    further_pages: List.filled(page_count, 0),
    vacancies: Vacancies.new(page_count),
    spare_lines,
    bytes_in_use: 0,
  }
}

// A list that's smaller than this has little to gain from huge pages.
const least_eager_size = 4 << 20

// Stet puts a large list in the system's huge pages if its items are written one by one. It leaves
// a list that's filled with zeros unwritten, in small pages, where random reads are much slower.
fn zeros(size: Size, eager_limit: Size) -> List<u8> {
  if least_eager_size <= size <= eager_limit {
    List.filled_by(size, _ => u8(0))
  } else {
    List.filled(size, u8(0))
  }
}

// Reserves at least `size` bytes, and returns their address.
//
// `near` is the address of a block that will be visited along with this one. The new block goes in
// the line where that one starts if it fits there, or else in the same page. If neither has room,
// or no live block starts at `near`, it's placed as if there were no hint: in a line of its own,
// with room after it for its relatives.
pub simd fn Arena.allocate(edit self, size: Size, near: Address? = none) -> Address
    fails OutOfSpace {
  // A block no larger than a line never straddles two.
  claim if succeeds and 1 <= size <= 64 { result / 64 == (result + size - 1) / 64 }

  // If the hinted line has a fitting spot, the block goes there.
  claim if succeeds and near is some(relative) and (old self).fits_in_line_of(relative, size) {
    result / 64 == relative / 64
  }

  // The hint has no say in whether a request fails, and a failure changes nothing.
  claim fails == (layout.footprint(size) * word_size > (old self).largest_fit())
  claim if fails { identical(self, old self) }

  claim terminates
  claim never allocates

  words = layout.footprint(size)
  if words > @vacancies.largest { fail OutOfSpace { size, largest: @largest_fit() } }
  @bytes_in_use += words * word_size
  if words > words_per_line { return @occupy_large(words, near) }
  if near is some(relative) and @pages.has_block_at(relative) {
    @occupy_near(relative, words)
  } else {
    @occupy_with_room(words)
  }
}

// Gives a block back. Its bytes stay as they are until someone else writes them.
pub simd fn Arena.free(edit self, address: Address) fails NotABlock {
  // Just the live blocks can be freed, and only once.
  claim succeeds == (old self).is_live(address)
  claim if succeeds { not @is_live(address) } else { identical(self, old self) }
  claim terminates
  claim never allocates

  if not @pages.has_block_at(address) { fail NotABlock { address } }
  words = @pages.words_in_line(address)
  if words < words_per_line { @release(address, words) } else { @release_large(address) }
}

// The size of the block at an address, after rounding, or none if no live block starts there.
pub fn Arena.size_of(self, address: Address) -> Size? {
  if @pages.has_block_at(address) { @words_at(address) * word_size } else { none }
}

// The size of the largest block that could be allocated now.
pub fn Arena.largest_fit(self) -> Int { @vacancies.largest * word_size }

// One block's bytes, to read or write, or none if no live block starts at the address.
pub fn Arena.bytes(self, address: Address) -> edit [u8]? {
  size = try @size_of(address)
  @contents[address..address + size]
}

// All of the memory, indexed by address. It doesn't check that a block is live, and so it doesn't
// touch the masks, which makes it the one to use in a hot traversal.
pub inline fn Arena.memory(self) -> edit [u8] { @contents[..] }

inline fn Arena.words_at(self, address: Size) -> Int {
  words = @pages.words_at(address)
  if words < words_per_page {
    words
  } else {
    (1 + @further_pages[page_of(address)]) * words_per_page
  }
}

// Places a block of up to a line. Most requests end in one of the first two ways, and while those
// wait for memory, the processor can only start on the caller's next reads if they're short.
inline fn Arena.occupy_near(edit self, relative: Size, words: line.Words) -> Address {
  @contents.prefetch(relative)  // The caller is probably about to link the two blocks.
  page = page_of(relative)
  if @pages.occupy_beside(relative, words) is some(placed) { return @settle(page, placed) }

  // An empty line comes before a closer one that's partly used. It has room for the new block's
  // own relatives, and doesn't take the room that another block left for its.
  if @pages.occupy_empty_line(relative, words) is some(placed) { return @settle(page, placed) }
  if @vacancies.room(page) < words { return @occupy_with_room(words) }
  @occupy_partial_line(relative, words)
}

simd fn Arena.occupy_partial_line(edit self, relative: Size, words: line.Words) -> Address {
  @settle(page_of(relative), @pages.occupy_partial_line(relative, words))
}

// A page's room only changes if the block went into its largest gap.
inline fn Arena.settle(edit self, page: Size, placed: Placed) -> Address {
  if placed.gap == @vacancies.room(page) { @measure_room(page) }
  placed.address
}

// Takes the first gap with room for a block, the rest of its line and the spare lines. When no gap
// is that large, the largest one still leaves the block's relatives the best chance.
simd fn Arena.occupy_with_room(edit self, words: pages.Words) -> Address {
  with_relatives = words.round_up(words_per_line) + @spare_lines * words_per_line
  gap = min(min(with_relatives, words_per_page), @vacancies.largest)
  page = @vacancies.first_with(gap)
  address = @pages.first_gap(page, gap)
  @pages.occupy(address, words)
  @measure_room(page)
  address
}

// Places a block that's larger than a line.
simd fn Arena.occupy_large(edit self, words: Int, near: Address?) -> Address {
  if words > words_per_page { return @occupy_pages(words / words_per_page) }
  if near is some(relative)
      and @pages.has_block_at(relative)
      and @vacancies.room(page_of(relative)) >= words {
    address = @pages.lines_near(relative, words)
    @pages.occupy(address, words)
    @measure_room(page_of(address))
    return address
  }

  @occupy_with_room(words)
}

fn Arena.occupy_pages(edit self, count: Int) -> Address {
  first = @vacancies.first_run(count)
  @pages.occupy(first * page_size, words_per_page)
  @further_pages[first] = count - 1
  @vacancies.set_run(first, count, is_full: true)
  first * page_size
}

simd fn Arena.measure_room(edit self, page: Size) { @vacancies.lower_room(page, @pages.room(page)) }

inline fn Arena.release(edit self, address: Size, words: pages.Words) {
  @bytes_in_use -= words * word_size
  page = page_of(address)
  gap = @pages.release(address, words)
  if gap > @vacancies.room(page) { @vacancies.raise_room(page, gap) }
}

// Frees a block that fills its first line, and so may go on past it.
simd fn Arena.release_large(edit self, address: Size) {
  words = @words_at(address)
  if words <= words_per_page { return @release(address, words) }
  @bytes_in_use -= words * word_size
  _ = @pages.release(address, words_per_page)
  @further_pages[page_of(address)] = 0
  @vacancies.set_run(page_of(address), words / words_per_page, is_full: false)
}

// Whether a live block starts at an address.
pub spec fn Arena.is_live(self, address: Address) -> Bool { @pages.shows_block_at(address) }

// Whether a live block starts at `address`, in a line that has `size` free bytes in a row.
spec fn Arena.fits_in_line_of(self, address: Address, size: Size) -> Bool {
  @is_live(address) and @pages.has_gap_beside(address, max((size + 7) / 8, 1))
}
