// An allocator that keeps linked structures close together.

pub module

import ./internal/layout { word_size, words_per_line, words_per_page }
import ./internal/meter
import ./internal/page { Page, Spot }
import ./internal/vacancies { Vacancies }

pub const line_size = layout.line_size
pub const page_size = layout.page_size

// Counts the lines and pages that a traversal touches.
pub type Meter = meter.Meter

// The position of a block's first byte in its arena's memory.
pub type Address = Int

// How many empty lines of its page a block without a hint leaves for its relatives.
pub type SpareLines = Int where 0 <= it < layout.lines_per_page

// Nothing fits a block of `size` bytes. The largest block that would fit has `largest` bytes.
pub data OutOfSpace { size: Int, largest: Int }

OutOfSpace is Shown {
  fn text(self) -> Text {
    "no room for {@size} bytes: the largest free spot has {@largest}"
  }
}

// No live block starts at this address.
pub data NotABlock { address: Address }

NotABlock is Shown {
  fn text(self) -> Text { "no block starts at address {@address}" }
}

// A fixed amount of memory, and the record of which parts are in use. The record is kept apart
// from the memory, so blocks have no headers, and a stray write can't damage the allocator.
pub type Arena {
  contents: List<u8>,
  pages: List<Page>,
  // A block of several pages fills its first one, whose entry here counts the others. Their masks
  // stay empty, and only `vacancies` knows that they're taken.
  further_pages: List<Int>,
  vacancies: Vacancies,
  spare_lines: SpareLines,
  // The total size of the live blocks, after rounding.
  pub readonly bytes_in_use: Int,
} where further_pages.size == pages.size

// An arena of up to `eager_limit` bytes takes all of its memory from the system at once, which
// makes following links much faster. A larger one takes each page when it's first written.
pub fn Arena.new(
  page_count: Size,
  spare_lines: SpareLines = 32,
  eager_limit: Size = 1 << 30,
) -> Arena {
  Arena {
    contents: zeros(page_count * page_size, eager_limit),
    pages: List.filled(page_count, Page.empty()),
    further_pages: List.filled(page_count, 0),
    vacancies: Vacancies.new(page_count),
    spare_lines,
    bytes_in_use: 0,
  }
}

// A list that's smaller than this has little to gain from huge pages.
const least_eager_size = 4 << 20

// Stet puts a large list in the system's huge pages if its items are written one by one. It leaves
// a list that's filled with zeros unwritten, in small pages, where a random read is a third slower.
fn zeros(size: Size, eager_limit: Size) -> List<u8> {
  if least_eager_size <= size <= eager_limit {
    List.filled_by(size, _ => u8(0))
  } else {
    List.filled(size, u8(0))
  }
}

// Reserves at least `size` bytes, and returns their address.
//
// `near` is the address of a block that will be visited along with this one. The new block goes in
// the line where that one starts if it fits there, or else in the same page. If neither has room,
// or no live block starts at `near`, it's placed as if there were no hint: in a line of its own,
// with room after it for its relatives.
pub fn Arena.allocate(edit self, size: Size, near: Address? = none) -> Address fails OutOfSpace {
  // A block no larger than a line never straddles two.
  claim if succeeds and 1 <= size <= 64 { result / 64 == (result + size - 1) / 64 }

  // If the hinted line has a fitting spot, the block goes there.
  claim if succeeds and near is some(hint) and (old self).fits_in_line_of(hint, size) {
    result / 64 == hint / 64
  }

  // The hint has no say in whether a request fails, and a failure changes nothing.
  claim fails == (layout.footprint(size) * word_size > (old self).largest_fit())
  claim if fails { identical(self, old self) }

  claim terminates
  claim never allocates

  words = layout.footprint(size)
  if words > @vacancies.largest { fail OutOfSpace { size, largest: @largest_fit() } }
  if words > words_per_page { return @occupy_pages(words / words_per_page) }
  place = @place_near(near, words) else @place_with_room(words)
  @occupy(place, words)
}

// Gives a block back. Its bytes stay as they are until someone else writes them.
pub fn Arena.free(edit self, address: Address) fails NotABlock {
  // Just the live blocks can be freed, and only once.
  claim succeeds == (old self).is_live(address)
  claim if succeeds { not @is_live(address) } else { identical(self, old self) }
  claim terminates
  claim never allocates

  place = @find_block(address) else fail NotABlock { address }
  words = @words_at(place)
  @bytes_in_use -= words * word_size
  edit page = @pages[place.page]
  room_before = page.room
  page.release(place.spot)
  if words > words_per_page {
    @further_pages[place.page] = 0
    @vacancies.set_run(place.page, words / words_per_page, is_full: false)
  } else if page.room != room_before {
    @vacancies.add_gap(place.page, page.room)
  }
}

// The size of the block at an address, after rounding, or none if no live block starts there.
pub fn Arena.size_of(self, address: Address) -> Size? {
  @words_at(try @find_block(address)) * word_size
}

// The size of the largest block that could be allocated now.
pub fn Arena.largest_fit(self) -> Int { @vacancies.largest * word_size }

// One block's bytes, to read or write, or none if no live block starts at the address.
pub fn Arena.bytes(self, address: Address) -> edit [u8]? {
  size = try @size_of(address)
  @contents[address..address + size]
}

// All of the memory, indexed by address. It doesn't check that a block is live, and so it doesn't
// touch the masks, which makes it the one to use in a hot traversal.
pub inline fn Arena.memory(self) -> edit [u8] { @contents[..] }

// An address, taken apart.
type Place { page: Size, spot: Spot }

inline fn Place.address(self) -> Address { @page * page_size + @spot * word_size }

inline fn Arena.find_block(self, address: Address) -> Place? {
  if address < 0 or address % word_size != 0 { return none }
  place = Place { page: address / page_size, spot: address % page_size / word_size }
  page = try @pages.get(place.page)
  if page.has_block_at(place.spot) { place } else { none }
}

inline fn Arena.words_at(self, place: Place) -> Int {
  words = @pages[place.page].words_at(place.spot)
  if words < words_per_page { words } else { (1 + @further_pages[place.page]) * words_per_page }
}

inline fn Arena.place_near(self, hint: Address?, words: Int) -> Place? {
  relative = try @find_block(try hint)
  spot = try @pages[relative.page].gap_near(relative.spot / words_per_line, words)
  Place { page: relative.page, spot }
}

// The start of the first gap with room for a block, the rest of its line and the spare lines. When
// no gap is that large, the largest one still leaves the block's relatives the best chance.
fn Arena.place_with_room(edit self, words: Int) -> Place {
  with_relatives = words.round_up(words_per_line) + @spare_lines * words_per_line
  gap = min(min(with_relatives, words_per_page), @vacancies.largest)
  page = @vacancies.first_with(gap)
  Place { page, spot: @pages[page].first_gap(gap) else panic("vacancies matches the pages") }
}

inline fn Arena.occupy(edit self, place: Place, words: Int) -> Address {
  edit page = @pages[place.page]
  room_before = page.room
  page.occupy(place.spot, words)
  if page.room != room_before { @vacancies.reduce_room(place.page, page.room) }
  @bytes_in_use += words * word_size
  place.address()
}

fn Arena.occupy_pages(edit self, count: Int) -> Address {
  first = @vacancies.first_run(count)
  @pages[first].occupy(0, words_per_page)
  @further_pages[first] = count - 1
  @vacancies.set_run(first, count, is_full: true)
  @bytes_in_use += count * page_size
  first * page_size
}

// Whether a live block starts at an address.
pub spec fn Arena.is_live(self, address: Address) -> Bool {
  0 <= address < @pages.size * 4096
    and address % 8 == 0
    and @pages[address / 4096].has_block_at(address % 4096 / 8)
}

// Whether a live block starts at `hint`, in a line that has `size` free bytes in a row.
spec fn Arena.fits_in_line_of(self, hint: Address, size: Size) -> Bool {
  @is_live(hint) and @pages[hint / 4096].has_gap_beside(hint % 4096 / 8, max((size + 7) / 8, 1))
}
