// Chooses where each block goes, and keeps the masks and the index in step. Sizes are in words.
//
// Its busy methods are marked `simd` even where they have no vectors, since that also gets them the
// newer processors' instructions for shifting and counting bits.

import ./layout { lines_per_page, page_size, word_size, words_per_line, words_per_page }
import ./line
import ./pages { Pages, Placed, page_of }
import ./vacancies { Vacancies }

pub type SpareLines = Int where 0 <= it < lines_per_page

pub type Space {
  pages: Pages,
  // A block of several pages fills its first one, whose entry here counts the others. Their masks
  // stay empty, and only `vacancies` knows that they're taken.
  further_pages: List<Int>,
  vacancies: Vacancies,
  pub readonly spare_lines: SpareLines,
}

pub fn Space.new(page_count: Size, spare_lines: SpareLines) -> Space {
  Space {
    pages: Pages.new(page_count),
    further_pages: List.filled(page_count, 0),
    vacancies: Vacancies.new(page_count),
    spare_lines,
  }
}

// The size of the largest block that fits.
pub inline fn Space.largest(self) -> Int { @vacancies.largest }

pub inline fn Space.has_block_at(self, address: Int) -> Bool { @pages.has_block_at(address) }

pub inline fn Space.words_at(self, address: Size) -> Int {
  words = @pages.words_at(address)
  if words < words_per_page {
    words
  } else {
    (1 + @further_pages[page_of(address)]) * words_per_page
  }
}

// Places a block that's no larger than `largest`, and returns its address.
pub inline fn Space.occupy(edit self, words: Int, near: Int?) -> Int {
  if words > words_per_line { return @occupy_large(words, near) }
  if near is some(relative) and @pages.has_block_at(relative) {
    @occupy_near(relative, words)
  } else {
    @occupy_with_room(words)
  }
}

// Places a block of up to a line. Most requests end in one of the first two ways, and while those
// wait for memory, the processor can only start on the caller's next reads if they're short.
inline fn Space.occupy_near(edit self, relative: Size, words: line.Words) -> Int {
  page = page_of(relative)
  if @pages.occupy_beside(relative, words) is some(placed) { return @settle(page, placed) }

  // An empty line comes before a closer one that's partly used. It has room for the new block's
  // own relatives, and doesn't take the room that another block left for its.
  if @pages.occupy_empty_line(relative, words) is some(placed) { return @settle(page, placed) }
  if @vacancies.room(page) < words { return @occupy_with_room(words) }
  @occupy_partial_line(relative, words)
}

simd fn Space.occupy_partial_line(edit self, relative: Size, words: line.Words) -> Int {
  @settle(page_of(relative), @pages.occupy_partial_line(relative, words))
}

// A page's room only changes if the block went into its largest gap.
inline fn Space.settle(edit self, page: Size, placed: Placed) -> Int {
  if placed.gap == @vacancies.room(page) { @measure_room(page) }
  placed.address
}

// Takes the first gap with room for a block, the rest of its line and the spare lines. When no gap
// is that large, the largest one still leaves the block's relatives the best chance.
simd fn Space.occupy_with_room(edit self, words: pages.Words) -> Int {
  with_relatives = words.round_up(words_per_line) + @spare_lines * words_per_line
  gap = min(min(with_relatives, words_per_page), @vacancies.largest)
  page = @vacancies.first_with(gap)
  address = @pages.first_gap(page, gap)
  @pages.occupy(address, words)
  @measure_room(page)
  address
}

// Places a block that's larger than a line.
simd fn Space.occupy_large(edit self, words: Int, near: Int?) -> Int {
  if words > words_per_page { return @occupy_pages(words / words_per_page) }
  if near is some(relative)
      and @pages.has_block_at(relative)
      and @vacancies.room(page_of(relative)) >= words {
    address = @pages.lines_near(relative, words)
    @pages.occupy(address, words)
    @measure_room(page_of(address))
    return address
  }

  @occupy_with_room(words)
}

fn Space.occupy_pages(edit self, count: Int) -> Int {
  first = @vacancies.first_run(count)
  @pages.occupy(first * page_size, words_per_page)
  @further_pages[first] = count - 1
  @vacancies.set_run(first, count, is_full: true)
  first * page_size
}

simd fn Space.measure_room(edit self, page: Size) { @vacancies.lower_room(page, @pages.room(page)) }

// Forgets the block at an address, and takes its size off a total. Returning the size would keep
// the call for a large block from being the last step, which makes every other free slower.
pub inline fn Space.release(edit self, address: Size, edit bytes_in_use: Int) {
  words = @pages.words_in_line(address)
  if words >= words_per_line { return @release_large(address, edit bytes_in_use) }
  bytes_in_use -= words * word_size
  @release_in_page(address, words)
}

inline fn Space.release_in_page(edit self, address: Size, words: pages.Words) {
  page = page_of(address)
  gap = @pages.release(address, words)
  if gap > @vacancies.room(page) { @vacancies.raise_room(page, gap) }
}

// Frees a block that fills its first line, and so may go on past it.
simd fn Space.release_large(edit self, address: Size, edit bytes_in_use: Int) {
  words = @words_at(address)
  bytes_in_use -= words * word_size
  if words <= words_per_page { return @release_in_page(address, words) }
  _ = @pages.release(address, words_per_page)
  @further_pages[page_of(address)] = 0
  @vacancies.set_run(page_of(address), words / words_per_page, is_full: false)
}

pub spec fn Space.shows_block_at(self, address: Int) -> Bool { @pages.shows_block_at(address) }

pub spec fn Space.has_gap_beside(self, address: Size, words: Int) -> Bool {
  @pages.has_gap_beside(address, words)
}
