// The occupancy masks of every page, and the searches that read one page's.
//
// Sizes here are in words, and are rounded as layout.footprint rounds them. A gap is measured in
// the same way: it's either part of one line, or some empty lines in a row.

import masks as vectors
import ./layout { line_size, lines_per_page, page_size, word_size, words_per_line, words_per_page }
import ./line { Line, Slot }
import ./masks { Bit }

pub type Words = Int where 1 <= it <= words_per_page

// Each kind of mask has a list of its own, so that the small ones stay in the processor's cache.
pub type Pages {
  // A block of several lines is recorded in its first one, and the others' records stay empty.
  lines: List<Line>,
  // For each page, a bit for each of its lines that's empty.
  empty: List<u64>,
  // Likewise, the lines that belong to a block which began in an earlier line.
  continued: List<u64>,
} where lines.size == empty.size * lines_per_page and continued.size == empty.size

// Where a block went, and the size of the largest gap that its line was part of until then.
pub data Placed { address: Int, gap: Int }

pub fn Pages.new(count: Size) -> Pages {
  Pages {
    // Writing each one gets the list huge pages, which a list that's filled with zeros doesn't.
    lines: List.filled_by(count * lines_per_page, _ => Line.empty()),
    empty: List.filled(count, u64.max_value()),
    continued: List.filled(count, u64(0)),
  }
}

pub inline fn page_of(address: Size) -> Size { address / page_size }

inline fn line_of(address: Size) -> Bit { address / line_size % lines_per_page }

inline fn slot_of(address: Size) -> Slot { address / word_size % words_per_line }

inline fn address_of(page: Size, line: Bit) -> Int { page * page_size + line * line_size }

pub inline fn Pages.has_block_at(self, address: Int) -> Bool {
  // Shifts round down, so a negative address is outside the list too.
  address % word_size == 0
    and @lines.get(address >> 6) is some(record)
    and record.has_block_at((address >> 3) & 7)
}

// How many words the block at an address has in its first line.
pub inline fn Pages.words_in_line(self, address: Size) -> line.Words {
  @lines[address / line_size].words_at(slot_of(address))
}

// How many words the block at an address has in its first page.
pub inline fn Pages.words_at(self, address: Size) -> Words {
  words = @words_in_line(address)
  if words < words_per_line { return words }
  following = (@continued[page_of(address)] >> line_of(address)) >> 1
  (1 + (~following).trailing_zeros()) * words_per_line
}

// The size of a page's largest gap.
pub inline fn Pages.room(self, page: Size) -> Int {
  empty = @empty[page]
  if empty != 0 { return masks.longest_run(empty) * words_per_line }

  var room: u8 = 0
  records = @lines_in(page)
  for at in 0..lines_per_page { room = max(room, records[at].partial_gap()) }
  room
}

inline fn Pages.lines_in(self, page: Size) -> [Line] {
  @lines[page * lines_per_page..page * lines_per_page + lines_per_page]
}

// Marks the lines that are partly used, and have a gap of at least this size.
inline fn Pages.partial_lines_with(self, page: Size, words: line.Words) -> u64 {
  records = @lines_in(page)
  wanted = u8(words)
  vectors.bitmask_x64(at => records[at].partial_gap() >= wanted)
}

// Marks the lines at which enough empty ones begin.
inline fn Pages.empty_runs(self, page: Size, words: Words) -> u64 {
  masks.run_starts(@empty[page], words / words_per_line)
}

// Puts a block in the same line as an address, if it fits there. That line isn't empty.
pub inline fn Pages.occupy_beside(edit self, address: Size, words: line.Words) -> Placed? {
  edit record = @lines[address / line_size]
  slot = try record.first_gap(words)
  gap = record.longest_gap()
  record.occupy(slot, words)
  Placed { address: address / line_size * line_size + slot * word_size, gap }
}

// Puts a block in the nearest empty line of an address's page, if there's one.
pub inline fn Pages.occupy_empty_line(edit self, address: Size, words: line.Words) -> Placed? {
  page = page_of(address)
  empty = @empty[page]
  if empty == 0 { return none }
  nearest = masks.nearest(empty, line_of(address))
  @empty[page] = empty & ~(u64(1) << nearest)
  index = page * lines_per_page + nearest
  @lines[index] = Line.with_block(words)
  Placed { address: index * line_size, gap: masks.run_around(empty, nearest) * words_per_line }
}

// Puts a block in the nearest partly used line of an address's page that fits it. There has to be
// one.
pub inline fn Pages.occupy_partial_line(edit self, address: Size, words: line.Words) -> Placed {
  page = page_of(address)
  nearest = masks.nearest(@partial_lines_with(page, words), line_of(address))
  @occupy_beside(address_of(page, nearest), words) else panic("the line has a gap")
}

// The nearest place for a block of several lines in an address's page. There has to be one.
pub inline fn Pages.lines_near(self, address: Size, words: Words) -> Int {
  page = page_of(address)
  address_of(page, masks.nearest(@empty_runs(page, words), line_of(address)))
}

// The first gap of at least this size in a page. There has to be one.
pub inline fn Pages.first_gap(self, page: Size, words: Words) -> Int {
  if words >= words_per_line {
    return address_of(page, @empty_runs(page, words).trailing_zeros())
  }

  first = (@empty[page] | @partial_lines_with(page, words)).trailing_zeros()
  slot = @lines_in(page)[first].first_gap(words) else panic("the line has a gap")
  address_of(page, first) + slot * word_size
}

// Records a block of any size, in a gap that one of the searches found.
pub inline fn Pages.occupy(edit self, address: Size, words: Words) {
  page = page_of(address)
  @lines[address / line_size].occupy(slot_of(address), min(words, words_per_line))
  @empty[page] &= ~(u64(1) << line_of(address))
  if words > words_per_line {
    rest = further_lines(address, words)
    @continued[page] |= rest
    @empty[page] &= ~rest
  }
}

// Forgets the block at an address, given its size. Returns the largest gap that its line is now
// part of, which is the only one that can have grown.
pub inline fn Pages.release(edit self, address: Size, words: Words) -> Int {
  edit empty = @empty[page_of(address)]
  if words > words_per_line {
    rest = further_lines(address, words)
    @continued[page_of(address)] &= ~rest
    empty |= rest
  }

  edit record = @lines[address / line_size]
  record.release(slot_of(address), min(words, words_per_line))
  gap = record.longest_gap()
  empty |= u64(gap / words_per_line) << line_of(address)
  max(gap, masks.run_around(empty, line_of(address)) * words_per_line)
}

// Marks the lines of a block after its first.
inline fn further_lines(address: Size, words: Words) -> u64 {
  masks.run(line_of(address) + 1, words / words_per_line - 1)
}

// Whether the masks mark an address as the start of a block.
pub spec fn Pages.shows_block_at(self, address: Int) -> Bool {
  0 <= address < @empty.size * 4096
    and address % 8 == 0
    and @lines[address / 64].has_block_at(address % 64 / 8)
}

// Whether the line that an address is in has this many free words in a row.
pub spec fn Pages.has_gap_beside(self, address: Size, words: Int) -> Bool {
  @lines[address / 64].has_gap(words)
}
