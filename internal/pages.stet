// The occupancy masks of every page, and the searches that read one page's.
//
// Sizes here are in words, and are rounded as layout.footprint rounds them. A gap is measured in
// the same way: it's either part of one line, or some empty lines in a row.

part proofs/pages

import masks as vectors
import ./layout { line_size, lines_per_page, page_size, word_size, words_per_line, words_per_page }
import ./layout { Mark, block_mark, may_start_at }
import ./line { Line, Offset, added_block, free_marks }
import ./masks { Bit }

pub type Words = Int where 1 <= it <= words_per_page

// Each kind of mask has a list of its own, so that the small ones stay in the processor's cache.
pub type Pages {
  // A block of several lines is recorded in its first one, and the others' records stay empty.
  lines: List<Line>,
  // For each page, a bit for each of its lines that's empty.
  empty: List<u64>,
  // Likewise, the lines that belong to a block which began in an earlier line.
  continued: List<u64>,
} where lines.size == empty.size * lines_per_page and continued.size == empty.size

// Where a block went, and the size of the largest gap that its line was part of until then.
pub data Placed { address: Int, gap: Int }

pub fn Pages.new(count: Size) -> Pages {
  claim result.is_valid() and result.count() == count
  claim every word in 0..count * 512 { result.mark(word) is :free }

  Pages {
    // Writing each one gets the list huge pages, which a list that's filled with zeros doesn't.
    lines: List.filled_by(count * lines_per_page, _ => Line.empty()),
    empty: List.filled(count, u64.max_value()),
    continued: List.filled(count, u64(0)),
  }
}

pub inline fn page_of(address: Size) -> Size { address / page_size }

inline fn line_of(address: Size) -> Bit { address / line_size % lines_per_page }

inline fn offset_of(address: Size) -> Offset { address / word_size % words_per_line }

inline fn address_of(page: Size, line: Bit) -> Int { page * page_size + line * line_size }

// Lends one mask of each page, for a tally to overwrite and restore. Placing or freeing a block
// writes its page's mask in this list, so those that a gather needs are likely to be in the cache.
pub inline fn Pages.lend_masks(self) -> edit [u64] { @empty[..] }

pub inline fn Pages.has_block_at(self, address: Int) -> Bool {
  proved require @is_valid()
  claim result == (address % 8 == 0 and @mark(address / 8) is :first) by {
    start_bits(self, address)
  }

  // Shifts round down, so a negative address is outside the list too.
  address % word_size == 0
    and @lines.get(address >> 6) is some(record)
    and record.has_block_at((address >> 3) & 7)
}

// How many words the block at an address has in its first line.
pub inline fn Pages.words_in_line(self, address: Size) -> line.Words {
  proved require @is_valid() and address % 8 == 0 and @mark(address / 8) is :first
  claim if result < 8 { @has_block(address / 8, result) } by {
    small_block(self, address / 8, result)
  }

  @lines[address / line_size].words_at(offset_of(address))
}

// How many words the block at an address has in its first page.
pub inline fn Pages.words_at(self, address: Size) -> Words {
  proved require @is_valid() and address % 8 == 0 and @mark(address / 8) is :first
  claim @has_block(address / 8, result)

  words = @words_in_line(address)
  if words < words_per_line { return words }
  following = (@continued[page_of(address)] >> line_of(address)) >> 1
  proof large_block(self, address / 8, 1 + (~following).trailing_zeros())
  (1 + (~following).trailing_zeros()) * words_per_line
}

// The size of a page's largest gap.
pub inline fn Pages.room(self, page: Size) -> Int {
  proved require @is_valid() and page < @count()
  claim @has_room(page, result)

  empty = @empty[page]
  if empty != 0 {
    proof room_of_lines(self, page, masks.longest_run(empty))
    return masks.longest_run(empty) * words_per_line
  }

  var room: u8 = 0
  records = @lines_in(page)
  for at in 0..lines_per_page { room = max(room, records[at].partial_gap()) }

  proof room_of_words(self, page, room)
  room
}

// The size of the largest gap in the line where a block starts.
pub inline fn Pages.room_beside(self, address: Size) -> Int {
  proved require @is_valid() and @is_shared(address / 64)
  claim result <= 8
  claim every words in 1..9 { (result >= words) == @has_spot_in_line(address / 64, words) } by {
    spots_in_line(self, address / 64, words)
  }

  @lines[address / line_size].longest_gap()
}

inline fn Pages.lines_in(self, page: Size) -> [Line] {
  @lines[page * lines_per_page..page * lines_per_page + lines_per_page]
}

// Marks the lines that are partly used, and have a gap of at least this size.
inline fn Pages.partial_lines_with(self, page: Size, words: line.Words) -> u64 {
  proved require page < @count()
  claim every k in 0..64 {
    has_bit(result, k) == (@lines[page * 64 + k].partial_gap() >= words)
  }

  records = @lines_in(page)
  wanted = u8(words)
  vectors.bitmask_x64(at => records[at].partial_gap() >= wanted)
}

// Marks the lines at which enough empty ones begin.
inline fn Pages.empty_runs(self, page: Size, words: Words) -> u64 {
  proved require @is_valid() and page < @count() and words % 8 == 0
  claim every k in 0..64 { has_bit(result, k) == @fits(page * 512 + k * 8, words) } by {
    masks.starts_are_ones(@empty[page], words / 8)
    fits_lines(self, page, k, words / 8)
  }

  claim if @has_spot(page, words) { result != 0 }

  masks.run_starts(@empty[page], words / words_per_line)
}

// Whether all of a block's words are free, at an address where it may start.
pub inline fn Pages.has_spot_at(self, address: Size, words: Words) -> Bool {
  proved require @is_valid() and address < @count() * 4096 and may_start_at(address / 8, words)
  claim result == @fits(address / 8, words)

  page = page_of(address)
  if words >= words_per_line {
    return ((@empty_runs(page, words) >> line_of(address)) & 1) == 1
  }

  proof fits_words(self, address / 64, address / 8 % 8, words)
  ((@continued[page] >> line_of(address)) & 1) == 0
    and @lines[address / line_size].has_spot_at(offset_of(address), words)
}

// Puts a block in the same line as an address, if it fits there. That line isn't empty.
pub inline fn Pages.occupy_beside(edit self, address: Size, words: line.Words) -> Placed? {
  spec before = old self
  proved require @is_valid() and @is_shared(address / 64)
  claim (result is not none) == before.has_spot_in_line(address / 64, words)
  claim if result is some(placed) {
    placed.address / 64 == address / 64 and @records(before, placed, words)
  } else {
    identical(self, before)
  }

  proof spots_in_line(self, address / 64, words)

  edit record = @lines[address / line_size]
  offset = try record.first_gap(words)
  gap = record.longest_gap()
  record.occupy(offset, words)
  proof placed_beside(before, self, address / 64, offset, words, gap)
  Placed { address: address / line_size * line_size + offset * word_size, gap }
}

// Puts a block in the nearest empty line of an address's page, if there's one.
pub inline fn Pages.occupy_empty_line(edit self, address: Size, words: line.Words) -> Placed? {
  spec before = old self
  proved require @is_valid() and address < @count() * 4096
  claim (result is not none) == before.has_spot(address / 4096, 8)
  claim if result is some(placed) {
    placed.address / 4096 == address / 4096 and @records(before, placed, words)
  } else {
    identical(self, before)
  }

  proof spot_of_one_line(self, address / 4096)

  page = page_of(address)
  empty = @empty[page]
  if empty == 0 { return none }
  nearest = masks.nearest(empty, line_of(address))
  @empty[page] = empty & ~(u64(1) << nearest)
  index = page * lines_per_page + nearest
  @lines[index] = Line.with_block(words)
  proof placed_in_empty_line(before, self, page, nearest, words)
  Placed { address: index * line_size, gap: masks.run_around(empty, nearest) * words_per_line }
}

// Puts a block in the nearest partly used line of an address's page that fits it. There has to be
// one.
pub inline fn Pages.occupy_partial_line(edit self, address: Size, words: line.Words) -> Placed {
  proved require @is_valid() and address < @count() * 4096
  proved require @has_shared_spot(address / 4096, words)
  claim result.address / 4096 == address / 4096 and @records(old self, result, words)

  page = page_of(address)
  proof shared_lines(self, page, words, @partial_lines_with(page, words))
  nearest = masks.nearest(@partial_lines_with(page, words), line_of(address))
  @occupy_beside(address_of(page, nearest), words) else panic("the line has a gap")
}

// The nearest place for a block of several lines in an address's page. There has to be one.
pub inline fn Pages.lines_near(self, address: Size, words: Words) -> Int {
  proved require @is_valid() and address < @count() * 4096
  proved require words >= 8 and @has_spot(address / 4096, words)
  claim result % 8 == 0 and result / 4096 == address / 4096 and @fits(result / 8, words)

  page = page_of(address)
  address_of(page, masks.nearest(@empty_runs(page, words), line_of(address)))
}

// The first gap of at least this size in a page. There has to be one.
pub inline fn Pages.first_gap(self, page: Size, words: Words) -> Int {
  proved require @is_valid() and page < @count() and @has_spot(page, words)
  claim result % 8 == 0 and result / 4096 == page and @fits(result / 8, words)
  claim every lower in result / 8 - words + 1..result / 8 { not @fits(lower, words) }

  if words >= words_per_line {
    proof first_lines_start_gap(self, page, words, @empty_runs(page, words))
    return address_of(page, @empty_runs(page, words).trailing_zeros())
  }

  first = (@empty[page] | @partial_lines_with(page, words)).trailing_zeros()
  proof first_line_with(self, page, words, @partial_lines_with(page, words))
  offset = @lines_in(page)[first].first_gap(words) else panic("the line has a gap")
  proof fits_words(self, page * 64 + first, offset, words)
  proof first_offset_starts_gap(self, page * 64 + first, offset, words)
  address_of(page, first) + offset * word_size
}

// The first spot for `wanted` words that there would be if the block at an address, which has
// `words`, were freed. It looks in that block's line, or for whole lines in its page.
pub inline fn Pages.first_spot_without(self, address: Size, words: Words, wanted: Words) -> Int? {
  spec word = address / 8
  proved require @is_valid() and address % 8 == 0 and @has_block(word, words)
  proved require words <= wanted and may_start_at(0, wanted)
  claim if result is some(spot) {
    spot % 8 == 0 and spot / 4096 == address / 4096 and @fits_without(word, words, spot / 8, wanted)
  }

  claim every start in word - wanted + 1..word + words {
    if @fits_without(word, words, start, wanted) { result is some(spot) and spot <= start * 8 }
  }

  proof block_in_masks(self, word, words)

  page = page_of(address)
  var record = @lines[address / line_size]
  record.release(offset_of(address), min(words, words_per_line))
  proof line_without_block(self, word, words, record, wanted)
  offset = try record.first_gap(min(wanted, words_per_line))
  if wanted < words_per_line {
    return address_of(page, line_of(address)) + offset * word_size
  }

  empty = @empty[page] | masks.run(line_of(address), max(words / words_per_line, 1))
  starts = masks.run_starts(empty, wanted / words_per_line)
  proof page_without_block(self, word, words, wanted, starts)
  if starts == 0 { none } else { address_of(page, starts.trailing_zeros()) }
}

// Records a block of any size, in a gap that one of the searches found.
pub inline fn Pages.occupy(edit self, address: Size, words: Words) {
  proved require @is_valid() and address % 8 == 0 and @fits(address / 8, words)
  claim @adds(old self, address / 8, words)

  proof spot_is_unused(self, address / 8, words)

  page = page_of(address)
  @lines[address / line_size].occupy(offset_of(address), min(words, words_per_line))
  @empty[page] &= ~(u64(1) << line_of(address))
  if words > words_per_line {
    rest = further_lines(address, words)
    @continued[page] |= rest
    @empty[page] &= ~rest
  }

  proof occupied_masks(old @empty[page], old @continued[page], line_of(address), words)
  proof masks_changed(old self, self, address / 64, max(words / 8, 1), true)
  proof block_added(old self, self, address / 8, words)
}

// The same, but it also measures the gap that the block goes in.
pub inline fn Pages.occupy_at(edit self, address: Size, words: Words) -> Placed {
  proved require @is_valid() and address % 8 == 0 and @fits(address / 8, words)
  claim result.address == address and @records(old self, result, words)

  lines = masks.run_around(@empty[page_of(address)], line_of(address))
  gap = max(@lines[address / line_size].longest_gap(), lines * words_per_line)
  @occupy(address, words)
  proof gap_after_release(self, old self, address / 8, words)
  Placed { address, gap }
}

// Forgets the block at an address, given its size. Returns the largest gap that its line is now
// part of, which is the only one that can have grown.
pub inline fn Pages.release(edit self, address: Size, words: Words) -> Int {
  proved require @is_valid() and address % 8 == 0 and @has_block(address / 8, words)
  claim (old self).adds(self, address / 8, words) and @has_gap_around(address / 8, words, result)

  proof block_in_masks(self, address / 8, words)

  edit empty = @empty[page_of(address)]
  if words > words_per_line {
    rest = further_lines(address, words)
    @continued[page_of(address)] &= ~rest
    empty |= rest
  }

  edit record = @lines[address / line_size]
  record.release(offset_of(address), min(words, words_per_line))
  gap = record.longest_gap()
  empty |= u64(gap / words_per_line) << line_of(address)
  proof released_masks(
    old @empty[address / 4096],
    old @continued[address / 4096],
    line_of(address),
    words,
    gap,
  )
  proof block_removed(old self, self, address / 8, words)
  proof gap_after_release(old self, self, address / 8, words)
  max(gap, masks.run_around(empty, line_of(address)) * words_per_line)
}

// Marks the lines of a block after its first.
inline fn further_lines(address: Size, words: Words) -> u64 {
  masks.run(line_of(address) + 1, words / words_per_line - 1)
}

// Whether the masks mark an address as the start of a block.
spec fn Pages.shows_block_at(self, address: Int) -> Bool {
  0 <= address < @empty.size * 4096
    and address % 8 == 0
    and @lines[address / 64].has_block_at(address % 64 / 8)
}

// In what follows, words and lines are numbered from the start of the arena.

pub spec fn Pages.count(self) -> Int { @empty.size }

pub spec fn Pages.mark(self, word: Int) -> Mark {
  opaque
  if not 0 <= word < @count() * 512 { return :free }
  if @is_continued(word / 8) { :later } else { @lines[word / 8].mark(word % 8) }
}

// The three kinds of mask agree about every line.
pub spec fn Pages.is_valid(self) -> Bool {
  opaque
  every line in 0..@lines.size { @agrees_on(line) }
}

spec fn Pages.agrees_on(self, line: Int) -> Bool {
  0 <= line < @lines.size
    and @lines[line].is_valid()
    and @is_empty(line) == (@lines[line].has_gap(8) and not @is_continued(line))
    and if @is_continued(line) {
      @lines[line].has_gap(8)
        and line % 64 != 0
        and (@is_continued(line - 1) or @lines[line - 1].is_one_block())
    }
}

spec fn Pages.is_empty(self, line: Int) -> Bool {
  0 <= line < @lines.size and has_bit(@empty[line / 64], line % 64)
}

spec fn Pages.is_continued(self, line: Int) -> Bool {
  0 <= line < @lines.size and has_bit(@continued[line / 64], line % 64)
}

// Whether a block starts in a line.
pub spec fn Pages.is_shared(self, line: Int) -> Bool {
  0 <= line < @lines.size and not @is_empty(line) and not @is_continued(line)
}

// Whether the masks show a block of just this size.
pub spec fn Pages.has_block(self, word: Int, words: Int) -> Bool {
  0 <= word < @count() * 512
    and may_start_at(word, words)
    and (every at in word..word + words { @mark(at) == block_mark(at - word) })
    and @mark(word) is :first
    and @mark(word + words) is not :later
}

// Whether a block could be put at a word. Such a place is called a spot.
pub spec fn Pages.fits(self, word: Int, words: Int) -> Bool {
  0 <= word < @count() * 512
    and may_start_at(word, words)
    and every at in word..word + words { @mark(at) is :free }
}

// The same for `wanted` words at `start`, if the block of `words` at `word` were freed.
pub spec fn Pages.fits_without(self, word: Int, words: Int, start: Int, wanted: Int) -> Bool {
  0 <= start < @count() * 512
    and may_start_at(start, wanted)
    and every at in start..start + wanted { @mark(at) is :free or word <= at < word + words }
}

pub spec fn Pages.has_spot_in_line(self, line: Int, words: Int) -> Bool {
  any word in line * 8..line * 8 + 8 { @fits(word, words) }
}

pub spec fn Pages.has_spot(self, page: Int, words: Int) -> Bool {
  any word in page * 512..page * 512 + 512 { @fits(word, words) }
}

// Whether a page has a spot in a line where a block starts.
pub spec fn Pages.has_shared_spot(self, page: Int, words: Int) -> Bool {
  any line in page * 64..page * 64 + 64 { @is_shared(line) and @has_spot_in_line(line, words) }
}

// Whether a page's largest spot has this size.
pub spec fn Pages.has_room(self, page: Int, room: Int) -> Bool {
  0 <= room <= 512
    and (room == 0 or @has_spot(page, room))
    and every words in room + 1..513 { not @has_spot(page, words) }
}

// Whether the page has a spot of `gap` words, and no larger one overlaps these words.
pub spec fn Pages.has_gap_around(self, word: Int, words: Int, gap: Int) -> Bool {
  @has_spot(word / 512, gap) and every size in gap + 1..513 {
    every start in word - size + 1..word + words { not @fits(start, size) }
  }
}

// Whether these masks are those of `before`, with one more block in what was a spot.
pub spec fn Pages.adds(self, before: Pages, word: Int, words: Int) -> Bool {
  @is_valid()
    and before.is_valid()
    and @count() == before.count()
    and before.fits(word, words)
    and every at in 0..@count() * 512 {
      @mark(at) == if word <= at < word + words { block_mark(at - word) } else { before.mark(at) }
    }
}

pub spec fn Pages.records(self, before: Pages, placed: Placed, words: Int) -> Bool {
  placed.address % 8 == 0
    and @adds(before, placed.address / 8, words)
    and before.has_gap_around(placed.address / 8, words, placed.gap)
}
