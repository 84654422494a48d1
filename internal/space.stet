// Chooses where each block goes, and keeps the masks and the index in step. Sizes are in words.
//
// Its busy methods are marked `simd` even where they have no vectors, since that also gets them the
// newer processors' instructions for shifting and counting bits.

part proofs/space, proofs/blocks

import ./later_pages { is_later, is_run, with_run }
import ./layout { line_size, lines_per_page, page_size, word_size, words_per_line, words_per_page }
import ./layout { Mark, block_mark, may_lie_at }
import ./line
import ./pages { Pages, Placed, page_of, spot_is_shared, word_in_context }
import ./vacancies { Vacancies, largest_covers_room, largest_covers_run, largest_is_real }

pub type SpareLines = Int where 0 <= it < lines_per_page

pub type Space {
  pages: Pages,
  // A block of several pages fills its first one, whose entry here counts the others. Their masks
  // stay empty, and only `vacancies` knows that they're taken.
  further_pages: List<Int>,
  vacancies: Vacancies,
  pub readonly spare_lines: SpareLines,
}

pub fn Space.new(page_count: Size, spare_lines: SpareLines) -> Space {
  proved require page_count * 4096 <= 1 << 56
  claim result.is_valid() and result.count() == page_count and result.spare_lines == spare_lines
  claim every word in 0..page_count * 512 { result.mark(word) is :free }

  space = Space {
    pages: Pages.new(page_count),
    further_pages: List.filled(page_count, 0),
    vacancies: Vacancies.new(page_count),
    spare_lines,
  }

  proof new_is_valid(space)
  space
}

// The size of the largest block that fits.
pub inline fn Space.largest(self) -> Int { @vacancies.largest }

// Lends one mask of each page. They have to be as they were before any other call is made.
pub inline fn Space.lend_masks(self) -> edit [u64] { @pages.lend_masks() }

pub inline fn Space.has_block_at(self, address: Int) -> Bool {
  proved require @is_valid()
  claim result == (address % 8 == 0 and @mark(address / 8) is :first)
  claim never panics

  proof start_in_page(self, address / 8)

  @pages.has_block_at(address)
}

pub inline fn Space.words_at(self, address: Size) -> Int {
  proved require @is_valid() and @is_live(address)
  claim @has_block(address / 8, result) and result <= 1 << 53
  claim never panics

  words = @pages.words_at(address)
  proof whole_block(self, address / 8, words)
  if words < words_per_page {
    words
  } else {
    (1 + @further_pages[page_of(address)]) * words_per_page
  }
}

// Whether a block would fit in a line or page of its hint's that it isn't already in.
pub inline fn Space.has_closer_spot(self, address: Size, words: Int, hint: Int) -> Bool {
  spec line_fits = words <= 8 and @fits_between(hint / 64 * 8, hint / 64 * 8 + 8, words)
  spec page_fits = words <= 512 and @fits_between(hint / 4096 * 512, hint / 4096 * 512 + 512, words)
  proved require @is_valid() and may_lie_at(0, words)
  claim result
    == (@is_live(hint)
      and ((address / 64 != hint / 64 and line_fits)
        or (address / 4096 != hint / 4096 and page_fits)))
  claim never panics

  proof hinted_spots(self, hint, words)

  if not @pages.has_block_at(hint) or address / line_size == hint / line_size { return false }
  if page_of(address) == page_of(hint) { return @pages.room_beside(hint) >= words }
  @vacancies.room(page_of(hint)) >= words
}

// Places a block that's no larger than `largest`, and returns its address.
pub inline fn Space.occupy(edit self, words: Int, near: Int?) -> Int {
  proved require @is_valid() and @can_take(words)
  claim @places(old self, result, words) and (old self).honors(near, result, words)
  claim if near is none { (old self).starts_gap(result / 8, words) }
  claim never panics

  proof if near is some(relative) { hinted_spots(self, relative, words) }

  if words > words_per_line { return @occupy_large(words, near) }
  if near is some(relative) and @pages.has_block_at(relative) {
    @occupy_near(relative, words)
  } else {
    @occupy_with_room(words)
  }
}

// Places a block of up to a line. Most requests end in one of the first two ways, and while those
// wait for memory, the processor can only start on the caller's next reads if they're short.
inline fn Space.occupy_near(edit self, relative: Size, words: line.Words) -> Int {
  spec before = old self
  proved require @is_valid() and @can_take(words) and @is_live(relative)
  claim @places(before, result, words) and before.honors(relative, result, words)
  claim never panics

  proof hinted_spots(self, relative, words)

  page = page_of(relative)
  if @pages.occupy_beside(relative, words) is some(placed) {
    proof placed_in_page(before, self, placed, words)
    return @settle(page, placed)
  }

  // An empty line comes before a closer one that's partly used. It has room for the new block's
  // own relatives, and doesn't take the room that another block left for its.
  if @pages.occupy_empty_line(relative, words) is some(placed) {
    proof placed_in_page(before, self, placed, words)
    return @settle(page, placed)
  }

  if @vacancies.room(page) < words { return @occupy_with_room(words) }
  @occupy_partial_line(relative, words)
}

simd fn Space.occupy_partial_line(edit self, relative: Size, words: line.Words) -> Int {
  proved require @is_valid() and @is_live(relative)
  proved require @pages.has_spot(relative / 4096, words) and not @pages.has_spot(relative / 4096, 8)
  claim @places(old self, result, words) and result / 4096 == relative / 4096
  claim never panics

  proof spot_is_shared(@pages, relative / 4096, words)
  placed = @pages.occupy_partial_line(relative, words)
  proof placed_in_page(old self, self, placed, words)
  @settle(page_of(relative), placed)
}

// A page's room only changes if the block went into its largest gap.
inline fn Space.settle(edit self, page: Size, placed: Placed) -> Int {
  proved require @awaits_measuring(page) and (placed.gap == @vacancies.room_in(page) or @is_valid())
  claim @is_valid() and @has_marks_of(old self) and result == placed.address
  claim never panics

  if placed.gap == @vacancies.room(page) { @measure_room(page) }
  placed.address
}

// Takes the first gap with room for a block, the rest of its line and the spare lines. When no gap
// is that large, the largest one still leaves the block's relatives the best chance.
simd fn Space.occupy_with_room(edit self, words: pages.Words) -> Int {
  spec before = old self
  proved require @is_valid() and @can_take(words)
  claim @places(before, result, words) and before.leaves_room(result, words)
  claim before.starts_gap(result / 8, words)
  claim never panics

  with_relatives = words.round_up(words_per_line) + @spare_lines * words_per_line
  gap = min(min(with_relatives, words_per_page), @vacancies.largest)
  page = @vacancies.first_with(gap)
  spec searched = self
  proof page_has_gap(before, self, page, gap)
  address = @pages.first_gap(page, gap)
  proof gap_starts_in_page(before, address / 8, words, gap)
  @pages.occupy(address, words)
  proof added_in_page(searched, self, address / 8, words)
  @measure_room(page)
  address
}

// Places a block that's larger than a line.
simd fn Space.occupy_large(edit self, words: Int, near: Int?) -> Int {
  proved require @is_valid() and @can_take(words) and words > 8
  claim @places(old self, result, words) and (old self).honors(near, result, words)
  claim if near is none { (old self).starts_gap(result / 8, words) }
  claim never panics

  proof if near is some(relative) { hinted_spots(self, relative, words) }

  if words > words_per_page { return @occupy_pages(words / words_per_page) }
  if near is some(relative)
      and @pages.has_block_at(relative)
      and @vacancies.room(page_of(relative)) >= words {
    address = @pages.lines_near(relative, words)
    @pages.occupy(address, words)
    proof added_in_page(old self, self, address / 8, words)
    @measure_room(page_of(address))
    return address
  }

  @occupy_with_room(words)
}

fn Space.occupy_pages(edit self, count: Int) -> Int {
  proved require @is_valid() and count >= 2 and @can_take(count * 512)
  claim @places(old self, result, count * 512) and (old self).starts_gap(result / 8, count * 512)
  claim never panics

  first = @vacancies.first_run(count)
  proof run_starts_gap(self, first, count)
  @occupy_run(first, count)
  first * page_size
}

inline fn Space.occupy_run(edit self, first: Size, count: Int) {
  proved require @is_valid() and count >= 2
  proved require every page in first..first + count { @vacancies.room_in(page) == 512 }
  claim @places(old self, first * 4096, count * 512)
  claim never panics

  proof run_is_empty(self, first, first + count - 1)

  @pages.occupy(first * page_size, words_per_page)
  @further_pages[first] = count - 1
  @vacancies.set_run(first, count, is_taken: true)
  proof run_added(old self, self, first, first + count - 1)
}

// The lowest address that a block may have after one that ends at `end`, if it fits there.
pub inline fn Space.spot_after(self, end: Size, words: Size) -> Int? {
  spec start = layout.next_start(end / 8, words)
  proved require @is_valid() and may_lie_at(0, words) and @mark(end / 8) is not :later
  claim (result is not none) == @fits(start, words)
  claim if result is some(spot) { spot == start * 8 }
  claim never panics

  address = layout.next_start(end / word_size, words) * word_size
  if page_of(address) >= @further_pages.size { return none }

  // A block ends in this page or just before it, so it isn't a later page, whose records are stale.
  proof next_page_is_open(self, end / 8, start)
  proof spot_in_open_page(self, start, words)
  is_free = if words > words_per_page {
    @vacancies.has_run_at(page_of(address), words / words_per_page)
  } else {
    @pages.has_spot_at(address, words)
  }

  if is_free { address } else { none }
}

// Whether the block at an address, which has `words` now, could have `wanted` without moving.
pub inline fn Space.can_keep_address(self, address: Size, words: Size, wanted: Size) -> Bool {
  spec word = address / 8
  proved require @is_valid() and @has_block(word, words)
  proved require may_lie_at(0, wanted) and wanted <= 1 << 53
  claim result == @fits_without(word, words, word, wanted)
  claim never panics

  proof word_in_space(self, word + max(words, 8))
  proof word_in_space(self, word + max(words, 512))

  first = address / word_size
  if layout.next_start(first, wanted) != first { return false }

  // What it lacks is some words of its line, then lines of its page, and then whole pages. Each of
  // those has the shape of a block.
  @is_free(first + words, first + min(wanted, words_per_line))
    and @is_free(first + max(words, words_per_line), first + min(wanted, words_per_page))
    and @is_free(first + max(words, words_per_page), first + wanted)
}

// The lowest spot for `wanted` words that there would be if the block at an address, which has
// `words`, were freed. There can't be any yet, so only the gap around the block matters.
pub inline fn Space.spot_without(self, address: Size, words: Size, wanted: Size) -> Int? {
  spec word = address / 8
  proved require @is_valid() and address % 8 == 0 and @has_block(word, words)
  proved require may_lie_at(0, wanted) and words <= wanted <= 1 << 53
  claim if result is some(spot) {
    spot % 8 == 0 and @fits_without(word, words, spot / 8, wanted)
  }

  claim every start in word - wanted + 1..word + words {
    if @fits_without(word, words, start, wanted) { result is some(spot) and spot <= start * 8 }
  }

  claim never panics

  proof spots_without_in_page(self, word, words, wanted)

  in_page = min(words, words_per_page)
  spot = try @pages.first_spot_without(address, in_page, min(wanted, words_per_page))
  if wanted <= words_per_page { return spot }

  // The block's own pages would be empty, and so would join those on both sides.
  first = (page_of(address) - @vacancies.run_before(page_of(address))) * words_per_page
  end = spot / word_size + max(words, words_per_page)
  proof pages_without_block(self, word, words, wanted, first / 512)
  if @is_free(end, first + wanted) { first * word_size } else { none }
}

// Whether the words from `from` up to `to` are free. If there are any, a block could lie on them.
inline fn Space.is_free(self, from: Size, to: Size) -> Bool {
  proved require @is_valid()
  proved require if from < to {
    from <= @count() * 512 and may_lie_at(from, to - from) and @mark(from) is not :later
  }

  claim result == @has_free_words(from, to)
  claim never panics

  to <= from or @spot_after(from * word_size, to - from) is not none
}

// Places a block at an address where it fits.
pub inline fn Space.occupy_at(edit self, address: Size, words: Int) {
  proved require @is_valid() and address % 8 == 0 and @fits(address / 8, words)
  claim @places(old self, address, words)
  claim never panics

  proof spot_in_open_page(self, address / 8, words)

  if words > words_per_page { return @occupy_run(page_of(address), words / words_per_page) }
  placed = @pages.occupy_at(address, words)
  proof placed_in_page(old self, self, placed, words)
  _ = @settle(page_of(address), placed)
}

simd fn Space.measure_room(edit self, page: Size) {
  proved require @awaits_measuring(page)
  claim @is_valid() and @has_marks_of(old self)
  claim never panics

  @vacancies.lower_room(page, @pages.room(page))
  proof room_recorded(old self, self, page)
}

// Forgets the block at an address, and takes its size off a total. Returning the size would keep
// the call for a large block from being the last step, which makes every other free slower.
pub inline fn Space.release(edit self, address: Size, edit bytes_in_use: Int) {
  spec words_before = (old self).words_from(address / 8)
  proved require @is_valid() and @is_live(address) and bytes_in_use >= 0
  claim (old self).places(self, address, words_before)
  claim bytes_in_use == old bytes_in_use - 8 * words_before
  claim never panics

  words = @pages.words_in_line(address)
  if words >= words_per_line { return @release_large(address, edit bytes_in_use) }
  proof whole_block(self, address / 8, words)
  proof block_length(self, address / 8, words)
  bytes_in_use -= words * word_size
  @release_in_page(address, words)
}

inline fn Space.release_in_page(edit self, address: Size, words: pages.Words) {
  proved require @is_valid() and address % 8 == 0 and @has_block(address / 8, words)
  claim (old self).places(self, address, words)
  claim never panics

  proof block_in_page(self, address / 8, words)

  page = page_of(address)
  gap = @pages.release(address, words)
  if gap > @vacancies.room(page) { @vacancies.raise_room(page, gap) }
  proof removed_from_page(old self, self, address / 8, words, gap)
}

// Frees a block that fills its first line, and so may go on past it.
simd fn Space.release_large(edit self, address: Size, edit bytes_in_use: Int) {
  spec words_before = (old self).words_from(address / 8)
  proved require @is_valid() and @is_live(address) and bytes_in_use >= 0
  claim (old self).places(self, address, words_before)
  claim bytes_in_use == old bytes_in_use - 8 * words_before
  claim never panics

  words = @words_at(address)
  proof block_length(self, address / 8, words)
  bytes_in_use -= words * word_size
  if words <= words_per_page { return @release_in_page(address, words) }
  proof block_is_run(self, address / 8, words)
  _ = @pages.release(address, words_per_page)
  @further_pages[page_of(address)] = 0
  @vacancies.set_run(page_of(address), words / words_per_page, is_taken: false)
  proof run_removed(old self, self, address / 4096, address / 4096 + words / 512 - 1)
}

// In what follows, words are numbered from the start of the arena.

// Whether the masks, `further_pages` and the index all tell the same story.
pub spec fn Space.is_valid(self) -> Bool {
  opaque
  @has_valid_parts()
    and every page in 0..@count() { @has_right_run(page) and @has_right_room(page) }
}

spec fn Space.has_valid_parts(self) -> Bool {
  @pages.is_valid()
    and @vacancies.is_valid()
    and @count() * 4096 <= 1 << 56
    and @further_pages.size == @count()
    and @later().size == @count()
}

spec fn Space.has_right_run(self, page: Int) -> Bool {
  opaque
  if is_later(@later(), page) {
    @further(page) == 0
      and @pages.fits(page * 512, 512)
      and (is_later(@later(), page - 1) or @further(page - 1) > 0)
  } else {
    is_run(@later(), page, page + @further(page))
      and (@further(page) == 0 or @pages.has_block(page * 512, 512))
  }
}

spec fn Space.has_right_room(self, page: Int) -> Bool {
  opaque
  is_later(@later(), page) or @pages.has_room(page, @vacancies.room_in(page))
}

pub spec fn Space.count(self) -> Int { @pages.count() }

spec fn Space.later(self) -> [Bool] { @vacancies.later() }

spec fn Space.further(self, page: Int) -> Int { @further_pages.get(page) else 0 }

pub spec fn Space.mark(self, word: Int) -> Mark {
  if word >= 0 and is_later(@later(), word / 512) { :later } else { @pages.mark(word) }
}

pub spec fn Space.is_live(self, address: Int) -> Bool {
  address % 8 == 0 and @mark(address / 8) is :first
}

// How many words there are from this one to the end of its block.
pub spec fn Space.words_from(self, word: Int) -> Int {
  decreases @count() * 512 - word
  claim result >= 1

  if word + 1 < @count() * 512 and @mark(word + 1) is :later {
    1 + @words_from(word + 1)
  } else {
    1
  }
}

// The size in bytes of the block that starts at an address, or 0 if none does.
pub spec fn Space.block_size(self, address: Int) -> Int {
  if @is_live(address) { 8 * @words_from(address / 8) } else { 0 }
}

// The total size of the blocks that start below an address.
pub spec fn Space.total_below(self, end: Int) -> Int {
  range_list(0, end).sum(address => @block_size(address))
}

pub spec fn Space.has_block(self, word: Int, words: Int) -> Bool {
  0 <= word
    and word + words <= @count() * 512
    and may_lie_at(word, words)
    and @mark(word) is :first
    and (every at in word + 1..word + words { @mark(at) is :later })
    and @mark(word + words) is not :later
}

pub spec fn Space.fits(self, word: Int, words: Int) -> Bool {
  0 <= word
    and word + words <= @count() * 512
    and may_lie_at(word, words)
    and every at in word..word + words { @mark(at) is :free }
}

// The same for `wanted` words at `start`, if the block of `words` at `word` were freed.
pub spec fn Space.fits_without(self, word: Int, words: Int, start: Int, wanted: Int) -> Bool {
  0 <= start
    and start + wanted <= @count() * 512
    and may_lie_at(start, wanted)
    and every at in start..start + wanted { @mark(at) is :free or word <= at < word + words }
}

pub spec fn Space.has_free_words(self, from: Int, to: Int) -> Bool {
  to <= from or (to <= @count() * 512 and every at in from..to { @mark(at) is :free })
}

// Whether a block fits with its first word in this range.
pub spec fn Space.fits_between(self, from: Int, to: Int, words: Int) -> Bool {
  any word in from..to { @fits(word, words) }
}

// Whether no lower spot for a block overlaps the one at this word.
pub spec fn Space.starts_gap(self, word: Int, words: Int) -> Bool {
  opaque
  every lower in word - words + 1..word { not @fits(lower, words) }
}

pub spec fn Space.most_words(self) -> Int { @vacancies.largest }

pub spec fn Space.can_take(self, words: Int) -> Bool {
  may_lie_at(0, words) and words <= @most_words()
}

// Whether this is `before`, with one more block in words that were free.
pub spec fn Space.places(self, before: Space, address: Int, words: Int) -> Bool {
  @is_valid() and before.is_valid() and address % 8 == 0 and @adds_marks(before, address / 8, words)
}

spec fn Space.adds_marks(self, before: Space, word: Int, words: Int) -> Bool {
  @count() == before.count()
    and @spare_lines == before.spare_lines
    and before.fits(word, words)
    and every at in 0..@count() * 512 {
      @mark(at) == if word <= at < word + words { block_mark(at - word) } else { before.mark(at) }
    }
}

// Whether an address is in the hint's line if that has a spot, or else in its page if that has
// one, or else leaves room for relatives.
pub spec fn Space.honors(self, near: Int?, address: Int, words: Int) -> Bool {
  if words > 512 { return true }
  if near is some(relative)
      and @is_live(relative)
      and @fits_between(relative / 4096 * 512, relative / 4096 * 512 + 512, words) {
    address / 4096 == relative / 4096
      and (address / 64 == relative / 64
        or words > 8
        or not @fits_between(relative / 64 * 8, relative / 64 * 8 + 8, words))
  } else {
    @leaves_room(address, words)
  }
}

pub spec fn Space.leaves_room(self, address: Int, words: Int) -> Bool {
  @fits(address / 8, min(min((words + 7) / 8 * 8 + @spare_lines * 8, 512), @most_words()))
}
