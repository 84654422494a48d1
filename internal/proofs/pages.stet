part of pages

// Reading marks from the masks.

proof fn line_marks(pages: Pages, line: Int) {
  require pages.is_valid(), 0 <= line < pages.lines.size

  spec record = pages.lines[line]
  claim pages.agrees_on(line)
  claim every word in line * 8..line * 8 + 8 {
    pages.mark(word) == if pages.is_continued(line) { :later } else { record.mark(word - line * 8) }
  }
}

proof fn start_bits(pages: Pages, address: Int) {
  require pages.is_valid()
  claim if address % 8 == 0 {
    (pages.mark(address / 8) is :first) == pages.shows_block_at(address)
  }

  if 0 <= address < pages.count() * 4096 { line_marks(pages, address / 64) }
}

// A block's later word comes after another of its words, in the same page.
pub proof fn word_in_context(pages: Pages, word: Int) {
  require pages.is_valid()
  claim if pages.mark(word) is not :free { 0 <= word < pages.count() * 512 }
  claim if pages.mark(word) is :later { word % 512 != 0 and pages.mark(word - 1) is not :free }
  claim if pages.mark(word) is :first { pages.is_shared(word / 8) }

  if 0 <= word < pages.count() * 512 { line_marks(pages, word / 8) }
}

proof fn fits_words(pages: Pages, line: Int, offset: Int, words: Int) {
  require pages.is_valid(), 0 <= line < pages.lines.size, 0 <= offset < 8, 1 <= words <= 8
  claim pages.fits(line * 8 + offset, words)
    == (not pages.is_continued(line) and pages.lines[line].fits_at(offset, words))

  line_marks(pages, line)
  free_marks(pages.lines[line], offset, words)
}

proof fn spots_in_line(pages: Pages, line: Int, words: Int) {
  require pages.is_valid(), 0 <= line < pages.lines.size, 1 <= words <= 8
  claim pages.agrees_on(line)
  claim pages.has_spot_in_line(line, words)
    == (not pages.is_continued(line) and pages.lines[line].has_gap(words))
  claim if pages.has_spot_in_line(line, words) { pages.has_spot(line / 64, words) }

  line_marks(pages, line)
  spec is_open = not pages.is_continued(line)
  prove every offset in 0..8 {
    if is_open and pages.lines[line].fits_at(offset, words) { pages.has_spot_in_line(line, words) }
  } by {
    fits_words(pages, line, offset, words)
  }

  prove every word in line * 8..line * 8 + 8 {
    if pages.fits(word, words) { is_open and pages.lines[line].has_gap(words) }
  }
}

proof fn empty_line(pages: Pages, line: Int) {
  require pages.is_valid(), 0 <= line < pages.lines.size
  claim pages.is_empty(line) == every word in line * 8..line * 8 + 8 { pages.mark(word) is :free }

  line_marks(pages, line)
}

proof fn fits_lines(pages: Pages, page: Int, first: Int, count: Int) {
  require pages.is_valid(), 0 <= page < pages.count(), 0 <= first < 64, count >= 1

  spec start = page * 512 + first * 8
  claim pages.fits(start, count * 8) == masks.has_ones(pages.empty[page], first, count)

  if pages.fits(start, count * 8) {
    prove every bit in first..first + count { has_bit(pages.empty[page], bit) } by {
      empty_line(pages, page * 64 + bit)
    }
  } else if masks.has_ones(pages.empty[page], first, count) {
    prove every word in start..start + count * 8 { pages.mark(word) is :free }
  }
}

proof fn spots_of_lines(pages: Pages, page: Int, count: Int) {
  require pages.is_valid(), 0 <= page < pages.count(), count >= 1
  claim pages.has_spot(page, count * 8) == masks.has_some_run(pages.empty[page], count)

  prove every first in 0..64 {
    if masks.has_ones(pages.empty[page], first, count) { pages.has_spot(page, count * 8) }
  } by {
    fits_lines(pages, page, first, count)
  }

  prove every word in page * 512..page * 512 + 512 {
    if pages.fits(word, count * 8) { masks.has_some_run(pages.empty[page], count) }
  } by {
    fits_lines(pages, page, word / 8 - page * 64, count)
  }
}

proof fn spot_of_one_line(pages: Pages, page: Int) {
  require pages.is_valid(), 0 <= page < pages.count()
  claim pages.has_spot(page, 8) == (pages.empty[page] != 0)

  spots_of_lines(pages, page, 1)
  prove if pages.empty[page] != 0 {
    masks.has_ones(pages.empty[page], pages.empty[page].trailing_zeros(), 1)
  }
}

// The start of a spot is a spot for any smaller block.
proof fn smaller_spot(pages: Pages, page: Int, room: Int, words: Int) {
  require pages.has_spot(page, room), words <= room, may_start_at(0, words)
  claim pages.has_spot(page, words)
}

// Measuring a block.

proof fn small_block(pages: Pages, word: Int, words: Int) {
  require pages.is_valid(), pages.mark(word) is :first, 0 <= word < pages.count() * 512
  require 1 <= words < 8, pages.lines[word / 8].has_extent(word % 8, words)
  claim pages.has_block(word, words)

  if word / 8 + 1 < pages.lines.size { line_marks(pages, word / 8 + 1) }
}

proof fn large_block(pages: Pages, word: Int, count: Int) {
  require pages.is_valid(), pages.mark(word) is :first, 0 <= word < pages.count() * 512
  require pages.lines[word / 8].has_extent(word % 8, 8)

  spec first = word / 8 % 64
  spec continued = pages.continued[word / 512]

  require count == 1 + (~((continued >> first) >> 1)).trailing_zeros()

  claim pages.has_block(word, count * 8)

  masks.ones_after(continued, first, count - 1)

  if word / 8 + count < pages.lines.size { line_marks(pages, word / 8 + count) }
}

// Measuring a page's room.

proof fn room_of_lines(pages: Pages, page: Int, count: Int) {
  require pages.is_valid(), 0 <= page < pages.count(), pages.empty[page] != 0, 0 <= count <= 64
  require masks.has_some_run(pages.empty[page], count),
    not masks.has_some_run(pages.empty[page], count + 1)
  claim pages.has_room(page, count * 8)

  spots_of_lines(pages, page, count + 1)
}

proof fn partial_spots(pages: Pages, line: Int, words: Int) {
  require pages.is_valid(), 0 <= line < pages.lines.size, 1 <= words <= 8
  claim pages.agrees_on(line)
  claim pages.has_spot_in_line(line, words)
    == (pages.is_empty(line) or pages.lines[line].partial_gap() >= words)
  claim if pages.has_spot_in_line(line, words) {
    pages.has_spot(line / 64, words)
      and pages.lines[line].has_gap(words)
      and not pages.is_continued(line)
  }

  spots_in_line(pages, line, words)
}

proof fn room_of_words(pages: Pages, page: Int, room: Int) {
  require pages.is_valid(), 0 <= page < pages.count(), pages.empty[page] == 0
  require every k in 0..64 { pages.lines[page * 64 + k].partial_gap() <= room }
  require room == 0 or any k in 0..64 { pages.lines[page * 64 + k].partial_gap() == room }
  claim pages.has_room(page, room)

  prove 0 <= room < 8

  zero_has_no_bits()
  prove every k in 0..64 {
    if room > 0 and pages.lines[page * 64 + k].partial_gap() == room { pages.has_spot(page, room) }
  } by {
    partial_spots(pages, page * 64 + k, room)
  }

  prove every word in page * 512..page * 512 + 512 { not pages.fits(word, room + 1) } by {
    partial_spots(pages, word / 8, room + 1)
    prove pages.lines[page * 64 + (word / 8 - page * 64)].partial_gap() <= room
  }

  prove every words in room + 1..513 { not pages.has_spot(page, words) } by {
    if pages.has_spot(page, words) { smaller_spot(pages, page, words, room + 1) }
  }
}

// Searching a page.

pub proof fn spot_is_shared(pages: Pages, page: Int, words: Int) {
  require pages.is_valid(), 0 <= page < pages.count(), 1 <= words <= 8, pages.has_spot(page, words)
  claim pages.has_shared_spot(page, words) or pages.has_spot(page, 8)

  prove every word in page * 512..page * 512 + 512 {
    if pages.fits(word, words) {
      pages.has_shared_spot(page, words) or pages.has_spot(page, 8)
    }
  } by {
    partial_spots(pages, word / 8, words)
  }
}

proof fn shared_lines(pages: Pages, page: Int, words: Int, partial: u64) {
  require pages.is_valid(), 0 <= page < pages.count(), 1 <= words <= 8
  require every k in 0..64 {
    has_bit(partial, k) == (pages.lines[page * 64 + k].partial_gap() >= words)
  }

  claim if pages.has_shared_spot(page, words) { partial != 0 }
  claim every k in 0..64 {
    if has_bit(partial, k) {
      pages.has_spot_in_line(page * 64 + k, words) and pages.is_shared(page * 64 + k)
    }
  }

  prove every line in page * 64..page * 64 + 64 {
    if pages.is_shared(line) and pages.has_spot_in_line(line, words) {
      has_bit(partial, line - page * 64)
    }
  } by {
    partial_spots(pages, line, words)
  }
}

proof fn first_line_with(pages: Pages, page: Int, words: Int, partial: u64) {
  require pages.is_valid(), 0 <= page < pages.count(), 1 <= words <= 8, pages.has_spot(page, words)
  require every k in 0..64 {
    has_bit(partial, k) == (pages.lines[page * 64 + k].partial_gap() >= words)
  }

  spec first = (pages.empty[page] | partial).trailing_zeros()
  claim first < 64
    and pages.lines[page * 64 + first].has_gap(words)
    and not pages.is_continued(page * 64 + first)

  spot_is_shared(pages, page, words)
  spot_of_one_line(pages, page)
  shared_lines(pages, page, words, partial)
  masks.lowest_of_either(pages.empty[page], partial)
  partial_spots(pages, page * 64 + first, words)
}

proof fn first_lines_start_gap(pages: Pages, page: Int, words: Int, starts: u64) {
  require words >= 8, starts != 0, page >= 0
  require every k in 0..64 { has_bit(starts, k) == pages.fits(page * 512 + k * 8, words) }

  spec word = page * 512 + starts.trailing_zeros() * 8
  claim every lower in word - words + 1..word { not pages.fits(lower, words) } by {
    prove not has_bit(starts, lower / 8 - page * 64)
  }
}

proof fn first_offset_starts_gap(pages: Pages, line: Int, offset: Offset, words: Int) {
  require pages.is_valid(), 0 <= line < pages.lines.size, 1 <= words <= 8
  require every lower in 0..offset { not pages.lines[line].fits_at(lower, words) }

  spec word = line * 8 + offset
  claim every lower in word - words + 1..word { not pages.fits(lower, words) } by {
    if lower >= line * 8 { fits_words(pages, line, lower - line * 8, words) }
  }
}

// Searching as if a block were freed.

proof fn line_without_block(pages: Pages, word: Int, words: Int, record: Line, wanted: Int) {
  spec line = word / 8

  require pages.is_valid(), pages.has_block(word, words), words <= wanted, may_start_at(0, wanted)
  require pages.lines[line].adds(record, word % 8, min(words, 8))

  spec part = min(wanted, 8)
  claim every offset in 0..8 {
    record.fits_at(offset, part) == pages.fits_without(word, words, line * 8 + offset, part)
  }

  claim every start in word - wanted + 1..word + words {
    if pages.fits_without(word, words, start, wanted) {
      if wanted < 8 { start / 8 == line } else { pages.fits_without(word, words, line * 8, 8) }
    }
  }

  block_in_masks(pages, word, words)
  line_marks(pages, line)
}

proof fn lines_without_block(pages: Pages, word: Int, words: Int, first: Bit, count: Int) {
  require pages.is_valid(), pages.has_block(word, words), count >= 1
  require pages.fits_without(word, words, word / 8 * 8, 8)

  spec page = word / 512
  spec own = masks.run(word / 8 % 64, max(words / 8, 1))
  spec empty = pages.empty[page] | own
  spec start = page * 512 + first * 8
  claim pages.fits_without(word, words, start, count * 8) == masks.has_ones(empty, first, count)

  prove every bit in 0..64 {
    has_bit(empty, bit) == pages.fits_without(word, words, page * 512 + bit * 8, 8)
  } by {
    empty_line(pages, page * 64 + bit)
  }

  if pages.fits_without(word, words, start, count * 8) {
    prove every bit in first..first + count { has_bit(empty, bit) }
  } else if masks.has_ones(empty, first, count) {
    prove every at in start..start + count * 8 {
      pages.mark(at) is :free or word <= at < word + words
    } by {
      prove has_bit(empty, at / 8 - page * 64)
    }
  }
}

proof fn page_without_block(pages: Pages, word: Int, words: Int, wanted: Int, starts: u64) {
  require pages.is_valid(), pages.has_block(word, words), wanted >= 8, may_start_at(0, wanted)
  require pages.fits_without(word, words, word / 8 * 8, 8)

  spec page = word / 512
  spec empty = pages.empty[page] | masks.run(word / 8 % 64, max(words / 8, 1))

  require starts == masks.run_starts(empty, wanted / 8)

  spec lowest = page * 512 + starts.trailing_zeros() * 8
  claim starts == 0 or pages.fits_without(word, words, lowest, wanted)
  claim every start in word - wanted + 1..word + words {
    if pages.fits_without(word, words, start, wanted) { starts != 0 and lowest <= start }
  } by {
    if pages.fits_without(word, words, start, wanted) {
      lines_without_block(pages, word, words, start / 8 - page * 64, wanted / 8)
    }
  }

  masks.starts_are_ones(empty, wanted / 8)
  masks.lowest_one(starts)
}

// Adding and removing a block.

// What the masks have become, once the block in these lines has been added or removed.
spec fn changes_lines(before: Pages, after: Pages, first: Int, count: Int, is_added: Bool) -> Bool {
  after.count() == before.count() and every line in 0..before.lines.size {
    if line == first {
      not after.is_continued(line) and after.is_empty(line) == after.lines[line].has_gap(8)
    } else if first < line < first + count {
      after.lines[line] == before.lines[line]
        and after.is_continued(line) == is_added
        and after.is_empty(line) != is_added
    } else {
      after.lines[line] == before.lines[line]
        and after.is_continued(line) == before.is_continued(line)
        and after.is_empty(line) == before.is_empty(line)
    }
  }
}

proof fn masks_changed(before: Pages, after: Pages, first: Int, count: Int, is_added: Bool) {
  spec page = first / 64
  spec bit = first % 64

  require after.count() == before.count(),
    0 <= first < before.lines.size,
    bit + count <= 64,
    not before.is_continued(first)
  require after.lines == before.lines.with_item_at(first, after.lines[first])
  require after.empty == before.empty.with_item_at(page, after.empty[page])
  require after.continued == before.continued.with_item_at(page, after.continued[page])
  require every k in 0..64 {
    has_bit(after.continued[page], k)
      == if bit < k < bit + count { is_added } else { has_bit(before.continued[page], k) }
  }

  require every k in 0..64 {
    has_bit(after.empty[page], k)
      == if k == bit {
        after.lines[first].has_gap(8)
      } else if bit < k < bit + count {
        not is_added
      } else {
        has_bit(before.empty[page], k)
      }
  }

  claim changes_lines(before, after, first, count, is_added)
}

proof fn occupied_masks(empty: u64, continued: u64, first: Bit, words: Words) {
  require words <= 8 or (words % 8 == 0 and first + words / 8 <= 64)

  spec rest = if words > 8 { masks.run(first + 1, words / 8 - 1) } else { u64(0) }
  spec end = first + max(words / 8, 1)
  claim every k in 0..64 {
    has_bit(continued | rest, k) == (first < k < end or has_bit(continued, k))
  }

  claim every k in 0..64 {
    has_bit(empty & ~(u64(1) << first) & ~rest, k) == (not first <= k < end and has_bit(empty, k))
  }

  claim every k in 0..64 {
    has_bit(empty & ~(u64(1) << first), k) == (k != first and has_bit(empty, k))
  }
}

proof fn released_masks(empty: u64, continued: u64, first: Bit, words: Words, gap: Int) {
  require words <= 8 or (words % 8 == 0 and first + words / 8 <= 64), 0 <= gap <= 8

  spec rest = if words > 8 { masks.run(first + 1, words / 8 - 1) } else { u64(0) }
  spec end = first + max(words / 8, 1)
  claim every k in 0..64 {
    has_bit(continued & ~rest, k) == (not first < k < end and has_bit(continued, k))
  }

  claim every k in 0..64 {
    has_bit(empty | rest, k) == (first < k < end or has_bit(empty, k))
  }

  claim every k in 0..64 {
    has_bit((empty | rest) | (u64(gap / 8) << first), k)
      == ((k == first and gap == 8) or has_bit(empty | rest, k))
  } by bits

  claim every k in 0..64 {
    has_bit(empty | (u64(gap / 8) << first), k) == ((k == first and gap == 8) or has_bit(empty, k))
  } by bits
}

proof fn spot_is_unused(pages: Pages, word: Int, words: Int) {
  require pages.is_valid(), pages.fits(word, words)
  claim pages.lines[word / 8].is_valid() and pages.lines[word / 8].fits_at(word % 8, min(words, 8))
  claim not pages.is_continued(word / 8)
  claim every line in word / 8..word / 8 + words / 8 { pages.is_empty(line) } by {
    empty_line(pages, line)
  }

  line_marks(pages, word / 8)
}

proof fn block_added(before: Pages, after: Pages, word: Int, words: Int) {
  spec first = word / 8
  spec count = max(words / 8, 1)

  require before.is_valid(),
    before.fits(word, words),
    changes_lines(before, after, first, count, true)
  require after.lines[first].adds(before.lines[first], word % 8, min(words, 8))

  claim after.adds(before, word, words)

  spot_is_unused(before, word, words)
  added_block(before.lines[first], after.lines[first], word % 8, min(words, 8))
  prove every line in 0..after.lines.size { after.agrees_on(line) }
}

proof fn block_in_masks(pages: Pages, word: Int, words: Int) {
  require pages.is_valid(), pages.has_block(word, words)

  spec first = word / 8
  spec record = pages.lines[first]
  claim record.is_valid()
    and record.mark(word % 8) is :first
    and record.has_extent(word % 8, min(words, 8))
  claim not pages.is_continued(first) and not pages.is_empty(first)
  claim every line in first + 1..first + words / 8 { pages.is_continued(line) }
  claim not pages.is_continued(first + max(words / 8, 1))

  line_marks(pages, first)
  prove every line in first + 1..first + words / 8 { pages.is_continued(line) } by {
    prove pages.mark(line * 8) is :later
  }

  spec next = first + max(words / 8, 1)
  if next < pages.lines.size { line_marks(pages, next) }
}

proof fn block_removed(before: Pages, after: Pages, word: Int, words: Int) {
  spec first = word / 8
  spec count = max(words / 8, 1)

  require before.is_valid(),
    before.has_block(word, words),
    changes_lines(before, after, first, count, false)
  require before.lines[first].adds(after.lines[first], word % 8, min(words, 8))

  claim before.adds(after, word, words)

  block_in_masks(before, word, words)
  added_block(after.lines[first], before.lines[first], word % 8, min(words, 8))
  prove every line in 0..after.lines.size { after.agrees_on(line) }

  prove every at in 0..after.count() * 512 {
    after.mark(at) == if word <= at < word + words { :free } else { before.mark(at) }
  }
}

// The gap that a block comes from, or goes back to.

proof fn gap_in_line(pages: Pages, word: Int, words: Int) {
  require pages.is_valid(), pages.fits(word, words), not pages.is_empty(word / 8)
  claim pages.has_gap_around(word, words, pages.lines[word / 8].longest_gap())

  spec line = word / 8
  spec gap = pages.lines[line].longest_gap()
  spot_is_unused(pages, word, words)
  line_marks(pages, line)
  prove words < 8 and pages.lines[line].has_gap(words)
  prove 1 <= gap < 8
  spots_in_line(pages, line, gap)
  spots_in_line(pages, line, gap + 1)
  prove every size in gap + 1..513 {
    every start in word - size + 1..word + words { not pages.fits(start, size) }
  } by {
    if pages.fits(start, size) {
      spot_is_unused(pages, start, size)
      prove size < 8 and start / 8 == line
      prove pages.fits(start, gap + 1)
    }
  }
}

proof fn gap_of_lines(pages: Pages, word: Int, words: Int, first: Int, count: Int) {
  spec page = word / 512

  require pages.is_valid(),
    pages.fits(word, words),
    masks.is_whole_run(pages.empty[page], first, count)
  require first <= word / 8 % 64 < first + count

  claim pages.has_gap_around(word, words, count * 8)

  fits_lines(pages, page, first, count)
  spec before = page * 64 + first - 1
  spec after = page * 64 + first + count
  prove first == 0 or not pages.is_empty(before)
  spot_is_unused(pages, word, words)
  prove word + words <= after * 8
  prove every size in count * 8 + 1..513 {
    every start in word - size + 1..word + words { not pages.fits(start, size) }
  } by {
    if pages.fits(start, size) { spot_is_unused(pages, start, size) }
  }
}

proof fn placed_beside(
  before: Pages,
  after: Pages,
  line: Int,
  offset: Offset,
  words: Int,
  gap: Int,
) {
  require before.is_valid(),
    0 <= line < before.lines.size,
    not before.is_empty(line),
    not before.is_continued(line)
  require 1 <= words <= 8, after.empty == before.empty, after.continued == before.continued
  require after.lines == before.lines.with_item_at(line, after.lines[line])
  require after.lines[line].adds(before.lines[line], offset, words),
    gap == before.lines[line].longest_gap()
  claim after.adds(before, line * 8 + offset, words)
    and before.has_gap_around(line * 8 + offset, words, gap)

  added_block(before.lines[line], after.lines[line], offset, words)
  masks_changed(before, after, line, 1, true)
  gap_in_line(before, line * 8 + offset, words)
}

proof fn placed_in_empty_line(before: Pages, after: Pages, page: Int, bit: Bit, words: Int) {
  spec line = page * 64 + bit

  require before.is_valid(),
    0 <= page < before.count(),
    has_bit(before.empty[page], bit),
    1 <= words <= 8
  require after.empty == before.empty.with_item_at(page, before.empty[page] & ~(u64(1) << bit)),
    after.continued == before.continued
  require after.lines == before.lines.with_item_at(line, Line.with_block(words))

  claim after.adds(before, line * 8, words)
  claim before.has_gap_around(line * 8, words, masks.run_around(before.empty[page], bit) * 8)

  line_marks(before, line)
  added_block(before.lines[line], after.lines[line], 0, words)
  block_added(before, after, line * 8, words)
  gap_of_lines(
    before,
    line * 8,
    words,
    masks.run_start(before.empty[page], bit),
    masks.run_around(before.empty[page], bit),
  )
}

proof fn gap_after_release(before: Pages, after: Pages, word: Int, words: Int) {
  require before.adds(after, word, words)

  spec empty = after.empty[word / 512]
  spec count = masks.run_around(empty, word / 8 % 64)
  claim after.has_gap_around(word, words, max(after.lines[word / 8].longest_gap(), count * 8))

  if after.is_empty(word / 8) {
    gap_of_lines(after, word, words, masks.run_start(empty, word / 8 % 64), count)
  } else {
    gap_in_line(after, word, words)
  }
}
