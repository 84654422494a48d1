// The occupancy of one cache line, with two bits for each of its eight words.

part proofs/line

import ./layout { Mark, block_mark, words_per_line }
import ./masks

// How many words of its line come before a word.
pub type Offset = Int where 0 <= it < words_per_line
pub type Words = Int where 1 <= it <= words_per_line

// The low byte marks the words that are used, and the high byte the first word of each block. That
// tells neighbors apart, so blocks need no header. They're one number so that a page's lines can be
// read as a vector.
pub type Line { bits: u16 = 0 }

inline fn Line.used(self) -> u8 { u8.wrap(@bits) }

// first_gaps[words - 1][used] is the first offset that fits, or 8 if there's none.
const first_gaps = tabulate_first_gaps()
const longest_gaps = tabulate_longest_gaps()

fn tabulate_first_gaps() -> [[u8; 256]; words_per_line] {
  var offsets = [[u8(0); 256]; words_per_line]
  for words in 1..=words_per_line {
    for used in 0..256 {
      gaps = masks.run_starts(u64(255 - used), words)
      offsets[words - 1][used] = u8(min(gaps.trailing_zeros(), words_per_line))
    }
  }

  offsets
}

fn tabulate_longest_gaps() -> [u8; 256] {
  var gaps = [u8(0); 256]
  for used in 0..256 { gaps[used] = u8(masks.longest_run(u64(255 - used))) }
  gaps
}

pub fn Line.empty() -> Line { Line {} }

// A line that has just one block, at its start.
pub inline fn Line.with_block(words: Words) -> Line {
  claim result.is_valid()
  claim every offset in 0..8 {
    result.mark(offset) == if offset < words { block_mark(offset) } else { :free }
  }

  Line { bits: u16(block_bits(words)) }
}

// The most free words that the line has in a row.
pub inline fn Line.longest_gap(self) -> Int {
  claim 0 <= result <= 8
  claim every words in 1..9 { (result >= words) == @has_gap(words) }

  longest_gaps[@used()]
}

// For each pattern of four words, how many are free in a row: at most, at its start and at its end.
const half_longest: [u8; 16] = [4, 3, 2, 2, 2, 1, 1, 1, 3, 2, 1, 1, 2, 1, 1, 0]
const half_head: [u8; 16] = [4, 0, 1, 0, 2, 0, 1, 0, 3, 0, 1, 0, 2, 0, 1, 0]
const half_tail: [u8; 16] = [4, 3, 2, 2, 1, 1, 1, 1, 0, 0, 0, 0, 0, 0, 0, 0]

// The longest gap of a line that's partly used, and 0 for an empty one. Its tables are small enough
// for vector code to look up many lines at once.
pub inline fn Line.partial_gap(self) -> u8 {
  claim result == if @has_gap(8) { 0 } else { @longest_gap() }

  low = @used() & 15
  high = @used() >> 4
  max(max(half_longest[low], half_longest[high]), half_tail[low] +% half_head[high]) & 7
}

// The first offset at which a block of this size fits.
pub inline fn Line.first_gap(self, words: Words) -> Offset? {
  claim if result is some(offset) { @fits_at(offset, words) }
  claim every lower in 0..8 {
    if result is some(offset) and lower < offset { not @fits_at(lower, words) }
  }

  claim (result is not none) == @has_gap(words)

  Offset.of(first_gaps[words - 1][@used()])
}

pub inline fn Line.has_spot_at(self, offset: Offset, words: Words) -> Bool {
  proved require offset + words <= 8
  claim result == @fits_at(offset, words)

  (u64(@used()) & masks.run(offset, words)) == 0
}

pub inline fn Line.has_block_at(self, offset: Offset) -> Bool {
  ((u64(@bits) >> (offset + words_per_line)) & 1) == 1
}

// The size of the block that starts at an offset. It ends at another block, a free word or the
// edge.
pub inline fn Line.words_at(self, offset: Offset) -> Words {
  claim if @is_valid() { @has_extent(offset, result) }

  // A word continues a block if it's used and isn't a start.
  continuing = (u64(@bits) & ~(u64(@bits) >> words_per_line)) & 0xff
  (~((continuing >> 1) >> offset)).trailing_zeros() + 1
}

// The bits of a block at offset 0.
inline fn block_bits(words: Words) -> u64 { (u64(1) << words) + 0xff }

pub inline fn Line.occupy(edit self, offset: Offset, words: Words) {
  proved require @is_valid() and @fits_at(offset, words)
  claim @adds(old self, offset, words)

  @bits |= u16(block_bits(words) << offset)
}

// Forgets the block that starts at an offset, given its size.
pub inline fn Line.release(edit self, offset: Offset, words: Words) {
  proved require @is_valid() and @mark(offset) is :first and @has_extent(offset, words)
  claim (old self).adds(self, offset, words)

  @bits &= ~u16(block_bits(words) << offset)
}

pub spec fn Line.mark(self, offset: Int) -> Mark {
  if not has_bit(@bits, offset) {
    :free
  } else if has_bit(@bits, offset + 8) {
    :first
  } else {
    :later
  }
}

// A word that starts a block is used, and any other used word comes after a used one.
pub spec fn Line.is_valid(self) -> Bool {
  every offset in 0..8 {
    if has_bit(@bits, offset + 8) {
      has_bit(@bits, offset)
    } else {
      not has_bit(@bits, offset) or has_bit(@bits, offset - 1)
    }
  }
}

// Whether a block that starts at an offset has just this many words in the line.
pub spec fn Line.has_extent(self, offset: Int, words: Int) -> Bool {
  offset + words <= 8 and every at in 0..8 {
    if offset < at <= offset + words { (@mark(at) is :later) == (at < offset + words) }
  }
}

pub spec fn Line.is_one_block(self) -> Bool { @mark(0) is :first and @has_extent(0, 8) }

// Whether this many words from an offset onward are all free, and all inside the line.
pub spec fn Line.fits_at(self, offset: Int, words: Int) -> Bool {
  offset + words <= 8 and every word in 0..8 {
    if offset <= word < offset + words { ((@bits >> word) & 1) == 0 }
  }
}

pub spec fn Line.has_gap(self, words: Int) -> Bool {
  any offset in 0..8 { @fits_at(offset, words) }
}

// Whether this line is `before`, with one more block in words that were free.
pub spec fn Line.adds(self, before: Line, offset: Int, words: Int) -> Bool {
  @is_valid() and before.is_valid() and before.fits_at(offset, words) and every at in 0..8 {
    @mark(at)
      == if offset <= at < offset + words { block_mark(at - offset) } else { before.mark(at) }
  }
}
