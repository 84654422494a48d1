// The occupancy of one cache line, with a bit for each of its eight words.

import ./layout { words_per_line }
import ./masks

pub type Slot = Int where 0 <= it < words_per_line
pub type Words = Int where 1 <= it <= words_per_line

// `starts` marks the first word of each block. It tells neighbors apart, so blocks need no header.
pub type Line { used: u8 = 0, starts: u8 = 0 }

const longest_gaps = tabulate_longest_gaps()

fn tabulate_longest_gaps() -> [u8; 256] {
  var gaps = [u8(0); 256]
  for used in 0..256 { gaps[used] = u8(masks.longest_run(u64(255 - used))) }
  gaps
}

pub fn Line.empty() -> Line { Line {} }

// The most free words that the line has in a row.
pub inline fn Line.longest_gap(self) -> Int { longest_gaps[@used] }

// The first slot at which a block of this size fits.
pub inline fn Line.first_gap(self, words: Words) -> Slot? {
  claim if result is some(slot) { @fits_at(slot, words) }
  claim (result is not none) == @has_gap(words)

  // This is masks.run_starts, in the three passes that eight bits need.
  var gaps = ~@used, left = Int(words)
  for _ in 0..3 {
    half = left >> 1
    gaps &= gaps >> half
    left -= half
  }

  if gaps == 0 { none } else { gaps.trailing_zeros() }
}

pub inline fn Line.has_block_at(self, slot: Slot) -> Bool { ((@starts >> slot) & 1) == 1 }

// The size of the block that starts at a slot. It ends at another block, a free word or the edge.
pub inline fn Line.words_at(self, slot: Slot) -> Words {
  stops = u64(@starts | ~@used) | (1 << words_per_line)
  (stops >> (slot + 1)).trailing_zeros() + 1
}

pub inline fn Line.occupy(edit self, slot: Slot, words: Words) {
  @used |= u8(masks.run(slot, words))
  @starts |= 1 << slot
}

pub inline fn Line.release(edit self, slot: Slot) {
  @used &= ~u8(masks.run(slot, @words_at(slot)))
  @starts &= ~(u8(1) << slot)
}

// Whether this many words from a slot onward are all free, and all inside the line.
pub spec fn Line.fits_at(self, slot: Int, words: Int) -> Bool {
  slot + words <= 8 and every word in 0..8 {
    if slot <= word < slot + words { ((@used >> word) & 1) == 0 }
  }
}

pub spec fn Line.has_gap(self, words: Int) -> Bool {
  any slot in 0..8 { @fits_at(slot, words) }
}
