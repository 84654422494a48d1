// The occupancy masks of one page, and the searches that read them.
//
// Sizes here are in words, and are rounded as layout.footprint rounds them. A gap is measured in
// the same way: it's either part of one line, or some empty lines in a row.

import ./layout { lines_per_page, words_per_line, words_per_page }
import ./line { Line }
import ./masks { Bit }

// The position of a word in its page.
pub type Spot = Int where 0 <= it < words_per_page
pub type Words = Int where 1 <= it <= words_per_page

// Each u64 has a bit for each line.
pub type Page {
  // A block of several lines is recorded in its first one, and the others' records stay empty.
  lines: [Line; lines_per_page],
  // The lines that belong to a block which began in an earlier line.
  continued: u64,
  // fits[n] marks the lines that have more than n free words in a row.
  fits: [u64; words_per_line],
  // The size of the largest gap.
  pub readonly room: Int,
}

pub fn Page.empty() -> Page {
  Page {
    lines: [Line.empty(); lines_per_page],
    continued: 0,
    fits: [u64.max_value(); words_per_line],
    room: words_per_page,
  }
}

inline fn Page.empty_lines(self) -> u64 { @fits[words_per_line - 1] }

// Marks the lines in which a gap of at least this size begins.
inline fn Page.lines_with_gap(self, words: Words) -> u64 {
  if words <= words_per_line { return @fits[words - 1] }
  masks.run_starts(@empty_lines(), words / words_per_line)
}

// Where the gap begins, in a line that lines_with_gap marked.
inline fn Page.gap_in(self, line: Bit, words: Words) -> Spot {
  slot = @lines[line].first_gap(min(words, words_per_line)) else panic("fits matches the lines")
  line * words_per_line + slot
}

// Where the first gap of at least this size begins.
pub fn Page.first_gap(self, words: Words) -> Spot? {
  lines = @lines_with_gap(words)
  if lines == 0 { none } else { @gap_in(lines.trailing_zeros(), words) }
}

// The best gap for a relative of a block in this line, or none if the page has no gap that fits.
pub inline fn Page.gap_near(self, line: Bit, words: Words) -> Spot? {
  if words <= words_per_line and @lines[line].first_gap(words) is some(slot) {
    return line * words_per_line + slot
  }

  // An empty line comes before a closer one that's partly used. It has room for the new block's
  // own relatives, and doesn't take the room that another block left for its.
  is_empty_line_wanted = words <= words_per_line and @empty_lines() != 0
  lines = if is_empty_line_wanted { @empty_lines() } else { @lines_with_gap(words) }
  if lines == 0 { none } else { @gap_in(masks.nearest(lines, line), words) }
}

pub inline fn Page.has_block_at(self, spot: Spot) -> Bool {
  @lines[spot / words_per_line].has_block_at(spot % words_per_line)
}

// The size of the block that starts at a spot.
pub inline fn Page.words_at(self, spot: Spot) -> Words {
  line = spot / words_per_line
  words = @lines[line].words_at(spot % words_per_line)
  if words < words_per_line { words } else { (1 + @lines_continuing(line)) * words_per_line }
}

inline fn Page.lines_continuing(self, line: Bit) -> Int {
  (~((@continued >> line) >> 1)).trailing_zeros()
}

// Records a block in a gap that one of the searches found.
pub inline fn Page.occupy(edit self, spot: Spot, words: Words) {
  line = spot / words_per_line
  @lines[line].occupy(spot % words_per_line, min(words, words_per_line))
  covered = lines_covered(line, words)
  @continued |= covered & ~(u64(1) << line)
  @set_gap(covered, @lines[line].longest_gap())
}

// Forgets the block that starts at a spot.
pub inline fn Page.release(edit self, spot: Spot) {
  line = spot / words_per_line
  covered = lines_covered(line, @words_at(spot))
  @lines[line].release(spot % words_per_line)
  @continued &= ~covered
  @set_gap(covered, @lines[line].longest_gap())
}

inline fn lines_covered(first: Bit, words: Words) -> u64 {
  masks.run(first, words.ceil_div(words_per_line))
}

// Records that the longest gap in each of these lines is now `gap` words.
inline fn Page.set_gap(edit self, lines: u64, gap: Int) {
  were_empty = @empty_lines()
  for n in 0..words_per_line { @fits[n] = (@fits[n] & ~lines) | (lines & gap_fits[gap][n]) }

  if @empty_lines() == 0 {
    @room = @fits.count(fitting => fitting != 0)
  } else if @empty_lines() != were_empty {
    @room = masks.longest_run(@empty_lines()) * words_per_line
  }
}

// gap_fits[gap][n] is all ones if the gap has more than n words, so set_gap needs no branch for it.
const gap_fits = tabulate_gap_fits()

fn tabulate_gap_fits() -> [[u64; words_per_line]; words_per_line + 1] {
  var rows = [[u64(0); words_per_line]; words_per_line + 1]
  for gap in 0..=words_per_line { rows[gap][..gap].fill(u64.max_value()) }
  rows
}

// Whether the line that a spot is in has this many free words in a row.
pub spec fn Page.has_gap_beside(self, spot: Spot, words: Int) -> Bool {
  @lines[spot / 8].has_gap(words)
}
