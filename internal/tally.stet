// Counts lines and pages for a gather, in a few steps for each touch, whichever pages they are.
//
// A meter finds a page's record by hashing, which is slow for pages that collide, and a new table
// of all the pages would take memory in proportion to the arena. So a tally borrows a mask that the
// arena already has for each page, and `restore` puts back what it overwrote.

part proofs/tally

import ./layout { line_size, lines_per_page, page_size }
import ./masks
import ./meter { adds_touch, lines_are_counted, shows_lines, with_lines }

// A page that was touched, with a bit for each of its lines, and what its mask held until then.
type Visit { page: Size, lines: u64, saved: u64 }

// Growing the list from nothing would be much of a short gather's time.
const first_visit_count = 32

pub type Tally {
  // The borrowed mask of a page that was touched holds the position of its visit.
  visits: List<Visit>,
  lines: Int = 0,
  pub readonly touched_lines: ProofOnly<SpecSet<Int>> = proof_only(SpecSet<Int>()),
  pub readonly touched_pages: ProofOnly<SpecSet<Int>> = proof_only(SpecSet<Int>()),
}
  // Each line and each page is counted once.
  claim @lines == @touched_lines.size() and @visits.size == @touched_pages.size()

pub fn Tally.new() -> Tally {
  claim result.touched_lines.is_empty() and result.touched_pages.is_empty()

  var visits = List<Visit>()
  visits.reserve(first_visit_count)
  Tally { visits }
}

// The lines and the pages, added together.
pub inline fn Tally.spread(self) -> Int {
  claim result == @touched_lines.size() + @touched_pages.size()

  @lines + @visits.size
}

// Records `size` bytes that are all in one page.
pub inline fn Tally.touch(edit self, edit borrowed: [u64], address: Size, size: Size) {
  proved require @is_indexed_by(borrowed)
  proved require address % 4096 + size <= 4096 and address + size <= borrowed.size * 4096
  claim @is_indexed_by(borrowed) and @originals(borrowed) == (old self).originals(old borrowed)
  claim adds_touch(@touched_lines, old @touched_lines, address, size, 64)
  claim adds_touch(@touched_pages, old @touched_pages, address, size, 4096)
  claim never panics

  if size == 0 { return }
  first_line = address / line_size % lines_per_page
  last_line = (address + size - 1) / line_size % lines_per_page
  @mark(edit borrowed, address / page_size, masks.run(first_line, last_line - first_line + 1))
}

inline fn Tally.mark(edit self, edit borrowed: [u64], page: Size, reached: u64) {
  proved require @is_indexed_by(borrowed) and page < borrowed.size
  claim @is_indexed_by(borrowed) and @originals(borrowed) == (old self).originals(old borrowed)
  claim every other: Int {
    @touched_pages.has(other) == ((old @touched_pages).has(other) or other == page)
  }

  claim every line: Int {
    @touched_lines.has(line)
      == ((old @touched_lines).has(line) or has_bit(reached, line - page * 64))
  }

  claim never panics

  at = @visit(edit borrowed, page)
  proof lines_marked(self, borrowed, at, reached)
  seen = @visits[at].lines
  @visits[at].lines = seen | reached
  @lines += (reached & ~seen).count_ones()
  @touched_lines = proof_only(with_lines(@touched_lines, page, reached, 64))
}

// The position of a page's visit, which is added if the page is new.
inline fn Tally.visit(edit self, edit borrowed: [u64], page: Size) -> Size {
  proved require @is_indexed_by(borrowed) and page < borrowed.size
  claim @is_indexed_by(borrowed) and @originals(borrowed) == (old self).originals(old borrowed)
  claim result < @visits.size and @visits[result].page == page
  claim identical(@touched_lines, old @touched_lines) and every other: Int {
    @touched_pages.has(other) == ((old @touched_pages).has(other) or other == page)
  }

  claim never panics

  // A new page's mask may hold any number, but no visit names that page.
  held = borrowed[page]
  if held < u64(@visits.size) and @visits[Int(held)].page == page { return Int(held) }
  borrowed[page] = u64(@visits.size)
  @visits.push(Visit { page, lines: 0, saved: held })
  @touched_pages = proof_only(@touched_pages.with_key(page))
  @visits.size - 1
}

// Leaves the borrowed masks as they were before the first touch.
pub fn Tally.restore(self, edit borrowed: [u64]) {
  proved require @is_indexed_by(borrowed)
  claim borrowed == @originals(old borrowed)
  claim never panics

  for done, visit in @visits {
    invariant every page in 0..borrowed.size {
      borrowed[page]
        == if (old borrowed)[page] < done {
          @originals(old borrowed)[page]
        } else {
          (old borrowed)[page]
        }
    }

    borrowed[visit.page] = visit.saved
  }
}

// Whether the visits hold just what was touched, and each one's borrowed mask leads to it.
pub spec fn Tally.is_indexed_by(self, borrowed: [u64]) -> Bool {
  opaque
  borrowed.size <= 1 << 44
    and (every at, visit in @visits {
      visit.page < borrowed.size
        and borrowed[visit.page] == at
        and @touched_pages.has(visit.page)
        and shows_lines(visit.lines, visit.page, @touched_lines)
    })
    and (every page: Int {
      if @touched_pages.has(page) { @visit_to(borrowed, page) is not none }
    })
    and every line: Int {
      if @touched_lines.has(line) { line >= 0 and @touched_pages.has(line / 64) }
    }
}

spec fn Tally.visit_to(self, borrowed: [u64], page: Int) -> Visit? {
  visit = try @visits.get(try borrowed.get(page))
  if visit.page == page { visit } else { none }
}

// What the borrowed masks held before the first touch.
pub spec fn Tally.originals(self, borrowed: [u64]) -> [u64] {
  range_list(0, borrowed.size).map(page => @visit_to(borrowed, page)?.saved else borrowed[page])
}
