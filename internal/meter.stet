part proofs/meter

import ./layout { line_size, lines_per_page, page_size }
import ./masks

// A page that was touched, with a bit for each of its lines. The key is the page's number plus the
// meter's base at the time.
type Slot { key: Int = 0, lines: u64 = 0 }

// No touch reaches this page, since an address and a size are both Sizes.
const page_limit = (2 << 56) / page_size
const last_base = Int.max_value() - 2 * page_limit
const first_slot_count = 64

// Counts the different lines and pages that a traversal touches, which is what it would fetch if
// the caches began empty and never filled up.
pub type Meter {
  // A hash table whose size is a power of two. A page is in the first slot that was free, from the
  // one that it hashes to.
  slots: List<Slot>,
  // A slot is free if its key is below this, so a reset frees them all by raising it.
  base: Int,
  page_count: Size,
  pub readonly lines: Int,
  // The numbers of the lines and pages that have been touched since the last reset.
  pub readonly touched_lines: ProofOnly<SpecSet<Int>> = proof_only(SpecSet<Int>()),
  pub readonly touched_pages: ProofOnly<SpecSet<Int>> = proof_only(SpecSet<Int>()),
}
  // Each of them is counted once.
  claim @lines == @touched_lines.size() and @page_count == @touched_pages.size()

  claim page_limit <= @base <= last_base + page_limit
  claim is_table(@slots, @base) and 2 * @page_count <= @slots.size <= 4 * page_limit
  claim used_slots(@slots, @base) == @page_count
  claim shows(@slots, @base, @touched_pages, @touched_lines)

pub fn Meter.new() -> Meter {
  claim result.touched_lines.is_empty() and result.touched_pages.is_empty()
  claim never panics

  slots = List.filled(first_slot_count, Slot {})
  Meter { slots, base: page_limit, page_count: 0, lines: 0 }
}

pub fn Meter.pages(self) -> Size {
  claim result == @touched_pages.size()

  @page_count
}

// Records a read or a write of `size` bytes.
pub fn Meter.touch(edit self, address: Size, size: Size) {
  claim adds_touch(@touched_lines, old @touched_lines, address, size, 64)
  claim adds_touch(@touched_pages, old @touched_pages, address, size, 4096)
  claim never panics
  claim terminates

  if 1 <= size <= line_size - address % line_size {
    @mark(address / page_size, u64(1) << (address / line_size % lines_per_page))
  } else if size != 0 {
    @touch_lines(address, size)
  }
}

fn Meter.touch_lines(edit self, address: Size, size: Size) {
  proved require size > 0
  claim adds_touch(@touched_lines, old @touched_lines, address, size, 64)
  claim adds_touch(@touched_pages, old @touched_pages, address, size, 4096)
  claim never panics
  claim terminates

  last = address + size - 1
  for page in address / page_size..last / page_size + 1 {
    invariant every other: Int {
      @touched_pages.has(other)
        == ((old @touched_pages).has(other) or address / 4096 <= other < page)
    }

    invariant every line: Int {
      @touched_lines.has(line)
        == ((old @touched_lines).has(line)
          or (address / 64 <= line <= last / 64 and line < page * 64))
    }

    first_line = max(address - page * page_size, 0) / line_size
    last_line = min(last - page * page_size, page_size - 1) / line_size
    @mark(page, masks.run(first_line, last_line - first_line + 1))
  }
}

// Whether a page is new is hard to predict, so nothing here branches on it.
inline fn Meter.mark(edit self, page: Int, reached: u64) {
  proved require 0 <= page < page_limit
  claim every other: Int {
    @touched_pages.has(other) == ((old @touched_pages).has(other) or other == page)
  }

  claim every line: Int {
    @touched_lines.has(line)
      == ((old @touched_lines).has(line) or has_bit(reached, line - page * 64))
  }

  claim never panics

  proof counts_are_bounded(self)
  at = find(@slots, @base, page)
  edit slot = @slots[at]
  is_new = slot.key < @base
  seen = if is_new { 0 } else { slot.lines }
  slot = Slot { key: @base + page, lines: seen | reached }
  proof page_marked(old self, at, page, seen, reached)
  @lines += (reached & ~seen).count_ones()
  @page_count += Int(is_new)
  @touched_lines = proof_only(with_lines(@touched_lines, page, reached, 64))
  @touched_pages = proof_only(@touched_pages.with_key(page))
  if @page_count * 2 > @slots.size {
    spec crowded = @slots
    grow(edit @slots, @base)
    proof still_shows(crowded, @slots, @base, @touched_pages, @touched_lines)
  }
}

// The page's slot, or the free one where it belongs.
inline fn find(slots: [Slot], base: Int, page: Int) -> Int {
  proved require is_table(slots, base) and used_slots(slots, base) < slots.size
  proved require 0 <= page < page_limit and 0 < base <= last_base + page_limit
  claim is_place_for(slots, base, page, result)
  claim never panics

  var at = home(page, slots.size)
  for passed in 0..slots.size {
    invariant 0 <= at < slots.size
    invariant passed == slots.size or distance(home(page, slots.size), at, slots.size) == passed
    invariant is_blocked(slots, base, page, passed)

    if (slots[at].key < base) | (slots[at].key == base + page) { return at }
    at = (at + 1) & (slots.size - 1)
  }

  proof table_is_full(slots, base, page)
  panic("the table is at most half full")
}

// The slot that a page hashes to.
inline fn home(page: Int, slot_count: Size) -> Int {
  require page >= 0
  claim 0 <= result and (result < slot_count or slot_count == 0)
  claim never panics

  Int(scramble(page).mul_high(u64(slot_count)))
}

// One multiplication would crowd the pages of a traversal with an unlucky stride, so this has two.
inline fn scramble(page: Int) -> u64 {
  once = u64(page) *% 0x9e37_79b9_7f4a_7c15
  (once ^ (once >> 32)) *% 0x9e37_79b9_7f4a_7c15
}

fn grow(edit slots: List<Slot>, base: Int) {
  proved require is_table(slots, base) and slots.size <= 2 * page_limit
  proved require 0 < base <= last_base + page_limit
  claim slots.size == 2 * old slots.size and has_moved(old slots, slots, base, old slots.size)
  claim never panics

  crowded = replace(edit slots, List.filled(2 * slots.size, Slot {}))
  proof nothing_has_moved(crowded, slots, base)
  for done, slot in crowded {
    // The new table has just the pages that have been passed.
    invariant slots.size == 2 * crowded.size and has_moved(crowded, slots, base, done)

    if slot.key >= base {
      at = find(slots, base, slot.key - base)
      proof slot_moved(crowded, slots, base, done, at)
      slots[at] = slot
    }
  }
}

// Forgets all that was touched, ready for another traversal.
pub fn Meter.reset(edit self) {
  claim @touched_lines.is_empty() and @touched_pages.is_empty()
  claim never panics

  if @base > last_base {
    @slots.fill(Slot {})
    @base = 0
  }

  @base += page_limit
  @page_count = 0
  @lines = 0
  @touched_lines = proof_only(SpecSet<Int>())
  @touched_pages = proof_only(SpecSet<Int>())
}

// Whether `after` is `before`, with each line or page that has one of the touched bytes. `span` is
// the size of one or the other.
pub spec fn adds_touch(
  after: SpecSet<Int>,
  before: SpecSet<Int>,
  address: Size,
  size: Size,
  span: Int,
) -> Bool {
  every number: Int {
    after.has(number)
      == (before.has(number)
        or max(address, number * span) < min(address + size, (number + 1) * span))
  }
}
