import ./layout { line_size, lines_per_page, page_size }
import ./masks

// A page that was touched, with a bit for each of its lines. The key is the page's number plus the
// meter's base at the time.
type Slot { key: Int = 0, lines: u64 = 0 }

// No touch reaches this page, since an address and a size are both Sizes.
const page_limit = (2 << 56) / page_size
const last_base = Int.max_value() - 2 * page_limit
const first_slot_count = 64

// Counts the different lines and pages that a traversal touches, which is what it would fetch if
// the caches began empty and never filled up.
pub type Meter {
  // A hash table whose size is a power of two. A page is in the first slot that was free, from the
  // one that it hashes to.
  slots: List<Slot>,
  // A slot is free if its key is below this, so a reset frees them all by raising it.
  base: Int,
  page_count: Size,
  pub readonly lines: Int,
}

pub fn Meter.new() -> Meter {
  Meter { slots: List.filled(first_slot_count, Slot {}), base: page_limit, page_count: 0, lines: 0 }
}

pub fn Meter.pages(self) -> Size { @page_count }

// Records a read or a write of `size` bytes.
pub fn Meter.touch(edit self, address: Size, size: Size) {
  if 1 <= size <= line_size - address % line_size {
    @mark(address / page_size, u64(1) << (address / line_size % lines_per_page))
  } else if size != 0 {
    @touch_lines(address, size)
  }
}

fn Meter.touch_lines(edit self, address: Size, size: Size) {
  last = address + size - 1
  for page in address / page_size..=last / page_size {
    first_line = max(address - page * page_size, 0) / line_size
    last_line = min(last - page * page_size, page_size - 1) / line_size
    @mark(page, masks.run(first_line, last_line - first_line + 1))
  }
}

// Whether a page is new is hard to predict, so nothing here branches on it.
inline fn Meter.mark(edit self, page: Int, reached: u64) {
  edit slot = @slots[@find(page)]
  is_new = slot.key < @base
  seen = if is_new { 0 } else { slot.lines }
  slot = Slot { key: @base + page, lines: seen | reached }
  @lines += (reached & ~seen).count_ones()
  @page_count += Int(is_new)
  if @page_count * 2 > @slots.size { @grow() }
}

// The page's slot, or the free one where it belongs.
inline fn Meter.find(self, page: Int) -> Int {
  var at = Int(scramble(page).mul_high(u64(@slots.size)))
  for _ in 0..@slots.size {
    if (@slots[at].key < @base) | (@slots[at].key == @base + page) { return at }
    at = (at + 1) & (@slots.size - 1)
  }

  panic("the table is at most half full")
}

// One multiplication would crowd the pages of a traversal with an unlucky stride, so this has two.
inline fn scramble(page: Int) -> u64 {
  once = u64(page) *% 0x9e37_79b9_7f4a_7c15
  (once ^ (once >> 32)) *% 0x9e37_79b9_7f4a_7c15
}

fn Meter.grow(edit self) {
  for slot in replace(edit @slots, List.filled(2 * @slots.size, Slot {})) {
    if slot.key >= @base { @slots[@find(slot.key - @base)] = slot }
  }
}

// Forgets all that was touched, ready for another traversal.
pub fn Meter.reset(edit self) {
  if @base > last_base {
    @slots.fill(Slot {})
    @base = 0
  }

  @base += page_limit
  @page_count = 0
  @lines = 0
}
