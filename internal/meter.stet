import ./layout { line_size, page_size }
import ./masks

// Counts the different lines and pages that a traversal touches, which is what it would fetch if
// the caches began empty and never filled up.
pub type Meter {
  // For each page that was touched, a bit for each of its lines.
  touched: Map<Int, u64>,
  pub readonly lines: Int,
}

pub fn Meter.new() -> Meter { Meter { touched: Map(), lines: 0 } }

pub fn Meter.pages(self) -> Size { @touched.size }

// Records a read or a write of `size` bytes.
pub fn Meter.touch(edit self, address: Size, size: Size) {
  if size == 0 { return }
  last = address + size - 1
  for page in address / page_size..=last / page_size {
    first_line = max(address - page * page_size, 0) / line_size
    last_line = min(last - page * page_size, page_size - 1) / line_size
    reached = masks.run(first_line, last_line - first_line + 1)

    edit seen = @touched.get_or_insert(page, 0)
    @lines += (reached & ~seen).count_ones()
    seen |= reached
  }
}

// Forgets all that was touched, ready for another traversal.
pub fn Meter.reset(edit self) {
  @touched.clear()
  @lines = 0
}
