part of tally

pub proof fn nothing_is_overwritten(tally: Tally, slots: [u64]) {
  require tally.touched_lines.is_empty(), tally.touched_pages.is_empty(), slots.size <= 1 << 44
  claim tally.is_indexed_by(slots) and tally.originals(slots) == slots
}

proof fn lines_marked(tally: Tally, slots: [u64], at: Size, reached: u64) {
  require tally.is_indexed_by(slots), at < tally.visits.size

  spec visit = tally.visits[at]
  spec lines = with_lines(tally.touched_lines, visit.page, reached, 64)
  claim 0 <= tally.lines <= 1 << 50
  claim lines.size() == tally.lines + (reached & ~visit.lines).count_ones()
  claim shows_lines(visit.lines | reached, visit.page, lines)

  pigeonhole_in_range(tally.touched_lines.keys(), line => line, 0, 1 << 50)
  lines_are_counted(tally.touched_lines, visit.page, visit.lines, reached, 64)
  masks.ones_are_counted(reached & ~visit.lines, 64)
}
