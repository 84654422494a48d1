part of tally

proof fn lines_marked(tally: Tally, borrowed: [u64], at: Size, reached: u64) {
  require tally.is_indexed_by(borrowed), at < tally.visits.size

  spec visit = tally.visits[at]
  spec lines = with_lines(tally.touched_lines, visit.page, reached, 64)
  claim 0 <= tally.lines <= 1 << 50
  claim lines.size() == tally.lines + (reached & ~visit.lines).count_ones()
  claim shows_lines(visit.lines | reached, visit.page, lines)

  pigeonhole_in_range(tally.touched_lines.keys(), line => line, 0, 1 << 50)
  lines_are_counted(tally.touched_lines, visit.page, visit.lines, reached, 64)
  masks.ones_are_counted(reached & ~visit.lines, 64)
}
