part of line

pub proof fn free_marks(line: Line, slot: Slot, words: Words) {
  claim line.fits_at(slot, words)
    == (slot + words <= 8 and every at in slot..slot + words { line.mark(at) is :free })
}

pub proof fn added_block(before: Line, after: Line, slot: Slot, words: Words) {
  require after.adds(before, slot, words)
  claim not after.has_gap(8) and not before.is_one_block()
  claim after.is_one_block() == (words == 8)
}
