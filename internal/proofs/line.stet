part of line

pub proof fn free_marks(line: Line, offset: Offset, words: Words) {
  claim line.fits_at(offset, words)
    == (offset + words <= 8 and every at in offset..offset + words { line.mark(at) is :free })
}

pub proof fn added_block(before: Line, after: Line, offset: Offset, words: Words) {
  require after.adds(before, offset, words)
  claim not after.has_gap(8) and not before.is_one_block()
  claim after.is_one_block() == (words == 8)
}
