fn fits(line: Line, offset: Int, words: Int) -> Bool {
  offset + words <= 8 and List.filled_by(words, i => (line.used() >> (offset + i)) & 1).sum() == 0
}

test "gaps are found in every pattern of used words" {
  for used in 0..256 {
    line = Line { bits: u16(used) }
    for words in 1..=8 {
      first = [0, 1, 2, 3, 4, 5, 6, 7].find_where(offset => fits(line, offset, words))
      expect line.first_gap(words) == first
      expect (line.longest_gap() >= words) == (first is not none)
    }

    expect line.partial_gap() == if used == 0 { 0 } else { line.longest_gap() }
  }
}

test "blocks that touch keep their own sizes" {
  var line = Line.with_block(3)
  line.occupy(3, 1)
  line.occupy(4, 4)
  expect [0, 3, 4].map(offset => Int(line.words_at(offset))) == [3, 1, 4]
  expect line.has_block_at(3) and not line.has_block_at(2)

  line.release(3, 1)
  expect line.words_at(0) == 3 and line.first_gap(1) == 3 and not line.has_block_at(3)

  line.release(0, 3)
  line.release(4, 4)
  expect line == Line.empty()
}
