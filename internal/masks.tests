fn has_bit(mask: u64, bit: Int) -> Bool { bit < 64 and ((mask >> bit) & 1) == 1 }

fn ones_from(mask: u64, first: Int) -> Int {
  var length = 0
  while has_bit(mask, first + length) { length += 1 }
  length
}

fn expect_plain_answers(mask: u64) {
  lengths = List.filled_by(64, bit => ones_from(mask, bit))
  expect longest_run(mask) == lengths.max()
  var first = 0
  for bit in 0..64 {
    if not has_bit(mask, bit) { first = bit + 1 }
    expect run_around(mask, bit) == if has_bit(mask, bit) { lengths[first] } else { -1 }
  }

  for length in 1..=64 {
    starts = run_starts(mask, length)
    for bit in 0..64 { expect has_bit(starts, bit) == (lengths[bit] >= length) }
  }
}

test "every single run is built, found and measured" {
  expect_plain_answers(0)
  for first in 0..64 {
    for length in 1..=64 - first {
      mask = run(first, length)
      expect mask.trailing_zeros() == first and mask.count_ones() == length
      expect_plain_answers(mask)
    }
  }
}

// Random bits seldom have long runs, so these masks are made by cutting holes in a full one.
test "runs are found between holes" (holes: List<Bit>) {
  var mask = u64.max_value()
  for hole in holes { mask &= ~(u64(1) << hole) }
  expect_plain_answers(mask)
}

test "the nearest one is found, and a tie goes up" (first: Bit, others: List<Bit>, target: Bit) {
  ones = others + [first]
  var mask: u64 = 0
  for one in ones { mask |= u64(1) << one }
  expect nearest(mask, target) == ones.min_by(one => ((one - target).abs(), -one))
}

expect nearest(0b10001, 2) == 4
