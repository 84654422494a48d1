part of masks

spec fn marks_starts(starts: u64, mask: u64, length: Int) -> Bool {
  every bit in 0..64 { has_bit(starts, bit) == has_ones(mask, bit, length) }
}

spec fn marks_ends(ends: u64, mask: u64, length: Int) -> Bool {
  every bit in 0..64 { has_bit(ends, bit) == has_ones(mask, bit - length, length) }
}

proof fn run_is_ones(mask: u64, first: Bit, length: RunLength) {
  claim has_run(mask, first, length) == has_ones(mask, first, length)

  prove has_run(mask, first, length)
    == (first + length <= 64 and every bit in 0..64 {
      if first <= bit < first + length { has_bit(mask, bit) }
    }) by bits
}

pub proof fn starts_are_ones(mask: u64, length: RunLength) {
  claim every bit in 0..64 {
    has_bit(run_starts(mask, length), bit) == has_ones(mask, bit, length)
  } by {
    run_is_ones(mask, bit, length)
  }
}

pub proof fn lowest_one(mask: u64) {
  claim (mask != 0) == has_bit(mask, mask.trailing_zeros())
  claim every bit in 0..64 {
    if has_bit(mask, bit) { mask != 0 and mask.trailing_zeros() <= bit }
  }
}

proof fn one_run(mask: u64) {
  require (mask & (mask +% (mask & (0 -% mask)))) == 0
  claim has_some_run(mask, mask.count_ones()) and not has_some_run(mask, mask.count_ones() + 1)

  if mask == 0 { return }

  first = mask.trailing_zeros()
  length = mask.count_ones()
  prove first + length <= 64 and length >= 1 by bits
  prove every bit in 0..64 { has_bit(mask, bit) == (first <= bit < first + length) } by bits
  prove has_ones(mask, first, length)
}

proof fn single_ones(mask: u64) {
  claim marks_starts(mask, mask, 1) and marks_ends(u64.max_value(), mask, 0)
  claim has_some_run(mask, 0) and (mask == u64.max_value() or not has_some_run(mask, 64))
}

proof fn doubled_runs(starts: u64, mask: u64, length: Bit) {
  require marks_starts(starts, mask, length), length >= 1
  claim marks_starts(starts & (starts >> length), mask, 2 * length)
}

proof fn joined_runs(ends: u64, starts: u64, mask: u64, length: Bit, more: Bit) {
  require marks_ends(ends, mask, length), marks_starts(starts, mask, more), more >= 1

  spec longer = ends & starts
  claim marks_ends(longer <<% more, mask, length + more)
  claim (longer != 0) == has_some_run(mask, length + more)

  prove every bit in 0..64 {
    has_bit(longer, bit) == has_ones(mask, bit - length, length + more)
  }

  lowest_one(longer)
}

proof fn ones_around(mask: u64, bit: Bit, upward: Int, downward: Int) {
  require upward == (~(mask >> bit)).trailing_zeros()
  require downward == (~(mask <<% (63 ^ bit))).leading_zeros()
  claim if not has_bit(mask, bit) { upward == 0 and downward == 0 } by bits
  claim if has_bit(mask, bit) { 1 <= upward <= 64 - bit and 1 <= downward <= bit + 1 } by bits
  claim not has_bit(mask, bit + upward) by bits
  claim not has_bit(mask, bit - downward) by bits
  claim every k in 0..64 {
    if bit - downward < k < bit + upward { has_bit(mask, k) }
  } by bits
}

pub proof fn ones_from(mask: u64, bit: Bit, length: Int) {
  require length == (~(mask >> bit)).trailing_zeros()
  claim has_ones(mask, bit, length) and not has_bit(mask, bit + length)

  ones_around(mask, bit, length, (~(mask <<% (63 ^ bit))).leading_zeros())
}

pub proof fn ones_after(mask: u64, bit: Bit, length: Int) {
  require length == (~((mask >> bit) >> 1)).trailing_zeros()
  claim 0 <= length < 64 - bit and not has_bit(mask, bit + length + 1) by bits
  claim every k in 0..64 {
    if bit < k <= bit + length { has_bit(mask, k) }
  } by bits
}

pub proof fn lowest_of_either(a: u64, b: u64) {
  require a != 0 or b != 0
  claim has_bit(a, (a | b).trailing_zeros()) or has_bit(b, (a | b).trailing_zeros()) by bits
}

pub proof fn combined_bits(a: u64, b: u64, bit: Bit) {
  claim has_bit(a | b, bit) == (has_bit(a, bit) or has_bit(b, bit)) by bits
  claim has_bit(a & ~b, bit) == (has_bit(a, bit) and not has_bit(b, bit)) by bits
}

pub proof fn ones_at_ends(mask: u64) {
  spec head = (~mask).trailing_zeros()
  spec tail = (~mask).leading_zeros()
  claim is_whole_run(mask, 0, head) and is_whole_run(mask, 64 - tail, tail)

  prove not has_bit(mask, head) and not has_bit(mask, 63 - tail) by bits
  prove every bit in 0..64 {
    if bit < head or bit >= 64 - tail { has_bit(mask, bit) }
  } by bits
}

pub proof fn first_run(mask: u64, length: RunLength) {
  require has_some_run(mask, length)
  claim has_ones(mask, run_starts(mask, length).trailing_zeros(), length)

  starts_are_ones(mask, length)
}

// How many ones a mask has below a bit.
pub spec fn ones_below(mask: u64, end: Int) -> Int {
  if end <= 0 { 0 } else { ones_below(mask, end - 1) + Int(has_bit(mask, end - 1)) }
}

pub proof fn ones_are_counted(mask: u64, end: Int) {
  require 0 <= end <= 64
  decreases end
  claim ones_below(mask, end) + (if end == 64 { 0 } else { (mask >> end).count_ones() })
    == mask.count_ones()

  if end > 0 {
    ones_are_counted(mask, end - 1)
    spec rest = mask >> (end - 1)
    prove rest.count_ones() == (rest >> 1).count_ones() + Int(rest & 1 == 1) by {
      lowest_is_counted(rest)
    }

    prove rest >> 1 == if end == 64 { 0 } else { mask >> end } by bits
  }
}

proof fn lowest_is_counted(mask: u64) {
  claim mask.count_ones() == (mask >> 1).count_ones() + Int(mask & 1 == 1) by bits
}
