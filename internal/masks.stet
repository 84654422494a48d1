// Searches in a mask of 64 bits. Each takes a few steps at most, whatever the mask.

must not panic

part proofs/masks

pub type Bit = Int where 0 <= it < 64
pub type RunLength = Int where 1 <= it <= 64

// A mask with `length` ones in a row, of which `first` is the lowest.
pub inline fn run(first: Bit, length: RunLength) -> u64 {
  require first + length <= 64
  claim every bit in 0..64 { has_bit(result, bit) == (first <= bit < first + length) } by bits

  (u64.max_value() >> (64 - length)) <<% first
}

// Marks each bit of the mask at which `length` ones in a row begin.
pub inline fn run_starts(mask: u64, length: RunLength) -> u64 {
  claim every bit in 0..64 { (((result >> bit) & 1) == 1) == has_run(mask, bit, length) } by bits

  // Each pass halves the length that's left to check, so six are enough for 64.
  var starts = mask, left = Int(length)
  for _ in 0..6 {
    half = left >> 1
    starts &= starts >> half
    left -= half
  }

  starts
}

// The most ones that the mask has in a row.
pub inline fn longest_run(mask: u64) -> Int {
  claim 0 <= result <= 64 and has_some_run(mask, result) and not has_some_run(mask, result + 1)

  // Adding the lowest one clears the lowest run, which is often the only one.
  if (mask & (mask +% (mask & (0 -% mask)))) == 0 {
    proof one_run(mask)
    return mask.count_ones()
  }

  // doubled[k] marks where runs of 2^k ones begin.
  var doubled = [mask; 6]
  proof single_ones(mask)
  for k in 0..5 {
    invariant every j in 0..k + 1 { marks_starts(doubled[j], mask, 1 << j) }

    proof doubled_runs(doubled[k], mask, 1 << k)
    doubled[k + 1] = doubled[k] & (doubled[k] >> (1 << k))
  }

  // This finds the answer's binary digits, from the highest down. `ends` marks the bits that come
  // just after as many ones as have been found.
  var length = 0, ends = u64.max_value()
  for k in reverse 0..6 {
    // The answer is at least `length`, and less than 2^k more.
    invariant 0 <= length <= 64 - (1 << k) and marks_ends(ends, mask, length)
    invariant has_some_run(mask, length) and not has_some_run(mask, length + (1 << k))

    proof joined_runs(ends, doubled[k], mask, length, 1 << k)
    longer = ends & doubled[k]
    ends = if longer != 0 { longer <<% (1 << k) } else { ends }
    length = if longer != 0 { length + (1 << k) } else { length }
  }

  length
}

// The length of the run of ones that a bit is in, or -1 if that bit isn't set.
pub inline fn run_around(mask: u64, bit: Bit) -> Int {
  spec first = run_start(mask, bit)
  claim if not has_bit(mask, bit) { result == -1 }
  claim if has_bit(mask, bit) {
    first <= bit < first + result and is_whole_run(mask, first, result)
  }

  upward = (~(mask >> bit)).trailing_zeros()
  downward = (~(mask <<% (63 ^ bit))).leading_zeros()
  proof ones_around(mask, bit, upward, downward)
  upward + downward - 1
}

// How many ones there are in a row just below a bit.
pub inline fn run_before(mask: u64, bit: Bit) -> Int {
  claim 0 <= result <= bit and not has_bit(mask, bit - result - 1) by bits
  claim every k in 0..64 {
    if bit - result <= k < bit { has_bit(mask, k) }
  } by bits

  (~((mask <<% (63 ^ bit)) <<% 1)).leading_zeros()
}

// The one that's closest to `target`. A tie goes to the higher bit, since processors prefetch
// forward.
pub inline fn nearest(mask: u64, target: Bit) -> Bit {
  require mask != 0
  claim has_bit(mask, result) by bits
  claim every bit in 0..64 {
    if has_bit(mask, bit) { (result - target).abs() <= (bit - target).abs() }
  } by bits

  up = (mask >> target).trailing_zeros()
  down = (mask <<% (63 ^ target)).leading_zeros()
  target + if up <= down { up } else { -down }
}

// Whether the mask has `length` ones in a row from `first` upward.
spec fn has_run(mask: u64, first: Bit, length: RunLength) -> Bool {
  first + length <= 64 and ((~mask >> first) <<% (64 - length)) == 0
}

// The same as has_run, a bit at a time.
pub spec fn has_ones(mask: u64, first: Int, length: Int) -> Bool {
  0 <= first and first + length <= 64 and every bit in first..first + length { has_bit(mask, bit) }
}

// Whether these ones have no other just before or just after them.
pub spec fn is_whole_run(mask: u64, first: Int, length: Int) -> Bool {
  has_ones(mask, first, length)
    and not has_bit(mask, first - 1)
    and not has_bit(mask, first + length)
}

pub spec fn has_some_run(mask: u64, length: Int) -> Bool {
  any first in 0..64 { has_ones(mask, first, length) }
}

// The lowest bit of the run of ones that a bit is in.
pub spec fn run_start(mask: u64, bit: Bit) -> Int {
  bit + 1 - (~(mask <<% (63 ^ bit))).leading_zeros()
}
