// Searches in a mask of 64 bits. Each takes a few steps at most, whatever the mask.

must not panic

pub type Bit = Int where 0 <= it < 64
pub type RunLength = Int where 1 <= it <= 64

// A mask with `length` ones in a row, of which `first` is the lowest.
pub inline fn run(first: Bit, length: RunLength) -> u64 {
  require first + length <= 64

  (u64.max_value() >> (64 - length)) <<% first
}

// Marks each bit of the mask at which `length` ones in a row begin.
pub inline fn run_starts(mask: u64, length: RunLength) -> u64 {
  claim every bit in 0..64 { (((result >> bit) & 1) == 1) == has_run(mask, bit, length) } by bits

  // Each pass halves the length that's left to check, so six are enough for 64.
  var starts = mask, left = Int(length)
  for _ in 0..6 {
    half = left >> 1
    starts &= starts >> half
    left -= half
  }

  starts
}

// The most ones that the mask has in a row.
pub inline fn longest_run(mask: u64) -> Int {
  // Adding the lowest one clears the lowest run, which is often the only one.
  if (mask & (mask +% (mask & (0 -% mask)))) == 0 { return mask.count_ones() }

  // doubled[k] marks where runs of 2^k ones begin.
  var doubled = [mask; 6]
  for k in 0..5 { doubled[k + 1] = doubled[k] & (doubled[k] >> (1 << k)) }

  // This finds the answer's binary digits, from the highest down. `ends` marks the bits that come
  // just after as many ones as have been found.
  var length = 0, ends = u64.max_value()
  for k in reverse 0..6 {
    longer = ends & doubled[k]
    ends = if longer != 0 { longer <<% (1 << k) } else { ends }
    length = if longer != 0 { length + (1 << k) } else { length }
  }

  length
}

// The length of the run of ones that a bit is in, or -1 if that bit isn't set.
pub inline fn run_around(mask: u64, bit: Bit) -> Int {
  upward = (~(mask >> bit)).trailing_zeros()
  downward = (~(mask <<% (63 ^ bit))).leading_zeros()
  upward + downward - 1
}

// The one that's closest to `target`. A tie goes to the higher bit, since processors prefetch
// forward.
pub inline fn nearest(mask: u64, target: Bit) -> Bit {
  require mask != 0

  up = (mask >> target).trailing_zeros()
  down = (mask <<% (63 ^ target)).leading_zeros()
  target + if up <= down { up } else { -down }
}

// Whether the mask has `length` ones in a row from `first` upward.
spec fn has_run(mask: u64, first: Bit, length: RunLength) -> Bool {
  first + length <= 64 and ((~mask >> first) <<% (64 - length)) == 0
}
