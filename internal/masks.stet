// Searches in a mask of 64 bits. Each takes the same few steps for every mask.

must not panic

pub type Bit = Int where 0 <= it < 64
pub type RunLength = Int where 1 <= it <= 64

// A mask with `length` ones in a row, of which `first` is the lowest.
pub inline fn run(first: Bit, length: RunLength) -> u64 {
  require first + length <= 64

  (u64.max_value() >> (64 - length)) <<% first
}

// Marks each bit of the mask at which `length` ones in a row begin.
pub inline fn run_starts(mask: u64, length: RunLength) -> u64 {
  claim every bit in 0..64 { (((result >> bit) & 1) == 1) == has_run(mask, bit, length) } by bits

  // Each pass halves the length that's left to check, so six are enough for 64.
  var starts = mask, left = Int(length)
  for _ in 0..6 {
    half = left >> 1
    starts &= starts >> half
    left -= half
  }

  starts
}

// The most ones that the mask has in a row.
pub fn longest_run(mask: u64) -> Int {
  if mask == u64.max_value() { return 64 }

  // doubled[k] marks where runs of 2^k ones begin.
  var doubled = [mask; 6]
  for k in 0..5 { doubled[k + 1] = doubled[k] & (doubled[k] >> (1 << k)) }

  // This finds the answer's binary digits, from the highest down.
  var length = 0, starts = u64.max_value()
  for k in reverse 0..6 {
    longer = starts & (doubled[k] >> length)
    starts = if longer != 0 { longer } else { starts }
    length += Int(longer != 0) << k
  }

  length
}

// The one that's closest to `target`. A tie goes to the higher bit, since processors prefetch
// forward.
pub inline fn nearest(mask: u64, target: Bit) -> Bit {
  require mask != 0

  up = (mask >> target).trailing_zeros()
  down = (mask <<% (63 - target)).leading_zeros()
  if up <= down { target + up } else { target - down }
}

// Whether the mask has `length` ones in a row from `first` upward.
spec fn has_run(mask: u64, first: Bit, length: RunLength) -> Bool {
  first + length <= 64 and ((~mask >> first) <<% (64 - length)) == 0
}
