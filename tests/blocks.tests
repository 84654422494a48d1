// Allocating, using and freeing blocks, without hints.
import nearby { Arena, NotABlock, OutOfSpace }

test "a block's bytes are its own" {
  var arena = Arena.new(1)
  first = arena.allocate(20)
  second = arena.allocate(100)
  if edit arena.bytes(first) is some(bytes) { bytes.fill(1) }
  arena.memory().store_le32(second, 77)

  expect arena.bytes(first) is some(ones) and ones == List.filled(24, u8(1))
  expect arena.bytes(second) is some(others) and others.size == 128 and others.load_le32(0) == 77
  expect arena.bytes_in_use == 24 + 128
}

test "a new arena is all zeros, whenever it takes its memory" {
  arena = Arena.new(1024, eager_limit: each(0, 1 << 30))
  expect arena.memory() == List.filled(1024 * 4096, u8(0))
}

test "unhinted blocks each get a line, and leave the spare lines of their page empty" {
  spare_lines = each(0, 32, 63)
  var arena = Arena.new(2, spare_lines)
  for line in 0..64 - spare_lines { expect arena.allocate(8) == line * 64 }
  expect arena.allocate(8) == 4096
}

test "the room that was left is used before a request fails" {
  size = each(8, 16, 32, 64, 128, 4096)
  var arena = Arena.new(3)
  for _ in 0..3 * 4096 / size { _ = arena.allocate(size) }
  expect arena.bytes_in_use == 3 * 4096
  expect arena.allocate(1) fails OutOfSpace { size: 1, largest: 0 }
}

test "a request fails rather than straddle two lines" {
  var arena = Arena.new(1)
  for _ in 0..64 { _ = arena.allocate(40) }
  expect arena.allocate(25) fails OutOfSpace { size: 25, largest: 24 }
  expect arena.allocate(24) == 40
}

test "only the start of a live block can be freed" {
  var arena = Arena.new(1)
  block = arena.allocate(128)
  freed = arena.allocate(8)
  arena.free(freed)

  wrong = each(freed, block + 1, block + 8, block + 64, -8, 4096, Int.min_value(), Int.max_value())
  expect arena.free(wrong) fails NotABlock { .. }
  expect arena.size_of(wrong) is none and arena.bytes(wrong) is none
  expect arena.size_of(block) == 128 and arena.bytes_in_use == 128
}

test "a block larger than a page takes whole pages in a row" {
  var arena = Arena.new(12)
  small = arena.allocate(8)
  large = arena.allocate(9 * 4096 + 1, near: small)
  expect large == 4096 and arena.size_of(large) == 10 * 4096
  expect arena.allocate(4097) fails OutOfSpace { size: 4097, largest: 4096 }
  expect arena.free(large + 4096) fails NotABlock { .. }
  expect arena.allocate(4096, near: large + 5 * 4096) == 11 * 4096

  arena.free(large)
  arena.free(small)
  expect arena.allocate(11 * 4096) == 0
}

test "blocks of one size fill an arena when they really take all of it" {
  (size, taken) = each((24, 32), (33, 64), (65, 128), (1300, 1365), (2049, 4096), (4097, 8192))
  var arena = Arena.new(256), last: Int? = none
  for _ in 0..256 * 4096 / taken { last = arena.allocate(size, near: last) }
  expect arena.allocate(size, near: last) fails OutOfSpace { .. }
}

test "an address from another arena names the block that starts there in this one" {
  var first = Arena.new(1), second = Arena.new(1)
  foreign = first.allocate(16)
  expect second.allocate(100) == foreign
  second.free(foreign)
  expect second.bytes_in_use == 0 and first.size_of(foreign) == 16
}

test "the largest request of all is refused like any other" {
  var arena = Arena.new(1)
  expect arena.allocate(1 << 56) fails OutOfSpace { largest: 4096, .. }
}

test "empty blocks have different addresses" {
  var arena = Arena.new(1)
  expect arena.allocate(0) != arena.allocate(0)
}

test "an arena of no pages refuses everything" {
  var arena = Arena.new(0)
  expect arena.allocate(0) fails OutOfSpace { size: 0, largest: 0 }
}

expect "{OutOfSpace { size: 25, largest: 24 }}"
  == "no room for 25 bytes: the largest free spot has 24"

expect "{NotABlock { address: 8 }}" == "no block starts at address 8"
