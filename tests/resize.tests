import nearby { Arena, NotABlock, OutOfSpace }
import random
import ./checked { allocate, gather, resize }

test "a block grows and shrinks inside its line" {
  var arena = Arena.new(1)
  expect allocate(edit arena, 16) == 0
  for size in [40, 33] {
    expect resize(edit arena, 0, size) == 0 and arena.bytes_in_use == 40
  }

  expect resize(edit arena, 0, 0) == 0 and arena.size_of(0) == 8
  expect allocate(edit arena, 56, near: 0) == 8
}

test "a block that can't grow moves, while its old place still counts as taken" {
  var arena = Arena.new(1)
  expect allocate(edit arena, 16) == 0 and allocate(edit arena, 16, near: 0) == 16
  expect resize(edit arena, 0, 24) == 32 and arena.size_of(0) is none
  expect resize(edit arena, 16, 32) == 64
}

test "the address that a resized block left names the next block to start there" {
  var arena = Arena.new(1)
  expect allocate(edit arena, 16) == 0 and allocate(edit arena, 16, near: 0) == 16
  expect resize(edit arena, 0, 24) == 32
  expect allocate(edit arena, 16, near: 16) == 0
  arena.free(0)
  expect arena.size_of(0) is none and arena.size_of(32) == 24 and arena.bytes_in_use == 40
}

test "a block that grows over a freed one gets its bytes" {
  var arena = Arena.new(1)
  expect allocate(edit arena, 16) == 0 and allocate(edit arena, 16, near: 0) == 16
  both = copy arena.memory()[..32]
  arena.free(16)

  // The checked resize would fill the block again.
  expect arena.resize(0, 32) == 0
  expect arena.bytes(0) is some(bytes) and bytes == both
}

test "a block grows from words to lines to pages, and shrinks back" {
  var arena = Arena.new(4)
  expect allocate(edit arena, 8) == 0
  for (size, rounded) in [(100, 128), (5000, 8192), (16_384, 16_384)] {
    expect resize(edit arena, 0, size) == 0 and arena.size_of(0) == rounded
  }

  expect resize(edit arena, 0, 16_385) fails OutOfSpace { size: 16_385, largest: 0 }
  expect resize(edit arena, 0, 8192) == 0 and arena.largest_fit() == 8192
  expect resize(edit arena, 0, 24) == 0 and arena.largest_fit() == 12_288
  expect allocate(edit arena, 40, near: 0) == 24
}

test "a block moves if its new size needs whole lines or a whole page" {
  var arena = Arena.new(2)
  expect allocate(edit arena, 8) == 0 and allocate(edit arena, 8, near: 0) == 8
  expect resize(edit arena, 8, 100) == 64
  expect resize(edit arena, 64, 4096) == 4096
}

test "a block that's out of space can use the lines that another gives up" {
  var arena = Arena.new(1)
  expect [4032, 32, 32].map(size => allocate(edit arena, size)) == [0, 4032, 4064]
  expect resize(edit arena, 4032, 33) fails OutOfSpace { size: 33, largest: 0 }
  expect resize(edit arena, 0, 3900) == 0 and arena.largest_fit() == 128
  expect resize(edit arena, 4032, 33) == 3968
}

test "a wrong address is refused, whether or not the size would fit" {
  var arena = Arena.new(1)
  expect [16, 16].map(size => allocate(edit arena, size)) == [0, 64]
  arena.free(64)

  wrong = each(8, 64, -1, 4096, Int.min_value(), Int.max_value())
  expect resize(edit arena, wrong, each(8, 5000)) fails NotABlock { address: wrong }
}

test "a block of several pages moves past its neighbor, and can be gathered back" {
  var arena = Arena.new(8)
  expect [5000, 8].map(size => allocate(edit arena, size)) == [0, 8192]
  expect resize(edit arena, 0, 9000) == 12_288 and arena.largest_fit() == 8192
  expect gather(edit arena, [12_288, 8192]) == [0, 12_288]
}

test "a block grows a page at a time until it fills the arena" {
  var arena = Arena.new(256)
  expect allocate(edit arena, 4096) == 0
  for pages in 2..=256 { expect resize(edit arena, 0, pages * 4096) == 0 }
  expect arena.largest_fit() == 0
  expect resize(edit arena, 0, 8) == 0 and arena.largest_fit() == 1_044_480
}

test "a small block moves rather than straddle two lines, though the bytes after it are free" {
  var arena = Arena.new(1)
  expect allocate(edit arena, 48) == 0 and allocate(edit arena, 8, near: 0) == 48
  expect resize(edit arena, 48, 16) == 48
  expect resize(edit arena, 48, each(24, 64)) == 64
}

test "a small block is out of space if it could only grow by straddling" {
  var arena = Arena.new(1)
  expect [48, 16, 8, 56].map(size => allocate(edit arena, size, near: 0)) == [0, 48, 64, 128]
  expect arena.move(128, near: 64) == 72 and allocate(edit arena, 3968) == 128
  arena.free(64)
  expect resize(edit arena, 48, 24) fails OutOfSpace { size: 24, largest: 8 }
}

test "the only block can grow to fill the arena, though it doesn't start there" {
  var arena = Arena.new(4)
  expect [4096, 12_288].map(size => allocate(edit arena, size)) == [0, 4096]
  arena.free(0)
  expect resize(edit arena, 4096, 16_385) fails OutOfSpace { size: 16_385, largest: 4096 }
  expect resize(edit arena, 4096, 16_384) == 0 and arena.size_of(4096) is none
}

test "a small block slides to the page before, to take both" {
  var arena = Arena.new(2)
  expect [4096, 8].map(size => allocate(edit arena, size)) == [0, 4096]
  arena.free(0)
  expect resize(edit arena, 4096, 8193) fails OutOfSpace { size: 8193, largest: 4096 }
  expect resize(edit arena, 4096, 4097) == 0 and arena.size_of(0) == 8192
}

test "a small block slides down its line if nothing else fits" {
  var arena = Arena.new(1)
  expect [4032, 16, 24, 24].map(size => allocate(edit arena, size)) == [0, 4032, 4048, 4072]
  arena.free(4032)
  expect resize(edit arena, 4048, 41) fails OutOfSpace { size: 41, largest: 16 }
  expect resize(edit arena, 4048, 40) == 4032 and arena.largest_fit() == 0
}

test "a block that slides down its page frees the rest of its old place" {
  var arena = Arena.new(1)
  expect [128, 256, 3712].map(size => allocate(edit arena, size)) == [0, 128, 384]
  arena.free(0)
  expect resize(edit arena, 128, 320) == 0 and arena.bytes_in_use == 4032
  expect allocate(edit arena, 64) == 320
}

test "the largest size is out of space" {
  var arena = Arena.new(2)
  expect allocate(edit arena, each(8, 128, 4096, 8192)) == 0
  (size, largest) = (1 << 56, arena.largest_fit())
  expect resize(edit arena, 0, size) fails OutOfSpace { size: size, largest: largest }
}

// This arena is too large for the model. Its large blocks leave stale entries in both trees.
test "large blocks grow in place just when the next block leaves them room" {
  page_count = 10_000
  var arena = Arena.new(page_count, eager_limit: 0), rng = random.new(each(0..4))
  var blocks = List.filled_by(8, _ => arena.allocate(1 << 22))
  for _ in 0..200 {
    index = rng.below(blocks.size)
    address = blocks[index]
    room = (blocks.get(index + 1) else page_count * 4096) - address
    size = 4096 + rng.below(min(4096 << rng.below(14), max(room, arena.largest_fit()) - 4095))
    blocks[index] = arena.resize(address, size)
    expect (blocks[index] == address) == (size <= room)

    blocks.sort()
    expect arena.largest_fit() == largest_gap(arena, blocks)
  }
}

test "a block slides over thousands of pages, down to a neighbor of thousands" {
  (neighbor, gap) = (each(0, 1, 4100), each(1, 64, 4200))
  own = each(1, 130)
  var arena = Arena.new(neighbor + gap + own + 1, eager_limit: 0)
  if neighbor > 0 { _ = arena.allocate(neighbor * 4096) }
  freed = arena.allocate(gap * 4096)
  block = arena.allocate(own * 4096)
  arena.free(freed)
  arena.memory().store_le64(block + own * 4096 - 8, 12_345)

  size = (gap + own + 1) * 4096
  expect arena.resize(block, size + 1) fails OutOfSpace { .. }
  expect arena.resize(block, size) == freed and arena.largest_fit() == 0
  expect arena.memory().load_le64(freed + own * 4096 - 8) == 12_345
}

fn largest_gap(arena: Arena, sorted_blocks: [Int]) -> Int {
  var largest = 0, end = 0
  for address in sorted_blocks {
    expect address >= end
    largest = max(largest, address - end)
    end = address + (arena.size_of(address) else panic("the block is live"))
  }

  max(largest, arena.memory().size - end)
}
