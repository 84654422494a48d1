import nearby { Arena, NotABlock, OutOfSpace, RepeatedBlock }
import random
import tasks
import ./checked { allocate, gather, spread }

test "blocks can take each other's places" {
  var arena = Arena.new(1)
  expect List.filled_by(3, _ => allocate(edit arena, 24)) == [0, 64, 128]
  expect gather(edit arena, [128, 64, 0]) == [0, 24, 64]
  expect arena.bytes_in_use == 72
}

test "each block takes the next address that its size allows" {
  var arena = Arena.new(4)
  blocks = [5000, 8, 100, 16].map(size => allocate(edit arena, size))
  expect blocks == [0, 8192, 8256, 8384]
  expect gather(edit arena, [8384, 8256, 8192, 0]) == [0, 64, 192, 4096]
}

test "a list that's in one page isn't scattered over 64" {
  var arena = Arena.new(65, spare_lines: 0), fillers = List<Int>(), nodes = List<Int>()
  for _ in 0..64 {
    fillers.push(allocate(edit arena, 64))
    _ = allocate(edit arena, 4032, near: fillers.last())
  }

  for _ in 0..256 { nodes.push(allocate(edit arena, 16, near: nodes.last())) }
  for filler in fillers { arena.free(filler) }
  expect nodes == List.filled_by(256, index => 262_144 + 16 * index)
  expect gather(edit arena, nodes) == nodes
  expect allocate(edit arena, 64) == 0
}

test "a list that's in 8 pages isn't scattered over 16" {
  var arena = Arena.new(256), fillers = List<Int>(), nodes = List<Int>()
  for _ in 0..100 {
    kept = allocate(edit arena, 1984)
    fillers.push(allocate(edit arena, 2112, near: kept))
  }

  for _ in 0..2000 { nodes.push(allocate(edit arena, 16, near: nodes.last())) }
  for filler in fillers { arena.free(filler) }
  expect nodes == List.filled_by(2000, index => 409_600 + 16 * index)
  expect gather(edit arena, nodes) == nodes and spread(arena, nodes) == 508
}

test "blocks stay if they would take just one more page" {
  var arena = Arena.new(4)
  blocks = [16, 100, 5000, 8].map(size => allocate(edit arena, size))
  expect blocks == [0, 64, 4096, 192]
  expect gather(edit arena, blocks) == blocks and spread(arena, blocks) == 135
}

test "blocks move if their spread would be the same" {
  var arena = Arena.new(2)
  requests: List<(Size, Int?)> = [(4032, none), (64, 0), (16, none), (16, 4096)]
  blocks = requests.map(((size, hint)) => allocate(edit arena, size, near: hint))
  expect blocks == [0, 4032, 4096, 4112]
  arena.free(4032)
  expect gather(edit arena, [4112, 4096]) == [4096, 4112]
}

// The first line of each of two pages is free, and the third page has four blocks of 32 bytes.
fn arena_with_two_gaps(last_hint: Int?, last_address: Int) -> Arena {
  var arena = Arena.new(3, spare_lines: 0)
  expect [64, 4032, 64, 4032].map(size => allocate(edit arena, size)) == [0, 64, 4096, 4160]
  hints: List<Int?> = [none, 8192, none, last_hint]
  expect hints.map(hint => allocate(edit arena, 32, near: hint)) == [8192, 8224, 8256, last_address]
  for address in [0, 4096] { arena.free(address) }
  arena
}

test "a line counts once, though the list comes back to it" {
  var arena = arena_with_two_gaps(last_hint: 8256, last_address: 8288)
  blocks = [8256, 8192, 8288, 8224]
  expect gather(edit arena, blocks) == blocks and spread(arena, blocks) == 3
}

test "3 lines in 1 page and 2 lines in 2 pages are the same spread" {
  var arena = arena_with_two_gaps(last_hint: none, last_address: 8320)
  expect gather(edit arena, [8192, 8320, 8224, 8256]) == [0, 32, 4096, 4128]
}

test "a block that would run outside the arena takes the largest gap" {
  var arena = Arena.new(1)
  expect [4032, 32, 32].map(size => allocate(edit arena, size)) == [0, 4032, 4064]
  expect gather(edit arena, [4032, 0, 4064]) == [0, 64, 32]
}

test "a small block doesn't follow into a spot whose end is taken, or look further in that line" {
  var arena = Arena.new(1, spare_lines: 0)
  expect [64, 8, 8, 16].map(size => allocate(edit arena, size, near: 64)) == [0, 64, 72, 80]
  arena.free(64)
  expect gather(edit arena, [0, 80]) == [0, 128]
}

test "a large block doesn't follow into a spot whose end is taken" {
  (size, stranger, expected) =
    each((128, 192, 256), (2 * 4096, 3 * 4096, 4 * 4096), (70 * 4096, 139 * 4096, 140 * 4096))

  // This leaves the stranger alone at the start of the arena, and two blocks further on.
  var arena = Arena.new(4 * size.ceil_div(4096), spare_lines: 0)
  padding = allocate(edit arena, stranger)
  expect allocate(edit arena, 8, near: padding) == stranger
  blocks = List.filled_by(2, _ => allocate(edit arena, size))
  arena.free(padding)
  expect gather(edit arena, blocks) == [0, expected]
}

test "one order runs out of space, and another then fits" {
  var arena = Arena.new(1)
  requests: List<(Size, Int?)> = [(3968, none), (40, none), (24, 3968), (40, none), (24, 4032)]
  blocks = requests.map(((size, hint)) => allocate(edit arena, size, near: hint))
  expect blocks == [0, 3968, 4008, 4032, 4072]
  expect gather(edit arena, [4008, 4072, 3968, 4032]) fails OutOfSpace { size: 40, largest: 24 }
  expect arena.largest_fit() == 0
  expect gather(edit arena, [4032, 4072, 3968, 4008]) == [3968, 4008, 4032, 4072]

  // A wrong entry decides, even after one that wouldn't fit.
  expect gather(edit arena, [4008, 4072, 3968, 4032, 8]) fails NotABlock { address: 8 }
  expect gather(edit arena, [4008, 4072, 3968, 4032, 4072]) fails RepeatedBlock { address: 4072 }
}

test "two blocks of a page change places, after another order has run out of space" {
  var arena = Arena.new(3)
  expect [4096, 24, 4096, 24].map(size => allocate(edit arena, size)) == [0, 4096, 8192, 4160]
  expect gather(edit arena, [4160, 8192, 4096, 0]) fails OutOfSpace { size: 4096, largest: 4032 }
  expect gather(edit arena, [8192, 4096, 4160, 0]) == [0, 4096, 4120, 8192]
  expect allocate(edit arena, 16, near: 4096) == 4144
}

test "the first wrong entry decides" {
  var arena = Arena.new(1)
  expect List.filled_by(2, _ => allocate(edit arena, 8)) == [0, 64]
  expect gather(edit arena, []) == []

  wrong = each(8, 1, -8, 4096, Int.min_value(), Int.max_value())
  expect gather(edit arena, [0, wrong, 0]) fails NotABlock { address: wrong }
  expect gather(edit arena, [wrong, wrong]) fails NotABlock { address: wrong }
  expect gather(edit arena, [64, 64, wrong]) fails RepeatedBlock { address: 64 }
}

test "an arena of no pages can gather nothing" {
  var arena = Arena.new(0)
  expect gather(edit arena, []) == []
  expect gather(edit arena, [0]) fails NotABlock { address: 0 }
}

test "gathering small blocks makes room for a large one" {
  var arena = Arena.new(256)
  blocks = List.filled_by(16_384, _ => allocate(edit arena, 8))
  expect arena.largest_fit() == 56
  expect gather(edit arena, blocks) == List.filled_by(16_384, index => index * 8)
  expect arena.largest_fit() == 917_504
}

test "blocks of one size can be gathered in an arena that's full" {
  size = each(8, 16, 24, 32, 40, 48, 56, 64, 128, 192, 1344, 2112, 4096, 2 * 4096, 3 * 4096)
  var arena = Arena.new(4 + size / 256, each(0, 32, 63)), rng = random.new(size)
  var blocks = List<Int>()
  while arena.largest_fit() > 0 {
    wanted = min(if rng.chance(0.7) { size } else { rng.below(2 * size) }, arena.largest_fit())
    blocks.push(allocate(edit arena, wanted, near: rng.choice(blocks)))
  }

  blocks.retain(address => arena.size_of(address) == size)
  rng.shuffle(edit blocks)
  blocks.truncate(blocks.size / each(1, 2))
  expect blocks.size > 1 and gather(edit arena, blocks).size == blocks.size
}

// A small block that comes between two large ones gets a page to itself.
fn wasteful_order(arena: Arena, blocks: [Int]) -> List<Int> {
  var small = blocks.filter(address => arena.size_of(address) is some(size) and size <= 4096)
  var order = List<Int>()
  for address in blocks.filter(address => not small.has(address)) {
    if small.pop() is some(spacer) { order.push(spacer) }
    order.push(address)
  }

  order
}

// This arena is too large for the model. Its large blocks leave stale entries in both trees.
test "after gathers that fail, an arena gives the same answers as a twin that had none" {
  var arena = Arena.new(1500, eager_limit: 0), twin = copy arena, rng = random.new(each(0..4))
  var blocks = List<Int>()
  for _ in 0..20 {
    while arena.largest_fit() > 4096 {
      size = min(rng.below(1 << rng.below(22)), arena.largest_fit())
      hint = if rng.chance(0.5) { blocks.last() } else { none }
      address = arena.allocate(size, near: hint)
      expect address == twin.allocate(size, near: hint)
        and arena.largest_fit() == twin.largest_fit()
      blocks.push(address)
    }

    rng.shuffle(edit blocks)
    expect arena.gather(blocks + [blocks[0]]) fails RepeatedBlock { .. }
    expect arena.gather(wasteful_order(arena, blocks)) fails OutOfSpace { .. }
    for address in blocks.split_off(blocks.size * 3 / 4) {
      arena.free(address)
      twin.free(address)
    }
  }
}

test "a block of 2 GB that keeps its address isn't copied" {
  huge = 2_147_483_648

  // The limit counts the arena's own bytes, though the system never has to supply them.
  tasks.isolated(limits: tasks.Limits { memory: huge + 200_000_000 }, () => {
    var arena = Arena.new(524_290, eager_limit: 0)
    expect arena.allocate(huge) == 0
    expect arena.gather([0]) == [0]

    small = List.filled_by(2, _ => allocate(edit arena, 8))
    expect small == [huge, huge + 64]
    bytes = small.map(address => arena.memory().load_le64(address))
    expect arena.gather([0] + small) == [0, huge, huge + 8]
    expect [huge, huge + 8].map(address => arena.memory().load_le64(address)) == bytes
  })
}

// Gathers blocks of a few words or a few MB, and returns the total size of those that moved. The
// list is in order but for one swap, so that some of them stay.
fn bytes_moved(page_count: Size, seed: Int) -> Int {
  var arena = Arena.new(page_count, eager_limit: 0), rng = random.new(seed)
  var blocks = List.filled_by(1 + rng.below(8), _ => {
    arena.allocate(if rng.chance(0.5) { rng.below(200) } else { (1 + rng.below(3)) << 20 })
  })

  blocks.sort()
  blocks.swap(rng.below(blocks.size), rng.below(blocks.size))
  var total = 0
  for index, address in arena.gather(blocks) {
    if address != blocks[index] {
      total += arena.size_of(address) else panic("the block is live")
    }
  }

  total
}

test "a gather borrows little more than a copy of the blocks that move" (seed: u16) {
  // With its records, an arena takes under 4% more than its pages.
  page_count = 8192
  memory = page_count * 4096 * 104 / 100 + bytes_moved(page_count, seed) + 200_000
  _ = tasks.isolated(limits: tasks.Limits { memory }, () => bytes_moved(page_count, seed))
}

expect "{RepeatedBlock { address: 64 }}" == "the block at address 64 is repeated"
