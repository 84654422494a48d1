// The arena's calls, with checks of what they do to every block and every byte.
import nearby { Address, Arena, Meter }
import random

// Fills the new block, to its rounded size, with bytes of its own.
pub fn allocate(edit arena: Arena, size: Size, near: Address? = none) -> Address {
  address = arena.allocate(size, near)
  fill(edit arena, address)
  address
}

fn fill(edit arena: Arena, address: Address) {
  var rng = random.new((arena.bytes_in_use << 32) + address)
  edit bytes = arena.bytes(address) else panic("only a live block can be filled")
  for at in 0..bytes.size by 4 { bytes.store_le32(at, u32(rng.below(1 << 32))) }
}

pub fn move(edit arena: Arena, address: Address, near: Address) -> Address {
  before = copy arena
  moved = arena.move(address, near) catch problem {
    expect_moved(before, arena, [], [])
    fail problem
  }

  expect_moved(before, arena, [address], [moved])
  moved
}

pub fn gather(edit arena: Arena, addresses: [Address]) -> List<Address> {
  before = copy arena
  gathered = arena.gather(addresses) catch problem {
    expect_moved(before, arena, [], [])
    fail problem
  }

  expect_moved(before, arena, addresses, gathered)
  expect spread(arena, gathered) <= spread(before, addresses)
  gathered
}

// The lines and pages that a new meter counts, added together, after touching all of each block.
pub fn spread(arena: Arena, blocks: [Address]) -> Int {
  var meter = Meter.new()
  for address in blocks {
    meter.touch(address, arena.size_of(address) else panic("only a live block can be touched"))
  }

  meter.lines + meter.pages()
}

// Checks that nothing was written but the copy of a block that moved, and then fills it again.
pub fn resize(edit arena: Arena, address: Address, size: Size) -> Address {
  before = copy arena
  resized = arena.resize(address, size) catch problem {
    expect_moved(before, arena, [], [])
    if before.size_of(address) is not none {
      var without = copy before
      without.free(address) catch _ { panic("the block is live") }
      expect without.largest_fit() < size
    }

    fail problem
  }

  bytes = before.bytes(address) else panic("only a live block can be resized")
  new_size = arena.size_of(resized) else panic("the resized block is live")
  expect new_size >= size and (new_size > bytes.size or resized == address)
  expect new_size > 64 or resized / 64 == (resized + new_size - 1) / 64

  var memory = copy before.memory(), sizes = size_at_each_word(before)
  memory[resized..resized + bytes.size].copy_from(bytes)
  sizes[address / 8] = 0
  expect sizes[resized / 8] == 0
  sizes[resized / 8] = new_size
  expect size_at_each_word(arena) == sizes
  expect arena.memory() == memory
  expect arena.bytes_in_use == before.bytes_in_use - bytes.size + new_size

  fill(edit arena, resized)
  resized
}

// Checks that just these blocks have moved, and that nothing was written outside their new places.
fn expect_moved(before: Arena, after: Arena, from: [Address], to: [Address]) {
  expect from.size == to.size
  var memory = copy before.memory(), sizes = size_at_each_word(before)
  for address in from { sizes[address / 8] = 0 }
  for index, address in to {
    bytes = before.bytes(from[index]) else panic("only a live block can be moved")
    expect sizes[address / 8] == 0
    expect bytes.size > 64 or address / 64 == (address + bytes.size - 1) / 64
    sizes[address / 8] = bytes.size
    memory[address..address + bytes.size].copy_from(bytes)
  }

  expect size_at_each_word(after) == sizes
  expect after.memory() == memory
  expect after.bytes_in_use == before.bytes_in_use
  expect from != to or after.largest_fit() == before.largest_fit()
}

fn size_at_each_word(arena: Arena) -> List<Int> {
  List.filled_by(arena.memory().size / 8, word => arena.size_of(word * 8) else 0)
}
