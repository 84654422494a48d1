// Laws about several calls, made as a user would make them. This file is only here for its proofs.

import ./nearby { Address, Arena, blocks_never_overlap, rounded }

// A hint that names no live block gets the same answer as no hint, and leaves the same arena.
pub fn bad_hint_is_ignored(arena: Arena, size: Size, hint: Address) -> ProofOnly<Bool> {
  claim result

  if arena.size_of(hint) is not none { return proof_only(true) }
  var hinted = copy arena, unhinted = copy arena
  with_hint = try_allocate(edit hinted, size, hint)
  without_hint = try_allocate(edit unhinted, size, none)
  proof_only(with_hint == without_hint and identical(hinted, unhinted))
}

// `bytes` lends just the block's own part of the memory.
pub fn bytes_are_the_blocks(arena: Arena, address: Address) -> Bool {
  claim result
  claim never panics

  size = arena.size_of(address) else return arena.bytes(address) is none
  arena.bytes(address) is some(bytes) and bytes == arena.memory()[address..address + size]
}

// Overwriting all of one block changes no byte of another.
pub fn writing_spares_other_blocks(
  arena: Arena,
  mine: Address,
  other: Address,
  value: u8,
) -> ProofOnly<Bool> {
  claim result

  size = arena.size_of(other) else return proof_only(true)
  var written = copy arena
  edit bytes = written.bytes(mine) else return proof_only(true)

  // Whichever block comes first, it ends before the other begins.
  proof {
    blocks_never_overlap(arena, mine, other)
    blocks_never_overlap(arena, other, mine)
  }

  bytes.fill(value)
  proof_only(
    mine == other or every at in other..other + size { written.memory()[at] == arena.memory()[at] }
  )
}

// While there are empty lines, a small stranger can't keep a block's relative out of its line.
pub fn relative_joins_its_parent(
  arena: Arena,
  parent_size: Size,
  stranger_size: Size,
  child_size: Size,
) -> ProofOnly<Bool> {
  claim result

  var changed = copy arena
  parent = try_allocate(edit changed, parent_size, none) else return proof_only(true)
  spec with_parent = changed
  stranger = try_allocate(edit changed, stranger_size, none) else return proof_only(true)
  spec has_empty_lines = arena.fits_anywhere(64) and with_parent.fits_anywhere(64)
  spec are_small = rounded(parent_size) + rounded(child_size) <= 64 and stranger_size <= 64
  spec applies = has_empty_lines and are_small
  prove if applies {
    arena.fits_at(parent, 64) and with_parent.fits_at(stranger, 64)
  }

  prove if applies { changed.fits_at(parent + rounded(parent_size), child_size) }
  child = try_allocate(edit changed, child_size, parent)
  proof_only(not applies or (child is some(address) and address / 64 == parent / 64))
}

// Whichever block is moved, and even if that fails, I can still read all of mine.
pub fn moving_loses_no_block(arena: Arena, named: Address, hint: Address, mine: Address) -> Bool {
  claim result

  bytes = arena.bytes(mine) else return true
  var changed = copy arena
  moved = changed.move(named, near: hint) catch _ { named }
  proof if arena.is_live(named) and mine != named {
    unnamed_block_stays(arena, changed, [named], [moved], mine)
  }

  changed.bytes(if mine == named { moved } else { mine }) is some(kept) and kept == bytes
}

// The same is true of a gather, whether or not my block is in its list.
pub fn gathering_loses_no_block(arena: Arena, named: [Address], mine: Address) -> Bool {
  claim result

  bytes = arena.bytes(mine) else return true
  var changed = copy arena
  gathered = changed.gather(named) catch _ {
    return changed.bytes(mine) is some(kept) and kept == bytes
  }

  proof if not named.has(mine) { unnamed_block_stays(arena, changed, named, gathered, mine) }
  address = if named.find(mine) is some(index) { gathered[index] } else { mine }
  changed.bytes(address) is some(kept) and kept == bytes
}

// A block that moves gets the spot that a new request with its size and that hint would get.
pub fn moving_agrees_with_allocating(arena: Arena, address: Address, hint: Address) -> Bool {
  claim result

  size = arena.size_of(address) else return true
  var moving = copy arena, allocating = copy arena
  moved = moving.move(address, near: hint) catch _ { return false }
  moved == address or moved == try_allocate(edit allocating, size, hint)
}

// Whichever block is resized, and even if that fails, I can still read all of my others.
pub fn resizing_spares_other_blocks(
  arena: Arena,
  named: Address,
  size: Size,
  mine: Address,
) -> Bool {
  claim result

  if mine == named { return true }
  bytes = arena.bytes(mine) else return true
  var changed = copy arena
  _ = changed.resize(named, size) catch _ { named }
  changed.bytes(mine) is some(kept) and kept == bytes
}

// A block that has grown can always go back to its old size, and then has just its old bytes.
pub fn growing_can_be_undone(arena: Arena, address: Address, size: Size) -> Bool {
  claim result

  bytes = arena.bytes(address) else return true
  if size < bytes.size { return true }
  var changed = copy arena
  grown = changed.resize(address, size) catch _ { address }
  shrunk = changed.resize(grown, bytes.size) catch _ { return false }
  shrunk == grown and changed.bytes(shrunk) is some(kept) and kept == bytes
}

// A resized block that moves gets the spot that a new request, hinted at the block, would get, if
// that would succeed.
pub fn resizing_agrees_with_allocating(arena: Arena, address: Address, size: Size) -> Bool {
  claim result

  var resizing = copy arena, allocating = copy arena
  resized = resizing.resize(address, size) catch _ { return true }
  allocated = try_allocate(edit allocating, size, address) else return true
  resized == address or resized == allocated
}

proof fn unnamed_block_stays(
  before: Arena,
  after: Arena,
  from: [Address],
  to: [Address],
  mine: Address,
) {
  require after.has_moved(before, from, to), before.is_live(mine), not from.has(mine)
  claim after.has_block_from(before, mine, mine)

  blocks_never_overlap(before, mine, mine)
  prove every address in to {
    address + after.block_size(address) <= mine or mine + after.block_size(mine) <= address
  } by {
    blocks_never_overlap(after, mine, address)
    blocks_never_overlap(after, address, mine)
  }
}

fn try_allocate(edit arena: Arena, size: Size, hint: Address?) -> Address? {
  arena.allocate(size, near: hint) catch _ { return none }
}
