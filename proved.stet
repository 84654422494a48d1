// Laws about several calls, made as a user would make them. This file is only here for its proofs.

import ./nearby { Address, Arena, blocks_never_overlap, rounded }

// A hint that names no live block gets the same answer as no hint, and leaves the same arena.
pub fn bad_hint_is_ignored(arena: Arena, size: Size, hint: Address) -> ProofOnly<Bool> {
  claim result

  if arena.size_of(hint) is not none { return proof_only(true) }
  var hinted = copy arena, unhinted = copy arena
  with_hint = try_allocate(edit hinted, size, hint)
  without_hint = try_allocate(edit unhinted, size, none)
  proof_only(with_hint == without_hint and identical(hinted, unhinted))
}

// `bytes` lends just the block's own part of the memory.
pub fn bytes_are_the_blocks(arena: Arena, address: Address) -> Bool {
  claim result
  claim never panics

  size = arena.size_of(address) else return arena.bytes(address) is none
  arena.bytes(address) is some(bytes) and bytes == arena.memory()[address..address + size]
}

// Overwriting all of one block changes no byte of another.
pub fn writing_spares_other_blocks(
  arena: Arena,
  mine: Address,
  other: Address,
  value: u8,
) -> ProofOnly<Bool> {
  claim result

  size = arena.size_of(other) else return proof_only(true)
  var written = copy arena
  edit bytes = written.bytes(mine) else return proof_only(true)

  // Whichever block comes first, it ends before the other begins.
  proof {
    blocks_never_overlap(arena, mine, other)
    blocks_never_overlap(arena, other, mine)
  }

  bytes.fill(value)
  proof_only(
    mine == other or every at in other..other + size { written.memory()[at] == arena.memory()[at] }
  )
}

// While there are empty lines, a small stranger can't keep a block's relative out of its line.
pub fn relative_joins_its_parent(
  arena: Arena,
  parent_size: Size,
  stranger_size: Size,
  child_size: Size,
) -> ProofOnly<Bool> {
  claim result

  var changed = copy arena
  parent = try_allocate(edit changed, parent_size, none) else return proof_only(true)
  spec with_parent = changed
  stranger = try_allocate(edit changed, stranger_size, none) else return proof_only(true)
  spec has_empty_lines = arena.fits_anywhere(64) and with_parent.fits_anywhere(64)
  spec are_small = rounded(parent_size) + rounded(child_size) <= 64 and stranger_size <= 64
  spec applies = has_empty_lines and are_small
  prove if applies {
    arena.fits_at(parent, 64) and with_parent.fits_at(stranger, 64)
  }

  prove if applies { changed.fits_at(parent + rounded(parent_size), child_size) }
  child = try_allocate(edit changed, child_size, parent)
  proof_only(not applies or (child is some(address) and address / 64 == parent / 64))
}

fn try_allocate(edit arena: Arena, size: Size, hint: Address?) -> Address? {
  arena.allocate(size, near: hint) catch _ { return none }
}
