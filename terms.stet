// The terms that the claims in nearby.stet use. They're written from README.md and NOTES.md, and
// share nothing with the code that rounds a size or finds a spot.

part of nearby

// What `size_of` returns, or 0 if no live block starts at the address.
pub spec fn Arena.block_size(self, address: Address) -> Int { @space.block_size(address) }

// Whether a live block starts at an address.
pub spec fn Arena.is_live(self, address: Address) -> Bool { @block_size(address) > 0 }

pub spec fn Arena.capacity(self) -> Int { @contents.size }

pub spec fn Arena.spare_lines(self) -> Int { @space.spare_lines }

// A block's size is rounded up to this, and its address is a multiple of it.
spec fn unit(size: Int) -> Int {
  if size <= 64 { 8 } else if size <= 4096 { 64 } else { 4096 }
}

pub spec fn rounded(size: Int) -> Int { (max(size, 1) + unit(size) - 1) / unit(size) * unit(size) }

// Whether the rules on lines and pages let a block start at this address, whatever is there now.
pub spec fn is_allowed(address: Address, size: Int) -> Bool {
  end = address + rounded(size)
  address % unit(size) == 0
    and (size > 64 or address / 64 == (end - 1) / 64)
    and (size > 4096 or address / 4096 == (end - 1) / 4096)
}

pub spec fn is_lowest_allowed(address: Address, from: Address, size: Int) -> Bool {
  opaque
  from <= address
    and is_allowed(address, size)
    and every lower in from..address { not is_allowed(lower, size) }
}

// Whether there's a "fitting spot" for a request at this address.
pub spec fn Arena.fits_at(self, address: Address, size: Int) -> Bool {
  opaque
  end = address + rounded(size)
  0 <= address
    and end <= @capacity()
    and is_allowed(address, size)
    and every other in 0..end { not @is_live(other) or other + @block_size(other) <= address }
}

pub spec fn Arena.fits_anywhere(self, size: Int) -> Bool {
  any address in 0..@capacity() { @fits_at(address, size) }
}

// Whether there would be a fitting spot at this address, if the block at `block` were freed.
pub spec fn Arena.fits_without(self, block: Address, address: Address, size: Int) -> Bool {
  opaque
  end = address + rounded(size)
  0 <= address and end <= @capacity() and is_allowed(address, size) and every other in 0..end {
    other == block or not @is_live(other) or other + @block_size(other) <= address
  }
}

// Whether the live block at this address could have this size without moving.
pub spec fn Arena.fits_in_place(self, address: Address, size: Int) -> Bool {
  opaque

  // Only a later block can be in the way. A program that imports the package may need this fact.
  spec end = address + rounded(size)
  claim if @is_live(address) and end <= @capacity() and is_allowed(address, size) {
    result == every later in address + 1..end { not @is_live(later) }
  } by {
    blocks_never_overlap(self, address, address)
    prove every earlier in 0..address { earlier + @block_size(earlier) <= address } by {
      if @is_live(earlier) { blocks_never_overlap(self, earlier, address) }
    }
  }

  @fits_without(address, address, size)
}

// Whether no lower fitting spot for a request overlaps the one at this address.
pub spec fn Arena.starts_gap(self, address: Address, size: Int) -> Bool {
  opaque
  every lower in address - rounded(size) + 1..address { not @fits_at(lower, size) }
}

// Whether a hint names a live block, whose line or page has a fitting spot. `span` is the size of
// one or the other.
pub spec fn Arena.fits_near(self, hint: Address, span: Int, size: Int) -> Bool {
  require span > 0

  @is_live(hint)
    and any address in 0..@capacity() { address / span == hint / span and @fits_at(address, size) }
}

// A block's own lines and the spare ones, as far as a page can hold them.
pub spec fn Arena.size_with_relatives(self, size: Int) -> Int {
  min((max(size, 1) + 63) / 64 * 64 + @spare_lines() * 64, 4096)
}

// Whether all is as it was in `before`, but for any block at this address.
pub spec fn Arena.differs_only_at(self, before: Arena, address: Address) -> Bool {
  @contents == before.contents
    and @spare_lines() == before.spare_lines()
    and @bytes_in_use - @block_size(address) == before.bytes_in_use - before.block_size(address)
    and every other: Address {
      other == address or @block_size(other) == before.block_size(other)
    }
}

// Whether all is as it was in `before`, but that each block in `from` has gone to its place in
// `to`.
pub spec fn Arena.has_moved(self, before: Arena, from: [Address], to: [Address]) -> Bool {
  to.size == from.size
    and are_distinct(to)
    and @capacity() == before.capacity()
    and @spare_lines() == before.spare_lines()
    and @bytes_in_use == before.bytes_in_use
    and (every index in 0..from.size { @has_block_from(before, from[index], to[index]) })
    and (every address in to { from.has(address) or not before.is_live(address) })
    and (every other: Address {
      to.has(other)
        or @block_size(other) == if from.has(other) { 0 } else { before.block_size(other) }
    })
    and every at in 0..@capacity() {
      @contents[at] == before.contents[at]
        or any address in to { address <= at < address + @block_size(address) }
    }
}

// Whether the block at `to` has the size and the bytes that the one at `from` had in `before`.
pub spec fn Arena.has_block_from(self, before: Arena, from: Address, to: Address) -> Bool {
  size = before.block_size(from)
  size > 0 and @block_size(to) == size and is_copy(before.contents, from, @contents, to, size)
}

// Whether all is as it was in `before`, but that the block at `from` is now at `to`, and may have
// another size. It has the bytes that both sizes cover, and nothing else has been written.
pub spec fn Arena.has_resized(self, before: Arena, from: Address, to: Address) -> Bool {
  kept = min(before.block_size(from), @block_size(to))
  is_copy(before.contents, from, @contents, to, kept)
    and (to == from or not before.is_live(to))
    and @capacity() == before.capacity()
    and @spare_lines() == before.spare_lines()
    and @bytes_in_use - @block_size(to) == before.bytes_in_use - before.block_size(from)
    and (every other: Address {
      other == to or @block_size(other) == if other == from { 0 } else { before.block_size(other) }
    })
    and every at in 0..@capacity() { to <= at < to + kept or @contents[at] == before.contents[at] }
}

spec fn is_copy(source: [u8], from: Int, target: [u8], to: Int, size: Int) -> Bool {
  0 <= from <= source.size - size
    and 0 <= to <= target.size - size
    and every at in to..to + size { target[at] == source[at - to + from] }
}

pub spec fn are_distinct(addresses: [Address]) -> Bool {
  every later in 0..addresses.size {
    every earlier in 0..later { addresses[earlier] != addresses[later] }
  }
}

// Whether a gathered block has the lowest address that's allowed after the one before it, unless
// that spot runs outside the arena, or is taken by a block that was there before its turn.
pub spec fn Arena.follows(self, gathered: [Address], index: Int) -> Bool {
  opaque

  require 1 <= index < gathered.size

  from = gathered[index - 1] + @block_size(gathered[index - 1])
  size = @block_size(gathered[index])
  every spot in from..@capacity() - size + 1 {
    if is_lowest_allowed(spot, from, size) and gathered[index] != spot {
      any other in 0..spot + size {
        @is_live(other) and other + @block_size(other) > spot and not gathered[index..].has(other)
      }
    }
  }
}

// How many different lines and pages have a byte of these blocks, added together.
pub spec fn Arena.spread(self, blocks: [Address]) -> Int {
  opaque
  @spans_of(blocks, 64).size() + @spans_of(blocks, 4096).size()
}

// The size of a line or of a page.
type Span = Int where it == 64 or it == 4096

// The numbers of those lines or those pages.
spec fn Arena.spans_of(self, blocks: [Address], span: Span) -> SpecSet<Int> {
  SpecSet.of(range_list(0, @capacity() / span).filter(number => any address in blocks {
    address / span <= number <= (address + @block_size(address) - 1) / span
  }))
}

// Whether each address names a live block, and none is repeated.
pub spec fn Arena.are_blocks(self, addresses: [Address]) -> Bool {
  are_distinct(addresses) and every address in addresses { @is_live(address) }
}

pub spec fn Arena.is_first_wrong(self, addresses: [Address], wrong: Address) -> Bool {
  any index, address in addresses {
    address == wrong
      and @are_blocks(addresses[..index])
      and (not @is_live(wrong) or addresses[..index].has(wrong))
  }
}

// Whether two arenas have the same blocks and the same bytes.
pub spec fn Arena.has_state_of(self, other: Arena) -> Bool {
  @contents == other.contents
    and @spare_lines() == other.spare_lines()
    and @bytes_in_use == other.bytes_in_use
    and every address: Address { @block_size(address) == other.block_size(address) }
}
