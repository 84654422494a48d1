// Allocating at an address that the caller has chosen, as both a resize and a gather do.

part of nearby

// Takes a fitting spot for a size that's already rounded.
inline fn Arena.allocate_at(edit self, address: Address, size: Size) {
  proved require rounded(size) == size and @fits_at(address, size)
  claim @adds_block(old self, address, size)
  claim never panics

  proof request_is_judged(self, size)
  proof same_spots(self, address, size)

  @bytes_in_use += size
  @space.occupy_at(address, size / word_size)
  proof space.block_placed(old @space, @space, address, size / 8)
}

// Whether this is `before`, with one more block.
spec fn Arena.adds_block(self, before: Arena, address: Address, size: Int) -> Bool {
  @differs_only_at(before, address)
    and not before.is_live(address)
    and @block_size(address) == size
    and size > 0
}
