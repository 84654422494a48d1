// Lemmas for the steps of a gather. `base` is the arena without the listed blocks.

part of nearby

// Adding blocks in turn.

proof fn one_more_added(
  base: Arena,
  before: Arena,
  after: Arena,
  placed: [Address],
  addresses: [Address],
  sizes: [Size],
  index: Int,
) {
  require 0 <= index < min(sizes.size, addresses.size),
    before.adds_blocks(base, placed, sizes[..index])
  require placed.is_prefix_of(addresses), after.adds_block(before, addresses[index], sizes[index])
  claim after.adds_blocks(base, addresses, sizes[..index + 1])
}

proof fn added_blocks_are_apart(full: Arena, base: Arena, addresses: [Address], sizes: [Size]) {
  require full.adds_blocks(base, addresses, sizes)
  claim are_apart(addresses, sizes, full.capacity()) and sizes.sum() <= full.capacity()
  claim every size in sizes { rounded(size) == size }

  space.total_is_bounded(full.space)
  prove every index, size in sizes {
    0 <= addresses[index] <= full.capacity() - size and rounded(size) == size
  } by {
    block_is_in_place(full, addresses[index])
  }

  prove every index, size in sizes {
    every earlier in 0..index {
      addresses[earlier] + sizes[earlier] <= addresses[index]
        or addresses[index] + size <= addresses[earlier]
    }
  } by {
    blocks_never_overlap(full, addresses[index], addresses[earlier])
    blocks_never_overlap(full, addresses[earlier], addresses[index])
  }
}

proof fn next_spots_agree(arena: Arena, block: Address, size: Size) {
  require arena.is_live(block), rounded(size) == size

  spec end = block + arena.block_size(block)
  claim 0 <= end <= 1 << 56
    and arena.space.mark(end / 8) is not :later
    and layout.may_lie_at(0, size / 8)
  claim if 0 <= end <= 1 << 56 {
    start = layout.next_start(end / 8, size / 8)
    arena.fits_at(start * 8, size) == arena.space.fits(start, size / 8)
      and arena.starts_gap(start * 8, size)
      and every spot in end..arena.capacity() {
        is_lowest_allowed(spot, end, size) == (spot == start * 8)
      }
  }

  space.block_is_whole(arena.space, block)
  footprint_is_rounded(size)
  same_spots(arena, layout.next_start(end / 8, size / 8) * 8, size)
  next_start_is_lowest(end, size, layout.next_start(end / 8, size / 8))
}

proof fn next_start_is_lowest(end: Size, size: Size, start: Int) {
  require end % 8 == 0, rounded(size) == size, layout.is_next_start(start, end / 8, size / 8)
  claim is_lowest_allowed(start * 8, end, size)

  prove every address in end..start * 8 + 1 {
    is_allowed(address, size) == (address % 8 == 0 and layout.may_lie_at(address / 8, size / 8))
  }
}

proof fn blocks_still_follow(
  before: Arena,
  after: Arena,
  placed: [Address],
  address: Address,
  size: Size,
) {
  require after.adds_block(before, address, size), rounded(size) == size
  require every block in placed { before.is_live(block) }
  require every index in 1..placed.size { before.follows(placed, index) }
  require if placed.last() is some(block) { before.takes_next_spot(block, size, address) }
  claim every index in 1..placed.size + 1 { after.follows(placed + [address], index) }

  prove every index in 1..placed.size { after.follows(placed + [address], index) } by {
    block_still_follows(before, after, placed, placed + [address], size, index)
  }

  if placed.size > 0 {
    last_block_follows(before, after, placed + [address], size, placed.size)
  }
}

proof fn last_block_follows(before: Arena, after: Arena, placed: [Address], size: Size, last: Int) {
  require last == placed.size - 1, last >= 1, rounded(size) == size
  require after.adds_block(before, placed[last], size), before.is_live(placed[last - 1])
  require before.takes_next_spot(placed[last - 1], size, placed[last])
  claim after.follows(placed, last)

  // If the block isn't in the next spot, that didn't fit, so an older block is in the way.
  spec from = placed[last - 1] + before.block_size(placed[last - 1])
  prove from >= 0 and from == placed[last - 1] + after.block_size(placed[last - 1]) by {
    block_is_in_place(before, placed[last - 1])
  }

  prove every spot in from..before.capacity() - size + 1 {
    if is_lowest_allowed(spot, from, size) and placed[last] != spot {
      any other in 0..spot + size {
        after.is_live(other)
          and other + after.block_size(other) > spot
          and not placed[last..].has(other)
      }
    }
  } by {
    prove is_allowed(spot, size) and not before.fits_at(spot, size)
    prove any other in 0..spot + size {
      before.is_live(other) and other + before.block_size(other) > spot
    }
  }
}

// A block that was in another's way is still there after one more has been placed.
proof fn block_still_follows(
  before: Arena,
  after: Arena,
  placed: [Address],
  longer: [Address],
  size: Size,
  index: Int,
) {
  require 1 <= index < placed.size, longer.size == placed.size + 1, placed.is_prefix_of(longer)
  require after.adds_block(before, longer[placed.size], size), before.follows(placed, index)
  require before.is_live(placed[index - 1]), before.is_live(placed[index])
  claim after.follows(longer, index)

  // Without these steps the search is too long for a program that imports the package.
  prove longer[index - 1] == placed[index - 1] and longer[index] == placed[index]
  prove after.block_size(placed[index - 1]) == before.block_size(placed[index - 1])
  prove after.block_size(placed[index]) == before.block_size(placed[index])
  prove every other in 0..before.capacity() {
    if before.is_live(other) and not placed[index..].has(other) {
      after.block_size(other) == before.block_size(other) and not longer[index..].has(other)
    }
  }
}

// Undoing a gather that fails, or whose blocks stay because their spread would be larger.

proof fn blocks_are_gone(
  full: Arena,
  base: Arena,
  after: Arena,
  addresses: [Address],
  sizes: [Size],
  freed: [Size],
) {
  require full.adds_blocks(base, addresses, sizes), sizes.size == addresses.size
  require full.adds_blocks(after, addresses, freed)
  require freed.size >= addresses.size or not after.is_live(addresses[freed.size])
  claim after.has_state_of(base)

  // Every block is freed, and has the size that it was placed with.
  prove freed.size <= sizes.size

  if freed.size < sizes.size {
    spec missed = addresses[freed.size]
    prove full.is_live(missed) and not addresses[..freed.size].has(missed)
    prove after.is_live(missed)
  }

  prove every index in 0..sizes.size { freed[index] == sizes[index] }
  prove freed == sizes
}

proof fn old_places_are_free(
  full: Arena,
  base: Arena,
  arena: Arena,
  addresses: [Address],
  sizes: [Size],
) {
  require full.adds_blocks(base, addresses, sizes), arena.has_state_of(base)
  claim arena.has_spots_for(addresses, sizes)

  added_blocks_are_apart(full, base, addresses, sizes)

  prove every index, size in sizes { arena.fits_at(addresses[index], size) } by {
    old_place_is_free(full, arena, addresses[index])
  }
}

proof fn old_place_is_free(full: Arena, arena: Arena, address: Address) {
  require full.is_live(address), not arena.is_live(address), arena.capacity() == full.capacity()
  require every other: Address {
    not arena.is_live(other) or arena.block_size(other) == full.block_size(other)
  }

  claim arena.fits_at(address, full.block_size(address))

  block_is_in_place(full, address)
  prove every other in 0..address + full.block_size(address) {
    if arena.is_live(other) { other + arena.block_size(other) <= address }
  } by {
    blocks_never_overlap(full, other, address)
    blocks_never_overlap(full, address, other)
  }
}

proof fn blocks_are_back(
  full: Arena,
  base: Arena,
  same: Arena,
  after: Arena,
  addresses: [Address],
  sizes: [Size],
) {
  require full.adds_blocks(base, addresses, sizes), same.has_state_of(base)
  require after.adds_blocks(same, addresses, sizes)
  claim after.has_state_of(full) and after.largest_fit() == full.largest_fit()

  prove after.has_state_of(full)

  largest_fit_is_kept(after, full)
}

proof fn largest_fit_is_kept(before: Arena, after: Arena) {
  require after.has_state_of(before)
  claim after.largest_fit() >= before.largest_fit()

  spec size = before.largest_fit()
  space.largest_has_spot(before.space)
  request_is_judged(after, size)
  prove every word in 0..before.space.count() * 512 {
    if before.space.fits(word, size / 8) { after.fits_anywhere(size) }
  } by {
    same_spots(before, word * 8, size)
    prove after.fits_at(word * 8, size)
  }
}

// A gather whose blocks go to their new places.

proof fn blocks_have_moved(
  before: Arena,
  base: Arena,
  recorded: Arena,
  after: Arena,
  from: [Address],
  to: [Address],
  sizes: [Size],
) {
  require before.adds_blocks(base, from, sizes), recorded.adds_blocks(base, to, sizes)
  require from.size == sizes.size, to.size == sizes.size
  require identical(after.space, recorded.space), after.bytes_in_use == recorded.bytes_in_use
  require has_copies(recorded.contents, after.contents, from, to, sizes, sizes.size)
  claim after.has_moved(before, from, to)
}

// Blocks of one size. Their old places are enough spots for them all. Each goes at the start of a
// gap, where it can overlap only one of those spots, so enough are left for the rest.

proof fn spots_hold_them(arena: Arena, spots: Spots, sizes: [Size]) {
  require spots.addresses.size == sizes.size, every size in sizes { size == sizes[0] }
  require sizes.is_empty() or arena.are_spots(spots.addresses, sizes[0])
  claim arena.holds_equal_blocks(sizes)
}

proof fn old_places_hold_them(full: Arena, base: Arena, addresses: [Address], sizes: [Size]) {
  require full.adds_blocks(base, addresses, sizes), addresses.size == sizes.size
  claim if every size in sizes { size == sizes[0] } { base.holds_equal_blocks(sizes) }

  old_places_are_free(full, base, base, addresses, sizes)

  // The old places are the spots.
  if sizes.size > 0 and every size in sizes { size == sizes[0] } {
    spots_hold_them(base, Spots { addresses }, sizes)
  }
}

proof fn the_rest_still_fit(before: Arena, after: Arena, address: Address, sizes: [Size]) {
  require sizes.size > 0, before.holds_equal_blocks(sizes)

  spec size = sizes[0]

  require rounded(size) == size,
    after.adds_block(before, address, size),
    before.starts_gap(address, size)

  claim after.holds_equal_blocks(sizes[1..])

  prove every spots: Spots {
    if spots.addresses.size == sizes.size and before.are_spots(spots.addresses, size) {
      after.holds_equal_blocks(sizes[1..])
    }
  } by {
    spec lost = spots.addresses.find_where(spot => address <= spot < address + size) else 0
    one_spot_is_lost(before, after, address, size, spots.addresses, lost)
    spots_hold_them(after, Spots { addresses: spots.addresses.without(lost) }, sizes[1..])
  }
}

proof fn one_spot_is_lost(
  before: Arena,
  after: Arena,
  address: Address,
  size: Size,
  spots: [Address],
  lost: Int,
) {
  require rounded(size) == size,
    after.adds_block(before, address, size),
    before.starts_gap(address, size)
  require before.are_spots(spots, size), 0 <= lost < spots.size
  require every index, spot in spots { index == lost or not address <= spot < address + size }
  claim after.are_spots(spots.without(lost), size)
}
