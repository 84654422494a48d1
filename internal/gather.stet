// The steps of a gather. Only `copy_blocks` touches the blocks' bytes, so the rest can be undone.

part of nearby

// Frees the blocks in turn, and returns their sizes. It stops at an address where no block is live.
simd fn Arena.free_in_turn(edit self, addresses: [Address]) -> List<Size> {
  claim (old self).adds_blocks(self, addresses, result)
  claim result.size == addresses.size or not @is_live(addresses[result.size])
  claim never panics

  var sizes = List<Size>()
  sizes.reserve(addresses.size)
  for index, address in addresses {
    invariant sizes.size == index and (old self).adds_blocks(self, addresses, sizes)

    // `free` has to measure the block anyway, so this saves `size_of` from doing it again.
    in_use = @bytes_in_use
    @free(address) catch _ { break }
    sizes.push(in_use - @bytes_in_use)
  }

  sizes
}

// Undoes `free_in_turn`.
simd fn Arena.put_back(edit self, addresses: [Address], sizes: [Size]) {
  proved require @has_spots_for(addresses, sizes)
  claim @adds_blocks(old self, addresses, sizes)
  claim never panics

  for index, size in sizes {
    invariant @adds_blocks(old self, addresses, sizes[..index])

    spec earlier = self
    @allocate_at(addresses[index], size)
    proof one_more_added(old self, earlier, self, addresses, addresses, sizes, index)
  }
}

// Places blocks of these sizes in turn, and returns their addresses. It stops at one that fits
// nowhere.
simd fn Arena.place_in_turn(edit self, sizes: [Size]) -> List<Address> {
  proved require every size in sizes { rounded(size) == size }
  claim result.size <= sizes.size and @adds_blocks(old self, result, sizes[..result.size])
  claim every index in 1..result.size { @follows(result, index) }
  claim result.size == sizes.size or sizes[result.size] > @largest_fit()
  claim if (old self).holds_equal_blocks(sizes) { result.size == sizes.size }
  claim never panics

  var placed = List<Address>(), end: Size = 0
  placed.reserve(sizes.size)
  for index, size in sizes {
    // Just the blocks so far have been added, and each has followed the one before it if it could.
    invariant placed.size == index
      and @adds_blocks(old self, placed, sizes[..index])
      and every done in 1..placed.size { @follows(placed, done) }

    invariant if placed.last() is some(block) { end == block + @block_size(block) }

    // If the blocks have one size, there are still enough spots for the rest.
    invariant if (old self).holds_equal_blocks(sizes) { @holds_equal_blocks(sizes[index..]) }

    spec earlier = self
    address = @allocate_after(placed.last(), end, size) catch _ { break }
    proof one_more_added(old self, earlier, self, placed, placed + [address], sizes, index)
    proof blocks_still_follow(earlier, self, placed, address, size)
    proof if earlier.holds_equal_blocks(sizes[index..]) {
      the_rest_still_fit(earlier, self, address, sizes[index..])
    }

    proof block_is_in_place(self, address)
    placed.push(address)
    end = address + size
  }

  placed
}

// Places a block after one that ends at `end` if it fits there, or else as if it had no hint.
//
// The claims speak of the previous block, but the search only needs its end. The caller knows that
// already, and passing it saves measuring the block again.
inline fn Arena.allocate_after(edit self, previous: Address?, end: Size, size: Size) -> Address
    fails OutOfSpace {
  spec before = old self
  proved require rounded(size) == size
    and if previous is some(block) { @is_live(block) and end == block + @block_size(block) }
  claim if fails {
    identical(self, before) and size > @largest_fit() and not @fits_anywhere(size)
  }

  claim if succeeds {
    @adds_block(before, result, size) and before.starts_gap(result, size)
  }

  claim if succeeds and previous is some(block) { before.takes_next_spot(block, size, result) }
  claim never panics

  if previous is some(block) and @spot_after(block, end, size) is some(spot) {
    @allocate_at(spot, size)
    return spot
  }

  @allocate(size)
}

// The lowest allowed address after a block, if that's a fitting spot. As above, `block` is for the
// claims, and `end` for the search.
inline fn Arena.spot_after(self, block: Address, end: Size, size: Size) -> Address? {
  proved require @is_live(block) and end == block + @block_size(block) and rounded(size) == size
  claim if result is some(spot) { @fits_at(spot, size) and @starts_gap(spot, size) }
  claim @takes_next_spot(block, size, result)
  claim never panics

  proof next_spots_agree(self, block, size)
  @space.spot_after(end, size / word_size)
}

// Undoes `place_in_turn` and then `free_in_turn`. For the proof, `original` is the arena before
// both of those, and `base` is the arena between them.
inline fn Arena.undo_gather(
  edit self,
  addresses: [Address],
  placed: [Address],
  sizes: [Size],
  original: ProofOnly<Arena>,
  base: ProofOnly<Arena>,
) {
  proved require original.adds_blocks(base, addresses, sizes)
  proved require placed.size <= sizes.size and @adds_blocks(base, placed, sizes[..placed.size])
  claim @has_state_of(original) and @largest_fit() == original.largest_fit()
  claim never panics

  _freed_sizes = @free_in_turn(placed)
  spec freed = self
  proof blocks_are_gone(old self, base, self, placed, sizes[..placed.size], _freed_sizes)
  proof old_places_are_free(original, base, self, addresses, sizes)
  @put_back(addresses, sizes)
  proof blocks_are_back(original, base, freed, self, addresses, sizes)
}

type NewSpread = larger | no_larger

// Compares the blocks' spread at `to` with their spread at `from`. It lends the pages' masks to a
// tally, so it edits the arena, but leaves it exactly as it was.
fn Arena.compare_spreads(edit self, from: [Address], to: [Address], sizes: [Size]) -> NewSpread {
  proved require lie_in_pages(from, sizes, @capacity()) and lie_in_pages(to, sizes, @capacity())
  claim (result is :larger) == (spread_of_small(to, sizes) > spread_of_small(from, sizes))
  claim identical(self, old self)
  claim never panics

  proof count_so_far(Tally.new(), to, sizes, 0)

  if to == from { return :no_larger }
  edit borrowed = @space.lend_masks()
  new_spread = small_spread(edit borrowed, to, sizes, limit: Int.max_value())
  old_spread = small_spread(edit borrowed, from, sizes, limit: new_spread)
  if new_spread > old_spread { :larger } else { :no_larger }
}

// The spread of the blocks that are smaller than a page, or `limit` if that's less. The others have
// whole pages to themselves wherever they are, and counting those would take unbounded work.
simd fn small_spread(edit borrowed: [u64], addresses: [Address], sizes: [Size], limit: Int) -> Int {
  proved require lie_in_pages(addresses, sizes, borrowed.size * 4096) and borrowed.size <= 1 << 44
  claim result == min(spread_of_small(addresses, sizes), limit) and borrowed == old borrowed
  claim never panics

  // A page's blocks with no empty line between them are touched together, which is much faster.
  var counter = Tally.new(), start = 0, end = 0
  for index, size in sizes {
    invariant 0 <= start <= end <= borrowed.size * 4096 and (start < end or end == 0)
    invariant awaits_touch(counter.touched_lines, start, end, addresses, sizes[..index], 64)
    invariant awaits_touch(counter.touched_pages, start, end, addresses, sizes[..index], 4096)

    // The bytes that await a touch are in one page, and the masks can still be restored.
    invariant start % 4096 + end - start <= 4096
    invariant counter.is_indexed_by(borrowed) and counter.originals(borrowed) == old borrowed

    if size >= page_size { continue }
    address = addresses[index]
    if not end <= address <= end.round_up(line_size) or address % page_size == 0 {
      counter.touch(edit borrowed, start, end - start)
      proof count_so_far(counter, addresses, sizes, index)
      if counter.spread() >= limit {
        counter.restore(edit borrowed)
        return limit
      }

      start = address
    }

    end = address + size
  }

  counter.touch(edit borrowed, start, end - start)
  proof count_so_far(counter, addresses, sizes, sizes.size)
  counter.restore(edit borrowed)
  min(counter.spread(), limit)
}

// One block's new place may be another's old one, so all that move are read before any is written.
fn copy_blocks(edit memory: [u8], from: [Address], to: [Address], sizes: [Size]) {
  spec before = old memory
  proved require are_apart(from, sizes, memory.size) and are_apart(to, sizes, memory.size)
  proved require sizes.sum() <= memory.size
  claim has_copies(before, memory, from, to, sizes, sizes.size)
  claim never panics

  var total = 0
  for index, size in sizes {
    invariant total == moving_size(from, to, sizes[..index]) and 0 <= total <= sizes[..index].sum()

    if to[index] != from[index] { total += size }
  }

  var saved = List<u8>()
  saved.reserve(total)
  for index, size in sizes {
    invariant saved.size == moving_size(from, to, sizes[..index]) <= sizes[..index].sum()
    invariant every done in 0..index {
      to[done] == from[done]
        or is_copy(memory, from[done], saved, moving_size(from, to, sizes[..done]), sizes[done])
    }

    if to[index] != from[index] { saved.extend(memory[from[index]..from[index] + size]) }
  }

  var start = 0
  for index, size in sizes {
    invariant start == moving_size(from, to, sizes[..index])
    invariant has_copies(before, memory, from, to, sizes, index)

    if to[index] == from[index] { continue }
    memory[to[index]..to[index] + size].copy_from(saved[start..start + size])
    start += size
  }
}

// For claims: the arena's records after a gather's first two steps, and the places that it chose.
fn Arena.with_places_tried(self, addresses: [Address]) -> (Arena, List<Address>) {
  claim never panics

  var tried = copy self
  sizes = tried.free_in_turn(addresses)
  proof added_blocks_are_apart(self, tried, addresses, sizes)
  places = tried.place_in_turn(sizes)
  (tried, places)
}

// In what follows, the lists describe as many blocks as there are sizes.

// Whether `chosen` is the lowest address that's allowed after a block, if that's a fitting spot.
spec fn Arena.takes_next_spot(self, block: Address, size: Int, chosen: Address?) -> Bool {
  from = block + @block_size(block)
  every spot in from..@capacity() {
    if is_lowest_allowed(spot, from, size) and @fits_at(spot, size) { chosen == spot }
  }
}

// Whether this is `base`, with these blocks as well.
spec fn Arena.adds_blocks(self, base: Arena, addresses: [Address], sizes: [Size]) -> Bool {
  opaque
  sizes.size <= addresses.size
    and are_distinct(addresses[..sizes.size])
    and @contents == base.contents
    and @spare_lines() == base.spare_lines()
    and @bytes_in_use == base.bytes_in_use + sizes.sum()
    and (every index, size in sizes {
      size > 0 and @block_size(addresses[index]) == size and base.block_size(addresses[index]) == 0
    })
    and every other: Address {
      addresses[..sizes.size].has(other) or @block_size(other) == base.block_size(other)
    }
}

// Whether these blocks could all be placed, in any order.
spec fn Arena.has_spots_for(self, addresses: [Address], sizes: [Size]) -> Bool {
  opaque
  are_apart(addresses, sizes, @capacity())
    and every index, size in sizes { rounded(size) == size and @fits_at(addresses[index], size) }
}

// Unlike a List, this has no limit on its size for a proof to meet.
spec data Spots { addresses: List<Address> }

// Whether the sizes are all the same, and there's a separate fitting spot for each.
spec fn Arena.holds_equal_blocks(self, sizes: [Size]) -> Bool {
  opaque
  sizes.is_empty()
    or ((every size in sizes { size == sizes[0] }) and any spots: Spots {
      spots.addresses.size == sizes.size and @are_spots(spots.addresses, sizes[0])
    })
}

spec fn Arena.are_spots(self, spots: [Address], size: Int) -> Bool {
  opaque
  every index, spot in spots {
    @fits_at(spot, size) and every earlier in 0..index { (spots[earlier] - spot).abs() >= size }
  }
}

// Whether the blocks are inside the memory, and no two share a byte.
spec fn are_apart(addresses: [Address], sizes: [Size], capacity: Int) -> Bool {
  sizes.size <= addresses.size and every index, size in sizes {
    0 <= addresses[index] <= capacity - size and every earlier in 0..index {
      addresses[earlier] + sizes[earlier] <= addresses[index]
        or addresses[index] + size <= addresses[earlier]
    }
  }
}

// The same, but no block is empty, and each that's smaller than a page is inside one.
spec fn lie_in_pages(addresses: [Address], sizes: [Size], capacity: Int) -> Bool {
  are_apart(addresses, sizes, 1 << 56) and every index, size in sizes {
    0 < size <= capacity - addresses[index]
      and (size >= 4096 or addresses[index] % 4096 + size <= 4096)
  }
}

// The total size of the blocks that get a new address.
spec fn moving_size(from: [Address], to: [Address], sizes: [Size]) -> Int {
  decreases sizes.size

  size = sizes.last() else return 0
  last = sizes.size - 1
  moving_size(from, to, sizes[..last]) + if to.get(last) == from.get(last) { 0 } else { size }
}

// Whether the first `count` blocks have been copied, and nothing else has been written.
spec fn has_copies(
  before: [u8],
  after: [u8],
  from: [Address],
  to: [Address],
  sizes: [Size],
  count: Int,
) -> Bool {
  after.size == before.size
    and count <= min(sizes.size, min(from.size, to.size))
    and (every index in 0..count { is_copy(before, from[index], after, to[index], sizes[index]) })
    and every at in 0..after.size {
      after[at] == before[at]
        or any index in 0..count { to[index] <= at < to[index] + sizes[index] }
    }
}
