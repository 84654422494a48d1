// An allocator that keeps linked structures close together.
//
// This file has the calls and their claims. The terms that the claims use are in terms.stet.

pub module

part terms
part internal/allocate_at, internal/gather, internal/resize
part proofs/gather, proofs/nearby, proofs/spread

import ./internal/layout { word_size }
import ./internal/meter
import ./internal/space { Space }
import ./internal/tally { Tally }

pub const line_size = layout.line_size
pub const page_size = layout.page_size

// The other claims spell these numbers out.
claim line_size == 64 and page_size == 4096

// Counts the lines and pages that a traversal touches.
pub type Meter = meter.Meter

// The position of a block's first byte in its arena's memory.
pub type Address = Int

// How many pages an arena has. The limit keeps its number of bytes a Size.
pub type PageCount = Int where 0 <= it <= (1 << 56) / page_size

// How many empty lines of its page a block without a hint leaves for its relatives.
pub type SpareLines = space.SpareLines

// Nothing fits a block of `size` bytes. The largest block that would fit has `largest` bytes.
pub data OutOfSpace { size: Int, largest: Int }

OutOfSpace is Shown {
  fn text(self) -> Text {
    "no room for {@size} bytes: the largest free spot has {@largest}"
  }
}

// No live block starts at this address.
pub data NotABlock { address: Address }

NotABlock is Shown {
  fn text(self) -> Text { "no block starts at address {@address}" }
}

// A gather's list has this address more than once.
pub data RepeatedBlock { address: Address }

RepeatedBlock is Shown {
  fn text(self) -> Text { "the block at address {@address} is repeated" }
}

// A fixed amount of memory, and the record of which parts are in use. The record is kept apart
// from the memory, so blocks have no headers, and a stray write can't damage the allocator.
//
// The calls that change one block are marked `simd` for the reason that internal/space.stet gives.
pub type Arena {
  contents: List<u8>,
  space: Space,
  // The total size of the live blocks, after rounding.
  pub readonly bytes_in_use: Int,
}
  // The masks, the count of further pages and the index agree, and each covers all of the memory.
  claim @space.is_valid() and @space.count() * 4096 == @contents.size
  claim @bytes_in_use == @space.total_below(@contents.size)

// An arena of up to `eager_limit` bytes takes all of its memory from the system at once, which
// makes following links much faster. A larger one takes each page when it's first written.
pub fn Arena.new(
  page_count: PageCount,
  spare_lines: SpareLines = 32,
  eager_limit: Size = 1 << 30,
) -> Arena {
  claim result.capacity() == page_count * 4096 and result.spare_lines() == spare_lines
  claim every address: Address { not result.is_live(address) }
  claim every byte in result.contents { byte == 0 }
  claim never panics

  contents = zeros(page_count * page_size, eager_limit)
  records = Space.new(page_count, spare_lines)
  Arena { contents, space: records, bytes_in_use: 0 }
}

// A list that's smaller than this has little to gain from huge pages.
const least_eager_size = 4 << 20

// Stet puts a large list in the system's huge pages if its items are written one by one. It leaves
// a list that's filled with zeros unwritten, in small pages, where random reads are much slower.
fn zeros(size: Size, eager_limit: Size) -> List<u8> {
  if least_eager_size <= size <= eager_limit {
    List.filled_by(size, _ => u8(0))
  } else {
    List.filled(size, u8(0))
  }
}

// Reserves at least `size` bytes, and returns their address.
//
// `near` is the address of a block that will be visited along with this one. The new block goes in
// the line where that one starts if it fits there, or else in the same page. If neither has room,
// or no live block starts at `near`, it's placed as if there were no hint: in a line of its own,
// with room after it for its relatives, or failing that in the largest gap.
pub simd fn Arena.allocate(edit self, size: Size, near: Address? = none) -> Address
    fails OutOfSpace {
  spec before = old self

  // The block goes where no other was, and is as large as it was asked to be.
  claim if succeeds { before.fits_at(result, size) and not before.is_live(result) }
  claim if succeeds {
    @block_size(result) == rounded(size) and @block_size(result) >= size
  }

  // No other block changes, and nor does any byte.
  claim if succeeds { @differs_only_at(before, result) }

  // A block no larger than a line never straddles two.
  claim if succeeds and 1 <= size <= 64 { result / 64 == (result + size - 1) / 64 }

  // If the hinted line has a fitting spot, the block goes there. The same is true of the page.
  claim if near is some(relative) and before.fits_near(relative, 64, size) {
    succeeds and result / 64 == relative / 64
  }

  claim if near is some(relative) and before.fits_near(relative, 4096, size) {
    succeeds and result / 4096 == relative / 4096
  }

  // Any other block of up to a page is followed by room for its relatives. If no spot has all of
  // that room, none has more than this one.
  claim if succeeds
      and size <= 4096
      and not (near is some(relative) and before.fits_near(relative, 4096, size)) {
    every room in size..@size_with_relatives(size) + 1 {
      if before.fits_anywhere(room) { before.fits_at(result, room) }
    }
  }

  // With no hint, the block goes at the start of a gap, so it doesn't split one.
  claim if succeeds and near is none { before.starts_gap(result, size) }

  // A request fails only if it fits nowhere, whatever its hint, and then nothing changes.
  claim fails == not before.fits_anywhere(size)
  claim fails == (max(size, 1) > before.largest_fit())
  claim if fails problem {
    problem.size == size and problem.largest == before.largest_fit()
  }

  claim if fails { identical(self, before) }

  claim never panics
  claim terminates
  claim never allocates

  words = layout.footprint(size)
  proof request_is_judged(self, size)
  if words > @space.largest() { fail OutOfSpace { size, largest: @largest_fit() } }
  @bytes_in_use += words * word_size

  // The caller is probably about to link the two blocks.
  if near is some(relative) { @contents.prefetch(relative) }
  address = @space.occupy(words, near)
  proof space.block_placed(before.space, @space, address, words)
  proof placement_keeps_rules(before, size, near, address)
  proof if near is none { same_gap_starts(before, address, size) }
  address
}

// Gives a block back. Its bytes stay as they are until someone else writes them.
pub simd fn Arena.free(edit self, address: Address) fails NotABlock {
  // Just the live blocks can be freed, and only once.
  claim succeeds == (old self).is_live(address)
  claim if succeeds { not @is_live(address) } else { identical(self, old self) }
  claim if fails problem { problem.address == address }

  // No other block changes, and nor does any byte.
  claim @differs_only_at(old self, address)

  claim never panics
  claim terminates
  claim never allocates

  if not @space.has_block_at(address) { fail NotABlock { address } }
  @space.release(address, edit @bytes_in_use)
  proof space.block_placed(@space, old @space, address, (old @space).words_from(address / 8))
}

// Moves a block closer to the one at `near`, and returns its address afterward. The caller has to
// rewrite any links to it.
//
// A block from outside the line where `near` starts goes to that line if it fits there. Failing
// that, one from outside its page goes to that page. It gets the spot that `allocate` would give.
// In any other case, such as a bad hint, nothing changes.
pub simd fn Arena.move(edit self, address: Address, near: Address) -> Address fails NotABlock {
  spec before = old self
  spec old_size = before.block_size(address)
  spec can_join_line = address / 64 != near / 64 and before.fits_near(near, 64, old_size)
  spec can_join_page = address / 4096 != near / 4096 and before.fits_near(near, 4096, old_size)

  // Just the live blocks can be moved.
  claim succeeds == before.is_live(address)
  claim if fails problem { problem.address == address and identical(self, before) }

  // The block goes to a fitting spot in the hint's line, or else in its page, or else it stays.
  claim if succeeds and can_join_line { result / 64 == near / 64 }
  claim if succeeds {
    if can_join_line or can_join_page {
      result / 4096 == near / 4096 and before.fits_at(result, old_size)
    } else {
      result == address and identical(self, before)
    }
  }

  // It keeps its size and its bytes, and nothing else changes.
  claim if succeeds { @has_moved(before, [address], [result]) }

  claim never panics
  claim terminates
  claim never allocates

  size = @size_of(address) else fail NotABlock { address }
  proof block_is_in_place(self, address)
  proof spots_near(self, near, size)
  if not @space.has_closer_spot(address, size / word_size, near) { return address }
  moved = @allocate(size, near) catch _ { never }
  @contents.copy_items(address, moved, size)
  @free(address) catch _ { never }
  moved
}

// Gives a block a new size, and returns its address afterward. If that has changed, the caller has
// to rewrite any links to it. Added bytes aren't cleared.
//
// The block stays if the bytes that it needs are free, and the rules on lines and pages allow its
// new size there, so one that shrinks always does. Otherwise it's copied to where `allocate` would
// put a request that's hinted at it, while its old place is still taken. If that would fail, its
// old place counts as free, and it goes to the lowest fitting spot, which overlaps that place.
pub simd fn Arena.resize(edit self, address: Address, size: Size) -> Address
    fails NotABlock | OutOfSpace {
  spec before = old self

  // Just the live blocks can be resized.
  claim if succeeds { before.is_live(address) }
  claim if fails NotABlock(problem) { problem.address == address and not before.is_live(address) }
  claim if fails OutOfSpace(problem) {
    before.is_live(address) and problem.size == size and problem.largest == before.largest_fit()
  }

  claim if fails { identical(self, before) }

  // It's out of space only if the new size would fit nowhere, even with its own place free.
  claim if fails OutOfSpace(_) {
    every spot in 0..before.capacity() { not before.fits_without(address, spot, size) }
  }

  // Shrinking never fails and never moves a block. One that grows only moves if it has to.
  claim if rounded(size) <= before.block_size(address) { succeeds and result == address }
  claim if succeeds {
    if before.fits_in_place(address, size) {
      result == address
    } else if before.fits_anywhere(size) {
      before.fits_at(result, size)
    } else {
      before.fits_without(address, result, size)
        and every lower in 0..result { not before.fits_without(address, lower, size) }
    }
  }

  // It has its new size and its old bytes, and nothing else changes.
  claim if succeeds {
    @block_size(result) == rounded(size) and @block_size(result) >= size
  }

  claim if succeeds { @has_resized(before, address, result) }

  claim never panics
  claim terminates
  claim never allocates

  old_size = @size_of(address) else fail NotABlock { address }
  words = layout.footprint(size)
  proof resize_is_judged(self, address, size)

  // The block stays where it is.
  if words * word_size == old_size { return address }
  if @space.can_keep_address(address, old_size / word_size, words) {
    @free(address) catch _ { never }
    proof freed_spot_fits(before, self, address, address, size)
    @allocate_at(address, words * word_size)
    return address
  }

  // It moves to a spot that's free already.
  proof request_is_judged(self, size)
  if words <= @space.largest() {
    moved = @allocate(size, near: address) catch _ { never }
    @contents.copy_items(address, moved, old_size)
    @free(address) catch _ { never }
    return moved
  }

  // It slides to a spot that overlaps its own place, or else it fits nowhere.
  @slide(address, size) else fail OutOfSpace { size, largest: @largest_fit() }
}

// Brings blocks together in the order in which they're listed, and returns their new addresses in
// that order. The caller has to rewrite any links to them.
//
// All of their old places count as free first. Each block then takes the lowest address after the
// one before it that its size allows. The first, and any that doesn't fit there, goes where a
// request with no hint would. But if that would put them in more lines and pages, added together,
// they all stay where they are. The call borrows memory for a copy of the blocks that move.
pub fn Arena.gather(edit self, addresses: [Address]) -> List<Address>
    fails NotABlock | RepeatedBlock | OutOfSpace {
  spec before = old self

  // Each block keeps its size and its bytes, and nothing else changes.
  claim if succeeds { @has_moved(before, addresses, result) }

  // The blocks never end up in more lines and pages, added together, than they were in.
  claim if succeeds { @spread(result) <= before.spread(addresses) }

  // If each block finds a place, they go there, unless that would make their spread larger. In
  // those places each one after the first follows the one before it, if that's free at its turn.
  claim if before.are_blocks(addresses) {
    (_, places) = before.with_places_tried(addresses)
    succeeds == (places.size == addresses.size)
  }

  claim if succeeds {
    (tried, places) = before.with_places_tried(addresses)
    if tried.spread(places) > before.spread(addresses) {
      result == addresses and @has_state_of(before) and @largest_fit() == before.largest_fit()
    } else {
      result == places and every index in 1..result.size { @follows(result, index) }
    }
  }

  // A failure leaves every block and every byte as it was.
  claim if fails {
    @has_state_of(before) and @largest_fit() == before.largest_fit()
  }

  // The first wrong entry decides, before any lack of space.
  claim if fails NotABlock(problem) {
    before.is_first_wrong(addresses, problem.address) and not before.is_live(problem.address)
  }

  claim if fails RepeatedBlock(problem) {
    before.is_first_wrong(addresses, problem.address) and before.is_live(problem.address)
  }

  claim if fails OutOfSpace(problem) {
    before.are_blocks(addresses)
      and problem.size > problem.largest
      and any address in addresses { before.block_size(address) == problem.size }
  }

  claim if succeeds { before.are_blocks(addresses) }

  // Blocks that all have one size never run out of space.
  spec have_one_size = every address in addresses {
    before.block_size(address) == before.block_size(addresses[0])
  }

  claim if before.are_blocks(addresses) and have_one_size { succeeds }

  claim never panics
  claim terminates

  sizes = @free_in_turn(addresses)
  spec freed = self

  // The list has a wrong entry.
  if addresses.get(sizes.size) is some(address) {
    proof old_places_are_free(before, freed, self, addresses, sizes)
    @put_back(addresses, sizes)
    proof blocks_are_back(before, freed, freed, self, addresses, sizes)

    // If it's live again, an earlier entry had freed it.
    if @space.has_block_at(address) { fail RepeatedBlock { address } }
    fail NotABlock { address }
  }

  proof added_blocks_are_apart(before, freed, addresses, sizes)
  proof old_places_hold_them(before, freed, addresses, sizes)
  placed = @place_in_turn(sizes)
  spec recorded = self

  // A block fits nowhere at its turn.
  if sizes.get(placed.size) is some(size) {
    largest = @largest_fit()
    @undo_gather(addresses, placed, sizes, proof_only(before), proof_only(freed))
    fail OutOfSpace { size, largest }
  }

  proof spread_has_two_parts(before, freed, addresses, sizes)
  proof spread_has_two_parts(self, freed, placed, sizes)

  // The new places would spread the blocks out, so they stay. Comparing takes `edit self` because
  // it counts in the pages' own masks, which it then restores.
  if @compare_spreads(addresses, placed, sizes) is :larger {
    @undo_gather(addresses, placed, sizes, proof_only(before), proof_only(freed))
    proof blocks_have_stayed(before, self, addresses)
    return copy addresses
  }

  // The blocks go to their new places.
  copy_blocks(edit @contents, addresses, placed, sizes)
  proof blocks_have_moved(before, freed, recorded, self, addresses, placed, sizes)
  proof same_spread(recorded, self, placed)
  placed
}

// The size of the block at an address, after rounding, or none if no live block starts there.
pub fn Arena.size_of(self, address: Address) -> Size? {
  claim (result is not none) == @is_live(address) and (result else 0) == @block_size(address)
  claim if result is some(size) { 0 <= address and address + size <= @capacity() }
  claim never panics

  proof space.block_is_measured(@space, address)

  if @space.has_block_at(address) { @space.words_at(address) * word_size } else { none }
}

// The size of the largest block that could be allocated now.
pub fn Arena.largest_fit(self) -> Int {
  claim result == 8 * @space.most_words()
  claim never panics
  claim terminates

  proof space.largest_is_a_size(@space)

  @space.largest() * word_size
}

// One block's bytes, to read or write, or none if no live block starts at the address.
pub fn Arena.bytes(self, address: Address) -> edit [u8]? {
  size = try @size_of(address)
  @contents[address..address + size]
}

// All of the memory, indexed by address. It doesn't check that a block is live, and so it doesn't
// touch the masks, which makes it the one to use in a hot traversal.
pub inline fn Arena.memory(self) -> edit [u8] { @contents[..] }

// No two live blocks share a byte, and each is inside the arena.
pub proof fn blocks_never_overlap(arena: Arena, first: Address, second: Address) {
  require arena.is_live(first)

  spec end = first + arena.block_size(first)
  claim 0 <= first < end <= arena.capacity()
  claim if arena.is_live(second) and first < second { end <= second }

  space.block_is_measured(arena.space, first)
}

// However a block came to its place, one that's no larger than a line never straddles two.
pub proof fn small_blocks_never_straddle(arena: Arena, address: Address) {
  require 0 < arena.block_size(address) <= 64
  claim address / 64 == (address + arena.block_size(address) - 1) / 64

  block_is_in_place(arena, address)
}
