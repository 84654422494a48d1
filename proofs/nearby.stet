// Ties the terms in the arena's claims to the marks that internal/space.stet is proved in.

part of nearby

proof fn footprint_is_rounded(size: Size) {
  claim layout.footprint(size) * 8 == rounded(size) and layout.may_lie_at(0, layout.footprint(size))
  claim max(size, 1) <= rounded(size) <= 1 << 56
}

proof fn same_spots(arena: Arena, address: Int, size: Size) {
  claim arena.fits_at(address, size)
    == (address % 8 == 0 and arena.space.fits(address / 8, layout.footprint(size)))

  // No block is left out, since none starts at -1.
  if address >= 0 and address % 8 == 0 {
    space.free_words_are_unused(arena.space, address / 8, layout.footprint(size), ignored: -1)
  }
}

proof fn same_gap_starts(arena: Arena, address: Int, size: Size) {
  require address % 8 == 0, arena.space.starts_gap(address / 8, layout.footprint(size))
  claim arena.starts_gap(address, size)

  prove every lower in address - rounded(size) + 1..address { not arena.fits_at(lower, size) } by {
    same_spots(arena, lower, size)
  }
}

proof fn request_is_judged(arena: Arena, size: Size) {
  spec words = layout.footprint(size)
  claim words * 8 == rounded(size)
    and max(size, 1) <= rounded(size) <= 1 << 56
    and layout.may_lie_at(0, words)
  claim 0 <= arena.bytes_in_use <= arena.capacity()
  claim (words > arena.space.most_words()) == (max(size, 1) > 8 * arena.space.most_words())
  claim if arena.fits_anywhere(size) { words <= arena.space.most_words() }

  space.total_is_bounded(arena.space)
  space.largest_is_a_size(arena.space)
  prove every address in 0..arena.capacity() {
    if arena.fits_at(address, size) { words <= arena.space.most_words() }
  } by {
    same_spots(arena, address, size)
    space.largest_covers_spot(arena.space, address / 8, words)
  }
}

proof fn spots_near(arena: Arena, hint: Address, size: Size) {
  spec words = layout.footprint(size)
  spec line = hint / 64 * 8
  spec page = hint / 4096 * 512
  claim arena.is_live(hint) == arena.space.is_live(hint)
  claim arena.fits_near(hint, 64, size)
    == (arena.is_live(hint) and words <= 8 and arena.space.fits_between(line, line + 8, words))

  claim arena.fits_near(hint, 4096, size)
    == (arena.is_live(hint) and words <= 512 and arena.space.fits_between(page, page + 512, words))

  if arena.is_live(hint) {
    prove every address in 0..arena.capacity() {
      if arena.fits_at(address, size) {
        (address / 64 != hint / 64
            or (words <= 8 and arena.space.fits_between(line, line + 8, words)))
          and (address / 4096 != hint / 4096
            or (words <= 512 and arena.space.fits_between(page, page + 512, words)))
      }
    } by {
      same_spots(arena, address, size)
    }

    prove every word in page..page + 512 {
      if arena.space.fits(word, words) {
        arena.fits_near(hint, 4096, size)
          and (word / 8 != hint / 64 or arena.fits_near(hint, 64, size))
      }
    } by {
      same_spots(arena, word * 8, size)
    }
  }
}

proof fn room_is_left(arena: Arena, address: Int, size: Size, room: Size) {
  require address % 8 == 0, arena.space.leaves_room(address, layout.footprint(size))
  require size <= room <= arena.size_with_relatives(size), arena.fits_anywhere(room)
  claim arena.fits_at(address, room)

  request_is_judged(arena, room)
  footprint_is_rounded(size)
  same_spots(arena, address, room)
}

proof fn placement_keeps_rules(arena: Arena, size: Size, near: Address?, address: Int) {
  spec words = layout.footprint(size)

  require address % 8 == 0,
    arena.space.fits(address / 8, words),
    arena.space.honors(near, address, words)

  claim arena.fits_at(address, size) and arena.fits_anywhere(size)
  claim if 1 <= size <= 64 { address / 64 == (address + size - 1) / 64 }
  claim if near is some(hint) and arena.fits_near(hint, 64, size) { address / 64 == hint / 64 }
  claim if near is some(hint) and arena.fits_near(hint, 4096, size) {
    address / 4096 == hint / 4096
  }

  claim if size <= 4096 and not (near is some(hint) and arena.fits_near(hint, 4096, size)) {
    every room in size..arena.size_with_relatives(size) + 1 {
      if arena.fits_anywhere(room) { arena.fits_at(address, room) }
    }
  } by {
    prove every room in size..arena.size_with_relatives(size) + 1 {
      if arena.fits_anywhere(room) { arena.fits_at(address, room) }
    } by {
      room_is_left(arena, address, size, room)
    }
  }

  same_spots(arena, address, size)
  if near is some(hint) { spots_near(arena, hint, size) }
}

proof fn block_is_in_place(arena: Arena, address: Address) {
  require arena.is_live(address)

  spec size = arena.block_size(address)
  claim 0 <= address and address + size <= arena.capacity() <= 1 << 56
  claim address % 8 == 0 and size % 8 == 0 and layout.may_lie_at(address / 8, size / 8)
  claim rounded(size) == size and layout.footprint(size) == size / 8

  space.block_is_whole(arena.space, address)
}

proof fn same_spots_without(arena: Arena, block: Address, address: Address, size: Size) {
  require arena.is_live(block)

  spec words = arena.block_size(block) / 8
  claim arena.fits_without(block, address, size)
    == (address % 8 == 0
      and arena.space.fits_without(block / 8, words, address / 8, layout.footprint(size)))

  if address >= 0 and address % 8 == 0 {
    space.free_words_are_unused(arena.space, address / 8, layout.footprint(size), block)
  }
}

proof fn resize_is_judged(arena: Arena, block: Address, size: Size) {
  require arena.is_live(block)

  spec word = block / 8
  spec words = arena.block_size(block) / 8
  spec wanted = layout.footprint(size)
  claim block % 8 == 0
    and arena.block_size(block) == words * 8
    and arena.space.has_block(word, words)
  claim wanted * 8 == rounded(size) and layout.may_lie_at(0, wanted)
  claim size <= rounded(size) <= 1 << 56
  claim every spot in 0..arena.capacity() {
    arena.fits_without(block, spot, size)
      == (spot % 8 == 0 and arena.space.fits_without(word, words, spot / 8, wanted))
  } by {
    same_spots_without(arena, block, spot, size)
  }

  // A block that shrinks can stay.
  claim if wanted <= words { arena.fits_without(block, block, size) }

  // If nothing fits yet, a spot has to overlap the block that's freed.
  claim arena.fits_anywhere(size) or every spot in 0..arena.capacity() {
    if arena.fits_without(block, spot, size) { word - wanted < spot / 8 < word + words }
  }

  space.block_is_whole(arena.space, block)
}

proof fn freed_spot_fits(before: Arena, freed: Arena, block: Address, spot: Address, size: Size) {
  require before.fits_without(block, spot, size)
  require freed.differs_only_at(before, block), not freed.is_live(block)
  claim rounded(rounded(size)) == rounded(size) and freed.fits_at(spot, rounded(size))
}
