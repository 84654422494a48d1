// What the marks on words say about whole blocks.

part of space

proof fn word_in_space(space: Space, word: Int) {
  require space.is_valid()
  claim if space.mark(word) is not :free { 0 <= word < space.count() * 512 }
  claim if space.mark(word) is :later { word > 0 and space.mark(word - 1) is not :free }

  parts_are_valid(space)
  word_in_context(space.pages, word)
  if 0 <= word < space.count() * 512 {
    if word >= 512 { page_facts(space, word / 512 - 1) }
  }
}

proof fn block_extent(space: Space, word: Int) {
  require space.is_valid(), 0 <= word < space.count() * 512
  decreases space.count() * 512 - word

  spec end = word + space.words_from(word)
  claim end <= space.count() * 512 and space.mark(end) is not :later
  claim every at in word + 1..end { space.mark(at) is :later }

  if space.mark(word + 1) is :later { block_extent(space, word + 1) }
}

pub proof fn block_is_measured(space: Space, address: Int) {
  require space.is_valid()

  spec end = address + space.block_size(address)
  claim space.is_live(address) == (space.block_size(address) > 0)
  claim if space.is_live(address) {
    0 <= address and end <= space.count() * 4096 and space.count() * 4096 <= 1 << 56
  }

  claim every other in address + 1..end { space.block_size(other) == 0 }
  claim every words in 1..space.count() * 512 + 1 {
    if space.has_block(address / 8, words) { space.words_from(address / 8) == words }
  } by {
    block_length(space, address / 8, words)
  }

  if space.is_live(address) { block_extent(space, address / 8) }
}

pub proof fn block_is_whole(space: Space, address: Int) {
  require space.is_valid(), space.is_live(address)
  claim space.has_block(address / 8, space.words_from(address / 8))

  block_is_measured(space, address)
  block_length(space, address / 8, space.words_at(address))
}

// The first word of the block that a word is in.
spec fn Space.start_of(self, word: Int) -> Int {
  decreases word

  if word > 0 and @mark(word) is :later { @start_of(word - 1) } else { word }
}

proof fn word_has_block(space: Space, word: Int) {
  require space.is_valid(), space.mark(word) is not :free, word >= 0
  decreases word

  spec start = space.start_of(word)
  claim 0 <= start <= word and space.mark(start) is :first
  claim start + space.words_from(start) == word + space.words_from(word)

  word_in_space(space, word)
  if space.mark(word) is :later { word_has_block(space, word - 1) }
}

// Words are free just when no block has them. Any block that starts at `ignored` counts as freed.
pub proof fn free_words_are_unused(space: Space, word: Int, words: Int, ignored: Int) {
  require space.is_valid(), word >= 0, words >= 1

  spec own = ignored / 8
  spec own_end = own + space.block_size(ignored) / 8
  spec are_unused = every other in 0..(word + words) * 8 {
    other == ignored or space.block_size(other) == 0 or other + space.block_size(other) <= word * 8
  }

  spec are_free = every at in word..word + words { space.mark(at) is :free or own <= at < own_end }
  claim are_unused == are_free

  block_is_measured(space, ignored)
  if are_unused {
    prove every at in word..word + words { space.mark(at) is :free or own <= at < own_end } by {
      if space.mark(at) is not :free {
        word_has_block(space, at)
        spec start = space.start_of(at)
        prove start * 8 + space.block_size(start * 8) > at * 8
      }
    }
  } else if are_free {
    prove every other in 0..(word + words) * 8 {
      other == ignored
        or space.block_size(other) == 0
        or other + space.block_size(other) <= word * 8
    } by {
      if other != ignored and space.is_live(other) and other + space.block_size(other) > word * 8 {
        block_extent(space, other / 8)
        prove space.mark(max(word, other / 8)) is :free
      }
    }
  }
}

proof fn other_block_is_kept(before: Space, after: Space, address: Int, words: Int, other: Int) {
  require after.places(before, address, words), other != address
  claim after.block_size(other) == before.block_size(other)

  spec word = other / 8
  if before.is_live(other) {
    spec length = before.words_from(word)
    block_extent(before, word)
    word_in_space(after, word + length)

    block_length(after, word, length)
  }
}

pub proof fn block_placed(before: Space, after: Space, address: Int, words: Int) {
  require after.places(before, address, words)

  spec capacity = before.count() * 4096
  claim after.count() == before.count() and after.spare_lines == before.spare_lines
  claim before.block_size(address) == 0 and after.block_size(address) == words * 8
  claim every other: Int {
    other == address or after.block_size(other) == before.block_size(other)
  } by {
    other_block_is_kept(before, after, address, words, other)
  }

  claim after.total_below(capacity) == before.total_below(capacity) + words * 8 by {
    total_grows(before, after, address, words, capacity)
  }

  new_block_size(before, after, address, words)
}

proof fn new_block_size(before: Space, after: Space, address: Int, words: Int) {
  require after.places(before, address, words)
  claim before.block_size(address) == 0 and after.block_size(address) == words * 8

  spec word = address / 8
  word_in_space(before, word + words)
  block_length(after, word, words)
}

proof fn total_step(space: Space, end: Int) {
  claim space.total_below(end)
    == if end <= 0 { 0 } else { space.total_below(end - 1) + space.block_size(end - 1) }
}

proof fn total_grows(before: Space, after: Space, address: Int, words: Int, end: Int) {
  require after.places(before, address, words), end >= 0
  decreases end
  claim after.total_below(end)
    == before.total_below(end) + if address < end { words * 8 } else { 0 }

  total_step(before, end)
  if end > 0 {
    total_grows(before, after, address, words, end - 1)
    if end - 1 == address {
      new_block_size(before, after, address, words)
    } else {
      other_block_is_kept(before, after, address, words, end - 1)
    }
  }
}

// The blocks that start below an address take no more than the memory up to where the last ends.
proof fn total_fits(space: Space, end: Int) {
  require space.is_valid(), 1 <= end <= space.count() * 4096
  decreases end

  spec word = (end - 1) / 8
  claim 0 <= space.total_below(end) <= 8 * (word + space.words_from(word))

  if end > 1 { total_fits(space, end - 1) }
}

pub proof fn total_is_bounded(space: Space) {
  require space.is_valid()

  spec capacity = space.count() * 4096
  claim 0 <= space.total_below(capacity) <= capacity

  if capacity > 0 { total_fits(space, capacity) }
}

// The index's largest gap is the largest spot.

pub proof fn largest_covers_spot(space: Space, word: Int, words: Int) {
  require space.is_valid(), space.fits(word, words)
  claim words <= space.most_words()

  spec first = word / 512
  page_facts(space, first)
  if words <= 512 {
    spot_in_page(space, word, words)
    largest_covers_room(space.vacancies, first)
  } else {
    prove every page in first..first + words / 512 { space.vacancies.room_in(page) == 512 } by {
      page_facts(space, page)
    }

    largest_covers_run(space.vacancies, first, first + words / 512)
  }
}

pub proof fn largest_is_a_size(space: Space) {
  require space.is_valid()

  spec largest = space.most_words()
  claim 0 <= largest <= 1 << 53 and (largest == 0 or may_lie_at(0, largest))

  largest_covers_room(space.vacancies, 0)
  largest_is_real(space.vacancies)
  prove every page in 0..space.count() {
    if space.vacancies.room_in(page) >= largest > 0 { may_lie_at(0, largest) }
  } by {
    page_facts(space, page)
    largest_covers_room(space.vacancies, page)
  }
}

pub proof fn largest_has_spot(space: Space) {
  require space.is_valid()

  spec largest = space.most_words()
  claim largest <= 0 or space.fits_between(0, space.count() * 512, largest)

  largest_is_a_size(space)
  if largest > 512 {
    spot_in_open_page(space, space.vacancies.first_run(largest / 512) * 512, largest)
  } else if largest > 0 {
    largest_is_real(space.vacancies)
    prove every page in 0..space.count() {
      if space.vacancies.room_in(page) >= largest {
        space.fits_between(0, space.count() * 512, largest)
      }
    } by {
      page_facts(space, page)
    }
  }
}
