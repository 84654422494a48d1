part of space

// How one page's masks relate to the whole.

proof fn parts_are_valid(space: Space) {
  require space.is_valid()
  claim space.has_valid_parts()
}

proof fn page_facts(space: Space, page: Int) {
  require space.is_valid(), 0 <= page < space.count()
  claim space.has_valid_parts() and space.has_right_run(page) and space.has_right_room(page)
  claim is_later(space.later(), page) or space.pages.has_room(page, space.vacancies.room_in(page))
  claim space.further(page) >= 0 and page + space.further(page) < space.count()
  claim if is_later(space.later(), page) {
    space.pages.fits(page * 512, 512) and space.further(page) == 0
  }

  claim if not is_later(space.later(), page) {
    is_run(space.later(), page, page + space.further(page))
  }

  claim if space.further(page) > 0 { space.pages.has_block(page * 512, 512) }
  claim if not is_later(space.later(), page) {
    is_later(space.later(), page + 1) == (space.further(page) > 0)
  }
}

proof fn start_in_page(space: Space, word: Int) {
  require space.is_valid()
  claim space.has_valid_parts()
    and (space.mark(word) is :first) == (space.pages.mark(word) is :first)
  claim if space.mark(word) is :first {
    0 <= word and space.vacancies.is_open(word / 512) and space.pages.is_shared(word / 8)
  }

  if 0 <= word < space.count() * 512 { page_facts(space, word / 512) }
}

proof fn spot_in_page(space: Space, word: Int, words: Int) {
  require space.has_valid_parts(), words <= 512
  claim space.fits(word, words)
    == (space.pages.fits(word, words) and not is_later(space.later(), word / 512))
}

proof fn hinted_spots(space: Space, relative: Int, words: Int) {
  require space.is_valid(), may_lie_at(0, words)

  spec page = relative / 4096
  spec line = relative / 64
  claim space.has_valid_parts()
    and space.is_live(relative) == (relative % 8 == 0 and space.pages.mark(relative / 8) is :first)
  claim if space.is_live(relative) {
    relative >= 0 and space.vacancies.is_open(page) and space.pages.is_shared(line)
  }

  claim if space.is_live(relative) and words <= 512 {
    space.fits_between(page * 512, page * 512 + 512, words) == space.pages.has_spot(page, words)
      and space.pages.has_spot(page, words) == (space.vacancies.room_in(page) >= words)
      and space.fits_between(line * 8, line * 8 + 8, words)
        == space.pages.has_spot_in_line(line, words)
      and (space.pages.has_spot(page, words) or not space.pages.has_spot_in_line(line, words))
      and (space.pages.has_spot(page, words) or words > 8 or not space.pages.has_spot(page, 8))
  }

  start_in_page(space, relative / 8)
  if space.is_live(relative) and words <= 512 {
    page_facts(space, page)
    prove every word in page * 512..page * 512 + 512 {
      space.fits(word, words) == space.pages.fits(word, words)
    }
  }
}

// Measuring a block.

proof fn whole_block(space: Space, word: Int, words: Int) {
  require space.is_valid(), space.pages.has_block(word, words)

  spec page = word / 512
  claim words <= 512 and 0 <= space.further(page) < space.count() - page
  claim space.has_block(word, if words < 512 { words } else { (1 + space.further(page)) * 512 })

  page_facts(space, page)
  if space.further(page) > 0 {
    spec end = (page + space.further(page) + 1) * 512
    word_in_context(space.pages, end)
  }
}

proof fn block_length(space: Space, word: Int, words: Int) {
  require words >= 1, word + words <= space.count() * 512, space.mark(word + words) is not :later
  require every at in word + 1..word + words { space.mark(at) is :later }
  decreases words
  claim space.words_from(word) == words

  if words > 1 { block_length(space, word + 1, words - 1) }
}

proof fn block_in_page(space: Space, word: Int, words: Int) {
  require space.is_valid(), space.has_block(word, words), words <= 512
  claim space.has_valid_parts()
    and space.pages.has_block(word, words)
    and space.vacancies.is_open(word / 512)
  claim space.further(word / 512) == 0 and not is_later(space.later(), word / 512 + 1)

  page_facts(space, word / 512)
}

proof fn block_is_run(space: Space, word: Int, words: Int) {
  require space.is_valid(), space.has_block(word, words), words > 512

  spec page = word / 512
  claim space.has_valid_parts() and space.pages.has_block(word, 512)
  claim space.further(page) == words / 512 - 1
    and is_run(space.later(), page, page + words / 512 - 1)

  page_facts(space, page)
  whole_block(space, word, 512)
}

// Changing one page.

spec fn Space.has_marks_of(self, other: Space) -> Bool {
  @pages == other.pages
    and @further_pages == other.further_pages
    and @later() == other.later()
    and @spare_lines == other.spare_lines
}

// Whether all is right, but that the index may give one page more room than it has.
spec fn Space.awaits_measuring(self, page: Int) -> Bool {
  @has_valid_parts()
    and @vacancies.is_open(page)
    and (every other in 0..@count() {
      @has_right_run(other) and (other == page or @has_right_room(other))
    })
    and every words in @vacancies.room_in(page) + 1..513 { not @pages.has_spot(page, words) }
}

proof fn same_page(before: Pages, after: Pages, page: Int, room: Int) {
  require before.is_valid(),
    after.is_valid(),
    before.count() == after.count(),
    0 <= page < before.count()
  require every word in page * 512..page * 512 + 512 { after.mark(word) == before.mark(word) }
  claim after.has_room(page, room) == before.has_room(page, room)
  claim after.fits(page * 512, 512) == before.fits(page * 512, 512)
  claim after.has_block(page * 512, 512) == before.has_block(page * 512, 512)

  word_in_context(before, page * 512 + 512)
  word_in_context(after, page * 512 + 512)
  prove every words in 1..513 { after.has_spot(page, words) == before.has_spot(page, words) }
}

// The pages that a change inside another one leaves alone.
proof fn other_page(before: Space, after: Space, page: Int) {
  require before.has_valid_parts(),
    after.has_valid_parts(),
    after.count() == before.count(),
    0 <= page < before.count()
  require after.later() == before.later(), after.further_pages == before.further_pages
  require every word in page * 512..page * 512 + 512 {
    after.pages.mark(word) == before.pages.mark(word)
  }

  claim after.has_right_run(page) == before.has_right_run(page)
  claim after.vacancies.room_in(page) != before.vacancies.room_in(page)
    or after.has_right_room(page) == before.has_right_room(page)

  same_page(before.pages, after.pages, page, before.vacancies.room_in(page))
}

proof fn room_recorded(before: Space, after: Space, page: Int) {
  require before.awaits_measuring(page), after.has_marks_of(before)
  require after.vacancies.records(before.vacancies, page, after.vacancies.room_in(page))
  require after.pages.has_room(page, after.vacancies.room_in(page))
  claim after.is_valid()
}

// Adding a block takes away just the spots that overlap it.
proof fn spots_after_adding(before: Pages, after: Pages, word: Int, words: Int, size: Int) {
  require after.adds(before, word, words)

  spec page = word / 512
  claim if after.has_spot(page, size) { before.has_spot(page, size) }
  claim if before.has_spot(page, size)
      and (every start in word - size + 1..word + words { not before.fits(start, size) }) {
    after.has_spot(page, size)
  }
}

proof fn added_in_page(before: Space, after: Space, word: Int, words: Int) {
  spec page = word / 512

  require before.is_valid(),
    before.vacancies.is_open(page),
    after.pages.adds(before.pages, word, words)
  require after.vacancies == before.vacancies,
    after.further_pages == before.further_pages,
    after.spare_lines == before.spare_lines

  claim after.awaits_measuring(page) and after.adds_marks(before, word, words)

  page_facts(before, page)
  prove every other in 0..after.count() {
    after.has_right_run(other) and (other == page or after.has_right_room(other))
  } by {
    if other != page { other_page(before, after, other) }
  }

  prove every size in before.vacancies.room_in(page) + 1..513 {
    not after.pages.has_spot(page, size)
  } by {
    spots_after_adding(before.pages, after.pages, word, words, size)
  }
}

proof fn placed_in_page(before: Space, after: Space, placed: Placed, words: Int) {
  spec page = placed.address / 4096

  require before.is_valid(),
    before.vacancies.is_open(page),
    after.pages.records(before.pages, placed, words)
  require after.vacancies == before.vacancies,
    after.further_pages == before.further_pages,
    after.spare_lines == before.spare_lines

  claim after.awaits_measuring(page) and after.adds_marks(before, placed.address / 8, words)
  claim placed.gap == after.vacancies.room_in(page) or after.is_valid()

  spec room = before.vacancies.room_in(page)
  added_in_page(before, after, placed.address / 8, words)
  if placed.gap < room {
    spots_after_adding(before.pages, after.pages, placed.address / 8, words, room)
  }
}

proof fn page_has_gap(before: Space, after: Space, page: Int, gap: Int) {
  require before.is_valid(),
    after.has_marks_of(before),
    after.vacancies.is_valid(),
    after.vacancies.has_pages_of(before.vacancies)
  require after.vacancies.is_open(page),
    1 <= gap <= after.vacancies.room_in(page),
    gap % 8 == 0 or gap == before.most_words()
  claim after.is_valid() and after.pages.has_spot(page, gap)

  largest_covers_room(before.vacancies, page)
}

proof fn removed_from_page(before: Space, after: Space, word: Int, words: Int, gap: Int) {
  spec page = word / 512
  spec room = before.vacancies.room_in(page)

  require before.is_valid(), before.vacancies.is_open(page), before.further(page) == 0
  require before.pages.adds(after.pages, word, words), after.pages.has_gap_around(word, words, gap)
  require after.further_pages == before.further_pages, after.spare_lines == before.spare_lines
  require after.vacancies.records(before.vacancies, page, max(room, gap))

  claim after.is_valid() and before.adds_marks(after, word, words)

  page_facts(before, page)
  spot_in_page(after, word, words)
  prove 1 <= gap <= 512
  spots_after_adding(after.pages, before.pages, word, words, room)
  prove every size in max(room, gap) + 1..513 { not after.pages.has_spot(page, size) }

  prove every other in 0..after.count() {
    after.has_right_run(other) and after.has_right_room(other)
  } by {
    if other != page { other_page(before, after, other) }
  }
}

// Blocks of several pages.

proof fn full_page(pages: Pages, page: Int) {
  require every word in page * 512..page * 512 + 512 { pages.mark(word) is not :free }
  claim pages.has_room(page, 0)
}

proof fn page_is_empty(space: Space, page: Int) {
  require space.is_valid(), space.vacancies.room_in(page) == 512
  claim space.vacancies.is_open(page) and space.pages.fits(page * 512, 512)
  claim space.further(page) == 0 and not is_later(space.later(), page + 1)

  page_facts(space, page)
}

proof fn run_is_empty(space: Space, first: Int, last: Int) {
  require space.is_valid(),
    first <= last,
    every page in first..last + 1 { space.vacancies.room_in(page) == 512 }
  claim space.vacancies.may_set_run(first, last, true) and space.pages.fits(first * 512, 512)

  page_is_empty(space, first)
  page_is_empty(space, last)
}

// Whether `taken` is `open`, with a block on these pages.
spec fn adds_pages(taken: Space, open: Space, first: Int, last: Int) -> Bool {
  taken.has_valid_parts()
    and open.has_valid_parts()
    and first < last
    and taken.spare_lines == open.spare_lines
    and taken.pages.adds(open.pages, first * 512, 512)
    and later_pages.adds_run(taken.later(), open.later(), first, last)
    and (every page in 0..open.count() {
      page == first or taken.further(page) == open.further(page)
    })
    and taken.further(first) == last - first
    and open.further(first) == 0
    and every page in 0..open.count() {
      if first <= page <= last {
        taken.vacancies.room_in(page) == 0 and open.vacancies.room_in(page) == 512
      } else {
        taken.vacancies.room_in(page) == open.vacancies.room_in(page)
      }
    }
}

proof fn page_outside_run(taken: Space, open: Space, first: Int, last: Int, page: Int) {
  require adds_pages(taken, open, first, last), 0 <= page < open.count(), not first <= page <= last
  claim taken.has_right_run(page) == open.has_right_run(page)
  claim taken.has_right_room(page) == open.has_right_room(page)

  same_page(open.pages, taken.pages, page, open.vacancies.room_in(page))
}

proof fn marks_of_run(taken: Space, open: Space, first: Int, last: Int) {
  require adds_pages(taken, open, first, last),
    every page in first..last + 1 { open.pages.fits(page * 512, 512) }
  claim taken.adds_marks(open, first * 512, (last - first + 1) * 512)

  prove every at in first * 512..last * 512 + 512 { open.mark(at) is :free } by {
    prove open.pages.fits(at / 512 * 512, 512) and not is_later(open.later(), at / 512)
  }
}

proof fn run_added(before: Space, after: Space, first: Int, last: Int) {
  require before.is_valid(),
    before.vacancies.may_set_run(first, last, true),
    first < last,
    after.vacancies.is_valid()
  require after.spare_lines == before.spare_lines, after.pages.adds(before.pages, first * 512, 512)
  require after.later() == with_run(before.later(), first, last, true),
    after.further_pages.size == before.further_pages.size
  require every page in 0..before.count() {
    after.further(page) == if page == first { last - first } else { before.further(page) }
  }

  require every page in 0..before.count() {
    after.vacancies.room_in(page)
      == if first <= page <= last { 0 } else { before.vacancies.room_in(page) }
  }

  claim after.is_valid() and after.adds_marks(before, first * 512, (last - first + 1) * 512)

  prove every page in first..last + 1 {
    before.vacancies.is_open(page)
      and before.further(page) == 0
      and before.pages.fits(page * 512, 512)
  } by {
    page_is_empty(before, page)
  }

  full_page(after.pages, first)
  prove after.pages.has_block(first * 512, 512)
  prove every page in 0..after.count() {
    after.has_right_run(page) and after.has_right_room(page)
  } by {
    if first < page <= last { same_page(before.pages, after.pages, page, 0) }
    if not first <= page <= last { page_outside_run(after, before, first, last, page) }
  }
}

proof fn run_removed(before: Space, after: Space, first: Int, last: Int) {
  require before.is_valid(),
    is_run(before.later(), first, last),
    first < last,
    before.further(first) == last - first,
    after.vacancies.is_valid()
  require after.spare_lines == before.spare_lines, before.pages.adds(after.pages, first * 512, 512)
  require after.later() == with_run(before.later(), first, last, false),
    after.further_pages.size == before.further_pages.size
  require every page in 0..before.count() {
    after.further(page) == if page == first { 0 } else { before.further(page) }
  }

  require every page in 0..before.count() {
    after.vacancies.room_in(page)
      == if first <= page <= last { 512 } else { before.vacancies.room_in(page) }
  }

  claim after.is_valid() and before.adds_marks(after, first * 512, (last - first + 1) * 512)

  full_page(before.pages, first)
  prove every page in first..last + 1 {
    after.further(page) == 0 and after.pages.fits(page * 512, 512)
  }

  marks_of_run(before, after, first, last)
  prove every page in 0..after.count() {
    after.has_right_run(page) and after.has_right_room(page)
  } by {
    if not first <= page <= last { page_outside_run(before, after, first, last, page) }
  }
}

proof fn new_is_valid(space: Space) {
  require space.has_valid_parts(),
    every word in 0..space.count() * 512 { space.pages.mark(word) is :free }
  require every page in 0..space.count() {
    space.vacancies.is_open(page)
      and space.vacancies.room_in(page) == 512
      and space.further(page) == 0
  }

  claim space.is_valid() and every word in 0..space.count() * 512 { space.mark(word) is :free }

  prove every page in 0..space.count() {
    space.has_right_run(page) and space.has_right_room(page)
  } by {
    prove space.pages.fits(page * 512, 512) and not is_later(space.later(), page + 1)
  }
}

// A spot at a given address.

proof fn next_page_is_open(space: Space, end: Int, start: Int) {
  require space.is_valid(), space.mark(end) is not :later
  require 0 <= end <= start < space.count() * 512, start < end + 512
  claim space.vacancies.is_open(start / 512)
}

proof fn spot_in_open_page(space: Space, word: Int, words: Int) {
  spec first = word / 512

  require space.is_valid(), word >= 0, space.vacancies.is_open(first), may_lie_at(word, words)

  claim space.has_valid_parts()
  claim if words <= 512 { space.fits(word, words) == space.pages.fits(word, words) }
  claim if words > 512 {
    space.fits(word, words)
      == every page in first..first + words / 512 { space.vacancies.room_in(page) == 512 }
  }

  if words <= 512 {
    spot_in_page(space, word, words)
  } else if space.fits(word, words) {
    prove every page in first..first + words / 512 { space.vacancies.room_in(page) == 512 } by {
      page_facts(space, page)
    }
  } else if every page in first..first + words / 512 { space.vacancies.room_in(page) == 512 } {
    page_is_empty(space, first + words / 512 - 1)
    prove every at in word..word + words { space.mark(at) is :free }
  }
}

// Searching as if a block were freed.

proof fn spots_without_in_page(space: Space, word: Int, words: Int, wanted: Int) {
  require space.is_valid(), space.has_block(word, words), words <= wanted, may_lie_at(0, wanted)

  spec page = word / 512
  spec own = min(words, 512)
  claim space.has_valid_parts() and space.vacancies.is_open(page)
  claim space.pages.has_block(word, own)
  claim every start in page * 512..page * 512 + 512 {
    space.pages.fits_without(word, own, start, min(wanted, 512))
      == space.fits_without(word, words, start, min(wanted, 512))
  }

  claim every start in word - wanted + 1..word + words {
    if space.fits_without(word, words, start, wanted) {
      if wanted <= 512 {
        start / 512 == page
      } else {
        space.fits_without(word, words, page * 512, 512)
      }
    }
  }
}

proof fn page_is_free(space: Space, page: Int) {
  require space.is_valid()
  claim (space.vacancies.room_in(page) == 512) == space.fits(page * 512, 512)

  if 0 <= page < space.count() { page_facts(space, page) }
}

// The empty pages before the block's begin at `first`.
proof fn pages_without_block(space: Space, word: Int, words: Int, wanted: Int, first: Int) {
  spec page = word / 512

  require space.is_valid(), space.has_block(word, words), may_lie_at(0, wanted), wanted > 512
  require space.fits_without(word, words, page * 512, 512), 0 <= first <= page
  require space.vacancies.room_in(first - 1) != 512
  require every other in first..page { space.vacancies.room_in(other) == 512 }

  spec end = page * 512 + max(words, 512)
  spec has_room = space.has_free_words(end, first * 512 + wanted)
  claim end <= space.count() * 512 and space.mark(end) is not :later
  claim if has_room { space.fits_without(word, words, first * 512, wanted) }
  claim every start in word - wanted + 1..word + words {
    if space.fits_without(word, words, start, wanted) { has_room and first * 512 <= start }
  }

  word_in_space(space, end)
  page_is_free(space, first - 1)
}

// A block with no hint goes at the start of a gap.

proof fn gap_starts_in_page(space: Space, word: Int, words: Int, gap: Int) {
  require space.is_valid(), space.pages.fits(word, gap), words <= gap <= 512
  require every lower in word - gap + 1..word { not space.pages.fits(lower, gap) }
  claim space.starts_gap(word, words)

  prove every lower in word - words + 1..word { not space.fits(lower, words) } by {
    spot_in_page(space, lower, words)
  }
}

proof fn run_starts_gap(space: Space, first: Int, count: Int) {
  require space.is_valid(), count >= 2, space.vacancies.room_in(first - 1) != 512
  claim space.starts_gap(first * 512, count * 512)

  prove not space.fits((first - 1) * 512, 512)
}
