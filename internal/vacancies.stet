// An index of how much room each page has, which finds the first page with enough, or the first of
// several empty pages in a row. Most changes only write the page's own entry, and no call walks
// more than once between a leaf and the root of each of its two trees.

import ./layout { words_per_page }
import ./rooms { Room, Rooms }
import ./runs { Runs }

pub type Vacancies {
  rooms: Rooms,
  runs: Runs,
  // The largest gap anywhere, in words. It's either inside one page, or several whole pages.
  pub readonly largest: Int,
}

// Every page starts out empty.
pub fn Vacancies.new(page_count: Size) -> Vacancies {
  Vacancies {
    rooms: Rooms.new(page_count),
    runs: Runs.new(page_count),
    largest: page_count * words_per_page,
  }
}

// The largest gap in a page, unless it's one of a run's later pages.
pub inline fn Vacancies.room(self, page: Size) -> Int { @rooms.of(page) }

// The first page with a gap of at least this many words.
pub inline fn Vacancies.first_with(edit self, words: Room) -> Size {
  require 1 <= words <= @largest

  @rooms.first_with(words)
}

// The first page at which this many empty pages begin.
pub fn Vacancies.first_run(self, pages: Int) -> Size { @runs.first(pages) }

// Records a page's largest gap, now that a block has left it.
pub inline fn Vacancies.raise_room(edit self, page: Size, room: Room) {
  @rooms.raise(page, room)
  if room > min(@rooms.around(page), words_per_page - 1) { @refresh(page, was_empty: false) }
}

// Records a page's largest gap, now that a block has been put in it.
pub inline fn Vacancies.lower_room(edit self, page: Size, room: Room) {
  before = @rooms.of(page)
  @rooms.lower(page, room)
  if (before == @rooms.around(page)) & (room != before) {
    @refresh(page, was_empty: before == words_per_page)
  }
}

fn Vacancies.refresh(edit self, page: Size, was_empty: Bool) {
  @rooms.refresh(page)
  if was_empty or @rooms.of(page) == words_per_page { @runs.set(page, 1, is_taken: was_empty) }
  @find_largest()
}

// Marks a run of empty pages as full, or marks exactly the same run as empty again.
pub fn Vacancies.set_run(edit self, first_page: Size, pages: Int, is_full: Bool) {
  @rooms.set_run(first_page, pages, is_full)
  @runs.set(first_page, pages, is_taken: is_full)
  @find_largest()
}

inline fn Vacancies.find_largest(edit self) {
  @largest = max(@rooms.largest(), @runs.longest() * words_per_page)
}
