// An index of how much room each page has, which finds the first page with enough, or the first of
// several empty pages in a row. Most changes only write the page's own entry, and no call walks
// more than once between a leaf and the root of each of its two trees.

import ./later_pages { is_later, with_run }
import ./layout { words_per_page }
import ./rooms { Room, Rooms, room_is_covered, top_has_page }
import ./runs { Runs, top_covers, top_is_real }

pub type Vacancies {
  rooms: Rooms,
  runs: Runs,
  // The largest gap anywhere, in words. It's either inside one page, or several whole pages.
  pub readonly largest: Int,
}

// Every page starts out empty.
pub fn Vacancies.new(page_count: Size) -> Vacancies {
  claim result.is_valid() and result.later().size == page_count
  claim every page in 0..page_count { result.is_open(page) and result.room_in(page) == 512 }

  vacancies = Vacancies {
    rooms: Rooms.new(page_count),
    runs: Runs.new(page_count),
    largest: page_count * words_per_page,
  }

  proof top_is_real(vacancies.runs)
  proof if page_count > 0 { top_covers(vacancies.runs, 0, page_count) }
  vacancies
}

// The largest gap in a page, unless it's one of a run's later pages.
pub inline fn Vacancies.room(self, page: Size) -> Int {
  proved require @is_valid() and @is_open(page)
  claim result == @room_in(page) and 0 <= result <= 512
  claim never panics

  proof room_is_covered(@rooms, page)

  @rooms.of(page)
}

// The first page with a gap of at least this many words.
pub inline fn Vacancies.first_with(edit self, words: Room) -> Size {
  require 1 <= words <= @largest
  proved require @is_valid()
  claim @is_valid() and @has_pages_of(old self) and @largest == old @largest
  claim @is_open(result) and @room_in(result) >= words
  claim never panics

  proof empty_page_has_room(self)

  @rooms.first_with(words)
}

// The first page at which this many empty pages begin.
pub fn Vacancies.first_run(self, pages: Int) -> Size {
  proved require @is_valid() and 2 <= pages and pages * 512 <= @largest
  claim result + pages <= @later().size
    and every page in result..result + pages { @room_in(page) == 512 }
  claim @room_in(result - 1) != 512
  claim never panics

  proof room_is_covered(@rooms, 0)

  @runs.first(pages)
}

// Whether this many empty pages begin at a page, which can't be one of a run's later pages.
pub fn Vacancies.has_run_at(self, first: Size, pages: Int) -> Bool {
  proved require @is_valid() and @is_open(first)
  claim result == every page in first..first + pages { @room_in(page) == 512 }
  claim never panics

  @runs.length_from(first) >= pages
}

// How many empty pages end just before a page, which can't be one of a run's later pages.
pub fn Vacancies.run_before(self, page: Size) -> Int {
  proved require @is_valid() and @is_open(page)
  claim 0 <= result <= page and @room_in(page - result - 1) != 512
  claim every other in page - result..page { @room_in(other) == 512 }
  claim never panics

  @runs.length_before(page)
}

// Records a page's largest gap, now that a block has left it.
pub inline fn Vacancies.raise_room(edit self, page: Size, room: Room) {
  proved require @is_valid()
    and @is_open(page)
    and room > @room_in(page)
    and not is_later(@later(), page + 1)
  claim @records(old self, page, room)
  claim never panics

  @rooms.raise(page, room)
  if room > min(@rooms.around(page), words_per_page - 1) { @refresh(page, was_empty: false) }
}

// Records a page's largest gap, now that a block has been put in it.
pub inline fn Vacancies.lower_room(edit self, page: Size, room: Room) {
  proved require @is_valid() and @is_open(page) and room <= @room_in(page)
  claim @records(old self, page, room)
  claim never panics

  proof room_is_covered(@rooms, page)

  before = @rooms.of(page)
  @rooms.lower(page, room)
  if (before == @rooms.around(page)) & (room != before) {
    @refresh(page, was_empty: before == words_per_page)
  }
}

fn Vacancies.refresh(edit self, page: Size, was_empty: Bool) {
  proved require @rooms.awaits_refresh(page)
    and @is_open(page)
    and @runs.is_valid()
    and @runs.later == @later()
  proved require every other in 0..@later().size { other == page or @agrees_on(other) }
  proved require was_empty == @runs.is_empty(page) and not (was_empty and @room_in(page) == 512)
  proved require not was_empty or not is_later(@later(), page + 1)
  claim @is_valid() and @has_pages_of(old self)
  claim never panics

  @rooms.refresh(page)
  proof room_is_covered(@rooms, page)
  if was_empty or @rooms.of(page) == words_per_page { @runs.set(page, 1, is_taken: was_empty) }
  @find_largest()
}

// Marks a run of empty pages as taken, or marks exactly the same run as empty again.
pub fn Vacancies.set_run(edit self, first_page: Size, pages: Int, is_taken: Bool) {
  spec last_page = first_page + pages - 1
  proved require @is_valid() and @may_set_run(first_page, last_page, is_taken)
  claim @is_valid() and @later() == with_run((old self).later(), first_page, last_page, is_taken)
  claim every page in 0..@later().size {
    @room_in(page)
      == if not first_page <= page <= last_page {
        (old self).room_in(page)
      } else if is_taken {
        0
      } else {
        512
      }
  }

  claim never panics

  @rooms.set_run(first_page, pages, is_taken)
  @runs.set(first_page, pages, is_taken)
  @find_largest()
}

inline fn Vacancies.find_largest(edit self) {
  proved require @rooms.is_valid() and @runs.is_valid()
  claim identical(self, Vacancies { ..old self, largest: @largest })
  claim @largest == max(@rooms.top(), @runs.top() * 512)
  claim never panics

  proof room_is_covered(@rooms, 0)

  @largest = max(@rooms.largest(), @runs.longest() * words_per_page)
}

// Whether each tree is right, the two agree, and `largest` is up to date.
pub spec fn Vacancies.is_valid(self) -> Bool {
  opaque
  @rooms.is_valid()
    and @runs.is_valid()
    and @runs.later == @later()
    and @largest == max(@rooms.top(), @runs.top() * 512)
    and every page in 0..@later().size { @agrees_on(page) }
}

spec fn Vacancies.agrees_on(self, page: Int) -> Bool {
  @runs.is_empty(page) == (@room_in(page) == 512)
}

pub spec fn Vacancies.later(self) -> [Bool] { @rooms.later }

pub spec fn Vacancies.is_open(self, page: Int) -> Bool { @rooms.is_open(page) }

pub spec fn Vacancies.room_in(self, page: Int) -> Int { @rooms.room(page) }

pub spec fn Vacancies.may_set_run(self, first: Int, last: Int, is_taken: Bool) -> Bool {
  @rooms.may_set_run(first, last, is_taken)
}

pub spec fn Vacancies.has_pages_of(self, other: Vacancies) -> Bool {
  @later() == other.later()
    and every page in 0..@later().size { @room_in(page) == other.room_in(page) }
}

// Whether this is `before`, with one page's room changed.
pub spec fn Vacancies.records(self, before: Vacancies, page: Int, room: Int) -> Bool {
  @is_valid() and @later() == before.later() and every other in 0..@later().size {
    @room_in(other) == if other == page { room } else { before.room_in(other) }
  }
}

proof fn empty_page_has_room(vacancies: Vacancies) {
  require vacancies.is_valid()
  claim vacancies.rooms.top() == min(vacancies.largest, 512)

  room_is_covered(vacancies.rooms, 0)
  top_is_real(vacancies.runs)
  prove every page in 0..vacancies.later().size {
    if vacancies.runs.is_empty(page) { vacancies.rooms.top() == 512 }
  } by {
    room_is_covered(vacancies.rooms, page)
  }
}

pub proof fn largest_covers_room(vacancies: Vacancies, page: Int) {
  require vacancies.is_valid()
  claim 0 <= vacancies.room_in(page) <= min(vacancies.largest, 512)
  claim vacancies.largest <= max(vacancies.later().size, 1) * 512

  room_is_covered(vacancies.rooms, page)
  top_is_real(vacancies.runs)
}

pub proof fn largest_covers_run(vacancies: Vacancies, from: Int, to: Int) {
  require vacancies.is_valid(), from < to, every page in from..to { vacancies.room_in(page) == 512 }
  claim (to - from) * 512 <= vacancies.largest

  top_covers(vacancies.runs, from, to)
}

pub proof fn largest_is_real(vacancies: Vacancies) {
  require vacancies.is_valid()
  claim vacancies.largest % 512 == 0
    or any page in 0..vacancies.later().size { vacancies.room_in(page) >= vacancies.largest }
  claim vacancies.largest < 512
    or any page in 0..vacancies.later().size { vacancies.room_in(page) == 512 }

  empty_page_has_room(vacancies)
  if vacancies.rooms.top() >= 1 { top_has_page(vacancies.rooms) }
}
