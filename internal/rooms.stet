// An index of each page's largest gap, which finds the first page with enough room.
//
// It's a tree in which each entry is the largest of a group of 64 below it. So it has few levels,
// and a group is read with a few vector instructions.

part proofs/rooms

import masks as vectors
import ./later_pages { adds_run, is_later, is_run, with_run }
import ./layout { words_per_page }

// The size of a gap inside one page, in words.
pub type Room = Int where 0 <= it <= words_per_page

const group_bits = 6
const group_size = 1 << group_bits

// No page before this one has a gap of this many words, and the page's own entry is up to date.
type Bookmark { page: Size = 0, words: Int = 1 }

pub type Rooms {
  // The levels in turn, from the pages up to the root. Each is padded to whole groups with zeros.
  entries: List<u16>,
  // Where each level above the pages starts. The first is `groups`, and the last is the root.
  upper_levels: List<Size>,
  groups: Size,
  // Where the last search ended, since the next one usually ends there too.
  bookmark: Bookmark = Bookmark {},
  pub readonly later: ProofOnly<List<Bool>>,
}

// Every page starts out empty.
pub fn Rooms.new(page_count: Size) -> Rooms {
  claim result.is_valid() and result.later.size == page_count
  claim every page in 0..page_count { not result.later[page] and result.room(page) == 512 }
  claim result.top() == if page_count == 0 { 0 } else { 512 }

  var entries = List<u16>(), upper_levels = List<Size>(), count = page_count
  height = max(page_count - 1, 1).bit_width().ceil_div(group_bits)
  proof enough_levels(page_count, height)
  for level in 0..height {
    invariant upper_levels.size == level and count == count_at(page_count, level)
    invariant entries.size == start_of(upper_levels, level)
    invariant every done in 0..level { is_new_level(entries, upper_levels, page_count, done) }

    entries.grow_by(count, words_per_page)
    entries.grow_to(max(entries.size, 1).round_up(group_size), 0)
    upper_levels.push(entries.size)
    count = count.ceil_div(group_size)

    // Stating this first saves the prover a long search.
    prove is_new_level(entries, upper_levels, page_count, level)
  }

  entries.push(if page_count == 0 { 0 } else { words_per_page })
  rooms = Rooms {
    groups: upper_levels[0],
    entries,
    upper_levels,
    later: proof_only(range_list(0, page_count).map(_ => false)),
  }

  proof new_is_valid(rooms)
  rooms
}

// The largest gap in any page.
pub inline fn Rooms.largest(self) -> Int { @entries[@entries.size - 1] }

// The largest gap in one page.
pub inline fn Rooms.of(self, page: Size) -> Int { @entries[page] }

// The largest gap in the group that a page belongs to.
pub inline fn Rooms.around(self, page: Size) -> Int { @entries[@groups + page / group_size] }

// The first page with a gap of at least this many words. There has to be one.
pub inline fn Rooms.first_with(edit self, words: Room) -> Size {
  proved require @is_valid() and 1 <= words <= @top()
  claim @is_valid() and identical(self, Rooms { ..old self, bookmark: @bookmark })
  claim @is_first_with(result, words)
  claim never panics

  proof basics(self)

  if words < @bookmark.words or @of(@bookmark.page) < words {
    @bookmark = Bookmark { page: @search(u16(words)), words }
  }

  proof same_tree(old self, self)
  @bookmark.page
}

simd fn Rooms.search(self, words: u16) -> Size {
  proved require @is_valid() and 1 <= words <= @top()
  claim @is_first_with(result, words)
  claim never panics

  proof search_starts(self, words)

  var found = 0
  for level in reverse 0..@upper_levels.size {
    // The answer is under the entry that was found, which isn't stale.
    invariant @leads_to_first(level, found, words)

    proof search_goes_down(self, level + 1, found, words)
    start = if level == 0 { 0 } else { @upper_levels[level - 1] }
    group = group_at(@entries, start, found)
    has_room = vectors.bitmask_x64(k => group[k] >= words)
    proof search_step(self, level, found, words, has_room)
    found = found * group_size + has_room.trailing_zeros()
  }

  proof search_ends(self, found, words)
  found
}

// These record a page's largest gap. `refresh` has to follow, unless `around` stays the same.
pub inline fn Rooms.lower(edit self, page: Size, room: Room) {
  spec before = old self
  proved require @is_valid() and @is_open(page) and room <= @room(page)
  claim @records(before, page, room)
  claim if before.room(page) != before.room_around(page) or room == before.room(page) {
    @is_valid()
  }

  proof room_is_covered(self, page)
  @entries[page] = u16(room)
  proof page_written(before, self, page, room)
}

pub inline fn Rooms.raise(edit self, page: Size, room: Room) {
  spec before = old self
  proved require @is_valid() and @is_open(page) and room >= @room(page)
  proved require not is_later(@later, page + 1)
  claim @records(before, page, room)
  claim if room <= before.room_around(page) { @is_valid() }

  proof room_is_covered(self, page)
  @entries[page] = u16(room)
  if room >= @bookmark.words { @bookmark.page = min(@bookmark.page, page) }
  proof page_written(before, self, page, room)
}

// Brings the entries above a page up to date.
pub simd fn Rooms.refresh(edit self, page: Size) {
  proved require @awaits_refresh(page)
  claim @is_valid() and @later == old @later
  claim every other in 0..@later.size { @room(other) == (old self).room(other) }
  claim never panics

  var below = 0, index = page
  for level, start in @upper_levels {
    invariant @has_shape_of(old self) and below == @start(level)

    // Just one entry can be wrong, and each pass moves it up a level.
    invariant @is_stale_above(level, index)

    spec before = self
    spec child = index
    proof level_bounds(self, level, index)
    index /= group_size
    largest = largest_in(group_at(@entries, below, index))
    proof group_measured(self, level, child, largest)
    if @entries[start + index] == largest { return }
    @entries[start + index] = largest
    proof entry_refreshed(before, self, level, child, largest)
    below = start
  }
}

// Marks a run of empty pages as taken, or marks exactly the same run as empty again.
//
// Only the group at each end of the run is written on each level, so a long run costs no more than
// a short one. The groups between them go on saying that they're empty. That's harmless, since no
// search goes below a full entry, and it's true again once the run is given back.
pub simd fn Rooms.set_run(edit self, first_page: Size, pages: Int, is_taken: Bool) {
  spec before = old self
  spec last_page = first_page + pages - 1
  proved require @is_valid() and @may_set_run(first_page, last_page, is_taken)
  claim @is_valid() and @later == with_run(before.later, first_page, last_page, is_taken)
  claim every page in 0..@later.size {
    @room(page)
      == if not first_page <= page <= last_page {
        before.room(page)
      } else if is_taken {
        0
      } else {
        512
      }
  }

  claim never panics

  // The bookmark is never past an empty page, so it can't be left in one of the unwritten groups.
  if not is_taken { @bookmark.page = min(@bookmark.page, first_page) }
  room: u16 = if is_taken { 0 } else { words_per_page }
  var below = 0, first = first_page, last = first_page + pages - 1
  fill_end_groups(edit @entries, first, last, room)
  @later = proof_only(with_run(@later, first, last, is_taken))
  proof pages_filled(before, self, first, last, room)
  for level, start in @upper_levels {
    invariant below == @start(level)
      and first == above(first_page, level)
      and last == above(last_page, level)
    invariant @is_rewritten_to(before, first_page, last_page, room, level)

    spec earlier = self
    proof run_bounds(self, first_page, last_page, level)
    (first, last) = (first / group_size, last / group_size)
    fill_end_groups(edit @entries[start..], first, last, room)
    @entries[start + first] = largest_in(group_at(@entries, below, first))
    @entries[start + last] = largest_in(group_at(@entries, below, last))
    proof level_filled(before, earlier, self, first_page, last_page, room, level + 1)
    below = start
  }

  proof run_is_set(before, self, first_page, last_page, is_taken)
}

// Sets those of a level's entries from `first` to `last` that share a group with either of them.
inline fn fill_end_groups(edit level: [u16], first: Int, last: Int, room: u16) {
  proved require 0 <= first <= last < level.size
  claim level.size == old level.size
  claim every at in 0..level.size {
    level[at] == if is_in_end_group(at, first, last) { room } else { (old level)[at] }
  }

  level[first..min((first + 1).round_up(group_size), last + 1)].fill(room)
  level[max(last.round_down(group_size), first)..last + 1].fill(room)
}

inline fn group_at(entries: [u16], start: Size, index: Int) -> [u16] {
  first = start + index * group_size
  entries[first..first + group_size]
}

inline fn largest_in(group: [u16]) -> u16 {
  require group.size == group_size
  claim every k in 0..64 { group[k] <= result }
  claim result == 0 or any k in 0..64 { group[k] == result }

  var largest: u16 = 0
  for k in 0..group_size { largest = max(largest, group[k]) }
  largest
}

// Whether the tree and the bookmark agree with the pages' entries.
pub spec fn Rooms.is_valid(self) -> Bool {
  opaque
  @has_levels() and @has_true_bookmark() and every level in 0..@height() + 1 { @is_right(level) }
}

// Whether a page exists, and isn't one of a run's later pages.
pub spec fn Rooms.is_open(self, page: Int) -> Bool { 0 <= page < @later.size and not @later[page] }

// The room that a page really has, even if its entry is stale.
pub spec fn Rooms.room(self, page: Int) -> Int {
  if @is_open(page) and page < @entries.size { @entries[page] } else { 0 }
}

pub spec fn Rooms.room_around(self, page: Int) -> Int { @entries.get(@groups + page / 64) else 0 }

pub spec fn Rooms.has_entries_for(self, page: Int) -> Bool {
  page < @groups and @groups + page / 64 < @entries.size
}

pub spec fn Rooms.has_top(self) -> Bool { @entries.size > 0 }

pub spec fn Rooms.top(self) -> Int { @entries.last() else 0 }

pub spec fn Rooms.is_first_with(self, page: Int, words: Int) -> Bool {
  @is_open(page) and @room(page) >= words and every earlier in 0..page { @room(earlier) < words }
}

// Whether this is `before` with one page's room changed, and none of the entries above it.
pub spec fn Rooms.records(self, before: Rooms, page: Int, room: Int) -> Bool {
  @awaits_refresh(page)
    and @later == before.later
    and @top() == before.top()
    and @room_around(page) == before.room_around(page)
    and @has_entries_for(page)
    and every other in 0..@later.size {
      @room(other) == if other == page { room } else { before.room(other) }
    }
}

pub spec fn Rooms.awaits_refresh(self, page: Int) -> Bool { @is_stale_above(0, page) }

pub spec fn Rooms.may_set_run(self, first: Int, last: Int, is_taken: Bool) -> Bool {
  if not is_taken { return is_run(@later, first, last) }
  0 <= first <= last < @later.size
    and not is_later(@later, last + 1)
    and every page in first..last + 1 { @room(page) == 512 }
}
