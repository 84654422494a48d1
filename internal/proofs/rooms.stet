part of rooms

// The shape of the tree. Level 0 is the pages, and the level at its height is the root.

spec fn start_of(upper_levels: [Size], level: Int) -> Int {
  if 1 <= level <= upper_levels.size { upper_levels[level - 1] } else { 0 }
}

spec fn Rooms.height(self) -> Int { @upper_levels.size }

spec fn Rooms.start(self, level: Int) -> Int {
  if level > @height() { @entries.size } else { start_of(@upper_levels, level) }
}

spec fn Rooms.width(self, level: Int) -> Int { @start(level + 1) - @start(level) }

spec fn Rooms.entry(self, level: Int, index: Int) -> Int {
  opaque
  if 0 <= index < @width(level) { @entries.get(@start(level) + index) else 0 } else { 0 }
}

spec fn Rooms.has_levels(self) -> Bool {
  opaque
  @height() >= 1
    and @groups == @start(1)
    and @later.size <= @width(0)
    and @width(@height()) == 1
    and every level in 0..@height() { @fits_below_next(level) }
}

spec fn Rooms.fits_below_next(self, level: Int) -> Bool {
  @width(level) % 64 == 0 and 1 <= @width(level) / 64 <= @width(level + 1)
}

spec fn Rooms.has_shape_of(self, other: Rooms) -> Bool {
  @upper_levels == other.upper_levels
    and @groups == other.groups
    and @entries.size == other.entries.size
    and @later == other.later
}

// The index of the entry that a page is under.
spec fn above(page: Int, level: Int) -> Int {
  if level <= 0 { page } else { above(page, level - 1) / 64 }
}

proof fn levels_in_order(rooms: Rooms, low: Int, high: Int) {
  require rooms.has_levels(), 0 <= low <= high <= rooms.height() + 1
  decreases high - low
  claim rooms.start(low) + (high - low) <= rooms.start(high)

  if low < high { levels_in_order(rooms, low + 1, high) }
}

proof fn level_place(rooms: Rooms, level: Int) {
  require rooms.has_levels(), 0 <= level <= rooms.height()
  claim 0 <= rooms.start(level) < rooms.start(level + 1) <= rooms.entries.size
  claim if level < rooms.height() { rooms.fits_below_next(level) } else { rooms.width(level) == 1 }
  claim every index in 0..rooms.width(level) {
    rooms.entry(level, index) == rooms.entries[rooms.start(level) + index]
  }
}

proof fn above_bounds(rooms: Rooms, first: Int, last: Int, level: Int) {
  require rooms.has_levels(), 0 <= first <= last < rooms.later.size, 0 <= level <= rooms.height()
  decreases level
  claim 0 <= above(first, level) <= above(last, level) < rooms.width(level)

  if level > 0 { above_bounds(rooms, first, last, level - 1) }
}

// Whether two trees differ on one level at most.
spec fn differ_only_on(before: Rooms, after: Rooms, level: Int) -> Bool {
  after.upper_levels == before.upper_levels
    and after.groups == before.groups
    and after.entries.size == before.entries.size
    and after.later.size == before.later.size
    and every at in 0..after.entries.size {
      before.start(level) <= at < before.start(level + 1) or after.entries[at] == before.entries[at]
    }
}

spec fn same_level(before: Rooms, after: Rooms, level: Int) -> Bool {
  after.width(level) == before.width(level)
    and every index: Int { after.entry(level, index) == before.entry(level, index) }
}

proof fn same_levels(before: Rooms, after: Rooms) {
  require before.has_levels(),
    after.upper_levels == before.upper_levels,
    after.groups == before.groups
  require after.entries.size == before.entries.size, after.later.size == before.later.size
  claim after.has_levels()
}

proof fn level_kept(before: Rooms, after: Rooms, written: Int, level: Int) {
  require before.has_levels(), differ_only_on(before, after, written)
  require 0 <= written <= before.height(), 0 <= level <= before.height(), level != written
  claim same_level(before, after, level)

  if level < written {
    levels_in_order(before, level + 1, written)
  } else {
    levels_in_order(before, written + 1, level)
  }
}

// What each entry holds.

// Whether a run covers all of an entry's pages, and both begins and ends under other entries.
spec fn is_buried(later: [Bool], level: Int, index: Int) -> Bool {
  decreases level

  if level <= 0 { return is_later(later, index) and is_later(later, index + 1) }
  every child in index * 64..index * 64 + 64 { is_buried(later, level - 1, child) }
}

// Whether this is the largest entry in one of a level's groups.
spec fn Rooms.is_largest(self, level: Int, group: Int, room: Int) -> Bool {
  (every index in group * 64..group * 64 + 64 { @entry(level, index) <= room })
    and (room == 0 or any index in group * 64..group * 64 + 64 { @entry(level, index) == room })
}

// A buried entry says that it's full, unless it's under another. Then it's stale, and says that
// it's empty.
spec fn Rooms.has_right_entry(self, level: Int, index: Int) -> Bool {
  opaque
  room = @entry(level, index)
  if is_buried(@later, level + 1, index / 64) { return room == 512 }
  if level == 0 {
    return 0 <= room <= 512
      and (@is_open(index) or room == 0)
      and (room == 0 or not is_later(@later, index + 1))
  }

  if is_buried(@later, level, index) {
    room == 0
  } else {
    0 <= room <= 512 and @is_largest(level - 1, index, room)
  }
}

spec fn Rooms.is_right(self, level: Int) -> Bool {
  every index in 0..@width(level) { @has_right_entry(level, index) }
}

spec fn Rooms.has_true_bookmark(self) -> Bool {
  @bookmark.page < @width(0)
    and not is_later(@later, @bookmark.page)
    and 1 <= @bookmark.words <= 512
    and every page in 0..@bookmark.page { @room(page) < @bookmark.words }
}

proof fn unburied_parent(later: [Bool], level: Int, index: Int) {
  require level >= 0, index >= 0
  claim if is_buried(later, level + 1, index / 64) { is_buried(later, level, index) }
}

proof fn last_is_unburied(rooms: Rooms, level: Int, index: Int) {
  require rooms.has_levels(), 0 <= level <= rooms.height(), is_buried(rooms.later, level, index)
  decreases level
  claim index + 1 < rooms.width(level)

  if level > 0 { last_is_unburied(rooms, level - 1, index * 64 + 63) }
}

proof fn entry_kept(before: Rooms, after: Rooms, level: Int, index: Int) {
  require before.has_right_entry(level, index), after.later == before.later, level >= 0
  require after.entry(level, index) == before.entry(level, index)
  require level == 0 or every child in index * 64..index * 64 + 64 {
    after.entry(level - 1, child) == before.entry(level - 1, child)
  }

  claim after.has_right_entry(level, index)
}

proof fn basics(rooms: Rooms) {
  require rooms.is_valid()
  claim rooms.has_levels() and rooms.has_true_bookmark()
  claim rooms.later.size <= rooms.width(0)
    and rooms.groups == rooms.width(0)
    and rooms.groups < rooms.entries.size
  claim rooms.top() == rooms.entry(rooms.height(), 0)
  claim rooms.is_open(rooms.bookmark.page) or rooms.entries[rooms.bookmark.page] == 0

  level_place(rooms, 1)
  unburied_parent(rooms.later, 0, rooms.bookmark.page)
}

proof fn same_tree(before: Rooms, after: Rooms) {
  require before.is_valid(),
    after.has_shape_of(before),
    after.entries == before.entries,
    after.has_true_bookmark()
  claim after.is_valid()

  same_levels(before, after)
  prove every level in 0..after.height() + 1 {
    every index in 0..after.width(level) { after.has_right_entry(level, index) }
  } by {
    entry_kept(before, after, level, index)
  }
}

// No entry above a page is smaller than its own.
proof fn covers(rooms: Rooms, page: Int, level: Int) {
  require rooms.is_valid(), rooms.is_open(page), 0 <= level <= rooms.height()
  decreases level
  claim not is_buried(rooms.later, level, above(page, level))
  claim rooms.room(page) <= rooms.entry(level, above(page, level)) <= 512

  if level > 0 {
    covers(rooms, page, level - 1)
    above_bounds(rooms, page, page, level - 1)
  }

  prove rooms.is_right(level) and rooms.has_right_entry(level, above(page, level))
}

pub proof fn room_is_covered(rooms: Rooms, page: Int) {
  require rooms.is_valid()
  claim rooms.has_top() and 0 <= rooms.room(page) <= rooms.top() <= 512
  claim if rooms.is_open(page) {
    rooms.has_entries_for(page) and rooms.room(page) <= rooms.room_around(page) <= 512
  }

  claim if is_later(rooms.later, page + 1) { rooms.room(page) == 0 }

  prove rooms.is_right(rooms.height())

  if rooms.is_open(page) {
    covers(rooms, page, rooms.height())
    covers(rooms, page, 1)
    level_place(rooms, 1)
    prove rooms.is_right(0) and rooms.has_right_entry(0, page)
  }
}

// A new tree.

spec fn count_at(page_count: Int, level: Int) -> Int {
  claim if page_count >= 0 {
    0 <= result <= page_count and (result == 0) == (page_count == 0)
  }

  if level <= 0 { page_count } else { (count_at(page_count, level - 1) + 63) / 64 }
}

spec fn is_new_level(entries: [u16], upper_levels: [Size], page_count: Int, level: Int) -> Bool {
  start = start_of(upper_levels, level)
  end = start_of(upper_levels, level + 1)
  count = count_at(page_count, level)
  end == start + (max(count, 1) + 63) / 64 * 64 and end <= entries.size and every at in start..end {
    entries[at] == if at - start < count { 512 } else { 0 }
  }
}

proof fn enough_levels(page_count: Size, height: Int) {
  require height == max(page_count - 1, 1).bit_width().ceil_div(6)
  claim 1 <= height <= 10 and count_at(page_count, height) <= 1
}

proof fn nothing_is_buried(later: [Bool], level: Int, index: Int) {
  require every page in 0..later.size { not later[page] }
  decreases level
  claim not is_buried(later, level, index)

  if level > 0 { nothing_is_buried(later, level - 1, index * 64) }
}

spec fn Rooms.is_new(self) -> Bool {
  @height() >= 1
    and @groups == @start(1)
    and @bookmark == Bookmark {}
    and (every page in 0..@later.size { not @later[page] })
    and (every level in 0..@height() { is_new_level(@entries, @upper_levels, @later.size, level) })
    and count_at(@later.size, @height()) <= 1
    and @width(@height()) == 1
    and @top() == if @later.size == 0 { 0 } else { 512 }
}

proof fn new_level(rooms: Rooms, level: Int) {
  require rooms.is_new(), 0 <= level <= rooms.height()

  spec count = count_at(rooms.later.size, level)
  claim rooms.width(level)
    == if level == rooms.height() { 1 } else { (max(count, 1) + 63) / 64 * 64 }
  claim count <= rooms.width(level)
  claim every index: Int {
    rooms.entry(level, index) == if 0 <= index < count { 512 } else { 0 }
  }
}

proof fn new_is_valid(rooms: Rooms) {
  require rooms.is_new()
  claim rooms.is_valid() and every page in 0..rooms.later.size { rooms.room(page) == 512 }

  new_level(rooms, 0)

  prove every level in 0..rooms.height() + 1 {
    every index in 0..rooms.width(level) { rooms.has_right_entry(level, index) }
  } by {
    nothing_is_buried(rooms.later, level, index)
    new_level(rooms, level)
    if level > 0 {
      new_level(rooms, level - 1)
      prove rooms.entry(level - 1, index * 64) == rooms.entry(level, index)
    }
  }
}

// Searching.

// Whether the first page with enough room is under this entry.
spec fn Rooms.leads_to_first(self, level: Int, index: Int, words: Int) -> Bool {
  0 <= index < @width(level)
    and @entry(level, index) >= words
    and not is_buried(@later, level + 1, index / 64)
    and every page in 0..@later.size {
      if above(page, level) < index { @room(page) < words }
    }
}

proof fn search_starts(rooms: Rooms, words: Int) {
  require rooms.is_valid(), 1 <= words <= rooms.top()
  claim rooms.leads_to_first(rooms.height(), 0, words)

  if is_buried(rooms.later, rooms.height(), 0) { last_is_unburied(rooms, rooms.height(), 0) }
  prove every page in 0..rooms.later.size { above(page, rooms.height()) >= 0 } by {
    above_bounds(rooms, page, page, rooms.height())
  }
}

proof fn search_goes_down(rooms: Rooms, level: Int, index: Int, words: Int) {
  require rooms.is_valid(),
    1 <= level <= rooms.height(),
    words >= 1,
    rooms.leads_to_first(level, index, words)
  claim rooms.is_largest(level - 1, index, rooms.entry(level, index))
    and not is_buried(rooms.later, level, index)
  claim index * 64 + 64 <= rooms.width(level - 1) and rooms.start(level) <= rooms.entries.size
}

proof fn search_step(rooms: Rooms, level: Int, group: Int, words: Int, has_room: u64) {
  require rooms.is_valid(),
    0 <= level < rooms.height(),
    words >= 1,
    rooms.leads_to_first(level + 1, group, words)
  require every k in 0..64 {
    has_bit(has_room, k)
      == ((rooms.entries.get(rooms.start(level) + group * 64 + k) else 0) >= words)
  }

  claim rooms.leads_to_first(level, group * 64 + has_room.trailing_zeros(), words)

  spec found = group * 64 + has_room.trailing_zeros()
  search_goes_down(rooms, level + 1, group, words)
  level_place(rooms, level)

  prove every page in 0..rooms.later.size {
    if above(page, level) < found { rooms.room(page) < words }
  } by {
    if rooms.is_open(page) { covers(rooms, page, level) }
  }
}

proof fn search_ends(rooms: Rooms, page: Int, words: Int) {
  require rooms.is_valid(), words >= 1, rooms.leads_to_first(0, page, words)
  claim rooms.is_first_with(page, words) and page < rooms.entries.size
}

pub proof fn top_has_page(rooms: Rooms) {
  require rooms.is_valid(), rooms.top() >= 1
  claim any page in 0..rooms.later.size { rooms.room(page) >= rooms.top() }

  prove rooms.is_first_with(rooms.search(u16(rooms.top())), rooms.top())
}

// Changing one page's room.

// Whether all is right, but for the one entry above this one.
spec fn Rooms.is_stale_above(self, level: Int, index: Int) -> Bool {
  opaque
  @has_levels()
    and @has_true_bookmark()
    and 0 <= level <= @height()
    and 0 <= index < @width(level)
    and not is_buried(@later, level + 1, index / 64)
    and every other in 0..@height() + 1 {
      every at in 0..@width(other) {
        (other == level + 1 and at == index / 64) or @has_right_entry(other, at)
      }
    }
}

// Writing a right entry can only spoil the one above it.
proof fn entry_written(before: Rooms, after: Rooms, level: Int, index: Int, room: u16) {
  require before.has_levels(), after.has_shape_of(before), after.has_true_bookmark()
  require 0 <= level <= before.height(),
    0 <= index < before.width(level),
    0 <= before.start(level) + index < before.entries.size
  require after.entries == before.entries.with_item_at(before.start(level) + index, room)
  require not is_buried(before.later, level, index), after.has_right_entry(level, index)
  require every other in 0..before.height() + 1 {
    every at in 0..before.width(other) {
      (other == level and at == index) or before.has_right_entry(other, at)
    }
  }

  claim after.is_stale_above(level, index)

  prove every other in 0..after.height() + 1 {
    every at in 0..after.width(other) {
      (other == level + 1 and at == index / 64) or after.has_right_entry(other, at)
    }
  } by {
    if other != level { level_kept(before, after, level, other) }
    if other > 0 and other - 1 != level { level_kept(before, after, level, other - 1) }
    if other != level or at != index { entry_kept(before, after, other, at) }
  }
}

proof fn page_written(before: Rooms, after: Rooms, page: Int, room: Room) {
  require before.is_valid(),
    before.is_open(page),
    after.has_shape_of(before),
    page < before.entries.size
  require after.entries == before.entries.with_item_at(page, u16(room))
  require room == 0 or not is_later(before.later, page + 1)
  require after.bookmark.words == before.bookmark.words
  require after.bookmark.page == before.bookmark.page
    or after.bookmark.page == min(before.bookmark.page, page)
  require room <= before.room(page) or room < after.bookmark.words or after.bookmark.page <= page

  spec around = before.room_around(page)
  claim after.records(before, page, room)
  claim if room <= around and (before.room(page) != around or room == around) { after.is_valid() }

  level_place(before, 0)
  level_place(before, 1)
  unburied_parent(before.later, 0, page)
  entry_written(before, after, 0, page, u16(room))
  if room <= around and (before.room(page) != around or room == around) {
    spec group = page / 64
    prove before.is_right(1) and before.has_right_entry(1, group)
    prove before.entry(1, group) == around and after.entry(1, group) == around

    prove after.is_largest(0, group, around)
  }
}

proof fn level_bounds(rooms: Rooms, level: Int, index: Int) {
  require rooms.is_stale_above(level, index), level < rooms.height()
  claim 0 <= index
    and index / 64 * 64 + 64 <= rooms.width(level)
    and index / 64 < rooms.width(level + 1)
  claim rooms.start(level + 2) <= rooms.entries.size

  level_place(rooms, level + 1)
}

// Whether `largest_in` could give this for one of a level's groups.
spec fn Rooms.measures(self, level: Int, group: Int, room: Int) -> Bool {
  first = @start(level) + group * 64
  0 <= first
    and first + 64 <= @entries.size
    and (every k in 0..64 { @entries[first + k] <= room })
    and (room == 0 or any k in 0..64 { @entries[first + k] == room })
}

proof fn measured_is_largest(rooms: Rooms, level: Int, group: Int, room: Int) {
  require rooms.has_levels(),
    0 <= level < rooms.height(),
    0 <= group,
    group * 64 + 64 <= rooms.width(level)
  require rooms.measures(level, group, room)
  claim rooms.is_largest(level, group, room)

  level_place(rooms, level)
}

proof fn group_measured(rooms: Rooms, level: Int, index: Int, room: Int) {
  spec group = index / 64

  require rooms.is_stale_above(level, index),
    level < rooms.height(),
    rooms.measures(level, group, room)

  claim 0 <= room <= 512 and rooms.is_largest(level, group, room)
  claim if rooms.entries.get(rooms.start(level + 1) + group) is some(entry) and entry == room {
    rooms.is_valid()
  }

  measured_is_largest(rooms, level, group, room)
}

proof fn entry_refreshed(before: Rooms, after: Rooms, level: Int, index: Int, room: u16) {
  spec group = index / 64

  require before.is_stale_above(level, index),
    level < before.height(),
    after.has_shape_of(before),
    after.bookmark == before.bookmark
  require room <= 512,
    before.is_largest(level, group, room),
    0 <= before.start(level + 1) + group < before.entries.size
  require after.entries == before.entries.with_item_at(before.start(level + 1) + group, room)

  claim after.is_stale_above(level + 1, group)
  claim every page in 0..after.later.size { after.room(page) == before.room(page) }

  levels_in_order(before, 1, level + 1)
  entry_written(before, after, level + 1, group, room)
}

// Taking a run, and giving it back.

spec fn is_in_end_group(index: Int, first: Int, last: Int) -> Bool {
  first <= index <= last and (index / 64 == first / 64 or index / 64 == last / 64)
}

// What `set_run` has done to one level.
spec fn Rooms.is_rewritten(
  self,
  before: Rooms,
  first_page: Int,
  last_page: Int,
  room: Int,
  level: Int,
) -> Bool {
  opaque
  first = above(first_page, level)
  last = above(last_page, level)
  every index in 0..@width(level) {
    if level > 0 and (index == first or index == last) {
      @is_largest(level - 1, index, @entry(level, index))
    } else {
      @entry(level, index)
        == if is_in_end_group(index, first, last) { room } else { before.entry(level, index) }
    }
  }
}

spec fn Rooms.is_rewritten_to(
  self,
  before: Rooms,
  first: Int,
  last: Int,
  room: Int,
  level: Int,
) -> Bool {
  @has_levels()
    and @upper_levels == before.upper_levels
    and @entries.size == before.entries.size
    and (every done in 0..level + 1 { @is_rewritten(before, first, last, room, done) })
    and every left in level + 1..@height() + 1 { same_level(before, self, left) }
}

proof fn run_bounds(rooms: Rooms, first: Int, last: Int, level: Int) {
  require rooms.has_levels(), 0 <= first <= last < rooms.later.size, 0 <= level < rooms.height()
  claim 0 <= above(first, level) <= above(last, level)
    and above(last, level) / 64 * 64 + 64 <= rooms.width(level)
  claim above(last, level) / 64 < rooms.width(level + 1)
    and rooms.start(level + 2) <= rooms.entries.size

  level_place(rooms, level + 1)
}

proof fn pages_filled(before: Rooms, after: Rooms, first: Int, last: Int, room: u16) {
  require before.has_levels(), 0 <= first <= last < before.later.size
  require after.upper_levels == before.upper_levels, after.groups == before.groups
  require after.entries.size == before.entries.size, after.later.size == before.later.size
  require every at in 0..after.entries.size {
    after.entries[at] == if is_in_end_group(at, first, last) { room } else { before.entries[at] }
  }

  claim after.is_rewritten_to(before, first, last, room, 0)

  same_levels(before, after)
  prove every level in 1..after.height() + 1 { same_level(before, after, level) } by {
    level_kept(before, after, 0, level)
  }
}

proof fn still_rewritten(
  before: Rooms,
  earlier: Rooms,
  after: Rooms,
  first: Int,
  last: Int,
  room: Int,
  level: Int,
) {
  require earlier.is_rewritten(before, first, last, room, level), same_level(earlier, after, level)
  require level == 0 or same_level(earlier, after, level - 1), after.width(level) <= 1 << 56
  claim after.is_rewritten(before, first, last, room, level)
}

proof fn level_filled(
  before: Rooms,
  earlier: Rooms,
  after: Rooms,
  first_page: Int,
  last_page: Int,
  room: u16,
  level: Int,
) {
  spec first = above(first_page, level)
  spec last = above(last_page, level)
  spec start = earlier.start(level)

  require 1 <= level <= earlier.height(), 0 <= first_page <= last_page < earlier.later.size
  require earlier.is_rewritten_to(before, first_page, last_page, room, level - 1),
    after.has_shape_of(earlier)
  require every at in 0..after.entries.size {
    if at == start + first or at == start + last {
      earlier.measures(level - 1, at - start, after.entries[at])
    } else {
      after.entries[at]
        == if is_in_end_group(at - start, first, last) { room } else { earlier.entries[at] }
    }
  }

  claim after.is_rewritten_to(before, first_page, last_page, room, level)

  same_levels(earlier, after)
  run_bounds(earlier, first_page, last_page, level - 1)
  level_place(earlier, level)
  level_place(after, level)
  level_kept(earlier, after, level, level - 1)
  measured_is_largest(earlier, level - 1, first, after.entry(level, first))
  prove after.is_largest(level - 1, last, after.entry(level, last))
  prove same_level(before, earlier, level)
  prove every done in 0..level {
    after.is_rewritten(before, first_page, last_page, room, done)
  } by {
    still_rewritten(before, earlier, after, first_page, last_page, room, done)
  }

  prove every left in level + 1..after.height() + 1 { same_level(before, after, left) } by {
    level_kept(earlier, after, level, left)
  }
}

// A run buries just the entries between those at its ends.
proof fn run_buries(
  taken: [Bool],
  open: [Bool],
  first_page: Int,
  last_page: Int,
  level: Int,
  index: Int,
) {
  require adds_run(taken, open, first_page, last_page), level >= 0
  decreases level

  spec first = above(first_page, level)
  spec last = above(last_page, level)
  claim 0 <= first <= last
  claim is_buried(taken, level, index) == (is_buried(open, level, index) or first < index < last)
  claim if first <= index <= last { not is_buried(open, level, index) }

  if level > 0 {
    spec low = above(first_page, level - 1)
    spec high = above(last_page, level - 1)
    run_buries(taken, open, first_page, last_page, level - 1, low)
    run_buries(taken, open, first_page, last_page, level - 1, high)
    run_buries(taken, open, first_page, last_page, level - 1, index * 64)
    prove every child in index * 64..index * 64 + 64 {
      is_buried(taken, level - 1, child)
        == (is_buried(open, level - 1, child) or low < child < high)
    } by {
      run_buries(taken, open, first_page, last_page, level - 1, child)
    }
  }
}

// The entries between the ends of a run of empty pages say that they're empty.
proof fn empty_between(rooms: Rooms, first: Int, last: Int, level: Int, index: Int) {
  require rooms.is_valid(), rooms.may_set_run(first, last, true), 0 <= level <= rooms.height()
  require above(first, level) < index < above(last, level)
  decreases level
  claim rooms.entry(level, index) == 512

  above_bounds(rooms, first, last, level)
  level_place(rooms, level)
  if level > 0 {
    empty_between(rooms, first, last, level - 1, index * 64)
    run_buries(with_run(rooms.later, first, last, true), rooms.later, first, last, level, index)
  }
}

spec fn sets_run(before: Rooms, after: Rooms, first: Int, last: Int, is_taken: Bool) -> Bool {
  before.is_valid()
    and before.may_set_run(first, last, is_taken)
    and after.later == with_run(before.later, first, last, is_taken)
    and after.is_rewritten_to(before, first, last, if is_taken { 0 } else { 512 }, after.height())
}

proof fn burial_changes(
  before: Rooms,
  after: Rooms,
  first: Int,
  last: Int,
  is_taken: Bool,
  level: Int,
  index: Int,
) {
  require sets_run(before, after, first, last, is_taken), level >= 0

  spec is_between = above(first, level) < index < above(last, level)
  claim 0 <= above(first, level) <= above(last, level)
  claim if above(first, level) <= index <= above(last, level) {
    is_buried(after.later, level, index) == (is_between and is_taken)
      and is_buried(before.later, level, index) == (is_between and not is_taken)
  } else {
    is_buried(after.later, level, index) == is_buried(before.later, level, index)
  }

  if is_taken {
    run_buries(after.later, before.later, first, last, level, index)
  } else {
    run_buries(before.later, after.later, first, last, level, index)
  }
}

// What an entry holds afterward, unless it's at an end of the run on one of the upper levels.
proof fn entry_after_run(
  before: Rooms,
  after: Rooms,
  first_page: Int,
  last_page: Int,
  is_taken: Bool,
  level: Int,
  index: Int,
) {
  spec first = above(first_page, level)
  spec last = above(last_page, level)

  require sets_run(before, after, first_page, last_page, is_taken),
    0 <= level <= after.height(),
    index >= 0
  require level == 0 or (index != first and index != last)

  claim after.entry(level, index)
    == if not first <= index <= last {
      before.entry(level, index)
    } else if is_taken and is_in_end_group(index, first, last) {
      0
    } else {
      512
    }

  above_bounds(after, first_page, last_page, level)
  if first <= index <= last and not is_in_end_group(index, first, last) {
    if is_taken {
      empty_between(before, first_page, last_page, level, index)
    } else {
      burial_changes(before, after, first_page, last_page, is_taken, level + 1, index / 64)
      prove before.is_right(level) and before.has_right_entry(level, index)
    }
  }
}

proof fn right_after_run(
  before: Rooms,
  after: Rooms,
  first_page: Int,
  last_page: Int,
  is_taken: Bool,
  level: Int,
  index: Int,
) {
  require sets_run(before, after, first_page, last_page, is_taken),
    0 <= level <= after.height(),
    0 <= index < after.width(level)
  require level == 0 or after.is_right(level - 1)
  claim after.has_right_entry(level, index)

  spec first = above(first_page, level)
  spec last = above(last_page, level)
  burial_changes(before, after, first_page, last_page, is_taken, level, index)
  burial_changes(before, after, first_page, last_page, is_taken, level + 1, index / 64)
  prove above(first_page, level + 1) == first / 64 and above(last_page, level + 1) == last / 64
  prove before.is_right(level) and before.has_right_entry(level, index)
  if level == 0 {
    entry_after_run(before, after, first_page, last_page, is_taken, level, index)
  } else if index == first or index == last {
    prove after.is_rewritten(before, first_page, last_page, if is_taken { 0 } else { 512 }, level)
  } else {
    entry_after_run(before, after, first_page, last_page, is_taken, level, index)
    above_bounds(after, first_page, last_page, level - 1)
    prove every child in index * 64..index * 64 + 64 {
      after.entry(level - 1, child)
        == if first < index < last { 512 } else { before.entry(level - 1, child) }
    } by {
      entry_after_run(before, after, first_page, last_page, is_taken, level - 1, child)
    }
  }
}

proof fn levels_after_run(
  before: Rooms,
  after: Rooms,
  first: Int,
  last: Int,
  is_taken: Bool,
  level: Int,
) {
  require sets_run(before, after, first, last, is_taken), 0 <= level <= after.height()
  decreases level
  claim after.is_right(level)

  if level > 0 {
    levels_after_run(before, after, first, last, is_taken, level - 1)
  }

  prove every index in 0..after.width(level) { after.has_right_entry(level, index) } by {
    right_after_run(before, after, first, last, is_taken, level, index)
  }
}

proof fn run_is_set(before: Rooms, after: Rooms, first: Int, last: Int, is_taken: Bool) {
  require sets_run(before, after, first, last, is_taken),
    after.bookmark.words == before.bookmark.words
  require after.bookmark.page
    == if is_taken { before.bookmark.page } else { min(before.bookmark.page, first) }
  claim every page in 0..after.later.size {
    after.room(page)
      == if not first <= page <= last { before.room(page) } else if is_taken { 0 } else { 512 }
  } by {
    entry_after_run(before, after, first, last, is_taken, 0, page)
  }

  claim after.is_valid()

  prove after.bookmark.page <= first

  prove every level in 0..after.height() + 1 { after.is_right(level) } by {
    levels_after_run(before, after, first, last, is_taken, level)
  }
}
