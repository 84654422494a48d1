// An index of each page's largest gap, which finds the first page with enough room.
//
// It's a tree in which each entry is the largest of a group of 64 below it. So it has few levels,
// and a group is read with a few vector instructions.

import masks { bitmask_x64 }
import ./layout { words_per_page }

// The size of a gap inside one page, in words.
pub type Room = Int where 0 <= it <= words_per_page

const group_bits = 6
const group_size = 1 << group_bits

// No page before this one has a gap of this many words, and the page's own entry is up to date.
type Bookmark { page: Size = 0, words: Int = 1 }

pub type Rooms {
  // The levels in turn, from the pages up to the root. Each is padded to whole groups with zeros.
  entries: List<u16>,
  // Where each level above the pages starts. The first is `groups`, and the last is the root.
  upper_levels: List<Size>,
  groups: Size,
  // Where the last search ended, since the next one usually ends there too.
  bookmark: Bookmark = Bookmark {},
}

// Every page starts out empty.
pub fn Rooms.new(page_count: Size) -> Rooms {
  var entries = List<u16>(), upper_levels = List<Size>(), count = page_count
  height = max(page_count - 1, 1).bit_width().ceil_div(group_bits)
  for _ in 0..height {
    entries.grow_by(count, words_per_page)
    entries.grow_to(max(entries.size, 1).round_up(group_size), 0)
    upper_levels.push(entries.size)
    count = count.ceil_div(group_size)
  }

  entries.push(if page_count == 0 { 0 } else { words_per_page })
  Rooms { groups: upper_levels[0], entries, upper_levels }
}

// The largest gap in any page.
pub inline fn Rooms.largest(self) -> Int { @entries[@entries.size - 1] }

// The largest gap in one page.
pub inline fn Rooms.of(self, page: Size) -> Int { @entries[page] }

// The largest gap in the group that a page belongs to.
pub inline fn Rooms.around(self, page: Size) -> Int { @entries[@groups + page / group_size] }

// The first page with a gap of at least this many words. There has to be one.
pub inline fn Rooms.first_with(edit self, words: Room) -> Size {
  if words < @bookmark.words or @of(@bookmark.page) < words {
    @bookmark = Bookmark { page: @search(u16(words)), words }
  }

  @bookmark.page
}

simd fn Rooms.search(self, words: u16) -> Size {
  var found = 0
  for level in reverse 0..@upper_levels.size {
    start = if level == 0 { 0 } else { @upper_levels[level - 1] }
    group = group_at(@entries, start, found)
    found = found * group_size + bitmask_x64(k => group[k] >= words).trailing_zeros()
  }

  found
}

// These record a page's largest gap. `refresh` has to follow, unless `around` stays the same.
pub inline fn Rooms.lower(edit self, page: Size, room: Room) { @entries[page] = u16(room) }

pub inline fn Rooms.raise(edit self, page: Size, room: Room) {
  @entries[page] = u16(room)
  if room >= @bookmark.words { @bookmark.page = min(@bookmark.page, page) }
}

// Brings the entries above a page up to date.
pub simd fn Rooms.refresh(edit self, page: Size) {
  var below = 0, index = page
  for start in @upper_levels {
    index /= group_size
    largest = largest_in(group_at(@entries, below, index))
    if @entries[start + index] == largest { return }
    @entries[start + index] = largest
    below = start
  }
}

// Marks a run of empty pages as full, or marks exactly the same run as empty again.
//
// Only the group at each end of the run is written on each level, so a long run costs no more than
// a short one. The groups between them go on saying that they're empty. That's harmless, since no
// search goes below a full entry, and it's true again once the run is given back.
pub simd fn Rooms.set_run(edit self, first_page: Size, pages: Int, is_full: Bool) {
  // The bookmark is never past an empty page, so it can't be left in one of the unwritten groups.
  if not is_full { @bookmark.page = min(@bookmark.page, first_page) }
  room: u16 = if is_full { 0 } else { words_per_page }
  var below = 0, first = first_page, last = first_page + pages - 1
  fill_end_groups(edit @entries, first, last, room)
  for start in @upper_levels {
    (first, last) = (first / group_size, last / group_size)
    fill_end_groups(edit @entries[start..], first, last, room)
    for end in [first, last] {
      @entries[start + end] = largest_in(group_at(@entries, below, end))
    }

    below = start
  }
}

// Sets those of a level's entries from `first` to `last` that share a group with either of them.
inline fn fill_end_groups(edit level: [u16], first: Int, last: Int, room: u16) {
  level[first..min((first + 1).round_up(group_size), last + 1)].fill(room)
  level[max(last.round_down(group_size), first)..last + 1].fill(room)
}

inline fn group_at(entries: [u16], start: Size, index: Int) -> [u16] {
  first = start + index * group_size
  entries[first..first + group_size]
}

inline fn largest_in(group: [u16]) -> u16 {
  require group.size == group_size

  var largest: u16 = 0
  for k in 0..group_size { largest = max(largest, group[k]) }
  largest
}
