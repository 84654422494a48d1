// An index of how much room each page has, which finds the first page with enough, or the first of
// several empty pages in a row.
//
// It's a complete binary tree in a list. The root is node 1, node n's children are 2n and 2n + 1,
// and the leaves are the pages. Every call walks at most once between a leaf and the root.

import ./layout { words_per_page }

// A summary of some pages in a row.
type Node {
  // The largest gap, in words. It's either inside one page, or several whole pages.
  room: Int,
  // How many empty pages there are at the start, and at the end.
  head: Int,
  tail: Int,
}

const full = Node { room: 0, head: 0, tail: 0 }

inline fn empty(pages: Int) -> Node {
  Node { room: pages * words_per_page, head: pages, tail: pages }
}

// A tree has a leaf for each page, and a count of pages is a Size.
type Height = Int where 0 <= it <= 56

// No page before this one has a gap of this many words, and the page's own leaf is up to date.
type Bookmark { page: Size = 0, words: Int = 1 }

// The bookmark is where the last search ended, since the next one usually ends there too.
pub type Vacancies { nodes: List<Node>, height: Height, bookmark: Bookmark = Bookmark {} }

// Every page starts out empty. The leaves past the last page never have room.
pub fn Vacancies.new(page_count: Size) -> Vacancies {
  height = max(page_count - 1, 0).bit_width()
  leaves = 1 << height
  var vacancies = Vacancies { nodes: List.filled(2 * leaves, full), height }
  vacancies.nodes[leaves..leaves + page_count].fill(empty(1))
  for level in 1..=height {
    for node in leaves >> level..(2 * leaves) >> level {
      vacancies.nodes[node] = vacancies.joined(node, level)
    }
  }

  vacancies
}

// Works out a node from its children. The leaves are at level 0.
inline fn Vacancies.joined(self, node: Int, level: Int) -> Node {
  left = @nodes[2 * node]
  right = @nodes[2 * node + 1]
  half = 1 << (level - 1)
  Node {
    room: max(max(left.room, right.room), (left.tail + right.head) * words_per_page),
    head: if left.head == half { half + right.head } else { left.head },
    tail: if right.tail == half { half + left.tail } else { right.tail },
  }
}

inline fn Vacancies.leaf(self, page: Size) -> Int { (1 << @height) + page }

// The largest gap anywhere, in words.
pub inline fn Vacancies.largest(self) -> Int { @nodes[1].room }

// The first page with a gap of at least this many words.
pub fn Vacancies.first_with(edit self, words: Int) -> Size {
  require 1 <= words <= min(@largest(), words_per_page)

  if words >= @bookmark.words and @nodes[@leaf(@bookmark.page)].room >= words {
    return @bookmark.page
  }

  var node = 1
  for _ in 0..@height { node = 2 * node + Int(@nodes[2 * node].room < words) }
  @bookmark = Bookmark { page: node - @leaf(0), words }
  @bookmark.page
}

// The first page at which this many empty pages begin.
pub fn Vacancies.first_run(self, pages: Int) -> Size {
  require 1 <= pages <= @largest() / words_per_page

  var node = 1
  for child_level in reverse 0..@height {
    left = @nodes[2 * node]
    if left.room >= pages * words_per_page {
      node = 2 * node
    } else if left.tail + @nodes[2 * node + 1].head >= pages {
      return ((2 * node + 1) << child_level) - left.tail - @leaf(0)
    } else {
      node = 2 * node + 1
    }
  }

  node - @leaf(0)
}

// Records a page's largest gap.
pub fn Vacancies.set_room(edit self, page: Size, room: Int) {
  if page < @bookmark.page and room >= @bookmark.words { @bookmark.page = page }
  var node = @leaf(page)
  var summary = if room == words_per_page { empty(1) } else { Node { ..full, room } }
  for level in 1..@height + 1 {
    // Most changes are hidden by a roomier neighbor, and stop after a level or two.
    if @nodes[node] == summary { return }
    @nodes[node] = summary
    node /= 2
    summary = @joined(node, level)
  }

  @nodes[1] = summary
}

// Marks a run of empty pages as full, or marks exactly the same run as empty again.
//
// Only the two nodes at each end of the run are written on each level, so a long run costs no more
// than a short one. The nodes between them go on saying that they're empty. That's harmless, since
// no search goes below a full node, and it's true again once the run is given back.
pub fn Vacancies.set_run(edit self, first_page: Size, pages: Int, is_full: Bool) {
  // The bookmark is never past an empty page, so it can't be left on one of the unwritten leaves.
  if not is_full { @bookmark.page = min(@bookmark.page, first_page) }
  first = @leaf(first_page)
  last = first + pages - 1
  for level in 0..@height + 1 {
    left = first >> level
    right = last >> level
    for node in [left, min(left + 1, right), max(right - 1, left), right] {
      is_inside = node << level >= first and (node + 1) << level <= last + 1
      @nodes[node] = if not is_inside {
        @joined(node, level)
      } else if is_full {
        full
      } else {
        empty(1 << level)
      }
    }
  }
}
