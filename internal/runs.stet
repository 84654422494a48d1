// An index of the empty pages, which finds the first of several in a row.
//
// Each group of 64 pages has a mask. Above the masks is a complete binary tree in a list: the root
// is node 1, node n's children are 2n and 2n + 1, and the leaves stand for the groups.

import ./masks

const group_size = 64

// How many empty pages some pages in a row have at their start, at their end, and at most.
type Node { head: Int, tail: Int, longest: Int }

inline fn uniform(empty_pages: Int) -> Node {
  Node { head: empty_pages, tail: empty_pages, longest: empty_pages }
}

inline fn summary(mask: u64) -> Node {
  Node {
    head: (~mask).trailing_zeros(),
    tail: (~mask).leading_zeros(),
    longest: masks.longest_run(mask),
  }
}

// A count of pages is a Size.
type Height = Int where 0 <= it <= 50

pub type Runs { empty_pages: List<u64>, nodes: List<Node>, height: Height }

// Every page starts out empty. The bits and leaves past the last page never are.
pub fn Runs.new(page_count: Size) -> Runs {
  empty_pages = List.filled_by(page_count.ceil_div(group_size), group => {
    masks.run(0, min(page_count - group * group_size, group_size))
  })

  height = max(empty_pages.size - 1, 0).bit_width()
  leaves = 1 << height
  var runs = Runs { empty_pages, nodes: List.filled(2 * leaves, uniform(0)), height }
  for group, mask in empty_pages { runs.nodes[leaves + group] = summary(mask) }
  for level in 1..=height {
    for node in leaves >> level..(2 * leaves) >> level {
      runs.nodes[node] = runs.joined(node, level)
    }
  }

  runs
}

// Works out a node from its children. The leaves are at level 0.
inline fn Runs.joined(self, node: Int, level: Int) -> Node {
  left = @nodes[2 * node]
  right = @nodes[2 * node + 1]
  half = group_size << (level - 1)
  Node {
    head: if left.head == half { half + right.head } else { left.head },
    tail: if right.tail == half { half + left.tail } else { right.tail },
    longest: max(max(left.longest, right.longest), left.tail + right.head),
  }
}

// The most empty pages that there are in a row.
pub inline fn Runs.longest(self) -> Int { @nodes[1].longest }

// The first page at which this many empty pages begin.
pub fn Runs.first(self, pages: Int) -> Size {
  require 1 <= pages <= @longest()

  leaves = 1 << @height
  var node = 1
  for child_level in reverse 0..@height {
    left = @nodes[2 * node]
    if left.longest >= pages {
      node = 2 * node
    } else if left.tail + @nodes[2 * node + 1].head >= pages {
      return (((2 * node + 1) << child_level) - leaves) * group_size - left.tail
    } else {
      node = 2 * node + 1
    }
  }

  group = node - leaves
  group * group_size + masks.run_starts(@empty_pages[group], pages).trailing_zeros()
}

// Marks a run of empty pages as taken, or marks exactly the same run as empty again.
//
// Only the two nodes at each end of the run are written on each level, so a long run costs no more
// than a short one. The nodes and masks between them go on saying that they're empty. That's
// harmless, since no search goes below a full node, and it's true again once the run is given back.
pub fn Runs.set(edit self, first_page: Size, pages: Int, is_taken: Bool) {
  end_page = first_page + pages
  leaves = 1 << @height
  var left = leaves + first_page / group_size, right = leaves + (end_page - 1) / group_size
  @set_leaf(left, first_page, end_page, is_taken)
  if right != left { @set_leaf(right, first_page, end_page, is_taken) }

  for level in 0..@height {
    if right - left > 1 {
      inside = uniform(if is_taken { 0 } else { group_size << level })
      @nodes[left + 1] = inside
      @nodes[right - 1] = inside
    }

    (left, right) = (left / 2, right / 2)
    @nodes[left] = @joined(left, level + 1)
    if right != left { @nodes[right] = @joined(right, level + 1) }
  }
}

// Marks the pages of a run that are in this leaf's group.
inline fn Runs.set_leaf(edit self, leaf: Int, first_page: Size, end_page: Int, is_taken: Bool) {
  group = leaf - (1 << @height)
  first = max(first_page - group * group_size, 0)
  covered = masks.run(first, min(end_page - group * group_size, group_size) - first)
  edit mask = @empty_pages[group]
  mask = if is_taken { mask & ~covered } else { mask | covered }
  @nodes[leaf] = summary(mask)
}
