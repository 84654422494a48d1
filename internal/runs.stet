// An index of the empty pages, which finds the first of several in a row.
//
// Each group of 64 pages has a mask. Above the masks is a complete binary tree in a list: the root
// is node 1, node n's children are 2n and 2n + 1, and the leaves stand for the groups.

part proofs/runs

import ./later_pages { adds_run, is_later, is_run, with_run }
import ./masks

const group_size = 64

// How many empty pages some pages in a row have at their start, at their end, and at most.
type Node { head: Int, tail: Int, longest: Int }

inline fn uniform(empty_pages: Int) -> Node {
  Node { head: empty_pages, tail: empty_pages, longest: empty_pages }
}

inline fn summary(mask: u64) -> Node {
  claim is_summary(result, mask) by { masks.ones_at_ends(mask) }

  Node {
    head: (~mask).trailing_zeros(),
    tail: (~mask).leading_zeros(),
    longest: masks.longest_run(mask),
  }
}

// A count of pages is a Size.
type Height = Int where 0 <= it <= 50

pub type Runs {
  empty_pages: List<u64>,
  nodes: List<Node>,
  height: Height,
  pub readonly later: ProofOnly<List<Bool>>,
}

// Every page starts out empty. The bits and leaves past the last page never are.
pub fn Runs.new(page_count: Size) -> Runs {
  claim result.is_valid() and result.later.size == page_count
  claim every page in 0..page_count { not result.later[page] and result.is_empty(page) }

  empty_pages = List.filled_by(page_count.ceil_div(group_size), group => {
    masks.run(0, min(page_count - group * group_size, group_size))
  })

  height = max(empty_pages.size - 1, 0).bit_width()
  leaves = 1 << height
  var runs = Runs {
    empty_pages,
    nodes: List.filled(2 * leaves, uniform(0)),
    height,
    later: proof_only(range_list(0, page_count).map(_ => false)),
  }

  spec blank = runs
  for group, mask in empty_pages { runs.nodes[leaves + group] = summary(mask) }

  proof new_leaves(runs)
  for level in 1..height + 1 {
    invariant runs.has_shape_of(blank) and runs.is_built_from(runs.width(level - 1))

    proof level_size(runs, level)
    for node in reverse leaves >> level..(2 * leaves) >> level {
      spec before = runs
      proof children_are_built(runs, node, level)
      runs.nodes[node] = runs.joined(node, level)
      proof node_built(before, runs, node, level)
    }
  }

  proof new_is_valid(runs)
  runs
}

// Works out a node from its children. The leaves are at level 0.
inline fn Runs.joined(self, node: Int, level: Int) -> Node {
  proved require 1 <= level <= @height and 0 <= node and 2 * node + 1 < @nodes.size
  proved require is_within(@nodes[2 * node], span(level - 1))
    and is_within(@nodes[2 * node + 1], span(level - 1))
  claim is_join(result, @nodes[2 * node], @nodes[2 * node + 1], span(level - 1))
  claim never panics

  proof span_size(level - 1)

  left = @nodes[2 * node]
  right = @nodes[2 * node + 1]
  half = group_size << (level - 1)
  Node {
    head: if left.head == half { half + right.head } else { left.head },
    tail: if right.tail == half { half + left.tail } else { right.tail },
    longest: max(max(left.longest, right.longest), left.tail + right.head),
  }
}

// The most empty pages that there are in a row.
pub inline fn Runs.longest(self) -> Int { @nodes[1].longest }

// The first page at which this many empty pages begin.
pub fn Runs.first(self, pages: Int) -> Size {
  require 1 <= pages <= @longest()
  proved require @is_valid()
  claim @are_empty(result, result + pages) and result + pages <= @later.size
  claim not @is_empty(result - 1)
  claim never panics

  proof root_facts(self)

  leaves = 1 << @height
  var node = 1
  for child_level in reverse 0..@height {
    // The search never enters a stale node, or one without a run that's long enough.
    invariant @is_shown(node, child_level) and @nodes[node].longest >= pages

    // Nor does it pass the start of the run that it will find.
    invariant not @has_run_before(first_under(leaves, node, child_level), pages)

    proof search_skips_nothing(self, node, child_level + 1, pages)
    proof search_step(self, node, child_level + 1, pages)
    left = @nodes[2 * node]
    if left.longest >= pages {
      node = 2 * node
    } else if left.tail + @nodes[2 * node + 1].head >= pages {
      return (((2 * node + 1) << child_level) - leaves) * group_size - left.tail
    } else {
      node = 2 * node + 1
    }
  }

  proof search_leaf(self, node, pages)
  proof leaf_skips_nothing(self, node, pages)
  group = node - leaves
  group * group_size + masks.run_starts(@empty_pages[group], pages).trailing_zeros()
}

// How many empty pages there are in a row from this one, which can't be one of a run's later pages.
pub fn Runs.length_from(self, page: Size) -> Int {
  proved require @is_valid() and page < @later.size and not @later[page]
  claim result >= 0 and @are_empty(page, page + result) and not @is_empty(page + result)
  claim never panics

  proof climb_starts(self, page)

  group = page / group_size
  var length = (~(@empty_pages[group] >> (page % group_size))).trailing_zeros()
  var node = (1 << @height) + group, node_end = (group + 1) * group_size
  for level in 0..@height {
    // The node has the page under it, so it isn't stale, and `length` is right as far as its end.
    invariant @has_counted(page, length, node, level, node_end)

    proof climb_step(self, page, length, node, level, node_end)
    if page + length < node_end { return length }
    if node % 2 == 0 {
      length += @nodes[node + 1].head
      node_end += group_size << level
    }

    node /= 2
  }

  proof climb_ends(self, page, length, node, node_end)
  length
}

// The same, for the empty pages in a row that end just before this one.
pub fn Runs.length_before(self, page: Size) -> Int {
  proved require @is_valid() and page < @later.size and not @later[page]
  claim 0 <= result <= page and @are_empty(page - result, page) and not @is_empty(page - result - 1)
  claim never panics

  proof climb_back_starts(self, page)

  group = page / group_size
  var length = masks.run_before(@empty_pages[group], page % group_size)
  var node = (1 << @height) + group, node_start = group * group_size
  for level in 0..@height {
    // As above, but `length` is right as far back as the node's start.
    invariant @has_counted_back(page, length, node, level, node_start)

    proof climb_back_step(self, page, length, node, level, node_start)
    if page - length > node_start { return length }
    if node % 2 == 1 {
      length += @nodes[node - 1].tail
      node_start -= group_size << level
    }

    node /= 2
  }

  proof root_facts(self)
  length
}

// Marks a run of empty pages as taken, or marks exactly the same run as empty again.
//
// Only the two nodes at each end of the run are written on each level, so a long run costs no more
// than a short one. The nodes and masks between them go on saying that they're empty. That's
// harmless, since no search goes below a full node, and it's true again once the run is given back.
pub fn Runs.set(edit self, first_page: Size, pages: Int, is_taken: Bool) {
  spec before = old self
  spec last_page = first_page + pages - 1
  proved require @is_valid() and @may_set(first_page, last_page, is_taken)
  claim @is_valid() and @later == with_run(before.later, first_page, last_page, is_taken)
  claim every page in 0..@later.size {
    @is_empty(page)
      == if first_page <= page <= last_page { not is_taken } else { before.is_empty(page) }
  }

  claim never panics

  end_page = first_page + pages
  leaves = 1 << @height
  var left = leaves + first_page / group_size, right = leaves + (end_page - 1) / group_size
  @set_leaf(left, first_page, end_page, is_taken)
  if right != left { @set_leaf(right, first_page, end_page, is_taken) }
  @later = proof_only(with_run(@later, first_page, last_page, is_taken))
  proof leaves_written(before, self, first_page, last_page, is_taken)

  for level in 0..@height {
    invariant left == before.above(first_page, level) and right == before.above(last_page, level)

    // The levels below are finished, and on this one just the two ends are.
    invariant is_set_to(before, self, first_page, last_page, is_taken, level)

    spec earlier = self
    proof ends_in_level(before, first_page, last_page, level)
    if right - left > 1 {
      inside = uniform(if is_taken { 0 } else { group_size << level })
      @nodes[left + 1] = inside
      @nodes[right - 1] = inside
    }

    spec filled = self
    proof level_filled(before, earlier, self, first_page, last_page, is_taken, level)
    (left, right) = (left / 2, right / 2)
    @nodes[left] = @joined(left, level + 1)
    if right != left { @nodes[right] = @joined(right, level + 1) }
    proof ends_joined(before, filled, self, first_page, last_page, is_taken, level + 1)
  }

  proof run_is_set(before, self, first_page, last_page, is_taken)
}

// Marks the pages of a run that are in this leaf's group.
inline fn Runs.set_leaf(edit self, leaf: Int, first_page: Size, end_page: Int, is_taken: Bool) {
  spec at = leaf - (old self).leaves()
  proved require @has_shape() and 0 <= at < @empty_pages.size
  proved require first_page < end_page <= @later.size
    and first_page / 64 <= at <= (end_page - 1) / 64
  claim @height == old @height and @later == old @later
  claim @empty_pages == (old @empty_pages).with_item_at(at, @empty_pages[at])
  claim @nodes == (old @nodes).with_item_at(leaf, @nodes[leaf])
  claim is_summary(@nodes[leaf], @empty_pages[at])
  claim every bit in 0..64 {
    has_bit(@empty_pages[at], bit)
      == if first_page <= at * 64 + bit < end_page {
        not is_taken
      } else {
        has_bit((old @empty_pages)[at], bit)
      }
  }

  claim never panics

  proof leaf_count(self)

  group = leaf - (1 << @height)
  first = max(first_page - group * group_size, 0)
  covered = masks.run(first, min(end_page - group * group_size, group_size) - first)
  edit mask = @empty_pages[group]

  mask = if is_taken { mask & ~covered } else { mask | covered }
  @nodes[leaf] = summary(mask)
}

// Whether the masks and the tree agree.
pub spec fn Runs.is_valid(self) -> Bool {
  opaque
  @has_shape() and @has_right_masks() and every level in 0..@height + 1 { @is_right(level) }
}

// Whether a page is really empty, even if its bit is stale.
pub spec fn Runs.is_empty(self, page: Int) -> Bool {
  0 <= page < @later.size and not @later[page] and @has_page(page)
}

pub spec fn Runs.are_empty(self, from: Int, to: Int) -> Bool {
  every page in from..to { @is_empty(page) }
}

pub spec fn Runs.has_root(self) -> Bool { @nodes.size > 1 }

pub spec fn Runs.top(self) -> Int {
  if @has_root() { @nodes[1].longest } else { 0 }
}

pub spec fn Runs.may_set(self, first: Int, last: Int, is_taken: Bool) -> Bool {
  if not is_taken { return is_run(@later, first, last) }
  0 <= first <= last < @later.size
    and not is_later(@later, last + 1)
    and @are_empty(first, last + 1)
}
