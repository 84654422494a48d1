part of runs

// The shape of the tree. The leaves are level 0.

spec fn power_of_two(exponent: Int) -> Int {
  claim result >= 1

  if exponent <= 0 { 1 } else { 2 * power_of_two(exponent - 1) }
}

// How many pages are under each node of a level.
spec fn span(level: Int) -> Int { 64 * power_of_two(level) }

// How many nodes a level has, which is also the number of its first.
spec fn Runs.width(self, level: Int) -> Int { power_of_two(@height - level) }

spec fn Runs.leaves(self) -> Int { @width(0) }

spec fn Runs.is_on(self, node: Int, level: Int) -> Bool {
  0 <= level <= @height and @width(level) <= node < 2 * @width(level)
}

spec fn Runs.has_shape(self) -> Bool {
  @nodes.size == 2 * @leaves()
    and @empty_pages.size <= @leaves()
    and @later.size <= 64 * @empty_pages.size
}

spec fn Runs.has_shape_of(self, other: Runs) -> Bool {
  @height == other.height
    and @nodes.size == other.nodes.size
    and @empty_pages == other.empty_pages
    and @later == other.later
}

spec fn Runs.node(self, node: Int) -> Node {
  @nodes.get(node) else Node { head: 0, tail: 0, longest: 0 }
}

spec fn Runs.mask(self, group: Int) -> u64 { @empty_pages.get(group) else 0 }

spec fn Runs.has_page(self, page: Int) -> Bool { has_bit(@mask(page / 64), page % 64) }

// The first page under a node.
spec fn first_under(leaves: Int, node: Int, level: Int) -> Int {
  decreases level

  if level <= 0 { (node - leaves) * 64 } else { first_under(leaves, 2 * node, level - 1) }
}

spec fn ancestor(node: Int, level: Int) -> Int {
  if level <= 0 { node } else { ancestor(node, level - 1) / 2 }
}

// The node that a page is under.
spec fn Runs.above(self, page: Int, level: Int) -> Int { ancestor(@leaves() + page / 64, level) }

proof fn power_is_shift(exponent: Int) {
  require exponent >= 0
  claim power_of_two(exponent) == 1 << exponent

  if exponent > 0 { power_is_shift(exponent - 1) }
}

proof fn power_grows(low: Int, high: Int) {
  require 0 <= low <= high
  decreases high - low
  claim power_of_two(low) <= power_of_two(high)
  claim low == high or 2 * power_of_two(low) <= power_of_two(high)

  if low < high { power_grows(low, high - 1) }
}

proof fn span_size(level: Int) {
  require 0 <= level <= 50
  claim span(level) == 64 << level and span(level) <= 1 << 56 and span(level + 1) == 2 * span(level)
}

proof fn leaf_count(runs: Runs) {
  claim runs.leaves() == 1 << runs.height and runs.leaves() <= 1 << 50

  power_is_shift(runs.height)
}

proof fn level_place(runs: Runs, level: Int) {
  require 0 <= level <= runs.height
  claim runs.width(level) <= runs.leaves()
  claim level == 0
    or (runs.width(level - 1) == 2 * runs.width(level) and 2 * runs.width(level) <= runs.leaves())
  claim if level == runs.height {
    runs.width(level) == 1
  } else {
    runs.width(level) == 2 * runs.width(level + 1)
  }

  power_grows(runs.height - level, runs.height)
}

proof fn levels_in_order(runs: Runs, low: Int, high: Int) {
  require 0 <= low < high <= runs.height
  claim 2 * runs.width(high) <= runs.width(low)
}

proof fn pages_under(leaves: Int, node: Int, level: Int) {
  require level >= 0
  decreases level
  claim first_under(leaves, node + 1, level) == first_under(leaves, node, level) + span(level)
  claim first_under(leaves, node, level) == (node * power_of_two(level) - leaves) * 64

  if level > 0 {
    pages_under(leaves, 2 * node, level - 1)
    pages_under(leaves, 2 * node + 1, level - 1)
  }
}

proof fn level_covers(runs: Runs, node: Int, level: Int) {
  require runs.is_on(node, level)
  decreases level

  spec first = first_under(runs.leaves(), node, level)
  claim 0 <= first and first + span(level) <= 64 * runs.leaves()
  claim node != runs.width(level) or first == 0

  if level > 0 {
    level_covers(runs, 2 * node, level - 1)
    level_covers(runs, 2 * node + 1, level - 1)
    pages_under(runs.leaves(), 2 * node, level - 1)
  }
}

proof fn ends_in_level(runs: Runs, first: Int, last: Int, level: Int) {
  require runs.has_shape(), 0 <= first <= last < runs.later.size, 0 <= level <= runs.height
  decreases level
  claim runs.width(level)
    <= runs.above(first, level)
    <= runs.above(last, level)
    < 2 * runs.width(level)
    <= runs.nodes.size
  claim span(level) == 64 << level and span(level) <= 1 << 56

  if level > 0 { ends_in_level(runs, first, last, level - 1) }
}

// What each node holds.

spec fn is_uniform(node: Node, empty_pages: Int) -> Bool {
  node.head == empty_pages and node.tail == empty_pages and node.longest == empty_pages
}

spec fn is_within(node: Node, pages: Int) -> Bool {
  0 <= node.head <= node.longest
    and 0 <= node.tail <= node.longest <= pages
    and (node.head == pages) == (node.tail == pages)
}

spec fn is_summary(node: Node, mask: u64) -> Bool {
  opaque
  0 <= node.head
    and 0 <= node.tail
    and 0 <= node.longest <= 64
    and masks.is_whole_run(mask, 0, node.head)
    and masks.is_whole_run(mask, 64 - node.tail, node.tail)
    and masks.has_some_run(mask, node.longest)
    and not masks.has_some_run(mask, node.longest + 1)
}

spec fn is_join(node: Node, left: Node, right: Node, half: Int) -> Bool {
  node.head == (if left.head == half { half + right.head } else { left.head })
    and node.tail == (if right.tail == half { half + left.tail } else { right.tail })
    and node.longest == max(max(left.longest, right.longest), left.tail + right.head)
}

// Whether a run covers all of a node's pages, and both begins and ends under other nodes.
spec fn is_buried(later: [Bool], leaves: Int, node: Int, level: Int) -> Bool {
  decreases level

  if level > 0 {
    return is_buried(later, leaves, 2 * node, level - 1)
      and is_buried(later, leaves, 2 * node + 1, level - 1)
  }

  every page in (node - leaves) * 64..(node - leaves) * 64 + 65 { is_later(later, page) }
}

spec fn Runs.buries(self, node: Int, level: Int) -> Bool {
  is_buried(@later, @leaves(), node, level)
}

// A buried node is left stale if those on both sides of it are buried too.
spec fn Runs.is_stale(self, node: Int, level: Int) -> Bool {
  @buries(node - 1, level) and @buries(node, level) and @buries(node + 1, level)
}

spec fn Runs.is_shown(self, node: Int, level: Int) -> Bool {
  @is_on(node, level) and not @is_stale(node, level)
}

// Whether a node has been worked out from what's below it.
spec fn Runs.is_derived(self, node: Int, level: Int) -> Bool {
  if level == 0 {
    return is_summary(@node(node), @mask(node - @leaves())) and is_within(@node(node), 64)
  }

  is_within(@node(node), span(level))
    and is_join(@node(node), @node(2 * node), @node(2 * node + 1), span(level - 1))
}

spec fn Runs.has_right_node(self, node: Int, level: Int) -> Bool {
  opaque
  if not @buries(node, level) { return @is_derived(node, level) }
  is_uniform(@node(node), if @is_stale(node, level) { span(level) } else { 0 })
}

spec fn Runs.is_right(self, level: Int) -> Bool {
  every node in @width(level)..2 * @width(level) { @has_right_node(node, level) }
}

// A run's later page keeps its bit if its leaf is buried. No page past the last has one.
spec fn Runs.has_right_masks(self) -> Bool {
  every page in 0..64 * @leaves() {
    if page >= @later.size {
      not @has_page(page)
    } else {
      not @later[page] or @has_page(page) == @buries(@leaves() + page / 64, 0)
    }
  }
}

proof fn uniform_summary(node: Node, mask: u64, is_taken: Bool) {
  require every bit in 0..64 { has_bit(mask, bit) != is_taken }
  claim is_summary(node, mask) == is_uniform(node, if is_taken { 0 } else { 64 })

  if not is_taken { prove masks.has_ones(mask, 0, 64) }
}

proof fn node_is_within(runs: Runs, node: Int, level: Int) {
  require runs.is_valid(), runs.is_on(node, level)
  claim runs.has_right_node(node, level) and is_within(runs.node(node), span(level))
}

proof fn buried_pages(later: [Bool], leaves: Int, node: Int, level: Int) {
  require is_buried(later, leaves, node, level), level >= 0
  decreases level

  spec first = first_under(leaves, node, level)
  claim every page in first..first + span(level) { is_later(later, page) }
  claim is_later(later, first + span(level))

  if level > 0 {
    buried_pages(later, leaves, 2 * node, level - 1)
    buried_pages(later, leaves, 2 * node + 1, level - 1)
    pages_under(leaves, 2 * node, level - 1)
  }
}

// What a node that isn't stale says about the pages under it.

spec fn Runs.has_ends(self, node: Node, from: Int, to: Int) -> Bool {
  @are_empty(from, from + node.head)
    and (from + node.head == to or not @is_empty(from + node.head))
    and @are_empty(to - node.tail, to)
    and (to - node.tail == from or not @is_empty(to - node.tail - 1))
    and (node.longest == 0 or any page in from..to { @is_empty(page) })
}

proof fn leaf_pages(runs: Runs, node: Int) {
  require runs.is_valid(), runs.is_on(node, 0), not runs.buries(node, 0)

  spec group = node - runs.leaves()
  claim every page in group * 64..group * 64 + 64 {
    runs.is_empty(page) == has_bit(runs.mask(group), page - group * 64)
  }

  claim every bit in 0..64 {
    runs.is_empty(group * 64 + bit) == has_bit(runs.mask(group), bit)
  }

  claim is_summary(runs.node(node), runs.mask(group))
}

proof fn node_ends(runs: Runs, node: Int, level: Int) {
  require runs.is_valid(), runs.is_shown(node, level)
  decreases level

  spec from = first_under(runs.leaves(), node, level)
  claim runs.has_ends(runs.node(node), from, from + span(level))

  node_is_within(runs, node, level)
  if runs.buries(node, level) {
    buried_pages(runs.later, runs.leaves(), node, level)
  } else if level == 0 {
    leaf_pages(runs, node)
  } else {
    children_are_shown(runs, node, level)
    node_ends(runs, 2 * node, level - 1)
    node_ends(runs, 2 * node + 1, level - 1)
  }
}

proof fn children_are_shown(runs: Runs, node: Int, level: Int) {
  require runs.is_valid(), runs.is_on(node, level), level >= 1, not runs.buries(node, level)

  spec half = span(level - 1)
  spec from = first_under(runs.leaves(), node, level)
  claim runs.is_shown(2 * node, level - 1) and runs.is_shown(2 * node + 1, level - 1)
  claim is_join(runs.node(node), runs.node(2 * node), runs.node(2 * node + 1), half)
  claim is_within(runs.node(2 * node), half) and is_within(runs.node(2 * node + 1), half)
  claim first_under(runs.leaves(), 2 * node, level - 1) == from
  claim first_under(runs.leaves(), 2 * node + 1, level - 1) == from + half
    and span(level) == 2 * half

  pages_under(runs.leaves(), 2 * node, level - 1)
}

proof fn node_covers(runs: Runs, node: Int, level: Int, from: Int, to: Int) {
  spec first = first_under(runs.leaves(), node, level)

  require runs.is_valid(),
    runs.is_shown(node, level),
    first <= from < to <= first + span(level),
    runs.are_empty(from, to)
  decreases level

  claim to - from <= runs.node(node).longest

  if runs.buries(node, level) {
    buried_pages(runs.later, runs.leaves(), node, level)
  } else if level == 0 {
    leaf_pages(runs, node)
    spec mask = runs.mask(node - runs.leaves())
    prove masks.has_ones(mask, from - first, to - from)
  } else {
    children_are_shown(runs, node, level)
    spec middle = first + span(level - 1)
    if to <= middle {
      node_covers(runs, 2 * node, level - 1, from, to)
    } else if from >= middle {
      node_covers(runs, 2 * node + 1, level - 1, from, to)
    } else {
      node_ends(runs, 2 * node, level - 1)
      node_ends(runs, 2 * node + 1, level - 1)
    }
  }
}

proof fn root_facts(runs: Runs) {
  require runs.is_valid()
  claim runs.has_shape() and runs.leaves() == 1 << runs.height and runs.leaves() <= 1 << 50
  claim runs.is_shown(1, runs.height) and first_under(runs.leaves(), 1, runs.height) == 0

  leaf_count(runs)
  level_covers(runs, 1, runs.height)
  if runs.buries(1, runs.height) { buried_pages(runs.later, runs.leaves(), 1, runs.height) }
}

pub proof fn top_is_real(runs: Runs) {
  require runs.is_valid()
  claim runs.has_root() and 0 <= runs.top() <= runs.later.size
  claim runs.top() == 0 or any page in 0..runs.later.size { runs.is_empty(page) }

  root_facts(runs)
  node_ends(runs, 1, runs.height)
  if runs.top() > 0 { prove runs.first(runs.top()) + runs.top() <= runs.later.size }
}

pub proof fn top_covers(runs: Runs, from: Int, to: Int) {
  require runs.is_valid(), from < to, runs.are_empty(from, to)
  claim to - from <= runs.top()

  root_facts(runs)
  node_covers(runs, 1, runs.height, from, to)
}

// Searching.

proof fn search_step(runs: Runs, node: Int, level: Int, pages: Int) {
  require runs.is_valid(),
    runs.is_shown(node, level),
    level >= 1,
    1 <= pages <= runs.node(node).longest

  spec left = runs.node(2 * node)
  spec right = runs.node(2 * node + 1)
  spec middle = (((2 * node + 1) << (level - 1)) - runs.leaves()) * 64
  claim runs.is_shown(2 * node, level - 1)
    and runs.is_shown(2 * node + 1, level - 1)
    and 2 * node + 1 < runs.nodes.size
  claim left.longest >= pages or right.longest >= pages or left.tail + right.head >= pages
  claim 0 <= right.head <= 1 << 56 and 0 <= left.tail <= middle <= 64 * runs.leaves()
  claim runs.are_empty(middle - left.tail, middle + right.head)
  claim left.tail + right.head == 0 or middle + right.head <= runs.later.size

  node_is_within(runs, node, level)
  children_are_shown(runs, node, level)
  span_size(level - 1)
  pages_under(runs.leaves(), 2 * node + 1, level - 1)
  level_covers(runs, node, level)
  node_ends(runs, 2 * node, level - 1)
  node_ends(runs, 2 * node + 1, level - 1)
}

proof fn search_leaf(runs: Runs, node: Int, pages: Int) {
  require runs.is_valid(), runs.is_shown(node, 0), 1 <= pages <= runs.node(node).longest

  spec group = node - runs.leaves()
  claim pages <= 64
    and group < runs.empty_pages.size
    and if pages <= 64 {
      first = group * 64 + masks.run_starts(runs.mask(group), pages).trailing_zeros()
      runs.are_empty(first, first + pages) and first + pages <= runs.later.size
    }

  node_is_within(runs, node, 0)
  leaf_pages(runs, node)
  masks.first_run(runs.mask(group), pages)
  spec start = group * 64 + masks.run_starts(runs.mask(group), pages).trailing_zeros()
  prove runs.are_empty(start, start + pages)
}

// Whether enough empty pages begin one page before this one.
spec fn Runs.has_run_before(self, page: Int, pages: Int) -> Bool {
  @are_empty(page - 1, page - 1 + pages)
}

proof fn search_skips_nothing(runs: Runs, node: Int, level: Int, pages: Int) {
  require runs.is_valid(),
    runs.is_shown(node, level),
    level >= 1,
    1 <= pages <= runs.node(node).longest
  require not runs.has_run_before(first_under(runs.leaves(), node, level), pages)

  spec tail = runs.node(2 * node).tail
  spec right = runs.node(2 * node + 1)
  spec middle = first_under(runs.leaves(), 2 * node + 1, level - 1)
  claim middle == (((2 * node + 1) << (level - 1)) - runs.leaves()) * 64
  claim not runs.has_run_before(middle - tail, pages)
  claim if tail + right.head < pages <= right.longest { not runs.has_run_before(middle, pages) }

  node_is_within(runs, node, level)
  children_are_shown(runs, node, level)
  span_size(level - 1)
  pages_under(runs.leaves(), 2 * node + 1, level - 1)
  node_ends(runs, 2 * node, level - 1)
  node_ends(runs, 2 * node + 1, level - 1)
}

proof fn leaf_skips_nothing(runs: Runs, node: Int, pages: masks.RunLength) {
  spec group = node - runs.leaves()

  require runs.is_valid(), runs.is_shown(node, 0), pages <= runs.node(node).longest
  require not runs.has_run_before(group * 64, pages)

  spec starts = masks.run_starts(runs.mask(group), pages)
  claim not runs.has_run_before(group * 64 + starts.trailing_zeros(), pages)

  leaf_pages(runs, node)
  masks.first_run(runs.mask(group), pages)
  masks.starts_are_ones(runs.mask(group), pages)
  prove not masks.has_ones(runs.mask(group), starts.trailing_zeros() - 1, pages)
}

// Climbing from a page to the root.

// Whether a page is under a node that ends at `end`, and `length` of the node's pages from that one
// on are empty.
spec fn Runs.has_counted(self, page: Int, length: Int, node: Int, level: Int, end: Int) -> Bool {
  @is_on(node, level)
    and first_under(@leaves(), node, level) <= page < end
    and end == first_under(@leaves(), node, level) + span(level)
    and 0 <= length <= end - page
    and @are_empty(page, page + length)
    and (page + length == end or not @is_empty(page + length))
    and not @buries(node, level)
}

proof fn climb_starts(runs: Runs, page: Int) {
  require runs.is_valid(), 0 <= page < runs.later.size, not runs.later[page]

  spec group = page / 64
  spec length = (~(runs.mask(group) >> (page % 64))).trailing_zeros()
  claim runs.has_shape() and runs.leaves() == 1 << runs.height and runs.leaves() <= 1 << 50
  claim runs.has_counted(page, length, runs.leaves() + group, 0, (group + 1) * 64)

  root_facts(runs)
  leaf_pages(runs, runs.leaves() + group)
  masks.ones_from(runs.mask(group), page % 64, length)
}

proof fn climb_step(runs: Runs, page: Int, length: Int, node: Int, level: Int, end: Int) {
  require runs.is_valid(), runs.has_counted(page, length, node, level, end), level < runs.height

  spec head = runs.node(node + 1).head
  claim span(level) == 64 << level and span(level) <= 1 << 56 and end <= 64 * runs.leaves()
  claim if node % 2 == 0 { node + 1 < runs.nodes.size and 0 <= head <= span(level) }
  claim if node % 2 == 0 and page + length == end {
    runs.has_counted(page, length + head, node / 2, level + 1, end + span(level))
  }

  claim if node % 2 != 0 { runs.has_counted(page, length, node / 2, level + 1, end) }

  level_place(runs, level)
  level_covers(runs, node, level)
  children_are_shown(runs, node / 2, level + 1)
  if node % 2 == 0 { node_ends(runs, node + 1, level) }
}

proof fn climb_ends(runs: Runs, page: Int, length: Int, node: Int, end: Int) {
  require runs.is_valid(), runs.has_counted(page, length, node, runs.height, end)
  claim not runs.is_empty(page + length)

  root_facts(runs)
}

// Whether a page is under a node that begins at `start`, and `length` of the node's pages just
// before that one are empty.
spec fn Runs.has_counted_back(
  self,
  page: Int,
  length: Int,
  node: Int,
  level: Int,
  start: Int,
) -> Bool {
  @is_on(node, level)
    and start == first_under(@leaves(), node, level)
    and 0 <= start <= page < start + span(level)
    and 0 <= length <= page - start
    and @are_empty(page - length, page)
    and (page - length == start or not @is_empty(page - length - 1))
    and not @buries(node, level)
}

proof fn climb_back_starts(runs: Runs, page: Int) {
  require runs.is_valid(), 0 <= page < runs.later.size, not runs.later[page]

  spec group = page / 64
  spec length = masks.run_before(runs.mask(group), page % 64)
  claim runs.has_shape() and runs.leaves() == 1 << runs.height and runs.leaves() <= 1 << 50
  claim runs.has_counted_back(page, length, runs.leaves() + group, 0, group * 64)

  root_facts(runs)
  leaf_pages(runs, runs.leaves() + group)
}

proof fn climb_back_step(runs: Runs, page: Int, length: Int, node: Int, level: Int, start: Int) {
  require runs.is_valid(),
    runs.has_counted_back(page, length, node, level, start),
    level < runs.height

  spec tail = runs.node(node - 1).tail
  claim span(level) == 64 << level and span(level) <= 1 << 56
  claim if node % 2 == 1 { node < runs.nodes.size and 0 <= tail <= span(level) <= start }
  claim if node % 2 == 1 and page - length == start {
    runs.has_counted_back(page, length + tail, node / 2, level + 1, start - span(level))
  }

  claim if node % 2 != 1 {
    runs.has_counted_back(page, length, node / 2, level + 1, start)
  }

  level_place(runs, level)
  level_covers(runs, node / 2, level + 1)
  children_are_shown(runs, node / 2, level + 1)
  if node % 2 == 1 { node_ends(runs, node - 1, level) }
}

// A new tree, which is built from its last node back to its first.

spec fn Runs.is_new(self) -> Bool {
  @has_shape()
    and (every page in 0..@later.size { not @later[page] })
    and every page in 0..64 * @leaves() { @has_page(page) == (page < @later.size) }
}

spec fn Runs.is_built_from(self, first: Int) -> Bool {
  @is_new() and every level in 0..@height + 1 {
    every node in max(first, @width(level))..2 * @width(level) { @is_derived(node, level) }
  }
}

proof fn new_leaves(runs: Runs) {
  spec end = runs.leaves() + runs.empty_pages.size

  require runs.is_new()
  require every node in runs.leaves()..end {
    is_summary(runs.nodes[node], runs.empty_pages[node - runs.leaves()])
  }

  require every node in end..2 * runs.leaves() { is_uniform(runs.nodes[node], 0) }

  claim runs.is_built_from(runs.leaves())

  prove every level in 1..runs.height + 1 { 2 * runs.width(level) <= runs.leaves() }
}

proof fn level_size(runs: Runs, level: Int) {
  require 1 <= level <= runs.height
  claim (1 << runs.height) >> level == runs.width(level)
  claim (2 * (1 << runs.height)) >> level == 2 * runs.width(level)
    and runs.width(level - 1) == 2 * runs.width(level)

  power_is_shift(runs.height - level)
}

proof fn children_are_built(runs: Runs, node: Int, level: Int) {
  require runs.is_built_from(node + 1), runs.is_on(node, level), level >= 1
  claim 2 * node + 1 < runs.nodes.size
  claim is_within(runs.node(2 * node), span(level - 1))
    and is_within(runs.node(2 * node + 1), span(level - 1))

  level_place(runs, level)
}

proof fn node_built(before: Runs, after: Runs, node: Int, level: Int) {
  require before.is_built_from(node + 1),
    before.is_on(node, level),
    level >= 1,
    after.has_shape_of(before),
    node < before.nodes.size
  require after.nodes == before.nodes.with_item_at(node, after.nodes[node])
  require is_join(
    after.node(node),
    before.node(2 * node),
    before.node(2 * node + 1),
    span(level - 1),
  )
  claim after.is_built_from(node)

  children_are_built(before, node, level)
  prove every other in 0..after.height + 1 {
    every at in max(node, after.width(other))..2 * after.width(other) {
      after.is_derived(at, other)
    }
  } by {
    if other < level { levels_in_order(after, other, level) }
    if other > level { levels_in_order(after, level, other) }
    if at != node { prove before.is_derived(at, other) }
  }
}

proof fn new_is_valid(runs: Runs) {
  require runs.is_built_from(1)
  claim runs.is_valid() and runs.are_empty(0, runs.later.size)

  prove every level in 0..runs.height + 1 {
    every node in runs.width(level)..2 * runs.width(level) { runs.has_right_node(node, level) }
  } by {
    if runs.buries(node, level) { buried_pages(runs.later, runs.leaves(), node, level) }
  }
}

// Taking a run, and giving it back.

// What `set` has done to the masks.
spec fn sets_masks(before: Runs, after: Runs, first: Int, last: Int, is_taken: Bool) -> Bool {
  before.is_valid()
    and before.may_set(first, last, is_taken)
    and after.height == before.height
    and after.has_shape()
    and after.later == with_run(before.later, first, last, is_taken)
    and (every group in 0..after.leaves() {
      group == first / 64 or group == last / 64 or after.mask(group) == before.mask(group)
    })
    and every page in 0..64 * after.leaves() {
      after.has_page(page)
        == if first <= page <= last and (page / 64 == first / 64 or page / 64 == last / 64) {
          not is_taken
        } else {
          before.has_page(page)
        }
    }
}

// What it has done to a node, once its level is finished.
spec fn is_node_set(
  before: Runs,
  after: Runs,
  first: Int,
  last: Int,
  is_taken: Bool,
  node: Int,
  level: Int,
) -> Bool {
  left = before.above(first, level)
  right = before.above(last, level)
  if node == left or node == right { return after.is_derived(node, level) }
  if left < node < right and (node == left + 1 or node == right - 1) {
    return is_uniform(after.node(node), if is_taken { 0 } else { span(level) })
  }

  after.node(node) == before.node(node)
}

spec fn is_level_set(
  before: Runs,
  after: Runs,
  first: Int,
  last: Int,
  is_taken: Bool,
  level: Int,
) -> Bool {
  opaque
  every node in before.width(level)..2 * before.width(level) {
    is_node_set(before, after, first, last, is_taken, node, level)
  }
}

// The levels below this one are finished, and on this one just the two ends are.
spec fn is_set_to(
  before: Runs,
  after: Runs,
  first: Int,
  last: Int,
  is_taken: Bool,
  level: Int,
) -> Bool {
  left = before.above(first, level)
  right = before.above(last, level)
  sets_masks(before, after, first, last, is_taken)
    and (every done in 0..level { is_level_set(before, after, first, last, is_taken, done) })
    and after.is_derived(left, level)
    and after.is_derived(right, level)
    and every node in 0..2 * before.width(level) {
      node == left or node == right or after.node(node) == before.node(node)
    }
}

// This level is finished too.
spec fn is_filled_to(
  before: Runs,
  after: Runs,
  first: Int,
  last: Int,
  is_taken: Bool,
  level: Int,
) -> Bool {
  sets_masks(before, after, first, last, is_taken)
    and (every done in 0..level + 1 { is_level_set(before, after, first, last, is_taken, done) })
    and every node in 0..before.width(level) { after.node(node) == before.node(node) }
}

proof fn leaves_written(before: Runs, after: Runs, first: Int, last: Int, is_taken: Bool) {
  spec low = first / 64
  spec high = last / 64

  require before.is_valid(),
    before.may_set(first, last, is_taken),
    after.height == before.height,
    after.has_shape()
  require after.later == with_run(before.later, first, last, is_taken)
  require every group in 0..after.leaves() {
    group == low or group == high or after.mask(group) == before.mask(group)
  }

  require every node in 0..2 * after.leaves() {
    node == after.leaves() + low
      or node == after.leaves() + high
      or after.node(node) == before.node(node)
  }

  require is_marked(before, after, low, first, last, is_taken),
    is_marked(before, after, high, first, last, is_taken)

  claim is_set_to(before, after, first, last, is_taken, 0)
}

spec fn is_marked(
  before: Runs,
  after: Runs,
  group: Int,
  first: Int,
  last: Int,
  is_taken: Bool,
) -> Bool {
  is_summary(after.node(after.leaves() + group), after.mask(group)) and every bit in 0..64 {
    has_bit(after.mask(group), bit)
      == if first <= group * 64 + bit <= last {
        not is_taken
      } else {
        has_bit(before.mask(group), bit)
      }
  }
}

// A finished level stays finished, while only nodes before it are written.
proof fn level_stays_set(
  before: Runs,
  earlier: Runs,
  after: Runs,
  first: Int,
  last: Int,
  is_taken: Bool,
  level: Int,
) {
  require is_level_set(before, earlier, first, last, is_taken, level),
    after.has_shape_of(earlier),
    earlier.height == before.height,
    level >= 0
  require every node in before.width(level)..after.nodes.size {
    after.node(node) == earlier.node(node)
  }

  claim is_level_set(before, after, first, last, is_taken, level)
}

proof fn same_masks(
  before: Runs,
  earlier: Runs,
  after: Runs,
  first: Int,
  last: Int,
  is_taken: Bool,
) {
  require sets_masks(before, earlier, first, last, is_taken), after.has_shape_of(earlier)
  claim sets_masks(before, after, first, last, is_taken)
}

proof fn level_filled(
  before: Runs,
  earlier: Runs,
  after: Runs,
  first: Int,
  last: Int,
  is_taken: Bool,
  level: Int,
) {
  spec left = before.above(first, level)
  spec right = before.above(last, level)

  require is_set_to(before, earlier, first, last, is_taken, level),
    0 <= level <= before.height,
    after.has_shape_of(earlier)
  require every node in 0..after.nodes.size {
    if left < node < right and (node == left + 1 or node == right - 1) {
      is_uniform(after.nodes[node], if is_taken { 0 } else { span(level) })
    } else {
      after.nodes[node] == earlier.nodes[node]
    }
  }

  claim is_filled_to(before, after, first, last, is_taken, level)
  claim if level < before.height {
    has_children(after, left / 2, level) and has_children(after, right / 2, level)
  }

  ends_in_level(before, first, last, level)
  level_place(before, level)
  same_masks(before, earlier, after, first, last, is_taken)
  prove every node in before.width(level)..2 * before.width(level) {
    is_node_set(before, after, first, last, is_taken, node, level)
  } by {
    prove after.node(2 * node) == earlier.node(2 * node)
      and after.node(2 * node + 1) == earlier.node(2 * node + 1)
  }

  prove is_level_set(before, after, first, last, is_taken, level)
  prove every done in 0..level { is_level_set(before, after, first, last, is_taken, done) } by {
    levels_in_order(before, done, level)
    level_stays_set(before, earlier, after, first, last, is_taken, done)
  }

  prove every node in before.width(level)..2 * before.width(level) {
    is_within(after.node(node), span(level))
  } by {
    node_is_within(before, node, level)
    prove is_node_set(before, after, first, last, is_taken, node, level)
  }
}

spec fn has_children(runs: Runs, node: Int, child_level: Int) -> Bool {
  1 <= node
    and 2 * node + 1 < runs.nodes.size
    and 2 * node >= runs.width(child_level)
    and node < runs.width(child_level)
    and is_within(runs.nodes[2 * node], span(child_level))
    and is_within(runs.nodes[2 * node + 1], span(child_level))
}

proof fn ends_joined(
  before: Runs,
  earlier: Runs,
  after: Runs,
  first: Int,
  last: Int,
  is_taken: Bool,
  level: Int,
) {
  spec left = before.above(first, level)
  spec right = before.above(last, level)

  require is_filled_to(before, earlier, first, last, is_taken, level - 1),
    1 <= level <= before.height,
    after.has_shape_of(earlier)
  require has_children(earlier, left, level - 1), has_children(earlier, right, level - 1)
  require is_join(
    after.node(left),
    earlier.node(2 * left),
    earlier.node(2 * left + 1),
    span(level - 1),
  )
  require is_join(
    after.node(right),
    earlier.node(2 * right),
    earlier.node(2 * right + 1),
    span(level - 1),
  )
  require every node in 0..after.nodes.size {
    node == left or node == right or after.nodes[node] == earlier.nodes[node]
  }

  claim is_set_to(before, after, first, last, is_taken, level)

  ends_in_level(before, first, last, level)
  level_place(before, level)
  same_masks(before, earlier, after, first, last, is_taken)
  prove after.is_derived(left, level)
  prove after.is_derived(right, level)
  prove every done in 0..level { is_level_set(before, after, first, last, is_taken, done) } by {
    levels_in_order(before, done, level)
    level_stays_set(before, earlier, after, first, last, is_taken, done)
  }
}

// A run buries just the nodes between those at its ends.
proof fn run_buries(
  taken: [Bool],
  open: [Bool],
  leaves: Int,
  first: Int,
  last: Int,
  node: Int,
  level: Int,
) {
  require adds_run(taken, open, first, last), level >= 0, leaves >= 1
  decreases level

  spec left = ancestor(leaves + first / 64, level)
  spec right = ancestor(leaves + last / 64, level)
  claim 0 <= left <= right
  claim is_buried(taken, leaves, node, level)
    == (is_buried(open, leaves, node, level) or left < node < right)
  claim if left <= node <= right { not is_buried(open, leaves, node, level) }

  if level > 0 {
    run_buries(taken, open, leaves, first, last, 2 * node, level - 1)
    run_buries(taken, open, leaves, first, last, 2 * node + 1, level - 1)
  }
}

proof fn burial_changes(
  before: Runs,
  after: Runs,
  first: Int,
  last: Int,
  is_taken: Bool,
  node: Int,
  level: Int,
) {
  require before.may_set(first, last, is_taken),
    after.height == before.height,
    after.later == with_run(before.later, first, last, is_taken),
    level >= 0

  spec left = before.above(first, level)
  spec right = before.above(last, level)
  claim if left <= node <= right {
    after.buries(node, level) == (left < node < right and is_taken)
      and before.buries(node, level) == (left < node < right and not is_taken)
  } else {
    after.buries(node, level) == before.buries(node, level)
  }

  if is_taken {
    run_buries(after.later, before.later, before.leaves(), first, last, node, level)
  } else {
    run_buries(before.later, after.later, before.leaves(), first, last, node, level)
  }
}

// The masks between a run's ends are never written, and always say that their pages are empty.
proof fn mask_between(
  before: Runs,
  after: Runs,
  first: Int,
  last: Int,
  is_taken: Bool,
  group: Int,
) {
  require sets_masks(before, after, first, last, is_taken), first / 64 < group < last / 64
  claim after.mask(group) == before.mask(group)
    and every bit in 0..64 { has_bit(before.mask(group), bit) }

  burial_changes(before, after, first, last, is_taken, before.leaves() + group, 0)
  prove every bit in 0..64 { has_bit(before.mask(group), bit) } by {
    prove if is_taken { before.is_empty(group * 64 + bit) } else { before.later[group * 64 + bit] }
  }
}

// The nodes between the ends of a run of empty pages say that they're empty.
proof fn empty_between(before: Runs, after: Runs, first: Int, last: Int, node: Int, level: Int) {
  require sets_masks(before, after, first, last, true), 0 <= level <= before.height
  require before.above(first, level) < node < before.above(last, level)
  decreases level
  claim is_uniform(before.node(node), span(level))

  ends_in_level(before, first, last, level)
  node_is_within(before, node, level)
  burial_changes(before, after, first, last, true, node, level)
  if level == 0 {
    mask_between(before, after, first, last, true, node - before.leaves())
  } else {
    empty_between(before, after, first, last, 2 * node, level - 1)
    empty_between(before, after, first, last, 2 * node + 1, level - 1)
  }
}

// What a node holds afterward, unless it's at an end of the run.
proof fn node_after_run(
  before: Runs,
  after: Runs,
  first: Int,
  last: Int,
  is_taken: Bool,
  node: Int,
  level: Int,
) {
  spec left = before.above(first, level)
  spec right = before.above(last, level)

  require is_filled_to(before, after, first, last, is_taken, before.height),
    before.is_on(node, level),
    node != left,
    node != right

  claim if left < node < right {
    is_uniform(
      after.node(node),
      if is_taken and (node == left + 1 or node == right - 1) { 0 } else { span(level) },
    )
  } else {
    after.node(node) == before.node(node)
  }

  prove is_level_set(before, after, first, last, is_taken, level)
  if left + 1 < node < right - 1 {
    if is_taken {
      empty_between(before, after, first, last, node, level)
    } else {
      burial_changes(before, after, first, last, is_taken, node - 1, level)
      burial_changes(before, after, first, last, is_taken, node, level)
      burial_changes(before, after, first, last, is_taken, node + 1, level)
      node_is_within(before, node, level)
    }
  }
}

proof fn right_after_run(
  before: Runs,
  after: Runs,
  first: Int,
  last: Int,
  is_taken: Bool,
  node: Int,
  level: Int,
) {
  require is_filled_to(before, after, first, last, is_taken, before.height),
    before.is_on(node, level)
  claim after.has_right_node(node, level)

  spec left = before.above(first, level)
  spec right = before.above(last, level)
  ends_in_level(before, first, last, level)
  burial_changes(before, after, first, last, is_taken, node - 1, level)
  burial_changes(before, after, first, last, is_taken, node, level)
  burial_changes(before, after, first, last, is_taken, node + 1, level)
  if node == left or node == right { return }

  node_is_within(before, node, level)
  node_after_run(before, after, first, last, is_taken, node, level)
  if level > 0 {
    node_after_run(before, after, first, last, is_taken, 2 * node, level - 1)
    node_after_run(before, after, first, last, is_taken, 2 * node + 1, level - 1)
  } else if left < node < right {
    mask_between(before, after, first, last, is_taken, node - before.leaves())
    uniform_summary(after.node(node), after.mask(node - before.leaves()), false)
  }
}

proof fn page_after_run(
  before: Runs,
  after: Runs,
  first: Int,
  last: Int,
  is_taken: Bool,
  page: Int,
) {
  require sets_masks(before, after, first, last, is_taken), 0 <= page < after.later.size
  claim after.is_empty(page)
    == if first <= page <= last { not is_taken } else { before.is_empty(page) }
  claim not after.later[page] or after.has_page(page) == after.buries(after.leaves() + page / 64, 0)

  burial_changes(before, after, first, last, is_taken, before.leaves() + page / 64, 0)
}

proof fn run_is_set(before: Runs, after: Runs, first: Int, last: Int, is_taken: Bool) {
  require is_set_to(before, after, first, last, is_taken, before.height)
  claim after.is_valid()
  claim every page in 0..after.later.size {
    after.is_empty(page) == if first <= page <= last { not is_taken } else { before.is_empty(page) }
  } by {
    page_after_run(before, after, first, last, is_taken, page)
  }

  ends_in_level(before, first, last, before.height)
  prove every page in 0..after.later.size {
    not after.later[page] or after.has_page(page) == after.buries(after.leaves() + page / 64, 0)
  } by {
    page_after_run(before, after, first, last, is_taken, page)
  }

  prove every level in 0..after.height + 1 {
    every node in after.width(level)..2 * after.width(level) { after.has_right_node(node, level) }
  } by {
    right_after_run(before, after, first, last, is_taken, node, level)
  }
}
