// An index of how much room each page has, which finds the first page with enough.
//
// It's a complete binary tree in a list. The root is node 1, node n's children are 2n and 2n + 1,
// and the leaves are the pages. Every call walks at most once between a leaf and the root.

import ./layout { words_per_page }

// `room` is the largest gap in any of the node's pages, in words.
type Node { room: Int }

pub type Vacancies { nodes: List<Node>, height: Int }

// Every page starts out empty. The leaves past the last page never have room.
pub fn Vacancies.new(page_count: Size) -> Vacancies {
  height = max(page_count - 1, 0).bit_width()
  leaves = 1 << height
  var nodes = List.filled(2 * leaves, Node { room: 0 })
  nodes[leaves..leaves + page_count].fill(Node { room: words_per_page })
  for node in reverse 1..leaves { nodes[node] = joined(nodes[2 * node], nodes[2 * node + 1]) }
  Vacancies { nodes, height }
}

inline fn joined(left: Node, right: Node) -> Node { Node { room: max(left.room, right.room) } }

inline fn Vacancies.leaf(self, page: Size) -> Int { (1 << @height) + page }

// The largest gap anywhere, in words.
pub inline fn Vacancies.largest(self) -> Int { @nodes[1].room }

// The first page with a gap of at least this many words.
pub fn Vacancies.first_with(self, words: Int) -> Size {
  require 1 <= words <= @largest()

  var node = 1
  for _ in 0..@height { node = 2 * node + Int(@nodes[2 * node].room < words) }
  node - @leaf(0)
}

// Records a page's largest gap.
pub fn Vacancies.set_room(edit self, page: Size, room: Int) {
  var node = @leaf(page), summary = Node { room }
  for _ in 0..@height {
    // Most changes are hidden by a roomier neighbor, and stop after a level or two.
    if @nodes[node] == summary { return }
    @nodes[node] = summary
    node /= 2
    summary = joined(@nodes[2 * node], @nodes[2 * node + 1])
  }

  @nodes[1] = summary
}
