// Gathers a scattered linked list, and relinks it. README.md shows this program.

import nearby { Address, Arena, Meter }

// A node is two numbers of eight bytes: the address of the next node, and a value.
const node_size = 16
const end_of_list = -1

fn set_next(edit arena: Arena, node: Address, next: Address) {
  arena.memory().store_le64(node, u64.wrap(next))
}

fn nodes_from(arena: Arena, head: Address) -> List<Address> {
  var nodes = List<Address>(), node = head
  while node != end_of_list {
    nodes.push(node)
    node = Int.wrap(arena.memory().load_le64(node))
  }

  nodes
}

fn report(label: Str, arena: Arena, head: Address) {
  var meter = Meter.new(), total: u64 = 0
  for node in nodes_from(arena, head) {
    meter.touch(node, node_size)
    total += arena.memory().load_le64(node + 8)
  }

  pages = meter.pages().with_noun("page", "pages")
  Console.print("{label} the sum is {total}, from {meter.lines} lines in {pages}")
}

fn main() {
  var arena = Arena.new(16), head = end_of_list
  for value in 1..=200 {
    node = arena.allocate(node_size)
    set_next(edit arena, node, head)
    arena.memory().store_le64(node + 8, u64(value))
    head = node
  }

  report("Before,", arena, head)

  // The nodes keep their bytes, so their links are stale until they're rewritten. So is the head.
  nodes = arena.gather(nodes_from(arena, head))
  for index, node in nodes {
    set_next(edit arena, node, nodes.get(index + 1) else end_of_list)
  }

  head = nodes.first() else end_of_list

  report("After, ", arena, head)
}
