// A binary search tree whose nodes live in an arena.

import nearby { Address, Arena, Meter }

// A node is three numbers of four bytes: its key, and the addresses of its two children.
const node_size = 12
const left_field = 4
const right_field = 8

// No block starts at an odd address.
const no_child: u32 = 1

pub type Tree { arena: Arena, root: Address, uses_hints: Bool }

pub fn Tree.new(take arena: Arena, first_key: u32, uses_hints: Bool) -> Tree {
  var tree = Tree { arena, root: 0, uses_hints }
  tree.root = tree.add_node(first_key, parent: none)
  tree
}

fn Tree.add_node(edit self, key: u32, parent: Address?) -> Address {
  // A search reads a node just after its parent, so the parent is the hint.
  node = @arena.allocate(node_size, near: if @uses_hints { parent } else { none })
  edit memory = @arena.memory()
  memory.store_le32(node, key)
  memory.store_le32(node + left_field, no_child)
  memory.store_le32(node + right_field, no_child)
  node
}

pub fn Tree.insert(edit self, key: u32) {
  parent = @search(key, _ => {})
  if @key_at(parent) == key { return }
  child = @add_node(key, parent)
  link = @link_toward(parent, key)
  @arena.memory().store_le32(link, u32(child))
}

pub fn Tree.has(self, key: u32) -> Bool {
  @key_at(@search(key, _ => {})) == key
}

// The lines and pages that one search touches.
pub fn Tree.measure(self, key: u32) -> Meter {
  var meter = Meter.new()
  _ = @search(key, node => meter.touch(node, node_size))
  meter
}

// Returns the node with this key, or else the one that would be its parent.
fn Tree.search(self, key: u32, visit: fn(Address)) -> Address {
  var node = @root
  loop {
    visit(node)
    child = @arena.memory().load_le32(@link_toward(node, key))
    if @key_at(node) == key or child == no_child { return node }
    node = child
  }
}

fn Tree.key_at(self, node: Address) -> u32 { @arena.memory().load_le32(node) }

fn Tree.link_toward(self, node: Address, key: u32) -> Address {
  node + if key < @key_at(node) { left_field } else { right_field }
}
