// A whole program's use of one arena: a search tree, many lists, churn, reading and metering.
// The arguments are how many rounds to run, and optionally a number to divide every count by.
// Each round prints a digest of every answer that it got, and logs how long each part took.

import nearby { Address, Arena, Meter }
import random { Rng }

const page_count = 65_536
const tree_node_count = 2_000_000
const list_count = 10_000
const list_node_count = 2_000_000
const replacement_count = 4_000_000
const search_count = 500_000

// No block starts at an odd address.
const no_link = 1

// A tree's node is three numbers of eight bytes: its key, and its two children.
const tree_node_size = 24
const left_field = 8
const right_field = 16

// A list's node begins with four numbers of four bytes. Each list is a ring through its anchor,
// which is never replaced.
const previous_field = 0
const next_field = 4
const payload_field = 8
const value_field = 12

type Load {
  arena: Arena,
  rng: Rng,
  divisor: Int,
  keys: List<u64> = [],
  root: Address = no_link,
  anchors: List<Address> = [],
  list_nodes: List<u32> = [],
  buffers: List<Address> = [],
  digest: u64 = 0,
}

fn Load.note(edit self, answer: Int) { @digest = (@digest +% u64(answer)) *% 0x9e37_79b9_7f4a_7c15 }

fn Load.allocate(edit self, size: Size, near: Address? = none) -> Address {
  address = @arena.allocate(size, near)
  @note(address)
  address
}

fn Load.field(self, at: Address) -> Int { @arena.memory().load_le32(at) }

fn Load.set_field(edit self, at: Address, value: Int) { @arena.memory().store_le32(at, u32(value)) }

// Returns the node with this key, or else the one that would be its parent.
fn search(arena: Arena, root: Address, key: u64, visit: fn(Address)) -> Address {
  memory = arena.memory()
  var node = root
  loop {
    visit(node)
    child = Int(memory.load_le64(link_toward(memory, node, key)))
    if memory.load_le64(node) == key or child == no_link { return node }
    node = child
  }
}

fn link_toward(memory: [u8], node: Address, key: u64) -> Address {
  node + if key < memory.load_le64(node) { left_field } else { right_field }
}

fn Load.add_tree_node(edit self, key: u64, parent: Address?) -> Address {
  node = @allocate(tree_node_size, near: parent)
  edit memory = @arena.memory()
  memory.store_le64(node, key)
  memory.store_le64(node + left_field, no_link)
  memory.store_le64(node + right_field, no_link)
  node
}

fn Load.build_tree(edit self) {
  @keys = List.filled_by(tree_node_count / @divisor, key => u64(key))
  @rng.shuffle(edit @keys)
  @root = @add_tree_node(@keys[0], parent: none)
  for index in 1..@keys.size {
    key = @keys[index]
    parent = search(@arena, @root, key, _ => {})
    child = @add_tree_node(key, parent)
    link = link_toward(@arena.memory(), parent, key)
    @arena.memory().store_le64(link, u64(child))
  }
}

// Allocates a list's node, and now and then a payload for it.
fn Load.new_list_node(edit self, hint: Address?) -> Address {
  node = @allocate(16 + @rng.below(33), near: hint)
  value = @rng.below(50)
  payload = if value == 0 { @allocate(65 + @rng.below(936), near: node) } else { no_link }
  @set_field(node + payload_field, payload)
  @set_field(node + value_field, value)
  node
}

fn Load.link(edit self, first: Address, second: Address) {
  @set_field(first + next_field, second)
  @set_field(second + previous_field, first)
}

fn Load.insert_after(edit self, previous: Address, hint: Address) -> Address {
  node = @new_list_node(hint)
  @link(node, @field(previous + next_field))
  @link(previous, node)
  node
}

fn Load.free_list_node(edit self, node: Address) {
  payload = @field(node + payload_field)
  if payload != no_link { @arena.free(payload) }
  @arena.free(node)
}

fn Load.freed_block(edit self) -> Address {
  block = @allocate(16)
  @arena.free(block)
  block
}

fn Load.build_lists(edit self) {
  for _ in 0..list_count / @divisor {
    anchor = @new_list_node(hint: none)
    @link(anchor, anchor)
    @anchors.push(anchor)
  }

  var tails = copy @anchors
  for _ in 0..list_node_count / @divisor {
    edit tail = tails[@rng.below(tails.size)]
    hint = if @rng.below(100) == 0 { @freed_block() } else { tail }
    tail = @insert_after(tail, hint)
    @list_nodes.push(u32(tail))
    if @rng.below(20_000) == 0 { @buffers.push(@allocate(8192 + @rng.below(57_345))) }
  }
}

fn Load.replace_nodes(edit self) {
  for _ in 0..replacement_count / @divisor {
    place = @rng.below(@list_nodes.size)
    victim = Int(@list_nodes[place])
    @link(@field(victim + previous_field), @field(victim + next_field))
    @free_list_node(victim)

    other = @rng.below(@list_nodes.size)
    neighbor = if other == place { @anchors[0] } else { Int(@list_nodes[other]) }
    hint = if @rng.below(100) == 0 { victim } else { neighbor }
    @list_nodes[place] = u32(@insert_after(neighbor, hint))
  }
}

fn walk_lists(arena: Arena, anchors: [Address], visit: fn(Address)) {
  for anchor in anchors {
    var node = anchor
    loop {
      visit(node)
      node = arena.memory().load_le32(node + next_field)
      if node == anchor { break }
    }
  }
}

fn Load.read_lists(edit self) {
  var total = 0
  walk_lists(@arena, @anchors, node => {
    bytes = @arena.bytes(node) else panic("a list's nodes are live")
    total += bytes.size + bytes.load_le32(value_field)
  })

  @note(total)
}

fn Load.meter_searches(edit self) {
  var meter = Meter.new()
  for _ in 0..search_count / @divisor {
    meter.reset()
    key = @keys[@rng.below(@keys.size)]
    _ = search(@arena, @root, key, node => meter.touch(node, tree_node_size))
    @note(meter.lines * 1000 + meter.pages())
  }
}

fn Load.meter_lists(edit self) {
  var meter = Meter.new()
  walk_lists(@arena, @anchors, node => meter.touch(node, 16))
  @note(meter.lines)
  @note(meter.pages())
}

fn Load.free_everything(edit self) {
  @note(@arena.bytes_in_use)
  @note(@arena.largest_fit())
  var waiting: List<Address> = [@root]
  while waiting.pop() is some(node) {
    for field in [left_field, right_field] {
      child = Int(@arena.memory().load_le64(node + field))
      if child != no_link { waiting.push(child) }
    }

    @arena.free(node)
  }

  for node in @list_nodes.take() { @free_list_node(node) }
  for anchor in @anchors.take() { @free_list_node(anchor) }
  for buffer in @buffers.take() { @arena.free(buffer) }
  if @arena.largest_fit() != @arena.memory().size { panic("the arena should be empty") }
}

fn timed(label: Str, work: fn() fails nearby.OutOfSpace | nearby.NotABlock) {
  start = Clock.monotonic()
  work()
  Log.line("{label} took {(Clock.monotonic() - start).ms()} ms")
}

fn main() -> u8 {
  args = Env.args()
  rounds = args.first()?.to_int() else 0
  divisor = args.get(1)?.to_int() else 1
  if rounds < 1 or not 1 <= divisor <= list_count {
    Log.line("usage: load ROUNDS [DIVISOR], where DIVISOR is from 1 to {list_count}")
    return 2
  }

  var load = Load { arena: Arena.new(page_count / divisor), rng: random.new(1), divisor }
  for _ in 0..rounds {
    timed("tree", () => load.build_tree())
    timed("lists", () => load.build_lists())
    timed("replace", () => load.replace_nodes())
    timed("read", () => load.read_lists())
    timed("meter searches", () => load.meter_searches())
    timed("meter lists", () => load.meter_lists())
    timed("free", () => load.free_everything())
    Console.print("{load.digest.hex(16)}")
  }

  0
}
