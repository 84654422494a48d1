// Times the allocator, and the traversals that it's meant to speed up.
// The one argument is the arena's size in pages.

import nearby { Address, Arena, Meter, page_size }
import random

const node_size = 16
const list_count = 1024
const end_of_list = -1

fn timed<E>(label: Str, count: Int, work: fn() fails E) fails E {
  start = Clock.monotonic()
  work()
  nanoseconds = (Clock.monotonic() - start).float_seconds() * 1e9 / F64(count)
  Console.print("{label.pad_end(44)}{nanoseconds.to_fixed(1).pad_start(8)} ns")
}

// Fills the arena to its last word, asks for more, and then frees every block.
fn time_filling(pages: Size, uses_hints: Bool) {
  var arena = Arena.new(pages), last: Address? = none
  count = pages * page_size / node_size
  timed(
    if uses_hints { "allocate near the last block" } else { "allocate with no hint" },
    count,
    () => {
      for _ in 0..count {
        last = arena.allocate(node_size, near: if uses_hints { last } else { none })
      }
    },
  )

  if arena.largest_fit() != 0 { panic("the arena should be full") }
  timed("allocate and fail, when full", count, () => {
    for _ in 0..count {
      _ = arena.allocate(node_size, near: if uses_hints { last } else { none }) catch _ { continue }
      panic("the request should have been refused")
    }
  })

  timed("free in order", count, () => {
    for block in 0..count { arena.free(block * node_size) }
  })

  if arena.largest_fit() != pages * page_size { panic("the arena should be empty") }
}

// Replaces random blocks of mixed sizes in an arena that's three quarters full.
fn time_churn(pages: Size) {
  var arena = Arena.new(pages), rng = random.new(1), blocks = List<Address>()
  while arena.bytes_in_use < pages * page_size / 4 * 3 {
    blocks.push(arena.allocate(1 + rng.below(64), near: blocks.last()))
  }

  timed("free and allocate at random, 3/4 full", blocks.size, () => {
    for _ in 0..blocks.size {
      victim = rng.below(blocks.size)
      arena.free(blocks[victim])
      blocks[victim] = arena.allocate(1 + rng.below(64), near: blocks[rng.below(blocks.size)])
    }
  })
}

// This would be the worst case for a search that looked at pages in turn, or marked them in turn.
fn time_large_blocks(pages: Size) {
  var arena = Arena.new(pages)
  for _ in 0..pages / 2 { _ = arena.allocate(page_size) }
  for page in 0..pages / 2 by 2 { arena.free(page * page_size) }
  timed("allocate and free half a fragmented arena", 100_000, () => {
    for _ in 0..100_000 { arena.free(arena.allocate(pages / 2 * page_size)) }
  })
}

// Grows many linked lists in a random order until they fill half the arena, and then walks each.
// Without hints the nodes are packed as they come, as an ordinary allocator would leave them.
fn time_lists(pages: Size, uses_hints: Bool) {
  var arena = Arena.new(pages), rng = random.new(1), heads = List.filled(list_count, end_of_list)
  count = pages * page_size / node_size / 2
  for index in 0..count {
    edit head = heads[rng.below(list_count)]
    node = if uses_hints { arena.allocate(node_size, near: head) } else { index * node_size }
    arena.memory().store_le64(node, u64.wrap(head))
    head = node
  }

  var visited = 0
  timed(
    if uses_hints { "walk lists that had hints" } else { "walk lists packed as they came" },
    count,
    () => {
      for head in heads {
        walk(arena, head, _ => { visited += 1 })
      }
    },
  )

  if visited != count { panic("every node should be in one list") }
  var meter = Meter.new()
  walk(arena, heads[0], node => meter.touch(node, node_size))
  Console.print("  one list touches {meter.lines} lines in {meter.pages()} pages")
}

fn walk(arena: Arena, head: Address, visit: fn(Address)) {
  var node = head
  while node != end_of_list {
    visit(node)
    node = Int.wrap(arena.memory().load_le64(node))
  }
}

// Fills three quarters of the arena, moves each block toward a random one, and gathers them all.
fn time_gathering(pages: Size) {
  var arena = Arena.new(pages), rng = random.new(1), nodes = List<Address>()
  count = pages * page_size / node_size / 4 * 3
  for _ in 0..count { nodes.push(arena.allocate(node_size)) }
  rng.shuffle(edit nodes)
  for index, node in nodes { arena.memory().store_le64(node + 8, u64(index)) }

  timed("move toward a random block", count, () => {
    for index in 1..count {
      nodes[index] = arena.move(nodes[index], near: nodes[index - 1])
    }
  })

  with_repeat = nodes + [nodes[0]]
  timed("gather and fail at the last block", count, () => {
    _ = arena.gather(with_repeat) catch nearby.RepeatedBlock(_) { return }
    panic("the gather should have been refused")
  })

  for label in ["gather blocks from all over the arena", "gather them again"] {
    timed(label, count, () => { nodes = arena.gather(nodes) })
    for index, node in nodes {
      if node != index * node_size { panic("the blocks should be in order") }
      if arena.memory().load_le64(node + 8) != u64(index) { panic("a block lost its bytes") }
    }
  }
}

// Grows one block a page at a time until it fills the arena, and starts again.
fn time_growing(pages: Size) {
  var arena = Arena.new(pages)
  block = arena.allocate(page_size)
  timed("resize a block by a page", 100_000, () => {
    for step in 0..100_000 {
      size = (step % pages + 1) * page_size
      if arena.resize(block, size) != block { panic("the block should have stayed") }
    }
  })
}

fn main() -> u8 {
  pages = Env.args().first()?.to_int() else 0
  if pages < 64 {
    Log.line("usage: bench PAGES, where PAGES is at least 64")
    return 2
  }

  for uses_hints in [true, false] { time_filling(pages, uses_hints) }
  time_churn(pages)
  time_large_blocks(pages)
  for uses_hints in [false, true] { time_lists(pages, uses_hints) }
  time_gathering(pages)
  time_growing(pages)
  0
}
