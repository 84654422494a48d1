// One round of test/search.sh. It gathers a block from each of the pages that it's given, many
// times, with a block from one more page each time. It logs that page before each gather.

import nearby { Arena, line_size, page_size }
import random

const page_count = 4096
const trials = 128

fn main() -> u8 {
  var blocks = List<Int>()
  for arg in Env.args() {
    page = arg.to_int() else return usage()
    if not 0 <= page < page_count { return usage() }
    blocks.push(page * page_size)
  }

  // The arena is full, so the blocks just take each other's places, and every trial starts alike.
  var arena = Arena.new(page_count, spare_lines: 0, eager_limit: 0)
  for _ in 0..page_count {
    for size in [line_size, page_size - line_size] { _ = arena.allocate(size) }
  }

  var others = List.filled_by(page_count, page => page * page_size), rng = random.new(blocks.size)
  others.retain(block => not blocks.has(block))
  rng.shuffle(edit others)
  for other in others.first_items(trials) {
    blocks.push(other)
    Log.line("{other / page_size}")
    _ = arena.gather(blocks)
    _ = blocks.pop()
  }

  Log.line("done")
  0
}

fn usage() -> u8 {
  Log.line("usage: search [PAGE...], where each PAGE is below {page_count}")
  2
}
