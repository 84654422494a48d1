// Builds the same search tree with and without hints, and meters a search for each key.

import nearby { Arena }
import random
import ./tree { Tree }

const key_count = 50_000

// This is twice what the nodes need. Hints can only help while there's room to spare.
const page_count = 400

fn report(label: Str, keys: [u32], uses_hints: Bool) {
  var numbers = Tree.new(Arena.new(page_count), keys[0], uses_hints)
  for key in keys { numbers.insert(key) }

  var lines = 0, pages = 0
  for key in keys {
    meter = numbers.measure(key)
    lines += meter.lines
    pages += meter.pages()
  }

  Console.print("{label} a search touches {per_key(lines)} lines in {per_key(pages)} pages")
}

fn per_key(total: Int) -> Text { (F64(total) / F64(key_count)).to_fixed(1) }

fn main() {
  var keys = List.filled_by(key_count, key => u32(key)), rng = random.new(1)
  rng.shuffle(edit keys)
  report("Without hints,", keys, uses_hints: false)
  report("With hints,   ", keys, uses_hints: true)
}
