// Makes one long gather, for test/gather.sh to count, and checks its addresses and bytes.
// It prints how many blocks there were, and the last one's address afterward.

import nearby { Address, Arena, line_size, page_size }
import random

// All but the first take one block for each page that collides.
type Job = every_eighth | rising | falling | shuffled | staying

// Whether a page hashes to the first eighth of a meter's table. test/gather.sh says why a gather is
// tested on those.
fn collides(page: Size) -> Bool {
  once = u64(page) *% 11_400_714_819_323_198_485
  (once ^ (once >> 32)) *% 11_400_714_819_323_198_485 < 1 << 61
}

expect List.filled_by(36, page => page).filter(page => collides(page)) == [0, 19, 20, 29, 35]

// Each page starts with a block, and those of the listed pages are packed into the lowest of them.
fn gather_from(pages: [Int], page_count: Size) {
  var arena = Arena.new(page_count, spare_lines: 63, eager_limit: 0)
  for _ in 0..page_count { _ = arena.allocate(line_size) }
  rising = pages.sorted()
  expected = List.filled_by(pages.size, n => rising[n / 64] * page_size + n % 64 * line_size)
  gather(edit arena, pages.map(page => page * page_size), expected)
}

// The blocks are packed already, and the first gaps are one line in each of the listed pages.
fn gather_toward(pages: [Int], page_count: Size) {
  var arena = Arena.new(page_count + pages.size.ceil_div(64), spare_lines: 0, eager_limit: 0)
  for _ in 0..page_count {
    for size in [line_size, page_size - line_size] { _ = arena.allocate(size) }
  }

  blocks = List.filled_by(pages.size, _ => arena.allocate(line_size))
  for page in pages { arena.free(page * page_size) }
  gather(edit arena, blocks, expected: blocks)
}

// Each word of a block holds the address that it had before the gather.
fn gather(edit arena: Arena, blocks: [Address], expected: [Address]) {
  for block in blocks {
    for at in block..block + line_size by 8 { arena.memory().store_le64(at, u64(at)) }
  }

  Log.line("ready")
  gathered = arena.gather(blocks)
  Log.line("done")

  if gathered != expected { panic("the blocks went to the wrong places") }
  for index, block in gathered {
    for offset in 0..line_size by 8 {
      if arena.memory().load_le64(block + offset) != u64(blocks[index] + offset) {
        panic("a block lost its bytes")
      }
    }
  }

  Console.print("{gathered.size} {gathered[gathered.size - 1]}")
}

fn main() -> u8 {
  [name, count] = Env.args() else return usage()
  job = Job.from_name(name.utf8_lossy()) else return usage()
  page_count = count.to_int() else return usage()
  if page_count < 1 { return usage() }

  var pages = List.filled_by(page_count, page => page), rng = random.new(1)
  pages.retain(page => if job is :every_eighth { page % 8 == 0 } else { collides(page) })
  if job is :falling { pages.reverse() }
  if job is :shuffled { rng.shuffle(edit pages) }
  if job is :staying { gather_toward(pages, page_count) } else { gather_from(pages, page_count) }
  0
}

fn usage() -> u8 {
  Log.line("usage: gather JOB PAGES, where PAGES is at least 1")
  2
}
