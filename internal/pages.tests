test "small blocks share a line, and a gap never crosses into the next" {
  var pages = Pages.new(1)
  pages.occupy(0, 5)
  expect pages.first_gap(0, 3) == 40 and pages.first_gap(0, 4) == 64
  expect pages.room(0) == 63 * 8
}

test "a block of several lines is one block" {
  var pages = Pages.new(1)
  pages.occupy(0, 24)
  pages.occupy(192, 16)
  pages.occupy(320, 8)
  expect [0, 192, 320].map(address => Int(pages.words_at(address))) == [24, 16, 8]
  expect not pages.has_block_at(64) and pages.first_gap(0, 1) == 384

  expect pages.release(0, 24) == 24
  expect pages.first_gap(0, 24) == 0 and pages.first_gap(0, 32) == 384
}

test "a page with no empty line has the room of its best line" {
  var pages = Pages.new(2)
  for line in 0..64 {
    pages.occupy(4096 + line * 64, if line == 63 { 5 } else { 7 })
  }

  expect pages.room(1) == 3 and pages.first_gap(1, 3) == 4096 + 509 * 8
  expect pages.partial_lines_with(1, 4) == 0 and pages.room(0) == 512
}

test "one block can fill the page" {
  var pages = Pages.new(1)
  pages.occupy(0, 512)
  expect pages.room(0) == 0 and pages.words_at(0) == 512
}

test "a relative's placement tells which gap it came from" {
  var pages = Pages.new(1)
  pages.occupy(0, 3)
  pages.occupy(5 * 64, 8)
  expect pages.occupy_beside(0, 2) == Placed { address: 24, gap: 5 }
  expect pages.occupy_beside(0, 4) is none
  expect pages.occupy_empty_line(0, 4) == Placed { address: 64, gap: 4 * 8 }
  expect pages.occupy_partial_line(5 * 64, 1) == Placed { address: 96, gap: 4 }
}

fn Pages.has_gap(self, words: Words) -> Bool {
  if words >= 8 { return @empty_runs(0, words) != 0 }
  (@empty[0] | @partial_lines_with(0, words)) != 0
}

type Request = Int where 1 <= it <= 4096

test "releasing every block leaves the page as it began" (sizes: List<Request>) {
  var pages = Pages.new(1), blocks = List<(Size, Words)>()
  for size in sizes {
    words = layout.footprint(size)
    expect pages.has_gap(words) == (words <= pages.room(0))
    if not pages.has_gap(words) { continue }
    address = pages.first_gap(0, words)
    pages.occupy(address, words)
    blocks.push((address, words))
  }

  for (address, words) in blocks {
    expect pages.has_block_at(address) and pages.words_at(address) == words
    room = pages.room(0)
    gap = pages.release(address, words)
    expect pages.room(0) == max(room, gap)
  }

  expect pages == Pages.new(1)
}
