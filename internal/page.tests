test "small blocks share a line, and a gap never crosses into the next" {
  var page = Page.empty()
  page.occupy(0, 5)
  expect page.first_gap(3) == 5 and page.first_gap(4) == 8
  expect page.room == 63 * 8
}

test "a block of several lines is one block" {
  var page = Page.empty()
  page.occupy(0, 24)
  page.occupy(24, 16)
  page.occupy(40, 8)
  expect [0, 24, 40].map(spot => Int(page.words_at(spot))) == [24, 16, 8]
  expect not page.has_block_at(8) and page.first_gap(1) == 48

  page.release(0)
  expect page.first_gap(24) == 0 and page.first_gap(32) == 48
}

test "a page with no empty line has the room of its best line" {
  var page = Page.empty()
  for line in 0..64 {
    page.occupy(line * 8, if line == 63 { 5 } else { 7 })
  }

  expect page.room == 3 and page.first_gap(3) == 509 and page.first_gap(4) is none
}

test "one block can fill the page" {
  var page = Page.empty()
  page.occupy(0, 512)
  expect page.room == 0 and page.words_at(0) == 512
}

type Request = Int where 1 <= it <= 4096

test "releasing every block leaves the page as it began" (sizes: List<Request>) {
  var page = Page.empty(), blocks = List<(Spot, Words)>()
  for size in sizes {
    words = layout.footprint(size)
    expect (page.first_gap(words) is not none) == (words <= page.room)
    spot = page.first_gap(words) else continue
    page.occupy(spot, words)
    blocks.push((spot, words))
  }

  for (spot, words) in blocks {
    expect page.has_block_at(spot) and page.words_at(spot) == words
    page.release(spot)
  }

  expect page == Page.empty()
}
