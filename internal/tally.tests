import ./meter { Meter }

const page_count = 8

type Address = Int where 0 <= it < page_count * page_size
type Length = Int where 0 <= it <= page_size

// A small number in a borrowed mask looks like the position of a visit.
type Content = small(Position) | any_mask(u64)
type Position = Int where 0 <= it <= page_count

test "it agrees with a meter and restores the masks, whatever they held" (
  contents: [Content; page_count],
  touches: List<(Address, Length)>,
) {
  lent = contents.map(content => match content {
    :small(at) => u64(at)
    :any_mask(mask) => mask
  })

  var borrowed = copy lent, counter = Tally.new(), expected = Meter.new()
  for (address, length) in touches {
    size = min(length, page_size - address % page_size)
    counter.touch(edit borrowed, address, size)
    expected.touch(address, size)
    expect counter.spread() == expected.lines + expected.pages()
  }

  counter.restore(edit borrowed)
  expect borrowed == lent
}
