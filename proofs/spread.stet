// Lemmas for a gather's spread. The lists describe as many blocks as there are sizes.

part of nearby

spec fn with_numbers(set: SpecSet<Int>, from: Size, to: Size) -> SpecSet<Int> {
  decreases to - from
  claim every number: Int {
    result.has(number) == (set.has(number) or from <= number < to)
  }

  if to <= from { set } else { with_numbers(set, from, to - 1).with_key(to - 1) }
}

// The lines or pages that have a byte of a block that's smaller than `below`.
spec fn spans(addresses: [Address], sizes: [Size], span: Span, below: Int) -> SpecSet<Int> {
  require are_apart(addresses, sizes, 1 << 56)
  decreases sizes.size
  claim every number: Int {
    result.has(number) == any index, size in sizes {
      size < below and addresses[index] / span <= number <= (addresses[index] + size - 1) / span
    }
  }

  size = sizes.last() else return SpecSet<Int>()
  address = addresses[sizes.size - 1]
  earlier = spans(addresses, sizes[..sizes.size - 1], span, below)
  if size >= below { return earlier }
  with_numbers(earlier, address / span, (address + size - 1) / span + 1)
}

spec fn spread_of_small(addresses: [Address], sizes: [Size]) -> Int {
  require are_apart(addresses, sizes, 1 << 56)

  spans(addresses, sizes, 64, 4096).size() + spans(addresses, sizes, 4096, 4096).size()
}

// Whether a tally will have seen just the small blocks, once it has touched `start` up to `end`.
spec fn awaits_touch(
  seen: SpecSet<Int>,
  start: Int,
  end: Int,
  addresses: [Address],
  sizes: [Size],
  span: Span,
) -> Bool {
  require are_apart(addresses, sizes, 1 << 56)

  every number: Int {
    spans(addresses, sizes, span, 4096).has(number)
      == (seen.has(number) or (start < end and start / span <= number <= (end - 1) / span))
  }
}

proof fn subset_is_no_larger(small: SpecSet<Int>, large: SpecSet<Int>) {
  require every number: Int { not small.has(number) or large.has(number) }
  decreases small.size()
  claim small.size() <= large.size()

  if small.keys().first() is some(number) {
    subset_is_no_larger(small.without(number), large.without(number))
  }
}

proof fn same_size(first: SpecSet<Int>, second: SpecSet<Int>) {
  require every number: Int { first.has(number) == second.has(number) }
  claim first.size() == second.size()
}

// Two sets grow by as much if they have the same ones of the numbers that are added.
proof fn same_growth(first: SpecSet<Int>, second: SpecSet<Int>, from: Size, to: Size) {
  require every number in from..to { first.has(number) == second.has(number) }
  decreases to - from
  claim with_numbers(first, from, to).size() - first.size()
    == with_numbers(second, from, to).size() - second.size()

  if from < to { same_growth(first, second, from, to - 1) }
}

proof fn full_growth(set: SpecSet<Int>, from: Size, to: Size) {
  require from <= to, every number in from..to { not set.has(number) }
  decreases to - from
  claim with_numbers(set, from, to).size() == set.size() + to - from

  if from < to { full_growth(set, from, to - 1) }
}

// A tally that has seen some of the small blocks has counted no more than their spread.
proof fn count_so_far(counter: Tally, addresses: [Address], sizes: [Size], done: Int) {
  require are_apart(addresses, sizes, 1 << 56), 0 <= done <= sizes.size
  require awaits_touch(counter.touched_lines, 0, 0, addresses, sizes[..done], 64)
  require awaits_touch(counter.touched_pages, 0, 0, addresses, sizes[..done], 4096)

  spec count = counter.touched_lines.size() + counter.touched_pages.size()
  claim 0 <= count <= min(spread_of_small(addresses, sizes), 1 << 56)
  claim done < sizes.size or count == spread_of_small(addresses, sizes)

  // Lines and pages are counted in the same way.
  spans_so_far(counter.touched_lines, addresses, sizes, done, 64)
  spans_so_far(counter.touched_pages, addresses, sizes, done, 4096)
}

proof fn spans_so_far(
  seen: SpecSet<Int>,
  addresses: [Address],
  sizes: [Size],
  done: Int,
  span: Span,
) {
  require are_apart(addresses, sizes, 1 << 56), 0 <= done <= sizes.size
  require awaits_touch(seen, 0, 0, addresses, sizes[..done], span)

  spec all = spans(addresses, sizes, span, 4096)
  claim seen.size() <= all.size() <= 1 << 51 and (done < sizes.size or seen.size() == all.size())

  pigeonhole_in_range(all.keys(), number => number, 0, 1 << 51)
  subset_is_no_larger(seen, all)
  if done == sizes.size { subset_is_no_larger(all, seen) }
}

spec fn are_aligned(addresses: [Address], sizes: [Size]) -> Bool {
  are_apart(addresses, sizes, 1 << 56) and every index, size in sizes {
    size > 0 and (size < 4096 or (addresses[index] % 4096 == 0 and size % 4096 == 0))
  }
}

spec fn spans_in_large(sizes: [Size], span: Span) -> Int {
  sizes.sum(size => if size < 4096 { 0 } else { size / span })
}

// A block of whole pages shares no line or page, so it adds the same number wherever it is.
proof fn large_blocks_add_up(addresses: [Address], sizes: [Size], span: Span) {
  require are_aligned(addresses, sizes)
  decreases sizes.size
  claim spans(addresses, sizes, span, 1 << 57).size()
    == spans(addresses, sizes, span, 4096).size() + spans_in_large(sizes, span)

  if sizes.last() is some(size) {
    spec earlier = sizes[..sizes.size - 1]
    spec all = spans(addresses, earlier, span, 1 << 57)
    spec from = addresses[earlier.size] / span
    spec to = (addresses[earlier.size] + size - 1) / span + 1
    large_blocks_add_up(addresses, earlier, span)
    if size < 4096 {
      same_growth(all, spans(addresses, earlier, span, 4096), from, to)
    } else {
      full_growth(all, from, to)
    }
  }
}

proof fn spans_agree(arena: Arena, addresses: [Address], sizes: [Size], span: Span) {
  require addresses.size == sizes.size, are_apart(addresses, sizes, arena.capacity())
  require every index, size in sizes { size > 0 and arena.block_size(addresses[index]) == size }
  claim arena.spans_of(addresses, span).size() == spans(addresses, sizes, span, 1 << 57).size()

  same_size(arena.spans_of(addresses, span), spans(addresses, sizes, span, 1 << 57))
}

proof fn spread_has_two_parts(full: Arena, base: Arena, addresses: [Address], sizes: [Size]) {
  require full.adds_blocks(base, addresses, sizes), addresses.size == sizes.size
  claim lie_in_pages(addresses, sizes, full.capacity())
  claim full.spread(addresses)
    == spread_of_small(addresses, sizes) + spans_in_large(sizes, 64) + spans_in_large(sizes, 4096)

  added_blocks_are_apart(full, base, addresses, sizes)
  prove every index, size in sizes {
    offset = addresses[index] % 4096
    if size < 4096 { offset + size <= 4096 } else { offset == 0 and size % 4096 == 0 }
  } by {
    block_is_in_place(full, addresses[index])
  }

  // Lines and pages are counted in the same way.
  spans_agree(full, addresses, sizes, 64)
  spans_agree(full, addresses, sizes, 4096)
  large_blocks_add_up(addresses, sizes, 64)
  large_blocks_add_up(addresses, sizes, 4096)
}

proof fn same_spread(first: Arena, second: Arena, blocks: [Address]) {
  require first.capacity() == second.capacity()
  require every address in blocks { first.block_size(address) == second.block_size(address) }
  claim first.spread(blocks) == second.spread(blocks)

  same_size(first.spans_of(blocks, 64), second.spans_of(blocks, 64))
  same_size(first.spans_of(blocks, 4096), second.spans_of(blocks, 4096))
}

proof fn blocks_have_stayed(before: Arena, after: Arena, addresses: [Address]) {
  require after.has_state_of(before), before.are_blocks(addresses)
  claim after.has_moved(before, addresses, addresses)
  claim after.spread(addresses) == before.spread(addresses)

  same_spread(before, after, addresses)
  prove every address in addresses { after.has_block_from(before, address, address) } by {
    block_is_in_place(before, address)
  }
}
