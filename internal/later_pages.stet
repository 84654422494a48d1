// Words for the proofs about blocks of several pages. Both indexes leave stale entries inside such
// a block, so each keeps a list, for proofs only, of the pages that come after a block's first.

pub spec fn is_later(later: [Bool], page: Int) -> Bool { 0 <= page < later.size and later[page] }

// The list, once the block from `first` to `last` has been added or removed.
pub spec fn with_run(later: [Bool], first: Int, last: Int, is_added: Bool) -> [Bool] {
  opaque

  claim result.size == later.size
  claim every page in 0..later.size {
    result[page] == if first < page <= last { is_added } else { later[page] }
  }

  range_list(0, later.size).map(page => if first < page <= last { is_added } else { later[page] })
}

// Whether one block has just the pages from `first` to `last`.
pub spec fn is_run(later: [Bool], first: Int, last: Int) -> Bool {
  0 <= first <= last < later.size
    and not is_later(later, first)
    and not is_later(later, last + 1)
    and every page in first + 1..last + 1 { later[page] }
}

// Whether `taken` is `open`, with one more block.
pub spec fn adds_run(taken: [Bool], open: [Bool], first: Int, last: Int) -> Bool {
  taken.size == open.size
    and is_run(taken, first, last)
    and every page in 0..open.size { open[page] == (taken[page] and not first < page <= last) }
}
