// A plain model of an arena, which knows only which words are in use. It's written from the rules
// in README.md and NOTES.md, shares no code with the package, and finds a spot by trying every
// address. trial.tests compares an arena with it.

pub data Block { address: Int, size: Int }
pub data Model { is_used: List<Bool>, blocks: List<Block> = [] }

// A block's size is rounded up to this, and its address is a multiple of it.
fn unit(size: Int) -> Int {
  if size <= 64 { 8 } else if size <= 4096 { 64 } else { 4096 }
}

pub fn rounded(size: Int) -> Int { max(size, 1).round_up(unit(size)) }

// Whether the rules on lines and pages let a block start here, whatever is there now.
fn is_allowed(address: Int, size: Int) -> Bool {
  last = address + rounded(size) - 1
  address % unit(size) == 0
    and (size > 64 or address / 64 == last / 64)
    and (size > 4096 or address / 4096 == last / 4096)
}

pub fn Model.fits_at(self, address: Int, size: Int) -> Bool {
  end = address + rounded(size)
  if address < 0 or end > @is_used.size * 8 or not is_allowed(address, size) { return false }
  not @is_used[address / 8..end / 8].has(true)
}

fn Model.first_fit(self, from: Int, length: Int, size: Int) -> Int? {
  for address in from..=from + length - rounded(size) by unit(size) {
    if @fits_at(address, size) { return address }
  }

  none
}

pub fn Model.fits_within(self, from: Int, length: Int, size: Int) -> Bool {
  @first_fit(from, length, size) is not none
}

pub fn Model.fits_anywhere(self, size: Int) -> Bool { @fits_within(0, @is_used.size * 8, size) }

// The first spot in the closest line of the hint's page that has one. A tie goes to the later line.
fn Model.nearest_fit(self, hint: Int, size: Int) -> Int? {
  for distance in 0..64 {
    for line in [hint / 64 + distance, hint / 64 - distance] {
      if line < 0 or line / 64 != hint / 4096 { continue }
      if @first_fit(line * 64, max(rounded(size), 64), size) is some(address) { return address }
    }
  }

  none
}

// The exact address that a request should get, by "Where a block goes" in README.md.
pub fn Model.place(self, size: Int, relative: Int?, spare_lines: Int, largest: Int) -> Int? {
  if size > 4096 { return @first_fit(0, @is_used.size * 8, size) }
  own_lines = max(size, 1).round_up(64)
  if relative is some(at) {
    beside = @first_fit(at / 64 * 64, 64, size)
      else @nearest_fit(at, own_lines)
      else @nearest_fit(at, size)

    if beside is not none { return beside }
  }

  @first_fit(0, @is_used.size * 8, min(min(own_lines + spare_lines * 64, 4096), largest))
}

// Whether a move should take a block from its place.
pub fn Model.has_closer_spot(self, block: Block, hint: Int) -> Bool {
  @block_at(hint) is not none and [64, 4096].any(span => {
    block.address / span != hint / span and @fits_within(hint / span * span, span, block.size)
  })
}

pub fn Model.mark(edit self, block: Block, is_used: Bool) {
  @is_used[block.address / 8..(block.address + block.size) / 8].fill(is_used)
}

pub fn Model.block_at(self, address: Int?) -> Block? {
  @blocks.first_where(block => block.address == address)
}

pub fn Model.add(edit self, block: Block) {
  @mark(block, true)
  @blocks.push(block)
}

pub fn Model.remove(edit self, block: Block) {
  @mark(block, false)
  _ = @blocks.swap_remove(@index_of(block))
}

pub fn Model.replace(edit self, block: Block, replacement: Block) {
  @mark(block, false)
  @mark(replacement, true)
  @blocks[@index_of(block)] = replacement
}

fn Model.index_of(self, block: Block) -> Int { @blocks.find(block) else panic("the block is live") }

pub fn Model.largest_fit(self) -> Int {
  var largest = 0
  while @fits_anywhere(largest + 1) { largest = rounded(largest + 1) }
  largest
}

// The exact address that a gathered block should get, given the one before it.
pub fn Model.follow(self, previous: Block?, size: Int, spare_lines: Int) -> Int? {
  if previous is some(block) {
    var address = block.address + block.size
    while not is_allowed(address, size) { address += 8 }
    if @fits_at(address, size) { return address }
  }

  if @fits_anywhere(size) { @place(size, none, spare_lines, @largest_fit()) } else { none }
}

// How many different lines and pages have a word of these blocks, added together.
pub fn spread(blocks: [Block]) -> Int {
  var lines = Set<Int>(), pages = Set<Int>()
  for block in blocks {
    for at in block.address..block.address + block.size by 8 {
      lines.add(at / 64)
      pages.add(at / 4096)
    }
  }

  lines.size + pages.size
}

// The exact address that a resized block should have.
pub fn Model.place_resized(self, block: Block, size: Int, spare_lines: Int, largest: Int) -> Int? {
  if rounded(size) <= block.size { return block.address }
  end = block.address + rounded(size)
  can_grow = is_allowed(block.address, size)
    and end <= @is_used.size * 8
    and not @is_used[(block.address + block.size) / 8..end / 8].has(true)

  if can_grow { return block.address }
  if @fits_anywhere(size) { return @place(size, block.address, spare_lines, largest) }
  var without = copy self
  without.mark(block, false)
  without.first_fit(0, @is_used.size * 8, size)
}
