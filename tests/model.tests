// Checks the arena against a plain model, which knows only which words are in use. The model is
// written from the rules in NOTES.md and README.md, and finds a spot by trying every address.
import nearby { Arena, NotABlock, OutOfSpace, RepeatedBlock }
import random
import ./checked

data Block { address: Int, size: Int }
type Model { is_used: List<Bool>, blocks: List<Block> = [] }

// A block's size is rounded up to this, and its address is a multiple of it.
fn unit(size: Int) -> Int {
  if size <= 64 { 8 } else if size <= 4096 { 64 } else { 4096 }
}

fn rounded(size: Int) -> Int { max(size, 1).round_up(unit(size)) }

// Whether the rules on lines and pages let a block start here, whatever is there now.
fn is_allowed(address: Int, size: Int) -> Bool {
  last = address + rounded(size) - 1
  address % unit(size) == 0
    and (size > 64 or address / 64 == last / 64)
    and (size > 4096 or address / 4096 == last / 4096)
}

fn Model.fits_at(self, address: Int, size: Int) -> Bool {
  end = address + rounded(size)
  if address < 0 or end > @is_used.size * 8 or not is_allowed(address, size) { return false }
  not @is_used[address / 8..end / 8].has(true)
}

fn Model.first_fit(self, from: Int, length: Int, size: Int) -> Int? {
  for address in from..=from + length - rounded(size) by unit(size) {
    if @fits_at(address, size) { return address }
  }

  none
}

fn Model.fits_within(self, from: Int, length: Int, size: Int) -> Bool {
  @first_fit(from, length, size) is not none
}

fn Model.fits_anywhere(self, size: Int) -> Bool { @fits_within(0, @is_used.size * 8, size) }

// The first spot in the closest line of the hint's page that has one. A tie goes to the later line.
fn Model.nearest_fit(self, hint: Int, size: Int) -> Int? {
  for distance in 0..64 {
    for line in [hint / 64 + distance, hint / 64 - distance] {
      if line < 0 or line / 64 != hint / 4096 { continue }
      if @first_fit(line * 64, max(rounded(size), 64), size) is some(address) { return address }
    }
  }

  none
}

// The exact address that a request should get, by "Where a block goes" in README.md.
fn Model.place(self, size: Int, relative: Int?, spare_lines: Int, largest: Int) -> Int? {
  if size > 4096 { return @first_fit(0, @is_used.size * 8, size) }
  own_lines = max(size, 1).round_up(64)
  if relative is some(at) {
    beside = @first_fit(at / 64 * 64, 64, size)
      else @nearest_fit(at, own_lines)
      else @nearest_fit(at, size)

    if beside is not none { return beside }
  }

  @first_fit(0, @is_used.size * 8, min(min(own_lines + spare_lines * 64, 4096), largest))
}

// Whether a move should take a block from its place.
fn Model.has_closer_spot(self, block: Block, hint: Int) -> Bool {
  @block_at(hint) is not none and [64, 4096].any(span => {
    block.address / span != hint / span and @fits_within(hint / span * span, span, block.size)
  })
}

fn Model.mark(edit self, block: Block, is_used: Bool) {
  @is_used[block.address / 8..(block.address + block.size) / 8].fill(is_used)
}

fn Model.block_at(self, address: Int?) -> Block? {
  @blocks.first_where(block => block.address == address)
}

fn Model.add(edit self, block: Block) {
  @mark(block, true)
  @blocks.push(block)
}

fn Model.remove(edit self, block: Block) {
  @mark(block, false)
  _ = @blocks.swap_remove(@index_of(block))
}

fn Model.replace(edit self, block: Block, replacement: Block) {
  @mark(block, false)
  @mark(replacement, true)
  @blocks[@index_of(block)] = replacement
}

fn Model.index_of(self, block: Block) -> Int { @blocks.find(block) else panic("the block is live") }

fn Model.largest_fit(self) -> Int {
  var largest = 0
  while @fits_anywhere(largest + 1) { largest = rounded(largest + 1) }
  largest
}

// The exact address that a gathered block should get, given the one before it.
fn Model.follow(self, previous: Block?, size: Int, spare_lines: Int) -> Int? {
  if previous is some(block) {
    var address = block.address + block.size
    while not is_allowed(address, size) { address += 8 }
    if @fits_at(address, size) { return address }
  }

  if @fits_anywhere(size) { @place(size, none, spare_lines, @largest_fit()) } else { none }
}

// How many different lines and pages have a word of these blocks, added together.
fn spread(blocks: [Block]) -> Int {
  var lines = Set<Int>(), pages = Set<Int>()
  for block in blocks {
    for at in block.address..block.address + block.size by 8 {
      lines.add(at / 64)
      pages.add(at / 4096)
    }
  }

  lines.size + pages.size
}

// The exact address that a resized block should have.
fn Model.place_resized(self, block: Block, size: Int, spare_lines: Int, largest: Int) -> Int? {
  if rounded(size) <= block.size { return block.address }
  end = block.address + rounded(size)
  can_grow = is_allowed(block.address, size)
    and end <= @is_used.size * 8
    and not @is_used[(block.address + block.size) / 8..end / 8].has(true)

  if can_grow { return block.address }
  if @fits_anywhere(size) { return @place(size, block.address, spare_lines, largest) }
  var without = copy self
  without.mark(block, false)
  without.first_fit(0, @is_used.size * 8, size)
}

type Trial { arena: Arena, model: Model, spare_lines: Int }

fn Trial.new(pages: Size, spare_lines: Int) -> Trial {
  model = Model { is_used: List.filled(pages * 512, false) }
  Trial { arena: Arena.new(pages, spare_lines), model, spare_lines }
}

fn Trial.allocate(edit self, size: Size, hint: Int?) {
  if not @model.fits_anywhere(size) {
    expect @arena.allocate(size, near: hint) fails OutOfSpace { .. }
    return
  }

  largest = @arena.largest_fit()  // expect_same_totals has checked this.
  address = checked.allocate(edit @arena, size, near: hint)
  expect @model.fits_at(address, size)

  relative = @model.block_at(hint)?.address
  expect address == @model.place(size, relative, @spare_lines, largest)
  if relative is some(at) and @model.fits_within(at / 64 * 64, 64, size) {
    expect address / 64 == at / 64
  } else if relative is some(at) and @model.fits_within(at / 4096 * 4096, 4096, size) {
    expect address / 4096 == at / 4096
  } else if size <= 4096 {
    @expect_room_for_relatives(address, size)
  }

  @model.add(Block { address, size: rounded(size) })
}

fn Trial.expect_room_for_relatives(self, address: Int, size: Int) {
  own_lines = max(size, 1).round_up(64)
  for room in [own_lines, min(own_lines + @spare_lines * 64, 4096)] {
    if @model.fits_anywhere(room) { expect @model.fits_at(address, room) }
  }
}

fn Trial.free(edit self, address: Int) {
  block = @model.block_at(address) else {
    expect @arena.free(address) fails NotABlock { .. }
    return
  }

  expect @arena.size_of(address) == block.size
  @arena.free(address)
  @model.remove(block)
}

fn Trial.move(edit self, address: Int, hint: Int) {
  block = @model.block_at(address) else {
    expect checked.move(edit @arena, address, hint) fails NotABlock { .. }
    return
  }

  largest = @arena.largest_fit()
  moved = checked.move(edit @arena, address, hint)
  if @model.has_closer_spot(block, hint) {
    expect moved == @model.place(block.size, hint, @spare_lines, largest)
  } else {
    expect moved == address
  }

  @model.replace(block, Block { address: moved, size: block.size })
}

fn Trial.resize(edit self, address: Int, size: Size) {
  block = @model.block_at(address) else {
    expect checked.resize(edit @arena, address, size) fails NotABlock { address: address }
    return
  }

  largest = @arena.largest_fit()
  expected = @model.place_resized(block, size, @spare_lines, largest) else {
    expect checked.resize(edit @arena, address, size) fails OutOfSpace {
      size: size,
      largest: largest,
    }

    return
  }

  expect checked.resize(edit @arena, address, size) == expected
  @model.replace(block, Block { address: expected, size: rounded(size) })
}

// The model is only replaced if the blocks are placed, so later steps check that any other gather
// left no trace.
fn Trial.gather(edit self, addresses: [Int]) {
  var model = copy @model, listed = List<Block>(), placed = List<Block>()
  for index, address in addresses {
    block = @model.block_at(address) else {
      expect checked.gather(edit @arena, addresses) fails NotABlock { address: address }
      return
    }

    if addresses[..index].has(address) {
      expect checked.gather(edit @arena, addresses) fails RepeatedBlock { address: address }
      return
    }

    model.mark(block, false)
    listed.push(block)
  }

  sizes = listed.map(block => block.size)
  for size in sizes {
    address = model.follow(placed.last(), size, @spare_lines) else {
      left = model.largest_fit()
      expect checked.gather(edit @arena, addresses) fails OutOfSpace { size: size, largest: left }
      expect sizes.any(other => other != size)
      return
    }

    placed.push(Block { address, size })
    model.mark(Block { address, size }, true)
  }

  if spread(placed) > spread(listed) {
    expect checked.gather(edit @arena, addresses) == addresses
    return
  }

  expect checked.gather(edit @arena, addresses) == placed.map(block => block.address)
  model.blocks = model.blocks.filter(block => not addresses.has(block.address)) + placed
  @model = model
}

fn Trial.expect_same_totals(self) {
  expect @arena.bytes_in_use == @model.blocks.sum(block => block.size)
  largest = @arena.largest_fit()
  expect largest == 0 or @model.fits_anywhere(largest)
  expect not @model.fits_anywhere(largest + 1)
}

// Checks that exactly the model's blocks are live, and that freeing them leaves nothing behind.
fn Trial.finish(edit self) {
  sizes = Map.of(@model.blocks, block => (block.address, block.size))
  for address in 0..@model.is_used.size * 8 by 8 {
    expect @arena.size_of(address) == sizes.get(address)
  }

  while @model.blocks.last() is some(block) { @free(block.address) }
  @expect_same_totals()
  for page in 0..@model.is_used.size / 512 { expect @arena.allocate(4096) == page * 4096 }
}

type Small = Int where 0 <= it <= 65
type Medium = Int where 65 <= it <= 4096
type Large = Int where 4097 <= it <= 6 * 4096
type Request = small(Small) | medium(Medium) | large(Large)
type Target = live(u8) | word(u16) | number(Int)

type Step =
  | allocate(Request, Target?)
  | free(Target)
  | move(Target, Target)
  | resize(Target, Request)
  | gather(List<Target>)

type PageCount = Int where 0 <= it <= 5

fn Request.size(self) -> Size {
  match self {
    :small(bytes) => bytes
    :medium(bytes) => bytes
    :large(bytes) => bytes
  }
}

fn Trial.address_of(self, target: Target) -> Int {
  match target {
    :live(_) if @model.blocks.is_empty() => 0
    :live(pick) => @model.blocks[Int(pick) % @model.blocks.size].address
    :word(word) => Int(word) * 8
    :number(number) => number
  }
}

test "any steps keep the rules" (pages: PageCount, spare: nearby.SpareLines, steps: List<Step>) {
  var trial = Trial.new(pages, spare)
  for step in steps {
    match step {
      :allocate(request, target) => {
        hint = target.map(named => trial.address_of(named))
        trial.allocate(request.size(), hint)
      }
      :free(target) => trial.free(trial.address_of(target))
      :move(target, hint) => trial.move(trial.address_of(target), trial.address_of(hint))
      :resize(target, request) => trial.resize(trial.address_of(target), request.size())
      :gather(targets) => trial.gather(targets.map(target => trial.address_of(target)))
    }

    trial.expect_same_totals()
  }

  trial.finish()
}

// Generated lists are too short to fill a page with small blocks, so these runs are long. They
// take turns at filling the arena and draining it, which leaves it fragmented.
test "long runs in a crowded arena keep the rules" {
  (pages, largest) = each((1, 24), (2, 64), (3, 300), (5, 4096), (27, 40_000), (140, 300_000))
  spare_lines = each(0, 32, 63)
  var trial = Trial.new(pages, spare_lines), rng = random.new(largest + spare_lines)
  for step in 0..3000 {
    is_filling = step % 1000 < 700
    target: Target = if rng.chance(0.9) {
      :live(u8(rng.below(256)))
    } else {
      :number(rng.below(pages * 512) * 8)
    }

    address = trial.address_of(target)
    if rng.chance(if is_filling { 0.8 } else { 0.2 }) {
      size = rng.below(1 + if rng.chance(0.7) { min(largest, 64) } else { largest })
      trial.allocate(size, if rng.chance(0.8) { address } else { none })
    } else {
      trial.free(address)
    }

    trial.expect_same_totals()
  }

  trial.finish()
}

// Each round first replaces a few blocks, which keeps the arena about this full.
test "long runs of moves and gathers keep the rules" {
  (pages, largest) = each((1, 24), (2, 64), (3, 300), (5, 4096), (27, 20_000))
  percent_full = each(50, 100)
  var trial = Trial.new(pages, each(0, 32, 63)), rng = random.new(largest + percent_full)
  for _ in 0..40 {
    for _ in 0..2 { trial.free(trial.random_block(edit rng)) }
    for _ in 0..20 {
      if trial.arena.bytes_in_use * 100 >= pages * 4096 * percent_full { break }
      size = rng.below(1 + if rng.chance(0.7) { min(largest, 64) } else { largest })
      trial.allocate(size, trial.random_block(edit rng))
    }

    for _ in 0..4 {
      trial.move(trial.random_block(edit rng), trial.random_block(edit rng))
    }

    trial.expect_same_totals()
    trial.gather(trial.random_list(edit rng))
    trial.expect_same_totals()
  }

  trial.finish()
}

// With only a few blocks, each often has free bytes after it.
test "long runs of resizes keep the rules" {
  (pages, largest) = each((1, 64), (1, 600), (3, 9000), (12, 40_000))
  block_count = each(3, 40)
  var trial = Trial.new(pages, each(0, 32, 63)), rng = random.new(largest + block_count)
  for _ in 0..300 {
    size = rng.below(1 + if rng.chance(0.5) { 64 } else { largest })
    block = trial.random_block(edit rng)
    if trial.model.blocks.size < block_count {
      trial.allocate(size, block)
    } else if rng.chance(0.1) {
      trial.free(block)
    } else {
      trial.resize(block, size)
    }

    trial.expect_same_totals()
  }

  trial.finish()
}

// The arena is filled first, so the only room is what a few neighbors leave when they're freed.
test "resizes in a full arena use the gaps on both sides of a block" {
  (pages, largest) = each((1, 24), (1, 400), (4, 3000), (24, 12_000), (200, 200_000))
  var trial = Trial.new(pages, 0), rng = random.new(each(0..3))
  for _ in 0..25 {
    while trial.arena.largest_fit() > 0 {
      size = rng.below(1 + if rng.chance(0.3) { min(largest, 64) } else { largest })
      trial.allocate(min(size, trial.arena.largest_fit()), none)
    }

    blocks = trial.model.blocks.sorted_by(block => block.address)
    index = rng.below(blocks.size)
    var room = 0
    for at in max(index - rng.below(4), 0)..min(index + 1 + rng.below(3), blocks.size) {
      if at != index { trial.free(blocks[at].address) }
      room += blocks[at].size
    }

    trial.resize(blocks[index].address, room + 1)
    trial.resize(blocks[index].address, room - rng.below(room / 2))
    trial.expect_same_totals()
  }

  trial.finish()
}

test "one used word stops a block from growing just if it's in the way" {
  (size, obstacle) = (each(8, 64, 128, 4096, 8192), each(8, 56, 64, 120, 4088, 4096, 8184, 12_280))
  if obstacle < size { return }

  // Blocks of pages, lines and words lead up to the obstacle, and are then freed.
  var trial = Trial.new(4, 0), end = 0
  for next in [obstacle.round_down(4096), obstacle.round_down(64), obstacle, obstacle + 8] {
    if next > end {
      trial.allocate(next - end, trial.model.blocks.last()?.address)
    }

    end = next
  }

  expect trial.arena.size_of(obstacle) == 8
  for block in copy trial.model.blocks {
    if 0 < block.address < obstacle { trial.free(block.address) }
  }

  trial.resize(0, size)
  wanted = obstacle + each(0, 1, 4096)
  trial.resize(0, wanted)
  expect (trial.arena.size_of(0) == rounded(wanted)) == (rounded(wanted) <= obstacle)
  trial.finish()
}

fn Trial.random_block(self, edit rng: random.Rng) -> Int {
  rng.choice(@model.blocks)?.address else 0
}

// Some live blocks in any order. They may all have one size, and one entry may be wrong.
fn Trial.random_list(self, edit rng: random.Rng) -> List<Int> {
  var blocks = copy @model.blocks
  rng.shuffle(edit blocks)
  if rng.chance(0.3) and blocks.first()?.size is some(size) {
    blocks.retain(block => block.size == size)
  }

  if rng.chance(0.7) { blocks.truncate(rng.below(blocks.size + 1)) }
  var addresses = blocks.map(block => block.address)
  if rng.chance(0.2) {
    addresses.insert(rng.below(addresses.size + 1), @random_block(edit rng) + 8 * rng.below(2))
  }

  addresses
}
