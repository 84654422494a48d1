// A trial makes each call on both an arena and the model, and checks that they agree.
import nearby { Arena, NotABlock, OutOfSpace, RepeatedBlock }
import ./checked
import ./model { Block, Model, rounded, spread }

pub type Trial { pub readonly arena: Arena, pub readonly model: Model, spare_lines: Int }

pub fn Trial.new(pages: Size, spare_lines: Int) -> Trial {
  is_used = List.filled(pages * 512, false)
  Trial { arena: Arena.new(pages, spare_lines), model: Model { is_used }, spare_lines }
}

pub fn Trial.allocate(edit self, size: Size, hint: Int?) {
  if not @model.fits_anywhere(size) {
    expect @arena.allocate(size, near: hint) fails OutOfSpace { .. }
    return
  }

  largest = @arena.largest_fit()  // expect_same_totals has checked this.
  address = checked.allocate(edit @arena, size, near: hint)
  expect @model.fits_at(address, size)

  relative = @model.block_at(hint)?.address
  expect address == @model.place(size, relative, @spare_lines, largest)
  if relative is some(at) and @model.fits_within(at / 64 * 64, 64, size) {
    expect address / 64 == at / 64
  } else if relative is some(at) and @model.fits_within(at / 4096 * 4096, 4096, size) {
    expect address / 4096 == at / 4096
  } else if size <= 4096 {
    @expect_room_for_relatives(address, size)
  }

  @model.add(Block { address, size: rounded(size) })
}

fn Trial.expect_room_for_relatives(self, address: Int, size: Int) {
  own_lines = max(size, 1).round_up(64)
  for room in [own_lines, min(own_lines + @spare_lines * 64, 4096)] {
    if @model.fits_anywhere(room) { expect @model.fits_at(address, room) }
  }
}

pub fn Trial.free(edit self, address: Int) {
  block = @model.block_at(address) else {
    expect @arena.free(address) fails NotABlock { .. }
    return
  }

  expect @arena.size_of(address) == block.size
  @arena.free(address)
  @model.remove(block)
}

pub fn Trial.move(edit self, address: Int, hint: Int) {
  block = @model.block_at(address) else {
    expect checked.move(edit @arena, address, hint) fails NotABlock { .. }
    return
  }

  largest = @arena.largest_fit()
  moved = checked.move(edit @arena, address, hint)
  if @model.has_closer_spot(block, hint) {
    expect moved == @model.place(block.size, hint, @spare_lines, largest)
  } else {
    expect moved == address
  }

  @model.replace(block, Block { address: moved, size: block.size })
}

pub fn Trial.resize(edit self, address: Int, size: Size) {
  block = @model.block_at(address) else {
    expect checked.resize(edit @arena, address, size) fails NotABlock { address: address }
    return
  }

  largest = @arena.largest_fit()
  expected = @model.place_resized(block, size, @spare_lines, largest) else {
    expect checked.resize(edit @arena, address, size) fails OutOfSpace {
      size: size,
      largest: largest,
    }

    return
  }

  expect checked.resize(edit @arena, address, size) == expected
  @model.replace(block, Block { address: expected, size: rounded(size) })
}

// The model is only replaced if the blocks are placed, so later steps check that any other gather
// left no trace.
pub fn Trial.gather(edit self, addresses: [Int]) {
  var tried = copy @model, listed = List<Block>(), placed = List<Block>()
  for index, address in addresses {
    block = @model.block_at(address) else {
      expect checked.gather(edit @arena, addresses) fails NotABlock { address: address }
      return
    }

    if addresses[..index].has(address) {
      expect checked.gather(edit @arena, addresses) fails RepeatedBlock { address: address }
      return
    }

    tried.mark(block, false)
    listed.push(block)
  }

  sizes = listed.map(block => block.size)
  for size in sizes {
    address = tried.follow(placed.last(), size, @spare_lines) else {
      left = tried.largest_fit()
      expect checked.gather(edit @arena, addresses) fails OutOfSpace { size: size, largest: left }
      expect sizes.any(other => other != size)
      return
    }

    placed.push(Block { address, size })
    tried.mark(Block { address, size }, true)
  }

  if spread(placed) > spread(listed) {
    expect checked.gather(edit @arena, addresses) == addresses
    return
  }

  expect checked.gather(edit @arena, addresses) == placed.map(block => block.address)
  tried.blocks = tried.blocks.filter(block => not addresses.has(block.address)) + placed
  @model = tried
}

pub fn Trial.expect_same_totals(self) {
  expect @arena.bytes_in_use == @model.blocks.sum(block => block.size)
  largest = @arena.largest_fit()
  expect largest == 0 or @model.fits_anywhere(largest)
  expect not @model.fits_anywhere(largest + 1)
}

// Checks that exactly the model's blocks are live, and that freeing them leaves nothing behind.
pub fn Trial.finish(edit self) {
  sizes = Map.of(@model.blocks, block => (block.address, block.size))
  for address in 0..@model.is_used.size * 8 by 8 {
    expect @arena.size_of(address) == sizes.get(address)
  }

  while @model.blocks.last() is some(block) { @free(block.address) }
  @expect_same_totals()
  for page in 0..@model.is_used.size / 512 { expect @arena.allocate(4096) == page * 4096 }
}
