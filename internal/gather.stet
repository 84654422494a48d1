// The steps of a gather. Only the last one touches the blocks' bytes, so the others can be undone.

part of nearby

// Frees the blocks in turn, and returns their sizes. It stops at an address where no block is live.
simd fn Arena.free_in_turn(edit self, addresses: [Address]) -> List<Size> {
  var sizes = List<Size>()
  sizes.reserve(addresses.size)
  for address in addresses {
    size = @size_of(address) else break
    @free(address) catch _ { never }
    sizes.push(size)
  }

  sizes
}

// Undoes `free_in_turn`.
simd fn Arena.put_back(edit self, addresses: [Address], sizes: [Size]) {
  for index, size in sizes { @allocate_at(addresses[index], size) }
}

// Places blocks of these sizes in turn, and returns their addresses. It stops at one that fits
// nowhere.
simd fn Arena.place_in_turn(edit self, sizes: [Size]) -> List<Address> {
  var placed = List<Address>()
  placed.reserve(sizes.size)
  for index, size in sizes {
    if index > 0
        and @space.spot_after(placed[index - 1] + sizes[index - 1], size / word_size)
          is some(spot) {
      @allocate_at(spot, size)
      placed.push(spot)
    } else {
      placed.push(@allocate(size) catch _ { break })
    }
  }

  placed
}

// Takes a fitting spot for a size that's already rounded.
inline fn Arena.allocate_at(edit self, address: Address, size: Size) {
  @bytes_in_use += size
  @space.occupy_at(address, size / word_size)
}

// One block's new place may be another's old one, so all are read before any is written.
fn copy_blocks(edit memory: [u8], from: [Address], to: [Address], sizes: [Size]) {
  var saved = List<u8>()
  saved.reserve(sizes.sum())
  for index, size in sizes { saved.extend(memory[from[index]..from[index] + size]) }

  var start = 0
  for index, size in sizes {
    memory[to[index]..to[index] + size].copy_from(saved[start..start + size])
    start += size
  }
}
