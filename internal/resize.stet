// The steps of a resize.

part of nearby

// Resizes a block that can neither stay nor move to a free spot, if it fits over its own place.
simd fn Arena.slide(edit self, address: Address, size: Size) -> Address? {
  spec before = old self
  proved require 0 < @block_size(address) < rounded(size) and not @fits_anywhere(size)
  claim every spot in 0..before.capacity() {
    if before.fits_without(address, spot, size) { result is some(lowest) and lowest <= spot }
  }

  claim if result is some(spot) {
    before.fits_without(address, spot, size)
      and @block_size(spot) == rounded(size)
      and @has_resized(before, address, spot)
  } else {
    identical(self, before)
  }

  claim never panics

  proof resize_is_judged(self, address, size)

  old_size = @size_of(address) else never
  words = layout.footprint(size)
  spot = try @space.spot_without(address, old_size / word_size, words)
  @free(address) catch _ { never }
  proof freed_spot_fits(before, self, address, spot, size)
  @allocate_at(spot, words * word_size)
  @contents.copy_items(address, spot, old_size)
  spot
}
