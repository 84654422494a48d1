import nearby { Arena }

test "relatives fill the hint's line, and then move to the next" {
  var arena = Arena.new(2)
  root = arena.allocate(16)
  expect List.filled_by(5, _ => arena.allocate(16, near: root)) == [16, 32, 48, 64, 128]
}

test "other unhinted blocks don't take the room that a block left" {
  var arena = Arena.new(2)
  root = arena.allocate(16)
  for _ in 0..40 { _ = arena.allocate(16) }
  expect arena.allocate(48, near: root) == 16
  expect arena.allocate(64, near: root) == 32 * 64
}

test "a hole before the hint is used" {
  var arena = Arena.new(1)
  first = arena.allocate(32)
  second = arena.allocate(32, near: first)
  arena.free(first)
  expect arena.allocate(24, near: second) == first
}

test "an empty line comes before another block's spare room" {
  var arena = Arena.new(1)
  root = arena.allocate(64)
  _ = arena.allocate(8)
  expect arena.allocate(8, near: root) == 128
}

test "with no empty line, the nearest line that fits is used, and not an empty page" {
  var arena = Arena.new(2, spare_lines: 0)
  for line in 0..64 {
    _ = arena.allocate(if line is 3 | 27 | 36 { 48 } else { 56 })
  }

  expect arena.allocate(16, near: 30 * 64) == 27 * 64 + 48
  expect arena.allocate(16, near: 30 * 64) == 36 * 64 + 48
  expect arena.allocate(16, near: 30 * 64) == 3 * 64 + 48
  expect arena.allocate(16, near: 30 * 64) == 4096
}

test "a block of several lines goes in the hint's page" {
  var arena = Arena.new(2)
  _ = arena.allocate(4096)
  root = arena.allocate(8)
  arena.free(0)
  expect arena.allocate(4032, near: root) == root + 64
}

test "a bad hint is the same as none" {
  var arena = Arena.new(2, spare_lines: 63)
  block = arena.allocate(16)
  freed = arena.allocate(8, near: block)
  arena.free(freed)

  hint = each(freed, block + 1, block + 8, -1, -8, 8192, Int.min_value(), Int.max_value())
  expect arena.allocate(8, near: hint) == 4096
}

test "small blocks pack tightly if each is hinted at the one before" {
  var arena = Arena.new(256), last: Int? = none
  for index in 0..16_384 {
    last = arena.allocate(8, near: last)
    expect last == index * 8
  }

  expect arena.largest_fit() == 917_504
}

test "the later of two equally near lines is used" {
  var arena = Arena.new(1)
  expect List.filled_by(3, _ => arena.allocate(64)) == [0, 64, 128]
  for address in [0, 128] { arena.free(address) }
  expect List.filled_by(2, _ => arena.allocate(8, near: 64)) == [128, 0]
}

test "a block of several lines takes the gap that starts nearest to its hint" {
  var arena = Arena.new(2, spare_lines: 0)
  blocks = [64, 64, 128, 64, 128, 64].map(size => arena.allocate(size))
  expect blocks == [0, 64, 128, 256, 320, 448]
  for address in [128, 320] { arena.free(address) }
  expect List.filled_by(2, _ => arena.allocate(100, near: 256)) == [320, 128]
}
