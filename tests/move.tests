import nearby { Arena, NotABlock }
import ./checked { allocate, move }

test "a block moves to its hint's line only while that has room" {
  var arena = Arena.new(2)
  expect List.filled_by(3, _ => allocate(edit arena, 24)) == [0, 64, 128]
  expect move(edit arena, 64, near: 0) == 24
  expect move(edit arena, 128, near: 0) == 128
  expect move(edit arena, 128, near: 64) == 128
  expect move(edit arena, 128, near: 128) == 128
  expect move(edit arena, 64, near: 0) fails NotABlock { address: 64 }
}

test "a block moves to its hint's page, and its old page is free again" {
  var arena = Arena.new(2, spare_lines: 63)
  expect [64, 100].map(size => allocate(edit arena, size)) == [0, 4096]
  expect move(edit arena, 4096, near: 0) == 64
  expect arena.size_of(64) == 128 and arena.largest_fit() == 4096
}

test "a block in its hint's line stays, though there's a spot before it" {
  var arena = Arena.new(1)
  expect List.filled_by(3, _ => allocate(edit arena, 16, near: 0)) == [0, 16, 32]
  arena.free(16)
  expect move(edit arena, 32, near: 0) == 32
}

test "a block stays if its hint's page is full, though an earlier page than its own has room" {
  size = each(8, 128, 4096, 5000)
  var arena = Arena.new(5)
  expect [4096, 8192, size].map(bytes => allocate(edit arena, bytes)) == [0, 4096, 12_288]
  arena.free(4096)
  expect move(edit arena, 12_288, near: 0) == 12_288
}

test "a wrong address is refused, and a bad hint is ignored" {
  var arena = Arena.new(2, spare_lines: 63)
  expect [128, 8].map(size => allocate(edit arena, size)) == [0, 4096]

  wrong = each(1, 8, 64, 128, -8, 8192, Int.min_value(), Int.max_value())
  expect move(edit arena, 4096, near: wrong) == 4096
  expect move(edit arena, wrong, near: each(0, wrong)) fails NotABlock { address: wrong }
}

test "a block moves to the end of a partly used line, if that's long enough" {
  var arena = Arena.new(2)
  requests: List<(Size, Int?)> = [(4032, none), (40, 0), (16, none), (16, 4096)]
  blocks = requests.map(((size, hint)) => allocate(edit arena, size, near: hint))
  expect blocks == [0, 4032, 4096, 4112]
  expect move(edit arena, 4096, near: 0) == 4072
  expect move(edit arena, 4112, near: 0) == 4112
}

test "a block of several pages can neither join another nor be joined" {
  var arena = Arena.new(4)
  expect [8, 8192].map(size => allocate(edit arena, size)) == [0, 4096]
  expect allocate(edit arena, 8, near: 4096) == 64
  expect move(edit arena, 4096, near: 0) == 4096
  expect move(edit arena, 64, near: 4096) == 64
}
