import nearby { Meter }

test "a line or a page counts once, however often it's touched" {
  var meter = Meter.new()
  for address in [0, 56, 8192, 64, 0] { meter.touch(address, 8) }
  expect meter.lines == 3 and meter.pages() == 2
}

test "a touch counts both sides of an edge that it crosses" {
  var meter = Meter.new()
  meter.touch(4095, 1)
  expect meter.lines == 1 and meter.pages() == 1
  meter.touch(4095, 2)
  expect meter.lines == 2 and meter.pages() == 2
}

test "touching no bytes counts nothing" {
  var meter = Meter.new()
  meter.touch(100, 0)
  expect meter.lines == 0 and meter.pages() == 0
}

type Offset = Int where 0 <= it <= 10_000
type Step = touch(Offset, Offset) | touch_far(Size, u8) | reset

test "it agrees with counting byte by byte" (steps: List<Step>) {
  var meter = Meter.new(), lines = Set<Int>(), pages = Set<Int>()
  for step in steps {
    (address, size) = match step {
      :touch(at, bytes) => (Int(at), Int(bytes))
      :touch_far(at, bytes) => (Int(at), Int(bytes))
      :reset => {
        meter.reset()
        lines.clear()
        pages.clear()
        (0, 0)
      }
    }

    meter.touch(address, size)
    for byte in address..address + size {
      lines.add(byte / 64)
      pages.add(byte / 4096)
    }

    expect meter.lines == lines.size and meter.pages() == pages.size
  }
}

test "many pages are each counted once, before and after a reset" {
  stride = each(1, 144, 1 << 30) * 4096
  var meter = Meter.new()
  for count in [3000, 10, 5000] {
    for offset in [0, 64, 0] {
      for page in 0..count { meter.touch(page * stride + offset, 8) }
    }

    expect meter.lines == 2 * count and meter.pages() == count
    meter.reset()
  }
}
