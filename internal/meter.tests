test "a reset forgets everything, even when the keys run out and start again" {
  var meter = Meter { ..Meter.new(), base: last_base - 2 * page_limit }
  for _ in 0..6 {
    meter.touch(0, 8)
    meter.touch(1 << 56, 8192)
    expect meter.lines == 129 and meter.pages() == 3
    meter.reset()
  }

  expect meter.base < last_base / 2
}
