test "a tree has just the keys it was given" (first: u8, keys: List<u8>, uses_hints: Bool) {
  var numbers = Tree.new(Arena.new(2), first, uses_hints)
  for key in keys { numbers.insert(key) }
  for key in 0..256 {
    expect numbers.has(u32(key)) == (key == first or keys.has(u8(key)))
  }
}
