// Compares all but the proof-only field, which `==` refuses.
pub fn same_rooms(a: Rooms, b: Rooms) -> Bool {
  (a.entries, a.upper_levels, a.groups, a.bookmark)
    == (b.entries, b.upper_levels, b.groups, b.bookmark)
}
