type PageCount = Int where 1 <= it <= 40
type Room = Int where 0 <= it <= 512

test "no pages have no room" { expect Vacancies.new(0).largest() == 0 }

test "it agrees with a search of every page" (count: PageCount, changes: List<(u8, Room)>) {
  var vacancies = Vacancies.new(count), rooms = List.filled(count, 512)
  for (pick, room) in changes {
    page = Int(pick) % count
    vacancies.set_room(page, room)
    rooms[page] = room

    expect vacancies.largest() == rooms.max()
    for wanted in rooms.filter(other => other > 0) {
      expect vacancies.first_with(wanted) == rooms.find_where(other => other >= wanted)
    }
  }
}
