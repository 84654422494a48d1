type PageCount = Int where 1 <= it <= 70
type Room = Int where 0 <= it <= 512
type Change = set_room(u8, Room) | empty_page(u8) | take_run(u8) | return_run(u8)

test "no pages have no room" { expect Vacancies.new(0).largest() == 0 }

fn first_empty_run(rooms: [Int], pages: Int) -> Int? {
  for first in 0..=rooms.size - pages {
    if rooms[first..first + pages].all(room => room == 512) { return first }
  }

  none
}

fn expect_same_answers(edit vacancies: Vacancies, rooms: [Int]) {
  var largest = 0
  for wanted in rooms.filter(room => room > 0) {
    expect vacancies.first_with(wanted) == rooms.find_where(room => room >= wanted)
    largest = max(largest, wanted)
  }

  for pages in 1..=rooms.size {
    first = first_empty_run(rooms, pages) else break
    expect vacancies.first_run(pages) == first
    largest = pages * 512
  }

  expect vacancies.largest() == largest
}

test "it agrees with a search of every page" (count: PageCount, changes: List<Change>) {
  var vacancies = Vacancies.new(count), rooms = List.filled(count, 512), runs = List<(Int, Int)>()
  for change in changes {
    match change {
      :set_room(pick, _) | :empty_page(pick) => {
        page = Int(pick) % count
        if runs.any(((first, pages)) => first <= page < first + pages) { continue }
        rooms[page] = if change is :set_room(_, room) { room } else { 512 }
        vacancies.set_room(page, rooms[page])
      }
      :take_run(pick) => {
        pages = 1 + Int(pick) % count
        first = first_empty_run(rooms, pages) else continue
        vacancies.set_run(first, pages, is_full: true)
        rooms[first..first + pages].fill(0)
        runs.push((first, pages))
      }
      :return_run(pick) => {
        if runs.is_empty() { continue }
        (first, pages) = runs.swap_remove(Int(pick) % runs.size)
        vacancies.set_run(first, pages, is_full: false)
        rooms[first..first + pages].fill(512)
      }
    }

    expect_same_answers(edit vacancies, rooms)
  }
}

test "every run can be taken and given back" {
  for first in 0..37 {
    for pages in 1..=37 - first {
      var vacancies = Vacancies.new(37), rooms = List.filled(37, 512)
      vacancies.set_run(first, pages, is_full: true)
      rooms[first..first + pages].fill(0)
      expect_same_answers(edit vacancies, rooms)

      vacancies.set_run(first, pages, is_full: false)
      expect vacancies.nodes == Vacancies.new(37).nodes
    }
  }
}

test "a search doesn't resume inside a run that has been taken since" {
  var vacancies = Vacancies.new(16)
  for page in 0..6 { vacancies.set_room(page, 0) }
  expect vacancies.first_with(8) == 6
  for page in 0..6 { vacancies.set_room(page, 512) }
  vacancies.set_run(0, 15, is_full: true)
  expect vacancies.first_with(8) == 15

  vacancies.set_run(0, 15, is_full: false)
  expect vacancies.first_with(8) == 0
}
