import random
import ./rooms { same_rooms }
import ./runs { same_runs }

// This reaches a third group of 64 pages, so that a run can cover one without ending in it.
type PageCount = Int where 1 <= it <= 200
type Change = set_room(u16, Room) | empty_page(u16) | take_run(u16) | return_run(u16)

test "no pages have no room" { expect Vacancies.new(0).largest == 0 }

fn Vacancies.set_room(edit self, page: Size, room: Room) {
  if room > @room(page) { @raise_room(page, room) } else { @lower_room(page, room) }
}

// Item n is the first page at which more than n empty pages begin.
fn first_empty_runs(rooms: [Int]) -> List<Int> {
  var firsts = List<Int>(), length = 0
  for page, room in rooms {
    length = if room == 512 { length + 1 } else { 0 }
    if length > firsts.size { firsts.push(page + 1 - length) }
  }

  firsts
}

fn expect_same_answers(edit vacancies: Vacancies, rooms: [Int]) {
  var largest = 0
  var wanted_rooms = rooms.filter(room => room > 0)
  wanted_rooms.dedup()
  for wanted in wanted_rooms {
    expect vacancies.first_with(wanted) == rooms.find_where(room => room >= wanted)
    largest = max(largest, wanted)
  }

  for shorter, first in first_empty_runs(rooms) {
    expect vacancies.first_run(shorter + 1) == first
    largest = (shorter + 1) * 512
  }

  expect vacancies.largest == largest
}

// Asks at every page but the later ones of the runs that are taken.
fn expect_same_runs(vacancies: Vacancies, rooms: [Int], taken: [(Int, Int)]) {
  var is_later_page = List.filled(rooms.size, false), length = 0
  for (first, pages) in taken { is_later_page[first + 1..first + pages].fill(true) }
  for page, room in reverse rooms {
    length = if room == 512 { length + 1 } else { 0 }
    if is_later_page[page] { continue }
    expect vacancies.has_run_at(page, length) and not vacancies.has_run_at(page, length + 1)
  }

  length = 0
  for page, room in rooms {
    if not is_later_page[page] { expect vacancies.run_before(page) == length }
    length = if room == 512 { length + 1 } else { 0 }
  }
}

fn try_changes(count: Size, changes: [Change]) {
  var vacancies = Vacancies.new(count), rooms = List.filled(count, 512), taken = List<(Int, Int)>()
  for change in changes {
    match change {
      :set_room(pick, _) | :empty_page(pick) => {
        page = Int(pick) % count
        if taken.any(((first, pages)) => first <= page < first + pages) { continue }
        rooms[page] = if change is :set_room(_, room) { room } else { 512 }
        vacancies.set_room(page, rooms[page])
      }
      :take_run(pick) => {
        pages = 1 + Int(pick) % count
        first = first_empty_runs(rooms).get(pages - 1) else continue
        vacancies.set_run(first, pages, is_taken: true)
        rooms[first..first + pages].fill(0)
        taken.push((first, pages))
      }
      :return_run(pick) => {
        if taken.is_empty() { continue }
        (first, pages) = taken.swap_remove(Int(pick) % taken.size)
        vacancies.set_run(first, pages, is_taken: false)
        rooms[first..first + pages].fill(512)
      }
    }

    expect_same_answers(edit vacancies, rooms)
    expect_same_runs(vacancies, rooms, taken)
  }
}

test "it agrees with a search of every page" (count: PageCount, changes: List<Change>) {
  try_changes(count, changes)
}

test "it agrees when the pages need three levels of groups" {
  count = each(4096, 4097, 13_000)
  var rng = random.new(count), changes: List<Change> = [:take_run(u16(count - 9)), :return_run(0)]
  for _ in 0..100 {
    pick = u16(rng.below(count))
    changes.push(match rng.below(8) {
      0 => :set_room(pick, rng.below(513))
      1 => :empty_page(pick)
      2 | 3 => :return_run(pick)
      else => :take_run(pick >> rng.below(8))
    })
  }

  try_changes(count, changes)
}

fn expect_round_trip(count: Size, first: Size, pages: Int) {
  var vacancies = Vacancies.new(count), rooms = List.filled(count, 512)
  vacancies.set_run(first, pages, is_taken: true)
  rooms[first..first + pages].fill(0)
  expect_same_answers(edit vacancies, rooms)

  vacancies.set_run(first, pages, is_taken: false)
  _ = vacancies.first_with(1)  // This puts the bookmark back.
  fresh = Vacancies.new(count)
  expect same_rooms(vacancies.rooms, fresh.rooms)
  expect same_runs(vacancies.runs, fresh.runs) and vacancies.largest == fresh.largest
}

// The longer steps put a run's ends inside different groups, and on their edges.
test "every run can be taken and given back" {
  step = each(1, 23, 64)
  for first in 0..37 {
    for pages in 1..=37 - first { expect_round_trip(37 * step, first * step, pages * step) }
  }
}

test "a search doesn't resume inside a run that has been taken since" {
  scale = each(1, 64)
  var vacancies = Vacancies.new(16 * scale)
  for page in 0..6 * scale { vacancies.set_room(page, 0) }
  expect vacancies.first_with(8) == 6 * scale
  for page in 0..6 * scale { vacancies.set_room(page, 512) }
  vacancies.set_run(0, 15 * scale, is_taken: true)
  expect vacancies.first_with(8) == 15 * scale

  vacancies.set_run(0, 15 * scale, is_taken: false)
  expect vacancies.first_with(8) == 0
}
