// Repeats one of the requests that make the allocator work hardest, for test/work.sh to count.
// With no arguments it lists the jobs, and `sweep` makes one request of every kind.

import nearby { Address, Arena, OutOfSpace, page_size }

type Job =
  | refuse_small
  | refuse_hinted
  | refuse_lines
  | refuse_pages
  | unhinted
  | hinted_page_is_full
  | hinted_line_is_full
  | two_pages
  | half_the_arena
  | move_to_line
  | move_to_page
  | move_nowhere
  | resize_in_line
  | resize_to_half
  | resize_and_move
  | resize_and_slide
  | resize_and_fail
  | gather_three
  | gather_around_half
  | gather_and_stay
  | gather_and_fail

// Each page in the first half has just one free word, in its last line. The second half is empty.
fn crowded_arena(pages: Size) -> Arena {
  var arena = Arena.new(pages, eager_limit: 0)
  for _ in 0..pages / 2 {
    lines = arena.allocate(page_size - 64)
    _ = arena.allocate(56, near: lines)
  }

  arena
}

// The first page's free word, and the block that shares its line.
const first_gap = page_size - 8
const beside_first_gap = page_size - 64

// Each job finishes setting up a crowded arena, and then repeats its step.
fn run(edit arena: Arena, job: Job, pages: Size, repeats: Size) {
  // This is both the size of half the arena and the address of its second half.
  half = pages / 2 * page_size
  last_page = (pages - 1) * page_size
  match job {
    :refuse_small => refuse_when_full(edit arena, 16, none, repeats)
    :refuse_hinted => refuse_when_full(edit arena, 16, 0, repeats)
    :refuse_lines => refuse_when_full(edit arena, 128, 0, repeats)
    :refuse_pages => {
      empty_every_other_page(edit arena, pages)
      repeat(repeats, () => expect_refusal(edit arena, half + 1, none))
    }
    // A search for less room than the last can't start where that one ended.
    :unhinted => repeat(repeats, () => {
      for size in [page_size, 16] { borrow(edit arena, size, none, half) }
    })
    :hinted_page_is_full => repeat(repeats, () => {
      for size in [128, 16] { borrow(edit arena, size, 0, half) }
    })
    :hinted_line_is_full => repeat(repeats, () => borrow(edit arena, 8, 0, first_gap))
    :two_pages => {
      empty_every_other_page(edit arena, pages)
      repeat(repeats, () => borrow(edit arena, 2 * page_size, none, half))
    }
    :half_the_arena => {
      empty_every_other_page(edit arena, pages)
      repeat(repeats, () => borrow(edit arena, half, none, half))
    }
    :move_to_line => repeat(repeats, () => move_to_first_gap(edit arena, beside_first_gap))
    :move_to_page => repeat(repeats, () => move_to_first_gap(edit arena, 0))
    :move_nowhere => {
      _ = arena.allocate(2 * page_size)
      huge = arena.allocate(half - 2 * page_size)
      repeat(repeats, () => expect_at(arena.move(huge, near: 0), huge))
    }
    :resize_in_line => repeat(repeats, () => switch_size(edit arena, beside_first_gap, 56, 64))
    :resize_to_half => {
      _ = arena.allocate(8)
      repeat(repeats, () => switch_size(edit arena, half, 8, half))
    }
    :resize_and_move => repeat(repeats, () => {
      expect_at(arena.resize(arena.allocate(8, near: 0), half), half)
      arena.free(half)
    })
    :resize_and_slide => {
      take_word_of_last_page(edit arena, pages)
      repeat(repeats, () => {
        expect_at(arena.resize(last_page, half), half)
        arena.free(half)
        take_word_of_last_page(edit arena, pages)
      })
    }
    // Every byte that it needs is free, but for the last.
    :resize_and_fail => {
      _ = arena.allocate(8)
      repeat(repeats, () => {
        _ = arena.resize(half, half + 1) catch OutOfSpace(_) { return }
        panic("the resize should have been refused")
      })
    }
    :gather_three => repeat(repeats, () => {
      gathered = arena.gather([8, 16, 128].map(size => arena.allocate(size)))
      expect_all_at(gathered, [half, half + 8, half + 64])
      for block in gathered { arena.free(block) }
    })
    // The huge block keeps its address, so its size mustn't matter. The small ones change places.
    :gather_around_half => {
      for size in [half - page_size, 8, 8] { _ = arena.allocate(size) }
      repeat(repeats, () => {
        second = last_page + if arena.size_of(last_page + 8) is none { 64 } else { 8 }
        expect_all_at(arena.gather([half, second, last_page]), [half, last_page, last_page + 8])
      })
    }
    // With the huge block between them, the small ones would be in two pages.
    :gather_and_stay => {
      for size in [half - 2 * page_size, 8, 8] { _ = arena.allocate(size) }
      small = last_page - page_size
      blocks = [small, half, small + 64]
      repeat(repeats, () => expect_all_at(arena.gather(blocks), blocks))
    }
    // The huge block follows the small one, which leaves one page for a block of two. Nothing is
    // copied, so all of this work has to be bounded.
    :gather_and_fail => {
      _ = arena.allocate(2 * page_size)
      huge = arena.allocate(half - 2 * page_size)
      repeat(repeats, () => {
        _ = arena.gather([beside_first_gap, huge, half]) catch OutOfSpace(_) { return }
        panic("the gather should have been refused")
      })
    }
  }
}

// Each line starts a new count. Nothing is done after the second, so that counts just a line.
fn repeat<E>(repeats: Size, step: fn() fails E) fails E {
  for _ in 0..3 { Log.line("ready") }
  for _ in 0..repeats { step() }
  Log.line("done")
}

// A block's address shows that the job took the path that it's named for.
fn expect_at(address: Address, expected: Address) {
  if address != expected { panic("the block should be at {expected}, not {address}") }
}

fn expect_all_at(addresses: [Address], expected: [Address]) {
  if addresses != expected { panic("the blocks should be at {expected}, not {addresses}") }
}

fn expect_refusal(edit arena: Arena, size: Size, hint: Address?) {
  _ = arena.allocate(size, near: hint) catch _ { return }
  panic("the request should have been refused")
}

fn refuse_when_full(edit arena: Arena, size: Size, hint: Address?, repeats: Size) {
  _ = arena.allocate(arena.memory().size / 2)
  repeat(repeats, () => expect_refusal(edit arena, size, hint))
}

// Single empty pages then come first, for a search to pass over.
fn empty_every_other_page(edit arena: Arena, pages: Size) {
  for page in 0..pages / 2 by 2 {
    arena.free(page * page_size)
    arena.free(page * page_size + beside_first_gap)
  }
}

// The rest of the second half stays empty.
fn take_word_of_last_page(edit arena: Arena, pages: Size) {
  filler = arena.allocate((pages / 2 - 1) * page_size)
  _ = arena.allocate(8)
  arena.free(filler)
}

// Allocates a block and frees it.
fn borrow(edit arena: Arena, size: Size, hint: Address?, expected: Address) {
  expect_at(arena.allocate(size, near: hint), expected)
  arena.free(expected)
}

fn move_to_first_gap(edit arena: Arena, hint: Address) {
  expect_at(arena.move(arena.allocate(8), near: hint), first_gap)
  arena.free(first_gap)
}

// Grows a block in one step, and shrinks it in the next.
fn switch_size(edit arena: Arena, address: Address, small: Size, large: Size) {
  size = if arena.size_of(address) == small { large } else { small }
  expect_at(arena.resize(address, size), address)
}

// Allocates and frees each rounded size up to a page, and some larger ones, with each kind of hint.
// A line is logged before each request and after the last, so that they can be counted one by one.
fn sweep(pages: Size) {
  var arena = crowded_arena(pages)
  in_roomy_line = arena.allocate(8)
  in_full_line = arena.allocate(64)
  in_crowded_page = 0
  hints: List<Int?> = [none, -1, in_roomy_line, in_full_line, in_crowded_page]

  var sizes = List<Size>()
  for size in 8..=64 by 8 { sizes.push(size) }
  for size in 128..=page_size by 64 { sizes.push(size) }
  for count in [2, 3, 63, 64, 65, pages / 4] { sizes.push(count * page_size) }

  for index, hint in hints {
    for size in sizes {
      Log.line("{size} bytes with hint {index}")
      arena.free(arena.allocate(size, near: hint))
    }
  }

  Log.line("done")
}

fn main() -> u8 {
  args = Env.args()
  if args.is_empty() {
    for job in Job.all { Console.print(job.name) }
    return 0
  }

  pages = args.get(1)?.to_int() else 0
  if pages < 8 or pages % 4 != 0 { return usage() }
  if args[0].utf8_lossy() == "sweep" {
    sweep(pages)
    return 0
  }

  repeats = args.get(2)?.to_int() else -1
  job = Job.from_name(args[0].utf8_lossy()) else return usage()
  if repeats < 0 { return usage() }

  var arena = crowded_arena(pages)
  run(edit arena, job, pages, repeats)

  // Using the arena here keeps the work of dropping it out of the steps' count.
  Log.line("the largest fit is {arena.largest_fit()}")
  0
}

fn usage() -> u8 {
  Log.line("usage: work [JOB PAGES REPEATS | sweep PAGES], where PAGES is 8, 12, 16 and so on")
  2
}
