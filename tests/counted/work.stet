// Repeats one of the requests that make the allocator work hardest, for test/work.sh to count.
// With no arguments it lists the jobs, and `sweep` makes one request of every kind.

import nearby { Arena, page_size }

type Job =
  | refuse_small
  | refuse_hinted
  | refuse_lines
  | refuse_pages
  | unhinted
  | hinted_page_is_full
  | hinted_line_is_full
  | two_pages
  | half_the_arena
  | move_to_line
  | move_to_page
  | move_nowhere
  | resize_in_line
  | resize_to_half
  | resize_and_move
  | resize_and_slide
  | resize_and_fail
  | gather_three
  | gather_around_half
  | gather_and_stay
  | gather_and_fail

// Each page in the first half has just one free word, in its last line. The second half is empty.
fn crowded_arena(pages: Size) -> Arena {
  var arena = Arena.new(pages, eager_limit: 0)
  for _ in 0..pages / 2 {
    lines = arena.allocate(page_size - 64)
    _ = arena.allocate(56, near: lines)
  }

  arena
}

fn prepare(edit arena: Arena, job: Job, pages: Size) {
  match job {
    :refuse_small | :refuse_hinted | :refuse_lines => _ = arena.allocate(pages / 2 * page_size)
    // Single empty pages come first, for a search to pass over.
    :refuse_pages | :two_pages | :half_the_arena => for page in 0..pages / 2 by 2 {
      arena.free(page * page_size)
      arena.free((page + 1) * page_size - 64)
    }
    :move_nowhere | :gather_and_fail => for count in [2, pages / 2 - 2] {
      _ = arena.allocate(count * page_size)
    }
    :resize_to_half | :resize_and_fail => _ = arena.allocate(8)
    :resize_and_slide => take_word_of_last_page(edit arena, pages)
    :gather_around_half => for size in [(pages / 2 - 1) * page_size, 8, 8] {
      _ = arena.allocate(size)
    }
    :gather_and_stay => for size in [(pages / 2 - 2) * page_size, 8, 8] { _ = arena.allocate(size) }
    :unhinted | :hinted_page_is_full | :hinted_line_is_full => {}
    :move_to_line | :move_to_page | :resize_in_line | :resize_and_move | :gather_three => {}
  }
}

fn step(edit arena: Arena, job: Job, pages: Size) {
  middle = pages / 2 * page_size
  huge = middle + 2 * page_size
  match job {
    :refuse_small => expect_refusal(edit arena, 16, none)
    :refuse_hinted => expect_refusal(edit arena, 16, 0)
    :refuse_lines => expect_refusal(edit arena, 128, 0)
    :refuse_pages => expect_refusal(edit arena, middle + 1, none)
    // A search for less room than the last can't start where that one ended.
    :unhinted => for size in [page_size, 16] { borrow(edit arena, size, none, middle) }
    :hinted_page_is_full => for size in [128, 16] { borrow(edit arena, size, 0, middle) }
    :hinted_line_is_full => borrow(edit arena, 8, 0, page_size - 8)
    :two_pages => borrow(edit arena, 2 * page_size, none, middle)
    :half_the_arena => borrow(edit arena, middle, none, middle)
    :move_to_line => move_to_first_gap(edit arena, page_size - 64)
    :move_to_page => move_to_first_gap(edit arena, 0)
    :move_nowhere => if arena.move(huge, near: 0) != huge { panic("the block should have stayed") }
    :resize_in_line => switch_size(edit arena, page_size - 64, 56, 64)
    :resize_to_half => switch_size(edit arena, middle, 8, middle)
    :resize_and_move => {
      moved = arena.resize(arena.allocate(8, near: 0), middle)
      if moved != middle { panic("the block should be at {middle}, not {moved}") }
      arena.free(moved)
    }
    :resize_and_slide => {
      last = (pages - 1) * page_size
      if arena.resize(last, middle) != middle { panic("the block should have slid") }
      arena.free(middle)
      take_word_of_last_page(edit arena, pages)
    }
    // Every byte that it needs is free, but for the last.
    :resize_and_fail => {
      _ = arena.resize(middle, middle + 1) catch nearby.OutOfSpace(_) { return }
      panic("the resize should have been refused")
    }
    :gather_three => gather_three(edit arena, middle)
    // The huge block keeps its address, so its size mustn't matter. The small ones change places.
    :gather_around_half => {
      last = (pages - 1) * page_size
      second = if arena.size_of(last + 8) is none { last + 64 } else { last + 8 }
      if arena.gather([middle, second, last]) != [middle, last, last + 8] {
        panic("just the small blocks should have moved")
      }
    }
    // With the huge block between them, the small ones would be in two pages.
    :gather_and_stay => {
      small = (pages - 2) * page_size
      blocks = [small, middle, small + 64]
      if arena.gather(blocks) != blocks { panic("the blocks should have stayed") }
    }
    // The huge block follows the small one, which leaves one page for a block of two. Nothing is
    // copied, so all of this work has to be bounded.
    :gather_and_fail => {
      _ = arena.gather([page_size - 64, huge, middle]) catch nearby.OutOfSpace(_) { return }
      panic("the gather should have been refused")
    }
  }
}

fn expect_refusal(edit arena: Arena, size: Size, hint: Int?) {
  _ = arena.allocate(size, near: hint) catch _ { return }
  panic("the request should have been refused")
}

// Allocates a block and frees it. Its address shows that the job took the path that it's named for.
fn borrow(edit arena: Arena, size: Size, hint: Int?, expected: Int) {
  address = arena.allocate(size, near: hint)
  if address != expected { panic("the block should be at {expected}, not {address}") }
  arena.free(address)
}

fn move_to_first_gap(edit arena: Arena, hint: Int) {
  moved = arena.move(arena.allocate(8), near: hint)
  if moved != page_size - 8 {
    panic("the block should be in the first page, not at {moved}")
  }

  arena.free(moved)
}

// The rest of the second half stays empty.
fn take_word_of_last_page(edit arena: Arena, pages: Size) {
  filler = arena.allocate((pages / 2 - 1) * page_size)
  _ = arena.allocate(8)
  arena.free(filler)
}

// Grows a block in one step, and shrinks it in the next.
fn switch_size(edit arena: Arena, address: Int, small: Size, large: Size) {
  size = if arena.size_of(address) == small { large } else { small }
  if arena.resize(address, size) != address { panic("the block should have stayed") }
}

fn gather_three(edit arena: Arena, start: Int) {
  blocks = [8, 16, 128].map(size => arena.allocate(size))
  gathered = arena.gather(blocks)
  if gathered != [start, start + 8, start + 64] {
    panic("each block should follow the one before it")
  }

  for block in gathered { arena.free(block) }
}

// Allocates and frees each rounded size up to a page, and some larger ones, with each kind of hint.
// A line is logged before each request and after the last, so that they can be counted one by one.
fn sweep(pages: Size) {
  var arena = crowded_arena(pages)
  in_roomy_line = arena.allocate(8)
  in_full_line = arena.allocate(64)
  in_crowded_page = 0
  hints: List<Int?> = [none, -1, in_roomy_line, in_full_line, in_crowded_page]

  var sizes = List<Size>()
  for size in 8..=64 by 8 { sizes.push(size) }
  for size in 128..=page_size by 64 { sizes.push(size) }
  for count in [2, 3, 63, 64, 65, pages / 4] { sizes.push(count * page_size) }

  for index, hint in hints {
    for size in sizes {
      Log.line("{size} bytes with hint {index}")
      arena.free(arena.allocate(size, near: hint))
    }
  }

  Log.line("done")
}

fn main() -> u8 {
  args = Env.args()
  if args.is_empty() {
    for job in Job.all { Console.print(job.name) }
    return 0
  }

  pages = args.get(1)?.to_int() else 0
  if pages < 8 or pages % 4 != 0 { return usage() }
  if args[0].utf8_lossy() == "sweep" {
    sweep(pages)
    return 0
  }

  repeats = args.get(2)?.to_int() else -1
  job = Job.from_name(args[0].utf8_lossy()) else return usage()
  if repeats < 0 { return usage() }

  var arena = crowded_arena(pages)
  prepare(edit arena, job, pages)

  // Each line starts a new count. Nothing is done after the second, so that counts just a line.
  for _ in 0..3 { Log.line("ready") }
  for _ in 0..repeats { step(edit arena, job, pages) }
  Log.line("done")

  // Using the arena here keeps the work of dropping it out of the steps' count.
  Log.line("the largest fit is {arena.largest_fit()}")
  0
}

fn usage() -> u8 {
  Log.line("usage: work [JOB PAGES REPEATS | sweep PAGES], where PAGES is 8, 12, 16 and so on")
  2
}
