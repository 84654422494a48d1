part of meter

// The hash table.

// How many steps a search takes from one slot to another, going round the end if it has to.
spec fn distance(from: Int, to: Int, size: Int) -> Int {
  if to >= from { to - from } else { to - from + size }
}

// Whether a search for a page finds other pages in its first few slots.
spec fn is_blocked(slots: [Slot], base: Int, page: Int, steps: Int) -> Bool {
  0 <= page < page_limit and slots.size <= 4 * page_limit and every at in 0..slots.size {
    if distance(home(page, slots.size), at, slots.size) < steps {
      slots[at].key >= base and slots[at].key != base + page
    }
  }
}

// Whether a search for a page stops at this slot.
spec fn is_place_for(slots: [Slot], base: Int, page: Int, at: Int) -> Bool {
  0 <= at < slots.size
    and 0 <= page < page_limit
    and slots.size <= 4 * page_limit
    and (slots[at].key < base or slots[at].key == base + page)
    and is_blocked(slots, base, page, distance(home(page, slots.size), at, slots.size))
}

spec fn is_in_place(slots: [Slot], base: Int, at: Int) -> Bool {
  opaque
  0 <= at < slots.size
    and (slots[at].key < base or is_place_for(slots, base, slots[at].key - base, at))
}

spec fn is_table(slots: [Slot], base: Int) -> Bool {
  2 <= slots.size <= 4 * page_limit and slots.size.is_power_of_two() and every at in 0..slots.size {
    slots[at].key < base + page_limit and is_in_place(slots, base, at)
  }
}

spec fn used_slots(slots: [Slot], base: Int) -> Int { slots.count(slot => slot.key >= base) }

proof fn table_is_full(slots: [Slot], base: Int, page: Int) {
  require is_blocked(slots, base, page, slots.size)
  claim used_slots(slots, base) == slots.size
}

proof fn only_place(slots: [Slot], base: Int, page: Int, at: Int) {
  require is_table(slots, base), is_place_for(slots, base, page, at)
  claim every other in 0..slots.size { other == at or slots[other].key != base + page }
}

// What the table holds.

spec fn has_page(slots: [Slot], base: Int, page: Int) -> Bool {
  any at in 0..slots.size { slots[at].key == base + page }
}

pub spec fn shows_lines(mask: u64, page: Int, lines: SpecSet<Int>) -> Bool {
  every bit in 0..64 { has_bit(mask, bit) == lines.has(page * 64 + bit) }
}

// Whether the table holds just these pages, and just these lines of them.
spec fn shows(slots: [Slot], base: Int, pages: SpecSet<Int>, lines: SpecSet<Int>) -> Bool {
  opaque
  (every slot in slots {
    slot.key < base
      or (pages.has(slot.key - base) and shows_lines(slot.lines, slot.key - base, lines))
  })
    and (every page: Int {
      if pages.has(page) { 0 <= page < page_limit and has_page(slots, base, page) }
    })
    and every line: Int {
      if lines.has(line) { line >= 0 and pages.has(line / 64) }
    }
}

proof fn counts_are_bounded(meter: Meter) {
  claim 0 <= meter.lines <= 64 * page_limit and meter.page_count <= page_limit

  pigeonhole_in_range(meter.touched_pages.keys(), page => page, 0, page_limit)
  pigeonhole_in_range(meter.touched_lines.keys(), line => line, 0, 64 * page_limit)
}

// The set, with each line of a page whose bit is in the mask and below `end`.
pub spec fn with_lines(lines: SpecSet<Int>, page: Int, mask: u64, end: Int) -> SpecSet<Int> {
  require 0 <= page < page_limit, 0 <= end <= 64
  decreases end
  claim every line: Int {
    result.has(line)
      == (lines.has(line) or (line - page * 64 < end and has_bit(mask, line - page * 64)))
  }

  if end == 0 { return lines }
  earlier = with_lines(lines, page, mask, end - 1)
  if has_bit(mask, end - 1) { earlier.with_key(page * 64 + end - 1) } else { earlier }
}

pub proof fn lines_are_counted(lines: SpecSet<Int>, page: Int, seen: u64, reached: u64, end: Int) {
  require 0 <= page < page_limit, 0 <= end <= 64, shows_lines(seen, page, lines)
  decreases end
  claim with_lines(lines, page, reached, end).size()
    == lines.size() + masks.ones_below(reached & ~seen, end)

  if end > 0 { lines_are_counted(lines, page, seen, reached, end - 1) }
}

proof fn page_marked(meter: Meter, at: Int, page: Int, seen: u64, reached: u64) {
  require is_place_for(meter.slots, meter.base, page, at)

  spec is_new = meter.slots[at].key < meter.base

  require seen == if is_new { 0 } else { meter.slots[at].lines }

  spec slots = meter.slots.with_item_at(at, Slot { key: meter.base + page, lines: seen | reached })
  spec pages = meter.touched_pages.with_key(page)
  spec lines = with_lines(meter.touched_lines, page, reached, 64)
  claim is_table(slots, meter.base)
    and used_slots(slots, meter.base) == meter.page_count + Int(is_new)
  claim pages.size() == meter.page_count + Int(is_new)
    and lines.size() == meter.lines + (reached & ~seen).count_ones()
  claim shows(slots, meter.base, pages, lines)

  only_place(meter.slots, meter.base, page, at)
  prove meter.touched_pages.has(page) != is_new
  lines_are_counted(meter.touched_lines, page, seen, reached, 64)
  masks.ones_are_counted(reached & ~seen, 64)
  prove every bit in 0..64 { has_bit(seen | reached, bit) == lines.has(page * 64 + bit) } by {
    masks.combined_bits(seen, reached, bit)
  }

  prove every other in 0..slots.size {
    slots[other].key < meter.base
      or (pages.has(slots[other].key - meter.base)
        and shows_lines(slots[other].lines, slots[other].key - meter.base, lines))
  }

  prove every other: Int {
    if pages.has(other) { has_page(slots, meter.base, other) }
  }
}

// Growing.

// Whether `roomy` is a table of just the pages in the first `done` slots of `crowded`.
spec fn has_moved(crowded: [Slot], roomy: [Slot], base: Int, done: Int) -> Bool {
  0 <= done <= crowded.size
    and is_table(roomy, base)
    and used_slots(roomy, base) == used_slots(crowded[..done], base)
    and (every from in 0..done { crowded[from].key < base or roomy.has(crowded[from]) })
    and every to in 0..roomy.size {
      roomy[to].key < base or any from in 0..done { crowded[from] == roomy[to] }
    }
}

proof fn nothing_has_moved(crowded: [Slot], roomy: [Slot], base: Int) {
  require is_table(crowded, base),
    crowded.size <= 2 * page_limit,
    roomy.size == 2 * crowded.size,
    every slot in roomy { slot.key < base }
  claim has_moved(crowded, roomy, base, 0)

  prove roomy.size.is_power_of_two()
}

proof fn slot_moved(crowded: [Slot], roomy: [Slot], base: Int, done: Int, at: Int) {
  require is_table(crowded, base), has_moved(crowded, roomy, base, done), done < crowded.size

  spec page = crowded[done].key - base

  require is_place_for(roomy, base, page, at)

  claim has_moved(crowded, roomy.with_item_at(at, crowded[done]), base, done + 1)

  only_place(crowded, base, page, done)
}

proof fn still_shows(
  crowded: [Slot],
  roomy: [Slot],
  base: Int,
  pages: SpecSet<Int>,
  lines: SpecSet<Int>,
) {
  require shows(crowded, base, pages, lines), has_moved(crowded, roomy, base, crowded.size)
  claim shows(roomy, base, pages, lines)
}
