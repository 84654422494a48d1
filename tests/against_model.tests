// Runs of calls in which the arena has to agree with the model at every step.
import nearby
import random
import ./generators { PageCount, Step, Target, address_of, random_block, random_list }
import ./model { rounded }
import ./trial { Trial }

test "any steps keep the rules" (pages: PageCount, spare: nearby.SpareLines, steps: List<Step>) {
  var trial = Trial.new(pages, spare)
  for step in steps {
    match step {
      :allocate(request, target) => {
        hint = target.map(named => address_of(trial, named))
        trial.allocate(request.size(), hint)
      }
      :free(target) => trial.free(address_of(trial, target))
      :move(target, hint) => trial.move(address_of(trial, target), address_of(trial, hint))
      :resize(target, request) => trial.resize(address_of(trial, target), request.size())
      :gather(targets) => trial.gather(targets.map(target => address_of(trial, target)))
    }

    trial.expect_same_totals()
  }

  trial.finish()
}

// Generated lists are too short to fill a page with small blocks, so these runs are long. They
// take turns at filling the arena and draining it, which leaves it fragmented.
test "long runs in a crowded arena keep the rules" {
  (pages, largest) = each((1, 24), (2, 64), (3, 300), (5, 4096), (27, 40_000), (140, 300_000))
  spare_lines = each(0, 32, 63)
  var trial = Trial.new(pages, spare_lines), rng = random.new(largest + spare_lines)
  for step in 0..3000 {
    is_filling = step % 1000 < 700
    target: Target = if rng.chance(0.9) {
      :live(u8(rng.below(256)))
    } else {
      :number(rng.below(pages * 512) * 8)
    }

    address = address_of(trial, target)
    if rng.chance(if is_filling { 0.8 } else { 0.2 }) {
      size = rng.below(1 + if rng.chance(0.7) { min(largest, 64) } else { largest })
      trial.allocate(size, if rng.chance(0.8) { address } else { none })
    } else {
      trial.free(address)
    }

    trial.expect_same_totals()
  }

  trial.finish()
}

// Each round first replaces a few blocks, which keeps the arena about this full.
test "long runs of moves and gathers keep the rules" {
  (pages, largest) = each((1, 24), (2, 64), (3, 300), (5, 4096), (27, 20_000))
  percent_full = each(50, 100)
  var trial = Trial.new(pages, each(0, 32, 63)), rng = random.new(largest + percent_full)
  for _ in 0..40 {
    for _ in 0..2 { trial.free(random_block(trial, edit rng)) }
    for _ in 0..20 {
      if trial.arena.bytes_in_use * 100 >= pages * 4096 * percent_full { break }
      size = rng.below(1 + if rng.chance(0.7) { min(largest, 64) } else { largest })
      trial.allocate(size, random_block(trial, edit rng))
    }

    for _ in 0..4 {
      trial.move(random_block(trial, edit rng), random_block(trial, edit rng))
    }

    trial.expect_same_totals()
    trial.gather(random_list(trial, edit rng))
    trial.expect_same_totals()
  }

  trial.finish()
}

// With only a few blocks, each often has free bytes after it.
test "long runs of resizes keep the rules" {
  (pages, largest) = each((1, 64), (1, 600), (3, 9000), (12, 40_000))
  block_count = each(3, 40)
  var trial = Trial.new(pages, each(0, 32, 63)), rng = random.new(largest + block_count)
  for _ in 0..300 {
    size = rng.below(1 + if rng.chance(0.5) { 64 } else { largest })
    block = random_block(trial, edit rng)
    if trial.model.blocks.size < block_count {
      trial.allocate(size, block)
    } else if rng.chance(0.1) {
      trial.free(block)
    } else {
      trial.resize(block, size)
    }

    trial.expect_same_totals()
  }

  trial.finish()
}

// The arena is filled first, so the only room is what a few neighbors leave when they're freed.
test "resizes in a full arena use the gaps on both sides of a block" {
  (pages, largest) = each((1, 24), (1, 400), (4, 3000), (24, 12_000), (200, 200_000))
  var trial = Trial.new(pages, 0), rng = random.new(each(0..3))
  for _ in 0..25 {
    while trial.arena.largest_fit() > 0 {
      size = rng.below(1 + if rng.chance(0.3) { min(largest, 64) } else { largest })
      trial.allocate(min(size, trial.arena.largest_fit()), none)
    }

    blocks = trial.model.blocks.sorted_by(block => block.address)
    index = rng.below(blocks.size)
    var room = 0
    for at in max(index - rng.below(4), 0)..min(index + 1 + rng.below(3), blocks.size) {
      if at != index { trial.free(blocks[at].address) }
      room += blocks[at].size
    }

    trial.resize(blocks[index].address, room + 1)
    trial.resize(blocks[index].address, room - rng.below(room / 2))
    trial.expect_same_totals()
  }

  trial.finish()
}

test "one used word stops a block from growing just if it's in the way" {
  (size, obstacle) = (each(8, 64, 128, 4096, 8192), each(8, 56, 64, 120, 4088, 4096, 8184, 12_280))
  if obstacle < size { return }

  // Blocks of pages, lines and words lead up to the obstacle, and are then freed.
  var trial = Trial.new(4, 0), end = 0
  for next in [obstacle.round_down(4096), obstacle.round_down(64), obstacle, obstacle + 8] {
    if next > end {
      trial.allocate(next - end, trial.model.blocks.last()?.address)
    }

    end = next
  }

  expect trial.arena.size_of(obstacle) == 8
  for block in copy trial.model.blocks {
    if 0 < block.address < obstacle { trial.free(block.address) }
  }

  trial.resize(0, size)
  wanted = obstacle + each(0, 1, 4096)
  trial.resize(0, wanted)
  expect (trial.arena.size_of(0) == rounded(wanted)) == (rounded(wanted) <= obstacle)
  trial.finish()
}
