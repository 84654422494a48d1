// The steps that are generated for a trial, and random choices among its blocks.
import random
import ./trial { Trial }

type Small = Int where 0 <= it <= 65
type Medium = Int where 65 <= it <= 4096
type Large = Int where 4097 <= it <= 6 * 4096
pub type Request = small(Small) | medium(Medium) | large(Large)
pub type Target = live(u8) | word(u16) | number(Int)

pub type Step =
  | allocate(Request, Target?)
  | free(Target)
  | move(Target, Target)
  | resize(Target, Request)
  | gather(List<Target>)

pub type PageCount = Int where 0 <= it <= 5

pub fn Request.size(self) -> Size {
  match self {
    :small(bytes) => bytes
    :medium(bytes) => bytes
    :large(bytes) => bytes
  }
}

pub fn address_of(trial: Trial, target: Target) -> Int {
  match target {
    :live(_) if trial.model.blocks.is_empty() => 0
    :live(pick) => trial.model.blocks[Int(pick) % trial.model.blocks.size].address
    :word(word) => Int(word) * 8
    :number(number) => number
  }
}

pub fn random_block(trial: Trial, edit rng: random.Rng) -> Int {
  rng.choice(trial.model.blocks)?.address else 0
}

// Some live blocks in any order. They may all have one size, and one entry may be wrong.
pub fn random_list(trial: Trial, edit rng: random.Rng) -> List<Int> {
  var blocks = copy trial.model.blocks
  rng.shuffle(edit blocks)
  if rng.chance(0.3) and blocks.first()?.size is some(size) {
    blocks.retain(block => block.size == size)
  }

  if rng.chance(0.7) { blocks.truncate(rng.below(blocks.size + 1)) }
  var addresses = blocks.map(block => block.address)
  if rng.chance(0.2) {
    addresses.insert(
      rng.below(addresses.size + 1),
      random_block(trial, edit rng) + 8 * rng.below(2),
    )
  }

  addresses
}
