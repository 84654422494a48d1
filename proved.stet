// A law about two calls. This file is only here for its proof.

import ./nearby { Address, Arena }

// A hint that names no live block gets the same answer as no hint, and leaves the same arena.
pub fn bad_hint_is_ignored(arena: Arena, size: Size, hint: Address) -> ProofOnly<Bool> {
  claim result

  if arena.size_of(hint) is not none { return proof_only(true) }
  var hinted = copy arena, unhinted = copy arena
  with_hint = try_allocate(edit hinted, size, hint)
  without_hint = try_allocate(edit unhinted, size, none)
  proof_only(with_hint == without_hint and identical(hinted, unhinted))
}

fn try_allocate(edit arena: Arena, size: Size, hint: Address?) -> Address? {
  arena.allocate(size, near: hint) catch _ { return none }
}
