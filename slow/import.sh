#!/bin/sh
# Proves a program that imports the package. It doesn't get the searches that are saved in
# proofs/found/, so a proof that only just passes here can fail there.
set -e
package=$(pwd)
scratch=$(mktemp -d)
trap 'rm -rf "$scratch"' EXIT

stet new "$scratch/user" tool empty
cd "$scratch/user"
stet add "$package" local/nearby

# README.md's first example runs as shown.
awk '/^```$/ { exit } is_inside; /^```stet$/ { is_inside = 1 }' "$package/README.md" > src/main.stet
test "$(stet run src/main.stet)" = "$(printf '0 64 24\n1 line, 1 page')"

sed 's|^import nearby|import local/nearby|' "$package/bench/main.stet" > src/main.stet

# A user can work out when a resize stays, and when it succeeds.
cat >> src/main.stet <<'END'

pub fn stays_if_nothing_is_in_the_way(arena: Arena, address: Address, size: Size) -> Bool {
  spec end = address + nearby.rounded(size)
  proved require arena.is_live(address) and nearby.is_allowed(address, size)
  proved require end <= arena.capacity() and every at in address + 1..end { not arena.is_live(at) }
  claim result

  var changed = copy arena
  resized = changed.resize(address, size) catch _ { return false }
  resized == address
}

pub fn can_be_resized(arena: Arena, address: Address, size: Size) -> Bool {
  spec fits = arena.fits_in_place(address, size) or arena.fits_anywhere(size)
  claim if arena.is_live(address) and fits { result }

  var changed = copy arena
  _ = changed.resize(address, size) catch _ { return false }
  true
}
END

stet prove
