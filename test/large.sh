#!/bin/sh
# Runs the benchmark on arenas of 1 MB and 64 MB. It panics if an arena doesn't fill to its last
# word, doesn't empty again, or loses a node. In the large one it moves and gathers 3 million blocks.
set -e
mkdir -p tmp
stet build bench/main.stet -o tmp/large-bench
timeout 120 tmp/large-bench 256 > tmp/small.txt
timeout 120 tmp/large-bench 16384 > tmp/large.txt

# Work that grew with the arena or the block would be 64 times slower in the large one. It's really
# about twice as slow at most, so a limit of 16 times leaves room for a busy machine. The random
# cases aren't compared, since cache misses decide their times.
awk '
  !/^(allocate|free in order|gather them again|resize)/ { next }
  NR == FNR { small[FNR] = $(NF - 1); next }
  { compared++ }
  $(NF - 1) > 16 * small[FNR] { print "grew from " small[FNR] " ns: " $0; has_grown = 1 }
  END { exit has_grown || compared != 9 }
' tmp/small.txt tmp/large.txt
