#!/bin/sh
# Counts the instructions of long gathers, whose pages were chosen to collide in a meter's table.
#
# A gather doesn't use a meter now. But it once counted its spread with one, and these pages then
# made each block's work grow with the length of the list. This keeps that from coming back, and
# test/search.sh does the same for any other hash.
set -e
. tests/counted/count.sh
build gather

# Takes a job, the arena's pages, and the number of blocks and the last address to expect. It prints
# the instructions for each block.
per_block() {
  total=$(counts gather "$1" "$2") || return
  test "$(cat tmp/gather.txt)" = "$3 $4" || return
  echo $((total / $3))
}

at_most_twice() {
  base=$1
  shift
  count=$(per_block "$@")
  echo "$1 in $2 pages: $count instructions for each block, against $base"
  test "$count" -gt 0
  test "$count" -le $((2 * base))
}

short=$(per_block rising 16384 2036 1060032)
for order in rising falling shuffled; do
  at_most_twice "$short" "$order" 262144 32880 17300416
done

short=$(per_block staying 16384 2036 67239104)
at_most_twice "$short" staying 262144 32880 1075846080

ordinary=$(per_block every_eighth 1048576 131072 67080128)
at_most_twice "$ordinary" rising 1048576 131059 67370112
