#!/bin/sh
# Searches for pages that make a gather slow, knowing nothing of how it works. Each round tries
# adding many pages to a list, one at a time, and keeps the 16 that took the most instructions. So
# if some pages collide in a table, whatever its hash, the list fills up with them.
set -e
. tests/counted/count.sh
build search

# The script's arguments hold the list.
set --
while [ $# -lt 512 ]; do
  counts search "$@" > tmp/trials.txt
  paste tmp/trials.txt tmp/search.log | sed '$d' | sort -n | tail -n 16 > tmp/slowest.txt

  # A block of the slowest list may take twice what one did when the list had 17.
  per_block=$(($(tail -n 1 tmp/slowest.txt | cut -f 1) / ($# + 1)))
  echo "$(($# + 1)) blocks: $per_block instructions for each"
  test "$per_block" -gt 0
  if [ $# -le 16 ]; then limit=$((2 * per_block)); fi
  test "$per_block" -le "$limit"

  set -- "$@" $(cut -f 2 tmp/slowest.txt)
done
