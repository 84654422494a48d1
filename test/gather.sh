#!/bin/sh
# Counts the instructions of long gathers, whose pages were chosen to collide in a meter's table.
set -e
if ! command -v valgrind > /dev/null; then
  echo "valgrind isn't installed" > "${SKIP_FILE:-/dev/stderr}"
  exit 0
fi

mkdir -p tmp
stet build bench/gather.stet -o tmp/gather

# Takes a job, the arena's pages, and the number of blocks and the last address to expect. It prints
# the instructions for each block, between the two lines that the program logs.
per_block() {
  answer=$(timeout 120 valgrind -q --tool=callgrind --callgrind-out-file=tmp/gather.out \
    --dump-before=stet_v_Log_line --combine-dumps=yes tmp/gather "$1" "$2") || return
  test "$answer" = "$3 $4" || return
  awk -v blocks="$3" '/^summary:/ && ++part == 2 { print int($2 / blocks) }' tmp/gather.out
}

at_most_twice() {
  base=$1
  shift
  count=$(per_block "$@")
  echo "$1 in $2 pages: $count instructions for each block, against $base"
  test "$count" -gt 0
  test "$count" -le $((2 * base))
}

short=$(per_block rising 16384 2036 1060032)
for order in rising falling shuffled; do
  at_most_twice "$short" "$order" 262144 32880 17300416
done

short=$(per_block staying 16384 2036 67239104)
at_most_twice "$short" staying 262144 32880 1075846080

ordinary=$(per_block every_eighth 1048576 131072 67080128)
at_most_twice "$ordinary" rising 1048576 131059 67370112
