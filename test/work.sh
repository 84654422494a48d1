#!/bin/sh
# Counts the instructions that the hardest requests take, in arenas of 16 MB and 1 GB.
set -e
. tests/counted/count.sh
build work

# The second count is a line alone, and the third is a line and ten steps.
per_step() {
  counts work "$1" "$2" 10 > tmp/job.txt || return
  awk 'NR == 2 { line = $1 } NR == 3 { print int(($1 - line) / 10) }' tmp/job.txt
}

jobs=$(tmp/work)
test -n "$jobs"
for job in $jobs; do
  small=$(per_step "$job" 4096)
  large=$(per_step "$job" 262144)
  echo "$job: $small instructions, and $large in the large arena"

  # A refusal reads no tree. Another step may walk both, which are taller in the large arena, so
  # it takes up to 1.6 times as many instructions there. A scan would be 64 times as long.
  case $job in
    refuse_*) limit=150 ;;
    *) limit=$((small * 2)) ;;
  esac

  test "$small" -gt 0
  test "$large" -le "$limit"

  # Each gather has three blocks, and a slide takes four more calls to set up again.
  case $job in
    gather_* | resize_and_slide) test "$large" -le 18000 ;;
    *) test "$large" -le 6000 ;;
  esac
done

# Each request is judged alone, since a total would hide a scan that only one size or hint causes.
counts work sweep 4096 > tmp/sweep-small.txt
counts work sweep 262144 > tmp/sweep-large.txt
grep ' bytes with ' tmp/work.log | paste tmp/sweep-small.txt tmp/sweep-large.txt - | awk -F '\t' '
  !($2 > 0 && $2 <= 2 * $1 && $2 <= 6000) {
    print $3 ": " $1 " instructions, and " $2 " in the large arena"
    has_grown = 1
  }
  END { exit has_grown || NR != 385 }
'
