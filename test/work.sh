#!/bin/sh
# Counts the instructions that the hardest requests take, in arenas of 16 MB and 1 GB. Unlike a
# time, a count doesn't depend on how busy the machine is, so its limits can be tight.
set -e
if ! command -v valgrind > /dev/null; then
  echo "valgrind isn't installed" > "${SKIP_FILE:-/dev/stderr}"
  exit 0
fi

mkdir -p tmp
stet build bench/work.stet -o tmp/work

instructions() {
  timeout 120 valgrind -q --tool=callgrind --callgrind-out-file=tmp/work.out tmp/work "$@" || return
  awk '/^summary:/ { print $2 }' tmp/work.out
}

# A run with no repeats counts the setting up.
per_step() {
  setup=$(instructions "$1" "$2" 00) || return
  total=$(instructions "$1" "$2" 10) || return
  echo $(((total - setup) / 10))
}

jobs=$(tmp/work)
test -n "$jobs"
for job in $jobs; do
  small=$(per_step "$job" 4096)
  large=$(per_step "$job" 262144)
  echo "$job: $small instructions, and $large in the large arena"

  # A refusal reads no tree. Another step may walk both, which are taller in the large arena, so
  # it takes up to 1.6 times as many instructions there. A scan would be 64 times as long.
  case $job in
    refuse_*) limit=150 ;;
    *) limit=$((small * 2)) ;;
  esac

  test "$small" -gt 0
  test "$large" -le "$limit"
  test "$large" -le 6000
done
