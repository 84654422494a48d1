# Counts the instructions of this folder's programs, for the scripts in test/ that have their names.
# Unlike a time, a count doesn't depend on how busy the machine is, so its limits can be tight.
# A script reads this file with `.`, and is skipped if there's no valgrind.

if ! command -v valgrind > /dev/null; then
  echo "valgrind isn't installed" > "${SKIP_FILE:-/dev/stderr}"
  exit 0
fi

mkdir -p tmp

# Takes a program's name, and builds it as tmp/NAME.
build() {
  stet build "tests/counted/$1.stet" -o "tmp/$1"
}

# Takes a program's name and its arguments, and runs it. For each line that it logs but the last,
# this prints the instructions from that line up to the next. So the setting up and the exit are
# left out. The program's output goes to tmp/NAME.txt, and its log to tmp/NAME.log.
#
# stet_v_Log_line is the name of `Log.line` in a built program. Callgrind ends one count and starts
# another at each call of it, so a program marks the part to count by logging before and after.
counts() {
  program=tmp/$1
  shift
  timeout 120 valgrind -q --tool=callgrind --callgrind-out-file="$program.out" \
    --dump-before=stet_v_Log_line --combine-dumps=yes \
    "$program" "$@" > "$program.txt" 2> "$program.log" || {
    tail -n 5 "$program.log" >&2
    return 1
  }

  awk '/^summary:/ { print $2 }' "$program.out" | sed '1d; $d'
}
