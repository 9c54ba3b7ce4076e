# Shared by the scripts here. The calculation copies rooms to its output, and then waits for the
# file `finish`, so each case decides when it ends.

cat > calc <<'END'
#!/bin/sh
cat rooms
echo started >> starts
until [ -e finish ]; do sleep 0.02; done
END
chmod +x calc

# overflow_queue FOLDER: makes more events there than Linux will keep for a stopped wrapper. It's a
# program, so that a calculation can run it too.
cat > overflow_queue <<'END'
#!/bin/sh
cd "$1" && seq "$(cat /proc/sys/fs/inotify/max_queued_events)" | xargs touch
END
chmod +x overflow_queue

wrapper=
trap 'test -z "$wrapper" || kill -KILL $wrapper' EXIT

fail() { echo "$title: $*"; cat log; exit 1; }

# wait_for TEST...: waits up to thirty seconds for the test to pass.
wait_for() {
  for _ in $(seq 1500); do
    if "$@"; then return; fi
    sleep 0.02
  done
  fail "still not true: $*"
}

has_started() { test "$(wc -l < starts)" -ge "$1"; }
logged() { grep -qF -- "$1" log; }
is_gone() { ! kill -0 "$1" 2> /dev/null; }

# begin TITLE ARGUMENT...: starts the wrapper, and waits for its first attempt.
begin() {
  title=$1
  shift
  rm -f finish
  : > starts
  "$PROGRAM" -o out --settle 200ms "$@" > printed 2> log &
  wrapper=$!
  wait_for has_started 1
}

# end CODE STARTS: lets the calculation finish, and checks the exit code and number of attempts.
end() {
  touch finish
  code=0
  wait $wrapper || code=$?
  wrapper=
  test $code = "$1" || fail "expected exit code $1, but got $code"
  test "$(wc -l < starts)" = "$2" || fail "expected $2 starts, but got $(wc -l < starts)"
}

expect_last_good() {
  test "$(cat out/last-good/stdout.txt)" = "$1" || fail "the last good result isn't $1"
}

# fresh TITLE PATH...: begins a case in a new folder, with these files.
top=$PWD
fresh() {
  title=$1
  shift
  cd "$(mktemp -d -p "$top")"
  for path; do
    mkdir -p "$(dirname "$path")"
    printf '# lobby\n0.35\n' > "$path"
  done
}

# run CODE PRINTED LOGGED ARGUMENT...
run() {
  expected="$1 $2" message=$3 code=0
  shift 3
  printed=$("$PROGRAM" -o noise --settle 200ms "$@" 2> log) || code=$?
  test "$code $printed" = "$expected" || fail "expected $expected, but got $code $printed"
  test -z "$message" || logged "$message" || fail "$message wasn't logged"
}
