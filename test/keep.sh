#!/bin/sh
# Has the built program remove real results.
set -eu
. "$(dirname "$0")/helpers.sh"

expect_names() {
  names=$(LC_ALL=C ls noise | xargs)
  test "$names" = "$1" || fail "expected $1, but found $names"
}

fresh 'a day of runs' rooms.csv site/plan.txt noise/notes.txt noise/result-0001-issued/stdout.txt
mine='last-good notes.txt result-0001-issued'
run 0 'current noise/result-0001' '' --keep 2 -i rooms.csv sh -c '
  mkdir "$FRESHRUN_OUT/maps" && echo 45 > "$FRESHRUN_OUT/maps/hall.txt" &&
    chmod 555 "$FRESHRUN_OUT/maps" && ln -s "$PWD/site" "$FRESHRUN_OUT/site"'
run 3 'stale noise/result-0002-stale' '' --keep 2 --restarts 0 -i rooms.csv sh -c '
  echo 0.40 >> rooms.csv; sleep 1'
expect_names 'last-good notes.txt result-0001 result-0001-issued result-0002-stale'
run 0 'current noise/result-0003' 'freshrun: removed noise/result-0001' --keep 2 -i rooms.csv \
  test -f noise/result-0001/files/maps/hall.txt
run 1 '' '' --keep 1 -i rooms.csv sh -c 'exit 7'
expect_names "$mine result-0002-stale result-0003"
run 0 'current noise/result-0004' '' -i rooms.csv test -f site/plan.txt
expect_names "$mine result-0002-stale result-0003 result-0004"
run 0 'current noise/result-0005' 'freshrun: removed noise/result-0004' --keep 1 -i rooms.csv true
expect_names "$mine result-0005"

fresh 'five digits' rooms.csv noise/result-9999/inputs.json noise/result-10000-stale/inputs.json
run 0 'current noise/result-10001' 'removed noise/result-9999' --keep 2 -i rooms.csv cat rooms.csv
expect_names 'last-good result-10000-stale result-10001'

fresh 'names that are nearly those of results' a.csv noise/result-7/b.csv other/result-7/c.csv \
  other/result-0007-issued/d.csv
run 0 'current noise/result-0008' '' --keep 1 -i '**/*.csv' sh -c '
  test "$*" = "a.csv other/result-7/c.csv"' calc '{files:**/*.csv}'
expect_names 'last-good result-0008 result-7'

# This run has no pattern, so its {files:x} is plain text.
run 0 'current noise/result-0009' 'removed noise/result-0008' --keep 1 -i a.csv sh -c '
  test "$(LC_ALL=C ls noise | xargs)" = "last-good result-0008 result-7" &&
    test "$1" = "{files"":x}"' calc '{files:x}'
expect_names 'last-good result-0009 result-7'

fresh 'keeping none' rooms.csv
run 2 '' '--keep' --keep 0 -i rooms.csv touch started
test ! -e started || fail 'the calculation was started'

fresh 'a folder with a space, and a log that is full' rooms.csv 'my noise/result-0001/a'
"$PROGRAM" -o 'my noise' --keep 1 -i rooms.csv true > printed 2> log
test "$(cat log)" = 'freshrun: removed my noise/result-0001' || fail 'the log is wrong'
"$PROGRAM" -o 'my noise' --keep 1 -i rooms.csv true > printed 2> /dev/full
test "$(cat printed)" = 'current my noise/result-0003' && test ! -e 'my noise/result-0002' ||
  fail 'the log got in the way'

fresh 'copies of 5,000 rooms, after 1,000 other results' rooms/0.csv
seq -f 'rooms/%g.csv' 4999 | xargs touch
seq -f 'noise/result-%04g' 1000 | xargs mkdir -p
run 0 'current noise/result-1001' '' -i 'rooms/*.csv' true '{folder:rooms/*.csv}'
run 0 'current noise/result-1002' '' --keep 1 -i 'rooms/*.csv' true '{folder:rooms/*.csv}'
test "$(grep -c removed log)" = 1001 || fail 'not every removal was logged'
expect_names 'last-good result-1002'
test "$(ls noise/.freshrun | xargs)" = 'lock scratch' || fail 'something was left'
diff -r rooms noise/last-good/inputs/1
