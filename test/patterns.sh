#!/bin/sh
# Adds and removes real files while the built program watches a pattern.
set -eu
. "$(dirname "$0")/helpers.sh"

current='current noise/result-0001'
stale='stale noise/result-0001-stale'

fresh 'a new room' rooms/b.csv rooms/a.csv rooms/notes.txt rooms/.draft.csv rooms/old/d.csv
run 0 "$current" 'was added' --restarts 1 -i 'rooms/*.csv' sh -c '
  if [ ! -e rooms/C.csv ]; then
    test "$*" = "rooms/a.csv rooms/b.csv" || exit 1
    echo 0.5 > rooms/C.csv; sleep 30; exit 1
  fi
  test $# = 3 && test "$*" = "rooms/C.csv rooms/a.csv rooms/b.csv"' calc '{files:rooms/*.csv}'

fresh 'backups, folders and comments' rooms/b.csv rooms/a.csv
run 0 "$current" 'only comments changed' --restarts 0 --commented '#' 'rooms/*.csv' sh -c '
  echo x > rooms/.a.csv.swp; ln -s nowhere "rooms/.#a.csv"; cp rooms/a.csv rooms/a.csv~
  mkdir rooms/old.csv; echo 0.9 > rooms/old.csv/c.csv
  mkfifo rooms/pipe.csv; ln -s old.csv rooms/link.csv
  sed -i s/lobby/foyer/ rooms/a.csv; touch rooms/b.csv; sleep 1.5'

for replacement in true 'mkfifo rooms/b.csv' 'mkdir rooms/b.csv'; do
  fresh "a removed room, then $replacement" rooms/b.csv rooms/a.csv
  run 0 "$current" 'restart 1 of 1' --restarts 1 --max-wait 3s -i 'rooms/*.csv' sh -c '
    if [ -f rooms/b.csv ]; then rm rooms/b.csv; $0; sleep 30; exit 1; fi
    test "$*" = rooms/a.csv' "$replacement" '{files:rooms/*.csv}'
done

fresh 'a room that stays briefly' rooms/b.csv rooms/a.csv
run 3 "$stale" 'was added' --restarts 0 -i 'rooms/*.csv' sh -c '
  echo 0.5 > rooms/c.csv; sleep 0.1; rm rooms/c.csv; sleep 1'
grep -q '"version": null' noise/*/inputs.json || fail 'it has a starting version'

fresh 'a room that comes and goes while the wrapper is stopped' rooms/a.csv
run 3 "$stale" 'was added' --restarts 0 -i 'rooms/*.csv' sh -c '
  kill -STOP $PPID; ln rooms/a.csv rooms/c.csv; rm rooms/c.csv; kill -CONT $PPID'

fresh 'a room whose event is lost when the queue overflows' site/a.csv
run 3 "$stale" 'was added' --restarts 0 -i 'site/**/*.csv' sh -c '
  kill -STOP $PPID
  ../overflow_queue site
  mkdir site/f1; touch site/f1/c.csv; kill -CONT $PPID'
test "$(wc -l < log)" = 1 || fail 'more than that changed'

fresh 'a floor' site/hall.csv site/f1/r1.csv site/f1/notes.txt site/.old/r0.csv spare/f2/east/r1.csv
run 0 "$current" 'was added' --restarts 1 -i 'site/**/*.csv' sh -c '
  if [ -e spare/f2 ]; then mv spare/f2 site/; sleep 30; exit 1; fi
  cmp "$1/f2/east/r1.csv" site/f2/east/r1.csv && cd "$1" &&
    test "$(find -L . -type f | LC_ALL=C sort | xargs)" = "./f1/r1.csv ./f2/east/r1.csv ./hall.csv"
  ' calc '{folder:site/**/*.csv}'

fresh 'results below the pattern' a.csv noise/result-0001/files/levels.csv
run 0 'current noise/result-0002' '' --restarts 0 -i '**/*.csv' sh -c '
  test $# = 1 && test "$(basename "$1")" = a.csv && ! test "$1" -ef a.csv && cmp "$1" a.csv &&
    cat "$1" > "$FRESHRUN_OUT/levels.csv" && sleep 1' calc '{copy:**/*.csv}'

fresh 'saved results, and those of other runs' a.csv b.csv result-notes/c.csv \
  noise/result-0001/inputs/1/a.csv noise/result-0002-issued/inputs/1/a.csv \
  noise/result-0003/inputs/1/a.csv night/result-0001/inputs/1/b.csv \
  night/result-0001/files/levels.csv sent/result-10000-stale/inputs/1/a.csv
run 0 'current noise/result-0004' '' -i '**/*.csv' sh -c '
  test "$*" = "a.csv b.csv result-notes/c.csv"' calc '{files:**/*.csv}'
run 0 'current noise/result-0005' '' --restarts 0 -i '**/*.csv' -i 'night/*/files/*.csv' sh -c '
  test "$*" = night/result-0001/files/levels.csv && mv noise/result-0001 noise/result-0001-issued &&
    cp -r night/result-0001 sent/ && sleep 1' calc '{files:night/*/files/*.csv}'

fresh 'the last room' rooms/a.csv rooms/notes.txt
run 4 '' 'rooms/*.csv' --restarts 1 --max-wait 1s -i 'rooms/*.csv' sh -c 'rm rooms/a.csv; sleep 30'

fresh 'part of an argument' rooms/b.csv rooms/a.csv
run 2 '' '{files:rooms/*.csv}' -i 'rooms/*.csv' true '--rooms={files:rooms/*.csv}'

fresh 'copies of a pattern with .. after a star' site/a.csv site/f1/notes.txt
run 2 '' 'after a star' -i 'site/*/../a.csv' true '{folder:site/*/../a.csv}'

# These are in byte order.
set -- 'r/*' 'r/a b' "$(printf 'r/a\\b\nc')" 'r/{out}' "$(printf 'r/\200/x')" 'r/é'
fresh 'odd names' "$@"
run 0 "$current" '' -i "$PWD/r/**/*" printf '%s\n' "{files:$PWD/r/**/*}"
for path; do printf '%s\n' "$PWD/$path"; done | cmp - noise/last-good/stdout.txt
run 0 'current noise/result-0002' '' -i 'r/**/*' diff -r r '{folder:r/**/*}'
