#!/bin/sh
# Moves the results folder, or the job's, while the built program's calculation runs.
set -eu
. "$(dirname "$0")/helpers.sh"

write_map='mkdir -p "$1"; cat a.csv > "$1/map.txt"'

# expect_untouched FOLDER: it has just its first result, and the draft of the run that was moved.
expect_untouched() {
  test "$(ls "$1" | xargs)" = 'last-good result-0001' || fail 'the results changed'
  test "$(cat "$1/last-good/stdout.txt")" = first || fail 'last-good changed'
  test "$(cat "$1"/.freshrun/scratch/*/stdout.txt)" = draft || fail "the draft wasn't kept"
}

for rest in "$write_map" true 'cat a.csv > "$1/map.txt"' 'echo 2 > a.csv; sleep 30'; do
  fresh "the results folder is renamed, then $rest" a.csv
  run 0 'current noise/result-0001' '' -i a.csv echo first
  run 2 '' 'was moved' --keep 1 -i a.csv sh -c "echo draft; mv noise old; $rest" calc '{out}'
  expect_untouched old
  test "$("$PROGRAM" -o old -i a.csv grep -x first old/last-good/stdout.txt)" = \
    'current old/result-0002' || fail 'the next run failed'

  fresh "the job's folder is renamed, then $rest" job/a.csv
  cd job
  run 0 'current noise/result-0001' '' -i a.csv echo first
  run 2 '' 'was moved' -i a.csv sh -c "echo draft; mv ../job ../job-2; $rest" calc '{out}'
  expect_untouched ../job-2/noise
done
