#!/bin/sh
# Has the built program watch its inputs while other files in their folder get small, fast writes.
set -eu
. "$(dirname "$0")/helpers.sh"

writers=
trap 'kill $writers $wrapper 2> /dev/null || true' EXIT

# promptly COMMAND...: it has to end within two seconds.
promptly() {
  began=$(date +%s%3N)
  "$@"
  took=$(($(date +%s%3N) - began))
  test $took -le 2000 || fail "$* took $took ms"
}

for name in rooms a.csv c.csv; do echo 1 > $name; done
for number in 1 2 3 4; do
  timeout 30 dd if=/dev/zero of=scratch$number bs=16 2> /dev/null &
  writers="$writers $!"
done
sleep 0.2

promptly begin 'no edit' --restarts 0 -i rooms -i '*.csv' ./calc
sleep 1
promptly end 0 1
test ! -s log || fail 'something was logged'

promptly begin 'a changed value' -i rooms -i '*.csv' ./calc
echo 2 > rooms
promptly wait_for logged 'restart 1 of 3'
promptly wait_for has_started 2
promptly end 0 2
expect_last_good 2

promptly begin 'a member that comes and goes' --restarts 0 -i '*.csv' ./calc
echo 5 > b.csv
promptly wait_for logged 'b.csv: was added'
rm b.csv
promptly end 3 1

promptly begin 'a member that goes and comes back' --restarts 0 -i '*.csv' ./calc
mv c.csv away
promptly wait_for logged 'c.csv: is missing'
mv away c.csv
promptly end 3 1
kill $writers || fail 'the writing ended too soon'
wait

fresh "the calculation's own scratch files" a.csv
run 3 'stale noise/result-0001-stale' 'was added' --restarts 0 -i '*.csv' sh -c '
  for i in 1 2 3 4; do timeout 5 dd if=/dev/zero of=scratch$i bs=16 & done
  sleep 1; echo 5 > b.csv; sleep 3; rm b.csv; wait; rm scratch?'
