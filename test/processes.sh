#!/bin/sh
# Tests how the built program stops real calculations, and what it makes of their ends.
set -eu
. "$(dirname "$0")/helpers.sh"

echo 1 > rooms
begin 'a first result' -i rooms ./calc
end 0 1

begin 'an abandoned attempt that exits with 0' -i rooms --max-wait 0s \
  sh -c 'trap "echo partial; exit 0" TERM; ./calc & wait'
mv rooms away
wait_for logged 'gave up'
end 4 1
expect_last_good 1
test -z "$(grep -rl partial out)" || fail 'its output was kept'
mv away rooms

echo 2 > rooms
begin 'a restart stops a process that left the group and ignores SIGTERM' -i rooms --grace 200ms \
  sh -c 'test -e pid || setsid sh -c "trap \"\" TERM; echo \$\$ > pid; exec sleep 60" & exec ./calc'
wait_for test -s pid
echo 3 > rooms
wait_for has_started 2
is_gone "$(cat pid)" || fail 'it still runs'
kill -TERM $wrapper
wait_for logged interrupted
end 143 2
expect_last_good 1

begin 'a calculation that fails' -i rooms sh -c './calc; exit 7'
end 1 1
expect_last_good 1

begin 'a calculation that is killed' -i rooms sh -c './calc; kill -KILL $$'
end 1 1
expect_last_good 1

begin 'a calculation that leaves a process running' -i rooms --grace 200ms sh -c 'sleep 60 & ./calc'
end 1 1
logged 'left processes running' || fail 'it did not say why'
expect_last_good 1

begin 'the wrapper is killed' -i rooms sh -c 'echo $$ > pid; exec ./calc'
kill -KILL $wrapper
end 137 1
wait_for is_gone "$(cat pid)"
expect_last_good 1

begin 'output that is finished in the background' -i rooms sh -c './calc; (sleep 0.2; echo more) &'
end 0 1
expect_last_good "$(printf '3\nmore')"
test "$(ls out | xargs)" = 'last-good result-0001 result-0002'

fresh 'a program that ends at once, and leaves a process running' rooms.csv
run 1 '' 'left processes running' --grace 200ms -i rooms.csv sh -c 'sleep 5 &'
