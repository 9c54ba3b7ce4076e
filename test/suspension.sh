#!/bin/sh
# Suspends the built program at each stage of a run. None of the calculation may run meanwhile, and
# the time that passes mustn't cost it anything.
set -eu
. "$(dirname "$0")/helpers.sh"

is_stopped() { ps -o stat= -p "$1" | grep -q T; }

# Each calculation here writes the number of its process group to the file `group`.
is_calculation_still() { ! ps -eo pgid=,stat= | grep -qE "^ *$(cat group) [RS]"; }

suspend_run() {
  kill -TSTP $wrapper
  wait_for is_stopped $wrapper
  wait_for is_calculation_still
}

resume_run() {
  is_stopped $wrapper && is_calculation_still || fail 'it did not stay suspended'
  kill -CONT $wrapper
}

# It ignores SIGTSTP, and runs `calc` in a second process.
stubborn='trap "" TSTP; echo $$ > group; ./calc; true'

echo 1 > rooms
begin 'many suspensions, with no edit' --restarts 0 -i rooms sh -c "$stubborn"
for pause in 0 0 0 0 0.01 0.1 0.6 1.2; do
  suspend_run
  sleep $pause
  resume_run
done
end 0 1

begin 'SIGCONT straight after SIGTSTP' --restarts 0 -i rooms sh -c "$stubborn"
for burst in 1 2 3 5 10 20 20 20 20 20; do
  for _ in $(seq $burst); do kill -TSTP $wrapper; kill -CONT $wrapper; done
  sleep 0.1
  ! is_stopped $wrapper || fail 'it was left suspended'
done
end 0 1

begin 'SIGTSTP straight after SIGCONT' --restarts 0 -i rooms sh -c "$stubborn"
suspend_run
for _ in $(seq 10); do
  kill -CONT $wrapper
  suspend_run
done
resume_run
end 0 1

# edit_suspended COMMAND STARTS: runs it during a suspension that's too long for a burst of saves.
edit_suspended() {
  echo 1 > rooms
  begin "$1" --commented '#' rooms sh -c "$stubborn"
  suspend_run
  eval "$1"
  sleep 1.2
  resume_run
  wait_for has_started "$2"
  suspend_run
  resume_run
  end 0 "$2"
}

edit_suspended 'echo "# checked" >> rooms' 1
edit_suspended 'sed -i "1i# checked" rooms' 1
edit_suspended 'echo 2 > rooms; echo 1 > rooms' 2
edit_suspended 'echo 2 > rooms' 2
expect_last_good 2

begin 'between attempts' -i rooms --max-wait 2s sh -c "$stubborn"
mv rooms away
wait_for is_gone "$(cat group)"
suspend_run
echo 3 > rooms
sleep 3
! has_started 2 || fail 'an attempt started'
resume_run
end 0 2
expect_last_good 3

begin 'while an abandoned attempt cleans up' -i rooms --grace 2s sh -c '
  echo $$ > group
  (trap "touch tidying; until [ -e done ]; do sleep 0.02; done; touch tidied; exit" TERM; ./calc) &
  wait'
echo 4 > rooms
wait_for test -e tidying
suspend_run
sleep 3
resume_run
sleep 0.2
touch done
wait_for has_started 2
end 0 2
test -e tidied || fail 'its grace period was cut short'

begin 'while output is finished in the background' -i rooms --grace 2s sh -c '
  echo $$ > group
  (./calc; echo more) &'
suspend_run
sleep 3
resume_run
sleep 0.2
end 0 1
expect_last_good "$(printf '4\nmore')"

truncate -s 400M recording
begin 'while a large input is read' --restarts 0 -i recording -i rooms sh -c "$stubborn"
touch recording
sleep 0.1
suspend_run
sleep 1.2
resume_run
end 0 1

begin 'the wrapper is killed while suspended' -i rooms sh -c "$stubborn"
suspend_run
kill -KILL $wrapper
wait_for is_gone "$(cat group)"
wrapper=
