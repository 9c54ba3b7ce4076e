#!/bin/sh
# Presses Ctrl-Z in a real terminal, with a real shell.
set -eu
. "$(dirname "$0")/helpers.sh"

# open_terminal TITLE COMMAND: runs it in a terminal, whose screen is copied to the log.
open_terminal() {
  title=$1
  rm -rf keys finish out
  : > starts
  : > log
  mkfifo keys
  SHELL=/bin/sh HISTFILE= LC_ALL=C script -qfc "exec $2" /dev/null < keys > log &
  wrapper=$!
  exec 3> keys
}

enter() { printf '%s\n' "$1" >&3; }
press_ctrl_z() { printf '\032' >&3; }

close_terminal() {
  enter exit
  wait $wrapper
  wrapper=
}

printf 'hall,45\nward,38\n' > rooms
open_terminal 'an input is away during a suspension' 'bash --norc -i'
enter "\"\$PROGRAM\" -o out --commented '#' rooms sh -c './calc > /dev/null; grep -c , rooms; true'"
wait_for has_started 1
press_ctrl_z
wait_for logged Stopped
mv rooms away
touch finish
sleep 2
mv away rooms
enter fg
wait_for logged 'current out/result-0001'
expect_last_good 2
close_terminal

# It takes a while to clean up, and has to be resumed to do that.
cat > tidy <<'END'
trap 'sleep 0.5; touch tidied; exit 0' TERM
./calc &
wait
END

open_terminal 'a suspended job is killed' 'bash --norc -i'
enter '"$PROGRAM" -o out -i rooms sh tidy'
wait_for has_started 1
press_ctrl_z
wait_for logged Stopped
enter 'set -b; kill %1'
wait_for logged Terminated
test -e tidied || fail 'it could not clean up'
test ! -e out/last-good || fail 'it made a result'
close_terminal

open_terminal 'a suspended job goes on in the background' 'bash --norc -i'
enter '"$PROGRAM" -o out -i rooms ./calc'
wait_for has_started 1
press_ctrl_z
wait_for logged Stopped
touch finish
enter 'bg; wait'
wait_for logged 'current out/result-0001'
close_terminal

# In these two there would be no prompt to type fg at.
ignores_ctrl_z() {
  wait_for has_started 1
  press_ctrl_z
  sleep 0.5
  touch finish
  wait_for logged 'current out/result-0001'
}

open_terminal 'Ctrl-Z in a substitution' 'sh -c "bash --norc -i; true"'
enter 'echo "$("$PROGRAM" -o out -i rooms ./calc)"'
ignores_ctrl_z
close_terminal

open_terminal 'Ctrl-Z with no shell' '"$PROGRAM" -o out -i rooms ./calc'
ignores_ctrl_z
wait $wrapper
wrapper=
