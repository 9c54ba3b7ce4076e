#!/bin/sh
# Edits real files in the ways that editors and people do, while the built program watches.
set -eu
. "$(dirname "$0")/helpers.sh"

has_logged() { test "$(wc -l < log)" -ge "$1"; }

# harmless COMMAND: runs it, and waits for the wrapper to say that it's ignored.
harmless() {
  lines=$(wc -l < log)
  sleep 0.02  # So that the file's date differs.
  eval "$1"
  wait_for has_logged $((lines + 1))
  if grep -qv 'ignored$' log; then fail "$1 wasn't ignored"; fi
}

fresh_inputs() {
  rm -rf rooms site twin
  mkdir -p site/may site/june
  echo 1 > site/may/rooms
  echo 2 > site/june/rooms
  ln -s may site/latest
  ln -s site/latest/rooms rooms
  ln site/may/rooms twin
}

fresh_inputs
begin 'harmless edits' --inline-commented '#' rooms ./calc
file=site/may/rooms
harmless 'touch rooms'
harmless 'touch -m -d yesterday rooms'
harmless 'echo 1 > rooms'
harmless 'echo "# through a hard link" >> twin'
harmless 'sed -i "s/^1/1  # by a rename/" $file'
harmless 'mv $file $file~; printf "# with a backup\n1\n" > $file; rm $file~'
harmless '{ sleep 0.05; printf "# slowly\n1\n"; } > rooms'
harmless 'for n in $(seq 20); do echo "# burst $n" >> rooms; done'
harmless 'cp -r site/may site/copy; ln -sfn copy site/latest'
end 0 1
grep -q "$(sha256sum rooms | cut -d' ' -f1)" out/last-good/inputs.json

# meaningful COMMAND VALUE: expects one restart, and then a result that was made from VALUE.
meaningful() {
  fresh_inputs
  begin "$1" --commented '#' rooms ./calc
  eval "$1"
  wait_for has_started 2
  end 0 2
  expect_last_good "$2"
}

meaningful 'echo 3 > rooms' 3
meaningful 'echo 3 > twin' 3
meaningful 'echo 3 > new; touch -r rooms new; mv new $file' 3
meaningful 'ln -sfn june site/latest' 2
meaningful 'ln -sf site/june/rooms rooms' 2
meaningful 'mv site/may site/old; mv site/june site/may' 2
meaningful 'echo 3 > rooms; echo 1 > rooms' 1
meaningful 'ln -sfn june site/latest; ln -sfn may site/latest' 1
meaningful 'rm -r site; wait_for logged missing; mkdir -p site/latest; echo 4 > site/latest/rooms' 4

fresh_inputs
begin 'a change that is undone while the wrapper is suspended' --restarts 0 -i rooms ./calc
kill -STOP $wrapper
echo 3 > rooms
echo 1 > rooms
touch finish
sleep 0.2
kill -CONT $wrapper
end 3 1
expect_last_good 4

begin 'a folder that is remade and put back meanwhile' --restarts 0 -i rooms ./calc
kill -STOP $wrapper
mv site/may site/kept
cp -r site/june site/may
rm -r site/may
mv site/kept site/may
kill -CONT $wrapper
end 3 1

begin 'a change that is lost when the queue overflows' --restarts 0 -i rooms ./calc
kill -STOP $wrapper
./overflow_queue site
echo 3 > rooms
echo 1 > rooms
kill -CONT $wrapper
end 3 1

begin 'a link that is put back when the queue overflows' --restarts 0 -i rooms ./calc
kill -STOP $wrapper
./overflow_queue site
mv site/latest site/kept
ln -s june site/latest
mv -T site/kept site/latest
kill -CONT $wrapper
end 3 1

begin 'a change as the calculation ends' --restarts 0 -i rooms sh -c './calc; echo 5 > rooms'
end 3 1
expect_last_good 4

fresh_inputs
begin 'a copy is safe from edits' --restarts 0 -i rooms sh -c './calc; cat "$0"' '{copy:rooms}'
echo 6 > rooms
end 3 1
result=$(cut -d' ' -f2 printed)
test "$(cat "$result/stdout.txt" "$result/inputs/1/rooms" | xargs)" = '1 1 1' || fail 'it changed'

fresh 'a comment after a quoted marker'
echo '"Room #3",45 # old note' > rooms.csv
run 0 'current noise/result-0001' 'only comments changed' --restarts 0 \
  --inline-commented '#' rooms.csv sh -c 'sed -i s/old/new/ rooms.csv; sleep 1'

fresh 'a link is retargeted to an identical file' may.csv june.csv
run 1 '' 'failed with exit code 7' -i may.csv sh -c 'ln -s may.csv rooms.csv; exit 7'
run 0 'current noise/result-0001' 'leads to another file with the same contents' --restarts 0 \
  -i rooms.csv sh -c '
  ln -s june.csv new; mv new rooms.csv; sleep 1; copy=${1#--rooms=}
  test "$(basename "$copy")" = rooms.csv && ! test "$copy" -ef may.csv && cmp "$copy" may.csv
  ' calc '--rooms={copy:rooms.csv}'

fresh 'every attempt changes its input' rooms.csv
run 3 'stale noise/result-0001-stale' 'restart 2 of 2' --restarts 2 -i rooms.csv sh -c '
  echo 52 >> rooms.csv; sleep 1'
