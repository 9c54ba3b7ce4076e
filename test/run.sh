#!/bin/sh
# Tests the built program, $PROGRAM, on a real calculation. It runs in an empty folder.
set -eu

umask 022
printf '2\n1\n' > rooms
test "$("$PROGRAM" -o out -i rooms sort -o '{out}/sorted' rooms)" = 'current out/result-0001'
test "$(cat out/last-good/files/sorted)" = "$(sort rooms)"
grep -q "$(sha256sum rooms | cut -d' ' -f1)" out/last-good/inputs.json

"$PROGRAM" -o out -i rooms sh -c 'echo printed; echo written > "$FRESHRUN_OUT/answer"'
test "$(cat out/last-good/stdout.txt out/last-good/files/answer | xargs)" = 'printed written'
test "$(stat -c %a out/last-good/stdout.txt)" = 644

# The calculation shares standard error, and gets no standard input.
echo typed | "$PROGRAM" -o out -i "$PWD/rooms" sh -c 'cat; echo warned >&2' 2> errors
test "$(cat out/last-good/stdout.txt errors)" = warned
