#!/bin/sh
# Tests the built program, $PROGRAM, on a real calculation. It runs in an empty folder.
set -eu

umask 022
printf '2\n1\n' > rooms
test "$("$PROGRAM" -o out -i rooms sort -o '{out}/sorted' rooms)" = 'current out/result-0001'
test "$(cat out/last-good/files/sorted)" = "$(sort rooms)"
grep -q "$(sha256sum rooms | cut -d' ' -f1)" out/last-good/inputs.json

"$PROGRAM" -o out -i rooms sh -c 'echo printed; echo written > "$FRESHRUN_OUT/answer"'
test "$(cat out/last-good/stdout.txt out/last-good/files/answer | xargs)" = 'printed written'
test "$(stat -c %a out/last-good/stdout.txt)" = 644

# The calculation shares standard error, and gets no standard input.
echo typed | "$PROGRAM" -o out -i "$PWD/rooms" sh -c 'cat; echo warned >&2' 2> errors
test "$(cat out/last-good/stdout.txt errors)" = warned

# like_shell PROGRAM ARGUMENT...: stdout.txt has to hold just what the shell's > gives.
like_shell() {
  "$@" > direct
  "$PROGRAM" -o out -i rooms "$@"
  cmp direct out/last-good/stdout.txt
}

like_shell python3 -c 'import os; os.write(1, b"0000data"); os.lseek(1, 0, 0); os.write(1, b"0008")'
like_shell python3 -c 'import os; os.pwrite(1, b"end", 9); os.write(1, b"start")'
like_shell python3 -c '
import sys, wave
with wave.open(sys.stdout.buffer, "wb") as sound:
  sound.setparams((1, 2, 8000, 0, "NONE", ""))
  for _ in range(10): sound.writeframes(bytes(1600))'
like_shell sh -c 'echo first; echo 2 > /dev/stdout; echo third'
like_shell sh -c 'for n in 1 2 3; do seq 1000 | tr -c x x & done; wait'
