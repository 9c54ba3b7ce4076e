#!/bin/sh
# Runs the built program on a large input, and on many inputs.
set -eu
. "$(dirname "$0")/helpers.sh"

yes '"Room 1", 0.35, 12.5 # measured' | head -n 2000000 > survey
echo 1 > rooms
begin 'a large input' --inline-commented '#' survey ./calc
echo '# checked' >> survey
end 0 1
grep -q "$(sha256sum survey | cut -d' ' -f1)" out/last-good/inputs.json

truncate -s 1G recording
begin 'an input is away while a large one is read' --restarts 0 -i recording -i rooms ./calc
touch recording
sleep 0.1
mv rooms away
wait_for logged 'rooms: is missing'
mv away rooms
end 3 1

mkdir site
seq -f 'site/%g' 2000 | xargs touch
begin 'many inputs' $(seq -f '--input=site/%g' 2000) ./calc
touch site/*
echo 2 > site/1999
wait_for has_started 2
end 0 2
test "$(grep -c '"path"' out/last-good/inputs.json)" = 2000

seq -f 'floors/%g' 1000 | xargs mkdir -p
for floor in floors/*; do
  for room in a b c d e; do printf '# old\n1\n' > "$floor/$room.csv"; done
done
begin 'a pattern with 5,000 members' --commented '#' 'floors/**/*.csv' \
  sh -c './calc > /dev/null; echo $#' calc '{files:floors/**/*.csv}' '{copy:floors/**/*.csv}'
sed -i s/old/new/ floors/1?/*.csv
mv floors/500/c.csv floors/500/f.csv
echo 2 > floors/999/g.csv
wait_for has_started 2
end 0 2
expect_last_good 10002
test "$(grep -c '"pattern"' out/last-good/inputs.json)" = 5001
diff -r floors out/last-good/inputs/1
