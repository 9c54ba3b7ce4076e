# Reviews

## 2027-01-07, of 543a2c7
I found four bugs, each on the built program with real files. Two give a wrong result that's labeled current. None is in the removal that `--keep` does.

### Bugs, worst first
**1. A result that's saved by renaming it becomes an input, so its rooms are counted twice.**

    echo 1 > a.csv; echo 2 > b.csv
    sum() { freshrun -o noise --keep 2 -i '**/*.csv' awk '{s+=$1} END {print s}' '{copy:**/*.csv}'; }
    sum; cat noise/last-good/stdout.txt
    mv noise/result-0001 noise/result-0001-issued
    sum; cat noise/last-good/stdout.txt

Both sums should be 3. No room changed, README.md says that the results in the results folder are never members, and renaming is how it tells me to save one. The second sum is 6, labeled current, with no warning: the copies in noise/result-0001-issued/inputs/1/ were handed over as rooms. Renaming it during a run logs "was added" for each copy, and made a run with `--restarts 0` stale.

**2. A changed value in a tab-separated row is ignored, if its first cell is empty and the next begins with the marker.**

    printf 'floor\troom\tdB\n\t#3 east\t45\n' > r.tsv
    freshrun -o noise --commented '#' r.tsv sh -c 'cat r.tsv; sed -i s/45/52/ r.tsv; sleep 1'

It should restart. The line begins with an empty cell and not with the marker, and the same row with commas is a change. It logs "only comments changed; ignored", and the result with 45 is labeled current. The same goes for `east` to `west` in `\t#N/A\t"Hall, east"\t45`, against rule 6. A test has an indented `#` as a comment, so the owner may have to choose between the two for tabs.

**3. A copy is public when its input is kept private by its folder.** With umask 022, in a folder that others can enter:

    mkdir -m 700 client; echo 45 > client/a.csv
    freshrun -o noise -i client/a.csv true '{copy:client/a.csv}'

Only I can read client/a.csv, and NOTES.md says that a copy is "no more public than the input". noise/result-0001/inputs/1/a.csv has mode 444, and every folder above it has 755. A pattern's copies are the same. I went by the modes, and didn't read it as another user.

**4. A folder that I may not enter can stop the run, just after a warning that it's left out.** Without root's right to ignore modes:

    mkdir -p site/p; echo 1 > site/a.csv; echo 2 > site/p/b.csv; chmod 644 site/p
    freshrun -o noise -i 'site/**/*.csv' true

It should warn and give a current result, as it does for mode 0, since README.md and NOTES.md say that such a folder is passed over. It warns that "any inputs in it are left out", and then exits with 2 and `"site/p/b.csv": access is denied`. Likewise, after `chmod 0 site/p` during a run, it gives that warning, but the restart waits out `--max-wait` for b.csv and exits with 4. A test has the files in a folder of mode 644 as members, so the documents may be what's wrong.

### Known gaps that could hurt, for the owner to decide
README.md or NOTES.md names each of these, and I saw each happen.
- **Touching thousands of rooms, or editing their comments, can count as a change,** against rule 2. NOTES.md allows that when Linux drops events, but README.md's limits don't mention it. With 5,000 members and `--restarts 0`, `touch rooms/*.csv` made 1 run of 40 stale, and adding a comment to each made 1 of 35. Under Ctrl-Z, one comment edit in each of 2,222 rooms was enough, though 1,111 wasn't.
- **A result can be current with a value that the input only had for a moment.** The calculation printed 0.99, where inputs.json lists only versions with 0.35, when the value was put back in 0.2 s with a comment edit while the file was held open, in 0.3 s through one open file, or in 2 s through a memory map. An input that was away for 0.3 s gave an empty current result.
- **Saving the latest result by renaming it breaks last-good, and frees its number.** Under `--keep 1`, the run after result-0003-issued was result-0001, so two issued results can get one number. Under `--keep 2`, two stale runs then removed result-0002, and left last-good leading nowhere.
- **`--keep` removes a folder of mine that's named for a year or a date,** such as result-2026 or result-20261224. The new result was then result-20261225.
- **A row that opens with `7, " Hall` and goes on with `#3 east",45`** can have its value changed, and the result stay current.
- **A result that's current without an unlistable folder's rooms** doesn't say so in inputs.json.

Three smaller things aren't documented, and none gives a wrong result. A comment edit in a UTF-16 file is a change. The calculation can't open a `<(…)` argument. A folder named result-4294967295 lets one more result be made, and the next run exits with 2.

### What held up
- `--keep` with 16 ways to give N, two runs at once, SIGTERM during removal, and one run's result as another's input. Old results with pipes, sockets, looped links, hard links, Latin-1 names and 5,000 read-only folders, which took under a second.
- About 6,000 generated sheets with line breaks, quotes, backslashes and markers in their cells. Under `--commented`, no changed value was missed. None had the row of bug 2.
- A file cut short, a pipe as an input, a 1 GB line, Latin-1 paths, `--` as a marker, and a folder that's opened up during a run.
- Processes that outlive the calculation or leave its group, `nohup`, and SIGKILL of freshrun.

I didn't try network disks, mounts, other users or a power cut.

## 2027-01-07, of 1ce8f91
The code is the same as in the review above, so I looked elsewhere: at the calculation's output, its terminal and its surroundings. I found seven bugs, each on the built program with real files. Five can give a wrong or incomplete result that's labeled current.

### Bugs, worst first
**1. Output is corrupted if the calculation seeks in its standard output,** as writers of WAV and zip files do. It takes no edit.

    echo 1 > a.csv
    cat > w.py <<'END'
    import sys, wave
    w = wave.open(sys.stdout.buffer, 'wb'); w.setparams((1, 2, 8000, 0, 'NONE', ''))
    for _ in range(10): w.writeframes(bytes(1600))
    w.close()
    END
    python3 w.py > direct.wav
    freshrun -o noise -i a.csv python3 w.py

stdout.txt should be the same as direct.wav, since README.md offers standard output as a place for the result. It has 16,116 bytes instead of 16,044, and reads as 800 frames instead of 8,000. It's labeled current and becomes last-good, with no warning. An archive from Python's `zipfile` can't be opened at all, and one from `zip - a.csv` fails `unzip -t`. The WAV is right if it's written into `{out}`.

**2. Renaming the job's folder during a run loses the output, and the result is current without it.**

    mkdir job; cd job; echo 1 > a.csv
    (sleep 1; mv ../job ../job-2) &
    freshrun -o noise -i a.csv sh -c 'sleep 2; mkdir -p "$0"; cat a.csv > "$0/map.txt"' '{out}'

map.txt should be in the result, since NOTES.md says that if the results folder is moved, "the result goes with it". Failing that, the run should fail. It exits with 0, and last-good has an empty files/. map.txt is in a new job/noise/.freshrun/scratch/. `mv noise old` does the same, and then the next run erases map.txt. Without the `mkdir -p`, the calculation fails. A restart after `mv noise old` exits with 2.

**3. Heavy writing to other files in an input's folder stops the watching for as long as it lasts.** On four cores:

    echo 1 > a.csv
    busy='for i in 1 2 3 4; do timeout 10 dd if=/dev/zero of=scratch$i bs=16 & done'
    freshrun -o noise -i '*.csv' sh -c "$busy; sleep 2; echo 5 > b.csv; sleep 3; cat *.csv; rm b.csv; wait"

b.csv is a member for three seconds, so this shouldn't be current. Five runs of six never saw it, and gave a current result with its 5, which inputs.json doesn't list. README.md allows for dropped events, but it also says that the folders are searched twice a second. With the scratch files in a subfolder, b.csv was seen. Under the same load:
- With no edit at all, `sleep 1` as the calculation took 60 s, until another job's writing ended.
- A changed value stopped the calculation 7 s later, when the writing ended, and not "at once".
- One `touch a.csv` made the result stale, against rule 2. Two writers were once enough for that.

It takes small, fast writes. Four Python loops that each logged line by line did no harm.

**4. While the terminal is paused, the calculation runs on unwatched.** With 1 in a.csv and 2 in b.csv, at a terminal:

    freshrun -o noise -i '*.csv' sh -c 'sleep 4; cat *.csv; sleep 4'

Press Ctrl-S after a second. Elsewhere, run `touch a.csv; sleep 1; mv b.csv away; sleep 3; mv away b.csv`, and then press Ctrl-Q. It should restart, since a member was gone for over half a second. The result is current and has only the 1, and nothing is logged about b.csv. A full pipe on standard error does the same. README.md gives this limit only for SIGSTOP and `stty tostop`.

**5. A link that's retargeted and put back is missed, in a folder that I may enter but not list.** Without root's right to ignore modes:

    mkdir d; echo 1 > d/v1; echo 9 > d/v2; ln -s v1 d/a.csv; chmod 311 d
    freshrun -o noise --restarts 0 -i d/a.csv sh -c 'sleep .1; ln -sfn v2 d/a.csv; cat d/a.csv; sleep .2; ln -sfn v1 d/a.csv; sleep 1'

It should be stale, as it is with mode 755. It's current with the 9, with no warning, in four runs of four. README.md gives such a limit for network disks, but not for an input that's declared by name on a local one.

**6. Unpacking the same rooms over themselves is a change.**

    mkdir rooms; echo 1 > rooms/a.csv; tar cf s.tar rooms
    freshrun -o noise --restarts 0 -i rooms/a.csv sh -c 'sleep .1; tar xf s.tar; sleep .2'

It should be current, since the file is saved once, with the same bytes. It logs "was overwritten before a save could be read", and is stale in 20 runs of 20. So is a single `touch -m rooms/a.csv rooms`, against rule 2. An archive of the file without its folder is ignored, as it should be.

**7. Comment lines from programs that keep their files open can stop the calculation from ever starting.**

    for r in 0 1 2 3 4 5 6 7 8 9; do
      echo 1 > r$r.csv; (for i in $(seq 12); do echo '# ok'; sleep 1; done) >> r$r.csv & sleep .1
    done
    freshrun -o noise --max-wait 5s --commented '#' '*.csv' true

It should give a current result within about half a second. No value changes, and NOTES.md says that the first attempt starts at once, and that an open file is read half a second after a write. It logs nothing until it exits with 4 and "they kept changing", in three runs of three. Two such files can be enough. If each line is written by an `echo … >>` of its own, it takes 0.04 s.

### For the owner to decide
I saw each of these, but the documents allow them or say nothing.
- **Another results folder's copies are members.** With rooms that sum to 3, `{copy:**/*.csv}` under `-o day`, `-o night` and `-o day` gave 3, 6 and 9, all current. It's like bug 1 of the review above, but needs no renaming.
- **A shell's `${out}` is taken for `{out}`.** `sh -c 'out=$(cat a.csv); echo "${out} dB"'` gave a current result with the draft's path in place of the value.
- **A calculation that asks for a password hangs.** With Python's `getpass`, it was stopped before its prompt, nothing was logged, and what I typed was echoed. It stayed so until Ctrl-C, ten seconds later.
- **A calculation can replace its copy,** as by `sed -i`. The copy in the result then doesn't have the hash that inputs.json gives for it. A link in `{out}` to a copy leads nowhere once the result is made.
- **If last-good has become a real folder,** as after `cp -rL`, a run makes its result and then exits with 2, and last-good keeps the old output. A file of mine with that name is replaced without a word.

### What held up
- Arguments such as `--`, `--help`, an empty one and Latin-1 text, and the calculation's limits, umask and signals.
- Dates from 1601 to the year 10000, and zero, huge and negative times for the options.
- Output with pipes, unreadable files, odd names, folders 300 deep and 50,000 files.
- Saves of the same bytes or new comments by vim in each of its three ways, and of the same bytes by `cp`, `install`, `ln` and `unzip`.
- freshrun inside freshrun, a calculation under `timeout`, and Ctrl-\.
- 20,000 and 60,000 members with copies, a restart and 256 file descriptors, which took 13 s and 44 s.

I didn't try network disks, mounts, other users, a full disk or a power cut. I didn't check README.md's "What's proved" again.
