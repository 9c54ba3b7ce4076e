# Reviews

## 2027-01-07, of 543a2c7
I found four bugs, each on the built program with real files. Two give a wrong result that's labeled current. None is in the removal that `--keep` does.

### Bugs, worst first
**1. A result that's saved by renaming it becomes an input, so its rooms are counted twice.**

    echo 1 > a.csv; echo 2 > b.csv
    sum() { freshrun -o noise --keep 2 -i '**/*.csv' awk '{s+=$1} END {print s}' '{copy:**/*.csv}'; }
    sum; cat noise/last-good/stdout.txt
    mv noise/result-0001 noise/result-0001-issued
    sum; cat noise/last-good/stdout.txt

Both sums should be 3. No room changed, README.md says that the results in the results folder are never members, and renaming is how it tells me to save one. The second sum is 6, labeled current, with no warning: the copies in noise/result-0001-issued/inputs/1/ were handed over as rooms. Renaming it during a run logs "was added" for each copy, and made a run with `--restarts 0` stale.

**2. A changed value in a tab-separated row is ignored, if its first cell is empty and the next begins with the marker.**

    printf 'floor\troom\tdB\n\t#3 east\t45\n' > r.tsv
    freshrun -o noise --commented '#' r.tsv sh -c 'cat r.tsv; sed -i s/45/52/ r.tsv; sleep 1'

It should restart. The line begins with an empty cell and not with the marker, and the same row with commas is a change. It logs "only comments changed; ignored", and the result with 45 is labeled current. The same goes for `east` to `west` in `\t#N/A\t"Hall, east"\t45`, against rule 6. A test has an indented `#` as a comment, so the owner may have to choose between the two for tabs.

**3. A copy is public when its input is kept private by its folder.** With umask 022, in a folder that others can enter:

    mkdir -m 700 client; echo 45 > client/a.csv
    freshrun -o noise -i client/a.csv true '{copy:client/a.csv}'

Only I can read client/a.csv, and NOTES.md says that a copy is "no more public than the input". noise/result-0001/inputs/1/a.csv has mode 444, and every folder above it has 755. A pattern's copies are the same. I went by the modes, and didn't read it as another user.

**4. A folder that I may not enter can stop the run, just after a warning that it's left out.** Without root's right to ignore modes:

    mkdir -p site/p; echo 1 > site/a.csv; echo 2 > site/p/b.csv; chmod 644 site/p
    freshrun -o noise -i 'site/**/*.csv' true

It should warn and give a current result, as it does for mode 0, since README.md and NOTES.md say that such a folder is passed over. It warns that "any inputs in it are left out", and then exits with 2 and `"site/p/b.csv": access is denied`. Likewise, after `chmod 0 site/p` during a run, it gives that warning, but the restart waits out `--max-wait` for b.csv and exits with 4. A test has the files in a folder of mode 644 as members, so the documents may be what's wrong.

### Known gaps that could hurt, for the owner to decide
README.md or NOTES.md names each of these, and I saw each happen.
- **Touching thousands of rooms, or editing their comments, can count as a change,** against rule 2. NOTES.md allows that when Linux drops events, but README.md's limits don't mention it. With 5,000 members and `--restarts 0`, `touch rooms/*.csv` made 1 run of 40 stale, and adding a comment to each made 1 of 35. Under Ctrl-Z, one comment edit in each of 2,222 rooms was enough, though 1,111 wasn't.
- **A result can be current with a value that the input only had for a moment.** The calculation printed 0.99, where inputs.json lists only versions with 0.35, when the value was put back in 0.2 s with a comment edit while the file was held open, in 0.3 s through one open file, or in 2 s through a memory map. An input that was away for 0.3 s gave an empty current result.
- **Saving the latest result by renaming it breaks last-good, and frees its number.** Under `--keep 1`, the run after result-0003-issued was result-0001, so two issued results can get one number. Under `--keep 2`, two stale runs then removed result-0002, and left last-good leading nowhere.
- **`--keep` removes a folder of mine that's named for a year or a date,** such as result-2026 or result-20261224. The new result was then result-20261225.
- **A row that opens with `7, " Hall` and goes on with `#3 east",45`** can have its value changed, and the result stay current.
- **A result that's current without an unlistable folder's rooms** doesn't say so in inputs.json.

Three smaller things aren't documented, and none gives a wrong result. A comment edit in a UTF-16 file is a change. The calculation can't open a `<(…)` argument. A folder named result-4294967295 lets one more result be made, and the next run exits with 2.

### What held up
- `--keep` with 16 ways to give N, two runs at once, SIGTERM during removal, and one run's result as another's input. Old results with pipes, sockets, looped links, hard links, Latin-1 names and 5,000 read-only folders, which took under a second.
- About 6,000 generated sheets with line breaks, quotes, backslashes and markers in their cells. Under `--commented`, no changed value was missed. None had the row of bug 2.
- A file cut short, a pipe as an input, a 1 GB line, Latin-1 paths, `--` as a marker, and a folder that's opened up during a run.
- Processes that outlive the calculation or leave its group, `nohup`, and SIGKILL of freshrun.

I didn't try network disks, mounts, other users or a power cut.
