# freshrun
Runs a long calculation on Linux while people go on editing its input files. For each edit, it decides whether it can be ignored, calls for a restart or makes the result stale. Each result comes with a list of the exact input versions that it reflects.

Build it with `stet release -o out/freshrun`, and try this in an empty folder, with `freshrun` on your PATH:

```sh
printf '# absorption\n0.35\n' > rooms.csv
freshrun --results noise --commented '#' rooms.csv sh -c 'sleep 3; cat rooms.csv' &
sleep 1; echo '# checked' >> rooms.csv    # This is ignored.
sleep 1; echo 0.40 >> rooms.csv           # This restarts the calculation.
wait                                      # It prints: current noise/result-0001
cat noise/last-good/stdout.txt noise/last-good/inputs.json
```

## Inputs and edits
Options come first, and then the calculation's program and arguments. Repeat an option for each input.

| Option | What it means |
|-|-|
| `-i`, `--input FILE` | Every byte of this input matters |
| `--commented MARKER FILE` | Lines that begin with MARKER are comments |
| `--inline-commented MARKER FILE` | So is a MARKER after a blank, outside quotes, with the rest of its line |
| `-o`, `--results FOLDER` | Where results are kept. One run uses it at a time |
| `--restarts 3` | How many restarts are allowed |
| `--settle 2s` | How long the inputs have to go unchanged before a restart |
| `--max-wait 10m` | How much longer to wait for that, or for a missing input, before giving up |
| `--grace 5s` | How long the calculation gets between SIGTERM and SIGKILL |

A new date, a save of the same bytes, a link to an identical file and an edit of comments are ignored. Anything else is a change, even if it's undone later, whether it comes by a save, a replacement, a removal, a retargeted link or a swapped folder. A change stops the calculation at once, along with all that it started, and it's run again when the edits have settled. If no restart is left, it's allowed to finish, and its result is labeled stale.

## Results
The calculation writes to standard output, or into the folder that `{out}` stands for in its arguments, which is also in `$FRESHRUN_OUT`. What it writes anywhere else isn't protected.

    noise/last-good            a link to the latest result that was labeled current
    noise/result-0001/         stdout.txt, files/ and inputs.json
    noise/result-0002-stale/

inputs.json has the label and the command. For each input, it has the real path, size, date and SHA-256 when the calculation started, and again after each edit that was seen during the run. "Current" means as of its `checked` time, which comes after the calculation has ended and every input has been read once more.

The calculation reads your real files, so a stale result may mix the versions that it lists. And if it reads a file at the very moment that an editor rewrites it, even for a comment, it can get part of one. To rule out both, write `{copy:FILE}` in its arguments. It then reads a copy of the starting version, which is kept in the result:

```sh
freshrun -o noise -i rooms.csv sort -o '{out}/sorted.csv' '{copy:rooms.csv}'
```

| Exit code | What happened |
|-|-|
| 0 | The result is current |
| 1 | The calculation failed |
| 2 | A wrong option, an input that can't be read at the start, or other trouble of freshrun's own |
| 3 | The result is stale |
| 4 | The inputs didn't settle in time |

Another machine's saves to a network disk send no events. They're found by looking twice a second, and at the end, so one that's undone between two looks isn't seen.

## What's proved
These are about the readings of the inputs that the watcher reports. Taking those, and passing over one that caught the middle of a save, is only tested.
- Once a reading differs in meaning from the starting version, or finds an input gone, that attempt's result is never labeled current, whatever is read later.
- A reading with the same meaning, and no unread save before it, causes no restart and makes nothing stale.
- Nothing is left out of a line as a comment but blanks, the marker and the rest of that line. Telling a quoted marker from a comment, splitting lines and hashing them are only tested.
- Only a calculation that wasn't stopped, and that succeeded, makes a result, and only a result that's labeled current becomes the last good one. Telling success from how its processes ended is only tested.
- The calculation is started at most once more than the number of restarts allowed.
- An attempt's list has the starting version of each input, and every other version that was read during it. Writing that list as JSON is only tested.

## What's only tested
Noticing edits, waiting for them to settle, making copies, stopping processes, and keeping the last good result whole through a crash, a power cut or a failing disk. The tests in src/ use a simulated machine, and compare whole runs with a simple model. The scripts in test/ use real files, links, processes and signals. Network disks and other users' files haven't been tried for real.
