# freshrun
freshrun runs a long calculation on Linux while people go on editing its input files, as acoustical consultants do with room measurements during a noise calculation. It ignores an edit that changes nothing, such as a new date or a new comment. After a real change, it restarts the calculation, or labels the result *stale* if no restart is left. Otherwise the result is labeled *current*. Each result comes with a list of the exact input versions that it reflects.

## A first run
Build freshrun from this folder, and put it on your PATH:

```sh
stet release -o out/freshrun
export PATH="$PWD/out:$PATH"
```

Then try this in an empty folder. The calculation waits for three seconds and prints rooms.csv, which is edited twice meanwhile.

```sh
printf '# absorption\n0.35\n' > rooms.csv
freshrun --results noise --commented '#' rooms.csv sh -c 'sleep 3; cat rooms.csv' &
sleep 1; echo '# checked' >> rooms.csv    # This is ignored.
sleep 1; echo 0.40 >> rooms.csv           # This restarts the calculation.
wait
cat noise/last-good/stdout.txt
```

freshrun logs each edit on standard error, and then prints the result's label and folder. The last four lines are the calculation's output, which has the new value.

```text
freshrun: rooms.csv: only comments changed; ignored
freshrun: rooms.csv: changed; abandoning this attempt
freshrun: restart 1 of 3, once the edits have settled
current noise/result-0001
# absorption
0.35
# checked
0.40
```

## Finding your result
Each result is a numbered folder inside the one that you gave as `--results`.

    noise/last-good            a link to the latest result that was labeled current
    noise/result-0001/         a current result
        stdout.txt             what the calculation printed
        files/                 what it wrote into {out}
        inputs.json            the input versions that it reflects
        inputs/                copies of the inputs, if you asked for any
    noise/result-0002-stale/   a stale result

A stale result never becomes the last good one, so last-good may be older than the latest result, or missing.

The calculation writes to standard output, or into the folder that `{out}` stands for in its arguments, which is also in `$FRESHRUN_OUT`. What it writes anywhere else isn't protected. stdout.txt holds just the bytes that a shell's `>` would give, even if the calculation seeks in it.

inputs.json has the label and the command. For each input, it has the real path, size, date and SHA-256 when the calculation started, and again after each edit that was seen during the run. A member also has its `pattern`. One that was added during a stale run has a null `version`, and an edit of kind `added`, with the version that was seen if it could be read. "Current" means as of its `checked` time, which comes after the calculation has ended and every input has been read once more.

| Exit code | What happened |
|-|-|
| 0 | The result is current |
| 1 | The calculation failed |
| 2 | A wrong option, an input that can't be read or a pattern with no members at the start, a results folder that was moved, or other trouble of freshrun's own |
| 3 | The result is stale |
| 4 | The inputs didn't settle in time |
| 101 | The result was made but its name couldn't be printed, or a run-time check failed |

## Options
Options come first, and then the calculation's program and arguments. A run needs `--results` and at least one input. Repeat an option for each input. The numbers shown are the defaults.

| Option | What it means |
|-|-|
| `-i`, `--input FILE` | Every byte of this input matters |
| `--commented MARKER FILE` | Lines that begin with MARKER are comments |
| `--inline-commented MARKER FILE` | So is a MARKER after a blank, outside quotes, with the rest of its line |
| `-o`, `--results FOLDER` | Where results are kept. One run uses it at a time |
| `--keep N` | Keep only the N newest results. Without it, none is ever removed |
| `--restarts 3` | How many restarts are allowed |
| `--settle 2s` | How long the inputs have to go unchanged before a restart |
| `--max-wait 10m` | How much longer to wait for that, or for a missing input, before giving up |
| `--grace 5s` | How long the calculation gets between SIGTERM and SIGKILL |

## Which edits count
A new date, a save of the same bytes, a link to an identical file and an edit of comments are ignored. Anything else is a change, even if it's undone later, whether it comes by a save, a replacement, a removal, a retargeted link or a swapped folder. [Limits](#limits) has the exceptions to both.

Each start of the calculation is an *attempt*, whose output is a *draft* until it becomes a result. A change stops the attempt at once, along with all that it started, and another begins when the edits have settled. If no restart is left, the attempt is allowed to finish, and its result is labeled stale.

## Giving the calculation a copy
The calculation reads your real files, so a stale result may mix the versions that it lists. And if it reads a file at the very moment that an editor rewrites it, even for a comment, it can get part of one. To rule out both, write `{copy:FILE}` in its arguments. It then reads a copy of the starting version, which is kept in the result:

```sh
freshrun -o noise -i rooms.csv sort -o '{out}/sorted.csv' '{copy:rooms.csv}'
```

## Declaring many inputs with a pattern
A FILE with a star in it is a pattern. Quote it, so that your shell leaves it alone:

```sh
mkdir rooms; echo 0.35 > rooms/hall.csv; echo 0.20 > rooms/ward.csv
freshrun -o noise --commented '#' 'rooms/*.csv' cat '{copy:rooms/*.csv}'
```

`*` matches any characters within one name. `**`, as a whole name, matches any number of folders, or none, and never follows a link. Neither matches a name's leading dot, and no other character is special. The matching files are the pattern's *members*, and each is an input with that option's comments, even if it's a link, broken or unreadable. Folders, pipes, and the results and drafts in the results folder are never members.

`**` never matches a folder whose name begins with `result-` and four digits, wherever it is. So it leaves out the results of other runs, and one that you've saved as `result-0007-issued`. A result that's saved under any other name is searched, and its copies can then be members. To use another folder's result as an input, reach it by a name or a single `*`, as in `night/last-good/files/*.csv`.

A file that becomes a member is a change, however briefly it stays, and is logged as "was added". So is a member that's gone for over half a second. Each attempt begins with the members of that moment, and doesn't wait for a removed one, unless it's also declared by name. A pattern with no members is like a missing input.

These placeholders name a pattern exactly as it was declared, and are filled in afresh for each attempt. The first two have to be a whole argument.

| In the arguments | What it becomes |
|-|-|
| `{files:PATTERN}` | One argument for each member, spelled as the pattern spells its folders, in byte order |
| `{copy:PATTERN}` | The same, with copies of their starting versions, which keep their names and stay in the result |
| `{folder:PATTERN}` | A folder of just those copies, laid out as they are below the pattern's last folder before any star |

## Removing old results
With `--keep N`, a run that has made its result keeps the N with the highest numbers, its own among them, and removes the others. Current and stale results count alike. But the last good result always stays, so if the N newest are all stale, there's one more. A run that makes no result removes none. N is a whole number, at least 1.

Only a folder with a name such as `result-0007` or `result-0007-stale` is counted or removed, so to save one, rename it, as to `result-0007-issued`. A result goes with all that's in it, including read-only folders and links, but not what the links lead to.

Each removal is logged on standard error, as `freshrun: removed noise/result-0007`. One that fails is logged with its reason, and the rest go on. Neither changes standard output or the exit code. A result is moved into `noise/.freshrun/` before it's erased, so half of one is never left under its own name. Whatever a failure, a signal or a crash leaves there is tried again by the next run with `--keep` that makes a result.

## Suspending a run
Ctrl-Z suspends the calculation, with the rest of its process group, as well as freshrun, and `fg` or `bg` resumes both. Between attempts, no new one starts until then. `kill %1` ends a suspended run, and the calculation gets its grace period.

Edits that were made meanwhile are judged on resuming. An input that was moved away and back, or one save of edited comments, causes no restart. A new value does, and several saves of one input may.

## Moving folders during a run
`{out}` is a full path, so don't rename the results folder, or any folder above it, during a run. If it's no longer at that path when an attempt ends, there's no result and no restart, whether or not the calculation used `{out}`. freshrun says that the results folder was moved, and exits with 2. Results and last-good stay as they were, and the draft is kept in the moved folder's `.freshrun/scratch/` until the next run, as a failed calculation's is.

## Comments in spreadsheets
In either kind of commented file, a field that begins with a double quote goes on over line breaks until it's closed, and nothing in it is a comment. Inch marks, apostrophes and quotes in comments open no field. A field that's never closed makes the rest of the file data, so editing a comment there is a change.

Under `--commented`, a line with a tab both before and after its marker is data, since it may be a tab-separated row whose first cell is empty. `--inline-commented` doesn't suit such sheets: there, a marker after a tab begins a comment, which takes in the rest of the row.

## Limits
### A wrong result can be labeled current
In these cases an edit can be missed. A calculation that reads only copies still gets the versions that its result lists.
- Nothing is watched while freshrun waits to write to a blocked standard error, such as a full pipe or a terminal that Ctrl-S has paused, though the calculation runs on.
- SIGSTOP can't be caught, so it suspends freshrun alone, as a write to the terminal from the background does under `stty tostop`. And Ctrl-Z doesn't suspend a process that has left the calculation's group. Whatever runs on can then read an input that's away or half written without that being seen.
- A save gets half a second, with no option for it. So an input that's away for less than that hasn't changed, and nor has one whose value is written and put back within that time through an open file.
- Saves that come too fast to read are judged by how they end, so a value that differed for up to a second is missed if they end in edited comments.
- Another machine's saves and new files on a network disk send no events. They're found by looking twice a second, and at the end, so one that's undone between two looks isn't seen. A write through a memory map sends none either, and one that's undone before the end may never be seen.
- A link that's briefly retargeted is missed if it's in a folder that you may not list.
- While Linux drops events, as described below, a folder that's swapped and put back may be missed, and so may a file that comes and goes.
- A new folder has to be listed before the files in it are seen. So one that came and went before that is no change, whatever was in it. A file that leaves a new folder, or leaves with it, within about a millisecond may be missed, or for longer while freshrun is suspended or searching a large tree.

In these cases an edit of data in a commented file is ignored.
- A row whose first cell is unquoted and begins with the marker is a comment. So is a tab-separated row with only blanks before the marker and no tab after it.
- A cell that no spreadsheet writes, such as one that opens with `7, " Hall` or has a lone `\"`, isn't followed over line breaks, so a later line of it that begins with the marker is taken for a comment.
- Changing only the kind of line break inside a quoted cell, as from CR LF to LF, isn't a change.

In these cases the calculation doesn't read or write what you meant it to.
- A shell's `${out}` in the calculation's arguments is taken for `{out}`, so give such a variable another name.
- A copy is read-only, but a calculation can replace it, as `sed -i` does, and it then isn't the version that inputs.json lists.
- A link that the calculation makes in `{out}` to a copy's full path leads nowhere once the result is made.
- A pattern passes over a folder that you may not search, so a result can be current without the rooms in it. A warning names the folder, once in each run, but inputs.json doesn't.
- A results folder that's moved away and is back by the end of the attempt counts as never moved. What the calculation wrote to the old path meanwhile isn't in the result.

### Your files can be removed or exposed
- `--keep` takes a folder of your own in the results folder for a result if it has a name such as `result-2026`, and removes it.
- A file of your own named last-good in the results folder is replaced, and a folder of that name gives exit code 2 once a current result has been made.
- A copy gets its permissions from the input's file, so it's public if only a folder kept the input private.
- A renamed result doesn't hold on to its number, and last-good doesn't follow it. If you rename the last good one, last-good leads nowhere, and `--keep` spares no other in its place. If you rename the only one that `--keep 1` has left, the next is result-0001.
- `--keep` goes by the results as they are just after it has made its own, so one that you rename at that moment may still count among the N.
- A disk that's mounted inside an old result makes its removal fail, and is left alone. But if that's a bind mount from the same disk, in a result with read-only folders, the folders in it may be given mode 700.

### A harmless edit can count as a change
- Linux drops events if they come too fast, as from small, fast writes to scratch files in an input's folder, or a touch of thousands of rooms. The inputs are then watched by their dates, so a touch, a comment edit or a save of the same bytes may count as a change. Keep busy files in another folder, such as `{out}`, to avoid that.
- A comment edit that takes over half a second to save is a change.
- Saves that come too fast to read are a change if they end in the same bytes as before, so two quick runs of `touch -m` can cause a restart.
- Unpacking the same rooms over themselves is a change if the archive has their folder too, and so is one `touch -m` of both a room and its folder.
- A comment edit in a UTF-16 file is a change.
- Blank lines matter in a commented file, so typing a comment on one, or adding one with a comment, is a change.
- Saving through a temporary name that matches a pattern causes a restart, as `sed -i` does under `rooms/*` but not under `rooms/*.csv`. So does a matching pipe or link to a folder that's gone before it can be looked at.

### A run can hang or end with no result
- A calculation that reads the terminal, as for a password, hangs, and no calculation can open a shell's `<(…)`.
- Inputs that programs hold open, and keep adding comments to, can keep the first attempt from starting, until `--max-wait` ends the run with exit code 4.
- A folder under a pattern that you may list but not enter, as with mode 644, can give the warning that it's left out and then exit code 2, since its files are members that can't be read. If you lose access to a member's folder during a run, the restart waits for that member.
- Result numbers end at 4294967296, and a run whose result would need that name again exits with 2.
- `rooms/**` has no members, since `**` only matches folders. Write `rooms/**/*` for every file below rooms.

### Large or busy folders are slower
- Twice a second, a pattern's folders are all searched. For 5,000 members that takes under a tenth of a core, or a quarter if each has its own folder. `**` looks at every name below it, which takes most of a second for 200,000, and edits wait meanwhile.
- While Linux drops events, with a few small inputs, a change or a member that stays for two seconds is noticed in that time, and a run ends within two seconds of its calculation. Large or many inputs take longer: beside four writers on four cores, 5,000 members take about eight seconds to begin, and again to end.

## What's proved
A *reading* is one look at an input, and its *meaning* is what the file holds apart from any comments. Most of these rules start from the readings that freshrun's watcher reports. That it watches every input, notices each edit, and takes and reports a true reading is only tested. So an edit that it misses, as under Limits, is outside these rules.

**Labels and lists**
- A result is never labeled current if any reading that was reported during its run differed in meaning from that input's starting version, or found it gone, whatever was read later.
- Nor is it if a file was reported to have joined a pattern during its run, or to have left one.
- A reading with the same meaning, and no unread save before it, causes no restart and makes nothing stale, unless the file has just joined a pattern.
- A result's list has the starting version of each input, and every other version that was reported during its run. Writing that list as JSON is only tested.
- The inputs that a result lists with a starting version are just those that its calculation was started with. Of those, a pattern stands for all of its own members and no others. Putting them in the arguments, their order and their copies are only tested.
- Each attempt is given a new draft folder, and that's the one that's handed on to become its result.
- Only a calculation that wasn't stopped, that exited with 0 and that left no process to be killed makes a result, and only a result that's labeled current becomes the last good one.
- An attempt only makes a result, or is discarded for a restart, if the results folder was found in its place after the calculation had ended or been stopped.

Sending the output to the draft, finding whether the folder is at the path that `{out}` gave, renaming the draft, and showing the label in its name and on standard output are only tested.

**Restarts**
- The calculation is started at most once more than `--restarts` allows, and each attempt is given all of the allowance that's left.
- Each restart waits until `--settle` has passed since the last change that was read. A new meaning starts that wait over, as does a file that has joined or left a pattern. A touch or a comment edit doesn't, unless a save went unread or Linux dropped events. That the restart then does come is only tested.

**Removing results**
- A run only sets about removing old results if it has `--keep` and has made a result, and every such run does. A removal that fails doesn't change the exit code.
- A result is picked as outdated just when at least N with higher numbers were found beside it.
- No result with fewer is moved away, and nor is the one that last-good was found to lead to.
- Whatever is moved away was found as a folder whose name begins with `result-`.
- `--keep` only asks for a path to be erased if it begins with `.freshrun/old-`.

The rest is only tested: counting each result once, reading its number, passing over names such as `result-0007-issued`, reading last-good, and removing and logging the outdated ones. So is the erasing itself, which also clears away drafts in every run, with or without `--keep`. That it stays inside its folder and follows no link isn't proved.

**Readings**
- Until a save has had its half second, a reading is used only if no save was noticed during it, the file's size and dates stayed the same, and no program was found to have it open for writing. Linux only tells that of your own files on a local disk.
- The exception is a file with a new meaning that was read whole and replaced meanwhile, which always counts. Finding that it was replaced is only tested.
- If a save is noticed during a reading, the input is still due to be read again.
- If saves went unread before a reading, that's reported, even if the input has the bytes that it had. Quick ones that end in edited comments are still ignored.
- A reading is only used after catching up with the events so far, or else as if Linux had dropped some. In that case, new dates on the input's file or links count as a change, even if they came from a touch or a comment edit.

Counting saves from events, timing the half second, the catching up itself, remembering that Linux has dropped events, and then finding the inputs with new dates are only tested.

**Comments**
- Each declared file or pattern gets the marker and the kind of comments that its option asked for. Parsing the command line, and passing a pattern's comments on to its members, are only tested.
- A whole line is a comment just when nothing but spaces and tabs comes before the marker, unless it's under `--commented` and has a tab both before and after the marker. So a tab-separated row whose very first cell begins with the marker is a comment, values and all.
- Any other line is only cut short under `--inline-commented`. It then loses only a marker, with the blanks before it and the rest of the line, or spaces at its end.
- Under that option, a marker after a blank always begins a comment if no quote comes before it, or if only apostrophes and inch marks do and no quote follows. It never does between double quotes, in a line with no single quote or backslash.

These rules for lines don't cover one that's inside a quoted field. Fields that span lines, other quoting, splitting lines and hashing them are only tested.

## What's checked at run time
Each copy is hashed as it's made, and is used only if it has the starting version's bytes. Indexes and sums that the compiler couldn't prove safe are checked as they run, and a failed check ends the run.

## What's only tested
Besides the jobs named above: following links and folders, matching patterns, keeping `**` out of results, noticing that a file has joined or left one, ignoring the files that aren't members, warning of folders that can't be searched, watching small inputs while a large one is read or other files are busy, stopping and suspending processes, signals, and keeping results whole through a crash, a power cut or a failing disk.

The tests in src/ use a simulated machine. They compare whole runs, several inputs at once, patterns, files that come and go, and series of runs under `--keep` with simple models. They also keep the queue of events overflowing, move each folder on the way to the output, and make an edit in the middle of a reading or a copy, and a change, a signal or the renaming of a result at each file operation of a run. The scripts in test/ use real files, links, modes, processes, signals and terminals. Network disks, mounts and other users' inputs haven't been tried for real.

## Finding your way in the code
To check a change, run `stet prove --thorough` and then `stet test --thorough --scripts`. NOTES.md has the rules that a change has to keep.

| In src/ | What it does |
|-|-|
| main, session | These read the options, and run attempts until there's an outcome |
| watcher, passes, sightings, members | These decide when to read each input, whether a reading can be used, and what it shows |
| events, activity, doubts, routes | These follow Linux's events, those that it drops, and the links and folders that lead to an input |
| readings, digests, comments | These read a file, and hash it with and without its comments |
| edits, history, attempts, manifest | These turn what was seen into a label and inputs.json |
| patterns, searches | These find a pattern's members |
| calculation, suspension, placeholders, copies | These start and stop the calculation, and give it its arguments and copies |
| results, result_names, removals, retention | These make results, name them and remove old ones |
| whole_runs/ | These tests run the whole program on a simulated machine |
