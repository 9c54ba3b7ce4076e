# Notes

## Rules that must always hold
The limits in README.md say where today's program falls short of these.

1. A result is never labeled current if a meaningful change was seen during its run, even one later undone. A file that joins or leaves one of my patterns is such a change.
2. Touching a file, or editing only the comments of a file that's marked that way, doesn't restart my calculation or make its result stale. The exception is while Linux drops events, when either may count as a change.
3. An attempt that was abandoned, failed or went stale never replaces my last good result, and nor does a crash damage it.
4. My calculation is never restarted more often than I allowed, or before my edits have settled.
5. Every result comes with a list of the exact input versions that it reflects. The members that my calculation is handed are exactly those that it lists with a starting version for that pattern.
6. A change inside a quoted cell, or in the rest of its row, is never taken for a comment edit. This leaves out the kind of line break, cells that no spreadsheet writes, and a row with a marker after a tab under `--inline-commented`.
7. While Ctrl-Z has my run suspended, my calculation is suspended too. Suspending and resuming, with no edit, never costs me a restart.
8. A file that isn't one of my inputs never causes a restart or a stale result, and writing to it never stops my inputs from being watched.
9. `--keep N` never removes or changes any of my N newest results, or anything that isn't part of a result.
10. `**` never hands my calculation a file by going into a folder that's named as a result.
11. A current result has what my calculation wrote to standard output and `{out}`, byte for byte. This leaves out what's written to the old path of a results folder that's moved away and back.

## Other rules
### Waiting and restarting
- The first attempt starts as soon as its inputs have all been read, with no wait for edits to settle.
- A change that comes while the copies for a restart are being made starts the wait over.
- A calculation that fails is restarted only if a change was seen.

### Saves and readings
- An input has to be a regular file, or lead to one. One that's found missing or unreadable for over half a second has changed.
- Saves with no pause between them share one save's half second. A file that a program keeps open for writing is read as it stands, half a second after a write.
- Saves that come too fast to read always count as a change if the first went unread for over a second.
- While one input is being read or copied, those of up to 4 MiB are still looked at, and so is any that's missing or emptied. Larger ones wait their turn, and a restart waits for the reading to end.
- Asking Linux whether an input has a writer takes a brief lease on it. A program that opens it for writing at that instant, without blocking, is told to try again.
- When Linux drops events, an input with no new dates on its file or links isn't read again until the end. If it drops them twice running, it's taken to go on dropping them for a quarter of a second.
- An edit between the calculation's end and the result's `checked` time counts as during the run, even if that input had already been read once more. So does a file that joins a pattern while the last readings are being taken, even after `checked`.
- Touches are logged, but aren't listed in inputs.json.

### Comments and quotes
- In a commented file, the kind of line ending, a missing last one and a UTF-8 byte-order mark don't matter. Under `--inline-commented`, nor do unquoted spaces after a line's last value, though a tab there does.
- A double quote begins a field at the start of a line or a word, or after a tab or one of `, ; | : = ( [ {`. But between a space and a blank, a bracket or the line's end, it's an inch mark. Single quotes only last until the end of their line.
- After a quote that may be an apostrophe or an inch mark, or that follows a backslash, a marker isn't an inline comment if the same kind of quote comes both before and after it. A quote at the start of a word, as in `'90s`, counts as open, even if it's never closed.
- A backslash doesn't keep a field open, so a lone `\"` closes it, as in `"C:\"`. A file with `\""` in it is read both as if that ended a string, and as a spreadsheet's export if it could be one. A comment then has to be one both ways.

### Declarations and patterns
- A file that's declared twice is held to the stricter declaration, and is listed once for each. A pattern that's declared twice still hands over each member once.
- A name that begins with a dot is only matched by one that does, so `*.csv` doesn't match `.csv`. Every name in a pattern but `**` follows links.
- `**` gives no warning when it passes over a folder with a name such as `result-2026`. A file with such a name is matched like any other.
- A link to a folder, a pipe or a device isn't a member. A link to a file in a result is, and so is a file of my own in the results folder.
- A member that's a broken link or unreadable is waited for like any input. One that's replaced by a folder or a pipe has been removed.
- A member that leaves and comes back during a stale run keeps its starting version, and gets edits of kind `gone` and `added`.
- I'm warned of a folder that I may not list. I'm also warned of one that I may not enter, or a link that leads through one, if a member could be there.
- If a pattern's folder can't be searched for any reason but its permissions, no attempt starts. If that's so at the last look, for half a second, the run ends with exit code 2 in place of a current result.
- `{copy:FILE}` needs FILE to be declared by name, even if it's a member. A pattern with `..` after a star can't be copied.
- In a run with no pattern, `{files:TEXT}` and `{folder:TEXT}` are plain text, unless TEXT has a star or is a declared input.
- A copy's mode lets nobody read it whom the input's own mode keeps out.

### The calculation's processes
- The calculation runs in the current folder, with no standard input, and shares freshrun's standard error.
- It has ended when all its processes have. If any outlives the program by more than the grace period, it's killed, and the calculation has failed.
- SIGINT, SIGTERM and SIGHUP stop the calculation, and then end freshrun by that signal, with no result.
- Ctrl-Z suspends the calculation by SIGSTOP, so it can't refuse. That includes one that's cleaning up after SIGTERM.
- Time that's spent suspended doesn't count against `--grace` or `--max-wait`. But once freshrun has itself been told to end, it has only `--grace` and five more seconds, suspended or not.
- Ctrl-Z does nothing where no shell would offer `fg`: inside `$(…)`, or if freshrun's job leads its terminal's session, as under `ssh -t`.

### Results
- The results folder has to be on a disk that has symbolic links.
- A crash can leave a whole result that last-good doesn't yet lead to.
- For `--keep`, a result is a folder that's named just as freshrun would name it. So `result-7` and `result-00007` aren't results, and nor is a file or a link of any name.
- If two results have the same number, and one is among the N newest, both stay.
- A file that I put in an old result goes with it, even if I declared it as an input.

### Moved folders
- A moved results folder gives exit code 2 even if the calculation failed, unless a link leads from its old path to its new place. If it's only moved as the result is being made, the result goes with it, but its old path is printed.
- Renaming the job's folder between attempts does no harm, if `--results` still leads to the results folder. If it doesn't, the run ends with exit code 2.
- If the working folder is moved, an input whose path begins with `..` is only found to have changed by the look twice a second.
- A draft whose stdout.txt has been removed or replaced makes no result, and the run ends with exit code 2.
