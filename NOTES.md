# Notes

## Rules that must always hold
1. A result is never labeled current if a meaningful change was seen during its run, even one later undone.
2. Touching a file, or editing only the comments of a file that's marked that way, doesn't restart my calculation or make its result stale. The exception is while Linux drops events, when either may count as a change.
3. An attempt that was abandoned, failed or went stale never replaces my last good result, and nor does a crash damage it.
4. My calculation is never restarted more often than I allowed, or before my edits have settled.
5. Every result comes with a list of the exact input versions that it reflects.
6. A change inside a quoted cell, or in the rest of its row, is never taken for a comment edit.
7. While Ctrl-Z has my run suspended, my calculation is suspended too.
8. Suspending and resuming, with no edit, never costs me a restart.
9. A result is never labeled current if a file was seen to join or leave one of my patterns during its run, even if that was later undone.
10. The members that my calculation is handed are exactly those that its result lists with a starting version for that pattern.
11. A file that isn't one of my inputs never causes a restart or a stale result.
12. `--keep N` never removes or changes any of my N newest results.
13. It never removes or changes anything that isn't part of a result.
14. `**` never hands my calculation a file by going into a folder that's named as a result.
15. A current result has what my calculation wrote to standard output and `{out}`, byte for byte.
16. Writing to files that aren't inputs never stops my inputs from being watched.

## Other rules
- The first attempt starts at once. Only restarts wait for edits to settle, and touches and comment edits don't lengthen that wait.
- Saves too fast to read are judged by how they end. If they end in edited comments, they're comment edits. If they end in the same bytes as before, they're a change that was undone. If the first went unread for over a second, they always count as a change.
- A save gets half a second to finish, with no option for it, and saves with no pause between them share that time.
- A change that comes while the copies for a restart are being made starts the wait over.
- An input has to be a regular file, or lead to one. One that's found missing or unreadable for over half a second has changed.
- While one input is being read or copied, those of up to 4 MiB are still looked at, and so is any that's missing or emptied. Larger ones wait their turn, and a restart waits for the reading to end.
- A file that a program keeps open for writing is read as it stands, half a second after a write.
- Asking Linux whether an input has a writer takes a brief lease on it. A program that opens it for writing at that instant, without blocking, is told to try again.
- If the working folder is moved, an input whose path begins with `..` is only found to have changed by the look twice a second.
- If Linux drops events, that counts as a change to each input whose file or links have new dates. Other inputs aren't read again until the end. A folder that's swapped and put back meanwhile may be missed.
- If Linux drops events twice running, it's taken to go on dropping them for a quarter of a second.
- However busy other files are, with a few small inputs, a change or a member that stays for two seconds is noticed in that time, and a run ends within two seconds of its calculation.
- In a commented file, blank lines matter. The kind of line ending, a missing last one and a byte-order mark don't. Under `--inline-commented`, nor do unquoted spaces after a line's last value, though a tab there does.
- After a quote that may be an apostrophe or an inch mark, or that follows a backslash, a marker isn't an inline comment if the same kind of quote comes both before and after it. A quote at the start of a word, as in `'90s`, counts as open, even if it's never closed.
- A double quote begins a field at the start of a line, after one of `, ; | : = ( [ {` or a tab, or at the start of a word. Single quotes only last until the end of their line.
- The kind of line break doesn't matter inside a quoted cell either, so rule 6 leaves out a change from CR LF to LF there.
- Rule 6 also leaves out cells that no spreadsheet writes. A quote between a space and a blank, a bracket or the line's end is an inch mark, as in `7, " Hall`, and a lone `\"` closes its field, as in `"C:\"`.
- Under `--commented`, a line with a tab both before and after its marker is data, even if it was meant as an indented comment, and a quote in it can open a field. Under `--inline-commented` it's a comment, so rule 6 leaves it out there.
- A backslash doesn't keep a field open. A file with `\""` in it is read both as if that ended a string, and as a spreadsheet's export if it could be one. A comment then has to be one both ways.
- A file that's declared twice is held to the stricter declaration, and is listed once for each. A pattern that's declared twice still hands over each member once.
- A name that begins with a dot is only matched by one that does, so `*.csv` doesn't match `.csv`. Every name in a pattern but `**` follows links.
- A folder that I may not list is passed over, with a warning that names it, once in each run. So is one that I may not enter, or a link that leads through one, if a member could be there.
- `rooms/**` has no members, since `**` only matches folders.
- `**` also passes over a folder of my own with a name such as `result-2026`, with no warning. A file with such a name is matched like any other.
- A folder that came and went before it could be listed is no change, so rule 9 leaves out what was in it.
- A link to a folder, a pipe or a device isn't a member. A link to a file in a result is, and so is a file of my own in the results folder.
- A member that's a broken link or unreadable is waited for like any input. One that's replaced by a folder or a pipe has been removed.
- A file that joins a pattern while the last readings are being taken counts as during the run, even after `checked`.
- A member that leaves and comes back during a stale run keeps its starting version, and gets edits of kind `gone` and `added`.
- If a pattern's folder can't be searched for any reason but its permissions, no attempt starts. If that's so at the last look, for half a second, the run ends with exit code 2 in place of a current result.
- `{copy:FILE}` needs FILE to be declared by name, even if it's a member. A pattern with `..` after a star can't be copied.
- In a run with no pattern, `{files:TEXT}` and `{folder:TEXT}` are plain text, unless TEXT has a star or is a declared input.
- Touches are logged, but aren't listed in inputs.json.
- An edit between the calculation's end and the result's `checked` time counts as during the run, even if that input had already been read once more.
- A calculation that fails is restarted only if a change was seen. Otherwise its output is kept until the next run.
- A calculation has ended when all its processes have. If any outlives the program by more than the grace period, it's killed, and the calculation has failed.
- The calculation runs in the current folder, with no standard input, and shares the wrapper's standard error.
- SIGINT, SIGTERM and SIGHUP stop the calculation, and then end the wrapper by that signal, with no result.
- Ctrl-Z suspends the calculation by SIGSTOP, so it can't refuse. That includes one that's cleaning up after SIGTERM.
- Time that's spent suspended doesn't count against `--grace` or `--max-wait`. But once the wrapper has itself been told to end, it has only `--grace` and five more seconds, suspended or not.
- Ctrl-Z does nothing where no shell would offer `fg`: inside `$(…)`, or if the wrapper's job leads its terminal's session, as under `ssh -t`.
- A stale result never becomes the last good one. It's kept under its own name.
- A crash can leave a whole result that last-good doesn't yet lead to.
- Results are only removed by a run with `--keep N` that has made one. It keeps the N with the highest numbers, current or stale, and the last good one.
- The last good result outlives N stale ones. It stays beside them until a current result takes its place.
- A result that I've renamed doesn't hold on to its number. If I rename the only one that `--keep 1` has left, the next is result-0001.
- For `--keep`, a result is a folder that's named just as freshrun would name it. So `result-7` and `result-00007` aren't results, and nor is a file or a link of any name.
- If two results have the same number, and one is among the N newest, both stay.
- An old result goes with all that's in it, even a file that I put there or declared as an input.
- A result that can't be removed is logged, and changes neither standard output nor the exit code.
- A result is never left half removed under its own name. What a failure, a signal or a crash leaves of one is in `.freshrun/`, and the next `--keep` that makes a result tries again, whatever its N.
- The results folder has to be on a disk that has symbolic links.
- If the results folder isn't at the path that `{out}` gave when an attempt ends, the run ends with exit code 2, even if the calculation failed. A link from that path to its new place will do. If it's only moved after that, as the result is being made, the result goes with it, but its old path is printed.
- Rule 15 leaves out what's written to the old path of a results folder that's moved away, and is back by the end of the attempt.
- Renaming the job's folder between attempts does no harm, if `--results` still leads to the results folder. If it doesn't, the run ends with exit code 2.
- A draft whose stdout.txt has been removed or replaced makes no result, and the run ends with exit code 2.
- A copy of an input is read-only, and no more public than the input.
