# Notes

## Open questions about the spec
- **What if a save is overwritten before it can be read?** Linux says that a file was saved, and not what it held, so "even one later undone" and "comment-only edits don't cause restarts" can pull against each other. Saves that come too fast to read one by one are judged by how they end. If they end in edited comments, they're taken for comment edits. If they end in the same bytes as before, they're taken for a change that was undone. If the wrapper had fallen over a second behind, they always count as a change.
- **Is the middle of a save a change?** Many editors empty the file, or move it aside, for a moment. Counting that would make their comment edits cause restarts, so a save gets half a second to finish. A calculation that reads the file in that moment could still get part of it, unless it's given a copy.
- **Is a stale result a good one?** Here it isn't. It's kept under its own name, and the last good result stays.

## Rules that must always hold
1. A result is never labeled current if a meaningful change was seen during its run, even one later undone.
2. Touching a file, or editing only the comments of a file that's marked that way, doesn't restart my calculation or make its result stale.
3. An attempt that was abandoned, failed or went stale never replaces my last good result, and nor does a crash damage it.
4. My calculation is never restarted more often than I allowed, or before my edits have settled.
5. Every result comes with a list of the exact input versions that it reflects.
