# Notes

## Open questions about the spec
None.

## Rules that must always hold
1. Once I'm told that a ball or a correction (an amendment, an insertion or a removal) is saved, it's never lost, whenever the program is killed.
2. A ball or a correction is wholly there or not there at all, so a half-written one leaves no mark on the score. It never loses, repeats, changes or reorders another ball.
3. Each score and each over that I'm shown is the one I'd get by adding up the balls as they now stand, whatever is left in the checkpoints, and even if a correction has moved the ends of overs.
4. A checkpoint is never used once a ball in it has been amended, removed or moved up by an insertion, even if the crash came right after the correction was saved.
5. An over is six legal balls. Wides and no-balls add their runs and wickets, but don't count toward the six.
6. Each finished over gets a checkpoint, an over that's no longer finished has none, and reopening replays only the balls since the last one.
7. If the last intact checkpoint shows that saved balls are gone, `check` never says "ok", and no score or over is shown without the report, unless standard error can't take it. A kill, a power cut, a half-written ball or a removal never brings that report.
8. No checkpoint that shows a lost end is discarded until the report has been written out. Checkpoints that couldn't be read are left as they are.
9. Trouble with the checkpoints alone never stops me scoring, and never harms the log. No command changes a file that `checkpoints` is a link to, except that the innings' own log still gets its new entries.
10. Balls are numbered from 1 with no gaps, and every command goes by the numbers that `balls` shows now.
11. `history` shows exactly the corrections that the score includes, oldest first, each with the number that its ball had at the time.
12. Looking up an over writes nothing.
13. When `check` says "ok", every `over` is right.

## Other rules
- One ball can have from 0 to 65,535 runs, and a wide or a no-ball with 0 runs is refused.
- A batter can be out on any kind of ball.
- For now an innings has no end. Balls are accepted after the tenth wicket and after any number of overs.
- An insertion at the very end scores as `ball` would, but it's still an insertion in `history` and `check`.
- No correction ever leaves `history` or `check`'s counts, even if it changed nothing, was undone, or was to a ball that has since been removed.
- Once there has been an insertion or a removal, `check` counts all three kinds of correction, even those that are 0.
- Only `start` creates an innings, so a mistyped name can't begin a second score.
- `start` refuses a folder that has something called `checkpoints` or `balls.log.unsynced`, even if it's left from an innings whose log was deleted. Other files there are left alone.
- Commands on the same innings wait their turn without limit, so `check`s that keep overlapping can keep a ball out.
- A command that's refused because its log went during its wait leaves the folder as it is. If another log has taken its place by then, the command works on that one.
- A command that reads a damaged entry exits with 4 and changes nothing. `balls` and `history` exit with 4 even if their output is lost too.
- Scoring goes on, with no warning, over damage that's before the last checkpoint. Only `check`, `balls` and `history` always read the whole log, and no command repairs it.
- `over` reads every entry since the checkpoints that it uses were made, as any might be a correction. So damage in a later over can stop it, even where `score` works.
- `ball` and the corrections have to be able to make files in the folder. After one that was killed or failed, the next needs room for a copy of the log, and a hard link to the old log no longer follows it.
- If the checkpoints can't be written, are locked by another program or have a second hard link, a ball or correction that would have changed them is still saved, and the command warns and exits with 0. The warning begins "the ball is saved", or for `remove`, "the removal is saved". After that or a crash, reopening replays from an earlier checkpoint until the next ball or correction.
- Checkpoints that aren't a plain file count as unreadable. With unreadable ones, `ball` and the corrections always warn that they couldn't be updated, too, and `check` exits with 4 if the log is damaged as well.
- `check` compares even a checkpoint that no command happens to reach, and a wrong position to replay from counts as a difference.
- A checkpoint can show a lost end if its own checksum is right, even if it's stale, out of place or from another innings.
- A ball or a correction that's waiting to write the report of a lost end keeps no other command out. If another has the innings or has added to it by the time it's written, the first warns that the checkpoints couldn't be updated, and the report may come again.
- `balls` and `history` never give that report, and show what the log still has.
- The warning of a bad last entry comes after any report of a lost end.
- A command that fails or is refused gives only its own error and no warning, even if the ball or the over that it names went with a lost end.
