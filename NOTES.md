# Notes

## Open questions about the spec
None.

## Rules that must always hold
1. Once I'm told that a ball or a correction (an amendment, an insertion or a removal) is saved, it's never lost, whenever the program is killed.
2. A half-written ball or correction leaves no mark on the score.
3. The score I'm shown is the one I'd get by adding up the balls as they now stand, even if a correction has moved the ends of overs.
4. A checkpoint is never used once a ball in it has been amended, removed or moved up by an insertion, even if the crash came right after the correction was saved.
5. An over is six legal balls. Wides and no-balls add their runs and wickets, but don't count toward the six.
6. Each finished over gets a checkpoint, an over that's no longer finished has none, and reopening replays only the balls since the last one.
7. If the last intact checkpoint shows that saved balls are gone, `check` never says "ok", and no score is shown without the report, unless standard error can't take it.
8. A kill, a power cut, a half-written ball or a removal never brings that report.
9. Trouble with the checkpoints alone never stops me scoring, and never harms the log.
10. An insertion or a removal is wholly there or not there at all, and never loses, repeats, changes or reorders another ball.
11. Balls are numbered from 1 with no gaps, and every command goes by the numbers that `balls` shows now.
12. `history` shows exactly the corrections that the score includes, oldest first, each with the number that its ball had at the time.
13. `over` shows an over as its balls now stand, whatever is left in the checkpoints. Its line has a score, so rules 4 and 7 hold for it too.
14. Looking up an over writes nothing.
15. No command changes a file that `checkpoints` is a link to. If that's the innings' own log, it still gets its new entries, by rule 9.
16. No checkpoint that shows a lost end is discarded until the report has been written out. Checkpoints that couldn't be read are left as they are.
17. When `check` says "ok", every `over` is right.

## Other rules
- The runs given include the penalty, so a wide or a no-ball adds none by itself, and one with 0 runs is refused.
- One ball can have from 0 to 65,535 runs, which is what an entry has room for.
- A batter can be out on any kind of ball.
- For now an innings has no end. Balls are accepted after the tenth wicket and after any number of overs.
- A ball can be inserted at any number from 1 to one more than the number of balls. At the very end it scores as `ball` would, but it's still an insertion in `history` and `check`.
- No correction ever leaves `history` or `check`'s counts, even if it changed nothing, was undone, or was to a ball that has since been removed.
- Once there has been an insertion or a removal, `check` counts all three kinds of correction, even those that are 0.
- `score` and `history` show a ball or a correction that was wholly written but never acknowledged.
- Only `start` creates an innings, and it refuses a folder that has one. So a mistyped name can't begin a second score.
- `start` also refuses a folder that has something called `checkpoints` or `balls.log.unsynced`, even if it's left from an innings whose log was deleted. Other files there are left alone.
- Commands on the same innings wait their turn without limit, so `check`s that keep overlapping can keep a ball out.
- A command whose log goes while it waits is refused, and leaves the folder as it is. If another log has taken its place by then, the command works on that one.
- A bad last entry is taken to be half-written, and the next ball or correction replaces it. Later damage to that one entry looks the same, so every command that succeeds warns of it, after any report of a lost end. One that fails or is refused doesn't.
- Any other bad entry is damage. A command that reads it exits with 4 and changes nothing. Only `check`, `balls` and `history` always read the whole log. The last two exit with 4 even if their output is lost too.
- Scoring goes on, with no warning, over damage that's before the last checkpoint. `check` reports it, and no command repairs a log.
- `over` reads every entry since the checkpoints that it uses were made, as any might be a correction. So damage in a later over can stop it, even where `score` works.
- `ball` and the corrections have to be able to make files in the folder. After one that was killed or failed, the next needs room for a copy of the log, and a hard link to the old log no longer follows it.
- If the checkpoints can't be written, are locked by another program or have a second hard link, a ball or correction that would have changed them is still saved, and the command warns and exits with 0. The warning begins "the ball is saved", or for `remove`, "the removal is saved". After that or a crash, reopening replays from an earlier checkpoint until the next ball or correction.
- If the checkpoints exist but can't be read, are a symbolic link or aren't a plain file, `score`, `over`, `ball` and the corrections replay the whole log, warn and exit with 0. `ball` and the corrections then always warn that they couldn't be updated, too. `check` exits with 3, or with 4 if the log is damaged too.
- `check` compares each checkpoint that's intact, in its over's place, from this log and not stale, even one that no command happens to reach. A wrong position to replay from counts as a difference.
- The log is the truth. If an older copy of it is restored, the checkpoints that came after that copy aren't used for the score, but do bring the report of a lost end.
- For that report, a checkpoint is intact if its own checksum is right, even if it's stale, out of place or from another innings.
- A ball or a correction that's waiting to write that report keeps no other command out. If another has the innings or has added to it by the time it's written, the first warns that the checkpoints couldn't be updated, and the report may come again.
- `balls` and `history` never give that report, and show what the log still has.
- A `score`, `over`, `ball` or correction that fails or is refused gives only its own error, even if the ball or the over that it names went with a lost end. `check` reports a lost end ahead of damage further back in the log.
