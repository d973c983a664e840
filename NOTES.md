# Notes

## Open questions about the spec
- **Does a wide or a no-ball add its penalty run by itself?** Here it doesn't. The scorer gives all the runs that the delivery added, since the penalty differs between competitions. The spec says that these deliveries add runs, so one with 0 runs is refused.
- **Does an innings end?** The spec gives no end, so balls are accepted after the tenth wicket and after any number of overs.
- **Can an amendment remove a ball, or insert one that was missed?** Here it can't. It replaces the runs, the kind and the wicket of one ball, and no ball's number ever changes.
- **Should a log that has lost its end be reported?** Here it isn't. If the log is cut short or its last entry is damaged, acknowledged balls vanish, `check` says `ok`, and the next ball reuses a number. Where a checkpoint was made from the lost entries, the program could warn or refuse, but it would then do so for a restored backup too.
- **Should `score` show a ball that was never acknowledged?** Here it does, if a killed command wrote all of it, and a power cut can then still take it away. Readers could sync it first, or say that it's unconfirmed.
- **Should scoring go on over damage that's before the last checkpoint?** Here it does, with no warning, and only the checkpoints then hold the score. No command repairs a log. Checking all of it for each ball would undo what checkpoints are for.
- **Should checkpoints that can't be read stop the scoring?** Here they do, with exit code 3, until the file is deleted. The program could warn and replay the whole log.
- **Should a ball give up waiting, or go ahead of readers?** Here it waits without limit, and `check`s that keep overlapping can keep it out.
- **May the log be moved while a command is running?** Here it mustn't be. A `ball` that's waiting for its turn would begin a new log, and say `saved ball 1`.

## Rules that must always hold
1. Once I'm told that a ball or an amendment is saved, it's never lost, whenever the program is killed.
2. A half-written ball or amendment leaves no mark on the score.
3. The score I'm shown is the one I'd get by adding up every ball as it was last amended, even if an amendment has moved the ends of overs.
4. A checkpoint is never used once a ball in it has been amended, even if the crash came right after the amendment was saved.
5. An over is six legal balls. Wides and no-balls add their runs and wickets, but don't count toward the six.
6. Each finished over gets a checkpoint, and reopening replays only the balls since the last one.

## Other rules
- One ball can have from 0 to 65,535 runs, which is what an entry has room for.
- A batter can be out on any kind of ball.
- Only `start` creates an innings, and it refuses a folder that has one. So a mistyped name can't begin a second score.
- `start` also refuses a folder that has something called `checkpoints` or `balls.log.unsynced`, even if it's left from an innings whose log was deleted. Other files there are left alone.
- Commands on the same innings wait their turn.
- A bad last entry is taken to be half-written, and the next ball or amendment replaces it. Later damage to that one entry looks the same, and isn't reported.
- Any other bad entry is damage. A command that reads it exits with 4 and changes nothing. Only `check` and `balls` always read the whole log.
- `ball` and `amend` have to be able to make files in the folder. After one that was killed or failed, the next needs room for a copy of the log, and a hard link to the old log no longer follows it.
- If the checkpoints can't be written, the ball is still saved, and the command warns and exits with 0. After that or a crash, reopening replays from an earlier checkpoint until the next ball or amendment.
- If the checkpoints' file exists but can't be read, a command that needs it exits with 3.
- The log is the truth. If an older copy of it is restored, the checkpoints that came after that copy are ignored.
