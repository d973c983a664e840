# Reviews

## 2027-01-06, at 51564e6 (after `over`)
**No bug found.** Tried on the built program:

- About 280 random innings against a separate model, with `score`, `history`, `check` and every finished over compared after each ball or correction. Between commands, the checkpoints were made stale, mixed, holed or cut, and the log was torn or restored from a backup.
- A kill and an I/O error at each file call of `ball`, `amend`, `insert` and `remove` (1,900 runs), and eight writers at once with real kills. No acknowledged ball was lost or repeated. Power cuts weren't tried.
- The log moved or replaced at each point where `ball` opens a file, doubled, cut short, damaged and at a size limit. Links, pipes and folders in each file's place. `balls` piped into `amend`.
- Numbers at and past their limits, odd folder names, one innings inside another, and a closed or full output.
- A million balls of 65,535 runs, with 100,000 amendments, with a thousand insertions and removals in the middle, and as one over of wides. The slowest command took 1.8 s.

### For the owner to decide
README.md or NOTES.md names each of these gaps. Each was seen, and could hurt a scorer. The worst is first.

1. **Saved entries since the last checkpoint can go without a word.** After 8 balls and `amend 7 6`, flip one bit of the log's last entry. `check` says "ok" with the old score, and the next ball overwrites the amendment. With 11 balls and the log cut to 6, `check` says "ok" too. Should it at least mention a bad last entry?
2. **One more ball ends the report of a lost end.** With 18 balls and the log cut to 8, `ball 1` warns once and exits with 0, and from then on `check` says "ok". Before that, `balls` gives no warning, and `over 3` says only "there's no finished over 3", just when the scorer is comparing books.
3. **Scoring goes on over earlier damage, and deleting `checkpoints` is then not safe.** With 14 balls, flip a bit in entry 3. `ball` and `score` work with no warning, though `balls`, `history`, `check` and `amend 3` exit with 4. Delete `checkpoints`, which README.md calls safe, and `score` and `ball` exit with 4 as well. No command repairs the log.
4. **A log that's moved or replaced at the wrong instant isn't noticed.** Moved just before `ball` opens it, a new log gets "saved ball 1" and the checkpoints are discarded, with a warning of a lost end. A backup that's renamed into place while `ball` copies the log after a crash is overwritten by that copy, with no warning.
5. **`check` doesn't vouch for `over`.** With 20 balls, set over 1's checkpoint to 99 runs and give it the right checksum. `over 1` shows 99/0 and `over 2` shows "-76 runs", while `check` says "ok". This takes a forgery, or damage that CRC-32 misses.
6. **Overlapping `check`s keep a ball out.** With four loops of `check` on a million balls, `ball` waited 7 s, until they stopped.

## 2027-01-06, at 9b9cd71 (a second look at the same code)
**No bug found.** This review tried what the one above didn't, on the built program:

- Power cuts, simulated from the program's real file calls. 7,600 balls and corrections were run, ten in a row, mixed with kills, failed syncs and failures to take an entry back. About 52,000 states that a cut could leave were reopened, with unsynced writes lost, torn, zeroed or garbled, and unsynced names lost. `balls`, `score`, `over` and the next `ball` matched a separate model, `check` passed, and nothing acknowledged was lost.
- `start` killed or failing at each sync, and eight `start`s racing with balls. Ctrl-C and other signals during a wait. About 10,000 `over`s during insertions, removals and copies of the log.
- A disk with no locks or no sync, interrupted calls, too few file descriptors, output sent into the innings' own files, and a backup made of hard links.
- Flags that are repeated, negated, shortened or out of place.
- 3,000 commands beside the release before `over`. Output, exit codes and files were the same, and the times on a million balls were about the same.

### For the owner to decide
Each was seen, and could hurt a scorer. They're in addition to the six above, and the worst is first.

1. **One bad bit in the over in progress stops the match, and hides the good balls.** With 14 balls, flip a bit in entry 13. `score`, `ball`, `balls`, `history`, `over 1`, `amend 13 1` and `remove 13` all exit with 4, as NOTES.md allows. Nothing shows the 12 good balls, and README.md doesn't say how to go on. `scorer game score >> game/balls.log` is reported as damage too.
2. **A lost end can go without ever being reported.** With 18 balls and the log cut to 8, let one read of the checkpoints fail during `ball 1`. It warns only that they couldn't be read, and replaces them, and then `check` says "ok". README.md says that the loss can't be seen while they're unreadable, but not that it's then hidden for good. The report is also gone for good after a `ball` that's killed just after discarding them, or whose standard error is full. That last one shows the score and exits with 0.
3. **A ball destroys whatever file `checkpoints` leads to, without a word.** In an innings of 3 balls, make `checkpoints` a symbolic link to the log of a 4-ball innings in a subfolder. `ball 1` empties that log, and its `check` says "ok: 0/0". The same befalls a hard link to another log, a link to a backup in the folder, and a plain file of that name that's put there after `start`. Only the innings' own log, and a symbolic link out of the folder, are protected. Should any link be refused?
4. **Only the last intact checkpoint can show a loss.** After 18 singles and `amend 1 6`, put back the old checkpoints of overs 2 and 3, and cut the amendment off the log. `check` says "ok: 18/0", though over 1's checkpoint was made from 19 entries. That's how the ticket defined a lost end, but rule 7 in NOTES.md says "a checkpoint". It takes two separate faults.
