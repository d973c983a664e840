# Reviews

## 2027-01-06, at 51564e6 (after `over`)
**No bug found.** Tried on the built program:

- About 280 random innings against a separate model, with `score`, `history`, `check` and every finished over compared after each ball or correction. Between commands, the checkpoints were made stale, mixed, holed or cut, and the log was torn or restored from a backup.
- A kill and an I/O error at each file call of `ball`, `amend`, `insert` and `remove` (1,900 runs), and eight writers at once with real kills. No acknowledged ball was lost or repeated. Power cuts weren't tried.
- The log moved or replaced at each point where `ball` opens a file, doubled, cut short, damaged and at a size limit. Links, pipes and folders in each file's place. `balls` piped into `amend`.
- Numbers at and past their limits, odd folder names, one innings inside another, and a closed or full output.
- A million balls of 65,535 runs, with 100,000 amendments, with a thousand insertions and removals in the middle, and as one over of wides. The slowest command took 1.8 s.

### For the owner to decide
README.md or NOTES.md names each of these gaps. Each was seen, and could hurt a scorer. The worst is first.

1. **Saved entries since the last checkpoint can go without a word.** After 8 balls and `amend 7 6`, flip one bit of the log's last entry. `check` says "ok" with the old score, and the next ball overwrites the amendment. With 11 balls and the log cut to 6, `check` says "ok" too. Should it at least mention a bad last entry?
2. **One more ball ends the report of a lost end.** With 18 balls and the log cut to 8, `ball 1` warns once and exits with 0, and from then on `check` says "ok". Before that, `balls` gives no warning, and `over 3` says only "there's no finished over 3", just when the scorer is comparing books.
3. **Scoring goes on over earlier damage, and deleting `checkpoints` is then not safe.** With 14 balls, flip a bit in entry 3. `ball` and `score` work with no warning, though `balls`, `history`, `check` and `amend 3` exit with 4. Delete `checkpoints`, which README.md calls safe, and `score` and `ball` exit with 4 as well. No command repairs the log.
4. **A log that's moved or replaced at the wrong instant isn't noticed.** Moved just before `ball` opens it, a new log gets "saved ball 1" and the checkpoints are discarded, with a warning of a lost end. A backup that's renamed into place while `ball` copies the log after a crash is overwritten by that copy, with no warning.
5. **`check` doesn't vouch for `over`.** With 20 balls, set over 1's checkpoint to 99 runs and give it the right checksum. `over 1` shows 99/0 and `over 2` shows "-76 runs", while `check` says "ok". This takes a forgery, or damage that CRC-32 misses.
6. **Overlapping `check`s keep a ball out.** With four loops of `check` on a million balls, `ball` waited 7 s, until they stopped.
