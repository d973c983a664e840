#!/bin/sh
# Tests the output and exit codes of the built program, $PROGRAM. It runs in an empty folder.
set -eu

# Takes the expected exit code and output, and then the program's arguments.
expect() {
  expected="$1 $2"
  shift 2
  code=0
  output=$("$PROGRAM" "$@" 2>&1) || code=$?
  if [ "$code $output" != "$expected" ]; then
    echo "$*: expected '$expected', but got '$code $output'"
    exit 1
  fi
}

expect 1 'scorer: no innings has been started there' game score
expect 1 'scorer: no innings has been started there' game ball 1
expect 0 'started a new innings' game start
expect 0 'saved ball 1: 4/0 in 0.1 overs (1 ball)' game ball 4
expect 0 'saved ball 2: 5/0 in 0.1 overs (2 balls)' game ball 1 --wide
expect 0 'saved ball 3: 5/1 in 0.2 overs (3 balls)' game ball 0 --out
expect 0 'amended ball 2: 6/1 in 0.3 overs (3 balls)' game amend 2 2
expect 1 "scorer: there's no ball 4 to amend" game amend 4 2
expect 0 '6/1 in 0.3 overs (3 balls)' game score
expect 0 'inserted ball 1: 7/1 in 0.3 overs (4 balls)' game insert 1 1 --wide
expect 1 "scorer: there's no place for a ball 6" game insert 6 1
expect 0 'removed ball 4 (0 runs, out): 7/0 in 0.2 overs (3 balls)' game remove 4
expect 1 "scorer: there's no ball 4 to remove" game remove 4
expect 0 'amended ball 2: 2 runs (was 1 run, wide)
inserted ball 1: 1 run, wide
removed ball 4: 0 runs, out' game history

# Only the built program has limits, which add a paragraph if it follows a link out of the folder.
echo mine > outside
expect 0 'started a new innings' linked start
ln -s ../outside linked/checkpoints
link="\"linked/checkpoints\": it's a symbolic link, which isn't followed"
expect 0 "scorer: the checkpoints couldn't be read, so the whole log was replayed: $link
scorer: the ball is saved, but the checkpoints couldn't be updated: $link
saved ball 1: 4/0 in 0.1 overs (1 ball)" linked ball 4
expect 3 "scorer: $link" linked check
expect 1 "scorer: there's already an innings there" linked start
[ "$(cat outside)" = mine ]

# A report that can't be written leaves the checkpoints that show the loss.
expect 0 'started a new innings' cut start
for _ in 1 2 3 4 5 6; do "$PROGRAM" cut ball 1 > /dev/null; done
truncate -s 32 cut/balls.log
"$PROGRAM" cut ball 1 > saved 2> /dev/full
"$PROGRAM" cut ball 1 >> saved 2>&-
[ "$(cat saved)" = 'saved ball 3: 3/0 in 0.3 overs (3 balls)
saved ball 4: 4/0 in 0.4 overs (4 balls)' ]
expect 4 'scorer: the log has lost its end: it has 4 entries, but a checkpoint was made from 6' \
  cut check
