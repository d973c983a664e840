#!/usr/bin/env python3
# Runs each command on an innings of a million balls, and prints how long it took. The log is
# written here from the layout that README.md gives, since a million commands would take too long.
import os
import shutil
import struct
import subprocess
import time
import zlib

BALLS = 1_000_000


def run(*arguments, warning="", exit_code=0):
    began = time.monotonic()
    command = [os.environ["PROGRAM"], "game", *arguments]
    outcome = subprocess.run(command, capture_output=True, text=True)
    print(f"{time.monotonic() - began:.3f} s: {' '.join(arguments)}")
    assert outcome.returncode == exit_code, (arguments, outcome.stderr)
    assert warning in outcome.stderr if warning else not outcome.stderr, (arguments, outcome.stderr)
    return outcome.stdout


def expect(arguments, ending, warning=""):
    output = run(*arguments.split(), warning=warning)
    assert output.endswith(ending + "\n"), (arguments, output[-200:])


def add_to_log(entries):
    with open("game/balls.log", "r+b") as log:
        checksum = int.from_bytes(log.read()[-4:], "little")
        for number, runs, code in entries:
            body = struct.pack("<QHc?", number, runs, code, False)
            checksum = zlib.crc32(body, checksum)
            log.write(body + struct.pack("<I", checksum))


def start_with_singles():
    run("start")
    add_to_log((number, 1, b"L") for number in range(1, BALLS + 1))


start_with_singles()
expect("score", "1000000/0 in 166666.4 overs (1000000 balls)")
expect("ball 4", "saved ball 1000001: 1000004/0 in 166666.5 overs (1000001 balls)")
expect("ball 0 --out", "saved ball 1000002: 1000004/1 in 166667.0 overs (1000002 balls)")
expect("score", "1000004/1 in 166667.0 overs (1000002 balls)")
expect("check", "reopening replays 0 balls from the checkpoint after over 166667")
expect("over 166667", "(balls 999997 to 1000002): 8 runs and 1 wicket, score 1000004/1")
expect("over 2", "over 2 (balls 7 to 12): 6 runs and 0 wickets, score 12/0")

# The last over but one gets a forged checkpoint, which the amendment below replaces.
with open("game/checkpoints", "r+b") as checkpoints:
    checkpoints.seek(-2 * 56, os.SEEK_END)
    body = bytearray(checkpoints.read(52))
    body[16] ^= 1
    checkpoints.seek(-52, os.SEEK_CUR)
    checkpoints.write(body + struct.pack("<I", zlib.crc32(body)))

assert run("check", warning="the checkpoint after over 166666 doesn't agree", exit_code=4) == ""

# Amending the first ball moves the end of every over.
shutil.copy("game/checkpoints", "stale")
expect("amend 1 2 --wide", "amended ball 1: 1000005/1 in 166666.5 overs (1000002 balls)")
expect("check", "reopening replays 5 balls from the checkpoint after over 166666")

# A crash just after that amendment would have left every checkpoint stale.
shutil.copy("stale", "game/checkpoints")
expect("score", "1000005/1 in 166666.5 overs (1000002 balls)")
expect("check", "reopening replays 1000002 balls from the start")
expect("over 2", "over 2 (balls 8 to 13): 6 runs and 0 wickets, score 14/0")
expect("balls", "ball 1000002 (166666.5): 0 runs, out")

# An entry near the end is damaged.
with open("game/balls.log", "r+b") as log:
    log.seek(999_990 * 16 + 8)
    log.write(b"\xff")

assert run("balls", warning="damaged at entry 999991", exit_code=4).count("\n") == 999_990

# The log loses its second half.
os.truncate("game/balls.log", 500_000 * 16)
lost = "the log has lost its end: it has 500000 entries, but a checkpoint was made from 1000002"
expect("score", "500000/0 in 83333.2 overs (500000 balls)", lost)
expect("ball 4", "saved ball 500001: 500004/0 in 83333.3 overs (500001 balls)", lost)
expect("check", "reopening replays 3 balls from the checkpoint after over 83333")

# The checkpoints are a link to the log, and then a folder.
os.remove("game/checkpoints")
os.symlink("balls.log", "game/checkpoints")
expect("ball 4", "saved ball 500002: 500008/0 in 83333.4 overs (500002 balls)", "checkpoints")
os.remove("game/checkpoints")
os.mkdir("game/checkpoints")
expect("score", "500008/0 in 83333.4 overs (500002 balls)", "checkpoints")

# A new innings has a thousand insertions and removals near the start, with a ball after each pair.
shutil.rmtree("game")
start_with_singles()
for pair in range(500):
    add_to_log([(1, 2, b"l"), (pair + 2, 0, b"R"), (BALLS + pair + 1, 0, b"L")])

expect("amend 1 2", "amended ball 1: 1000500/0 in 166750.0 overs (1000500 balls)")
expect("insert 1 4", "inserted ball 1: 1000504/0 in 166750.1 overs (1000501 balls)")
expect("remove 2", "removed ball 2 (2 runs): 1000502/0 in 166750.0 overs (1000500 balls)")
expect("ball 6", "saved ball 1000501: 1000508/0 in 166750.1 overs (1000501 balls)")
expect("score", "1000508/0 in 166750.1 overs (1000501 balls)")
expect("check", "with 1 amendment, 501 insertions and 501 removals\n"
       "reopening replays 1 ball from the checkpoint after over 166750")
expect("over 166750", "(balls 1000495 to 1000500): 0 runs and 0 wickets, score 1000502/0")
expect("over 1", "over 1 (balls 1 to 6): 14 runs and 0 wickets, score 14/0")
expect("balls", "ball 1000501 (166750.1): 6 runs")
expect("history", "removed ball 501: 1 run\namended ball 1: 2 runs (was 2 runs)\n"
       "inserted ball 1: 4 runs\nremoved ball 2: 2 runs")
