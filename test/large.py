#!/usr/bin/env python3
# Runs each command on an innings of a million balls, and prints how long it took. The log is
# written here from the layout that README.md gives, since a million commands would take too long.
import os
import shutil
import struct
import subprocess
import time
import zlib

BALLS = 1_000_000


def run(*arguments):
    began = time.monotonic()
    command = [os.environ["PROGRAM"], "game", *arguments]
    output = subprocess.run(command, check=True, capture_output=True, text=True).stdout
    print(f"{time.monotonic() - began:.3f} s: {' '.join(arguments)}")
    return output


def expect(arguments, ending):
    output = run(*arguments.split())
    assert output.endswith(ending + "\n"), (arguments, output[-200:])


run("start")
with open("game/balls.log", "wb") as log:
    checksum = 0
    for number in range(1, BALLS + 1):
        body = struct.pack("<QHc?", number, 1, b"L", False)
        checksum = zlib.crc32(body, checksum)
        log.write(body + struct.pack("<I", checksum))

expect("score", "1000000/0 in 166666.4 overs (1000000 balls)")
expect("ball 4", "saved ball 1000001: 1000004/0 in 166666.5 overs (1000001 balls)")
expect("ball 0 --out", "saved ball 1000002: 1000004/1 in 166667.0 overs (1000002 balls)")
expect("score", "1000004/1 in 166667.0 overs (1000002 balls)")
expect("check", "reopening replays 0 balls from the checkpoint after over 166667")

# Amending the first ball moves the end of every over.
shutil.copy("game/checkpoints", "stale")
expect("amend 1 2 --wide", "amended ball 1: 1000005/1 in 166666.5 overs (1000002 balls)")
expect("check", "reopening replays 5 balls from the checkpoint after over 166666")

# A crash just after that amendment would have left every checkpoint stale.
shutil.copy("stale", "game/checkpoints")
expect("score", "1000005/1 in 166666.5 overs (1000002 balls)")
expect("check", "reopening replays 1000002 balls from the start")
expect("balls", "ball 1000002 (166666.5): 0 runs, out")
