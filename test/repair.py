#!/usr/bin/env python3
# Runs README.md's steps for a damaged log, as they're shown there.
import os
import subprocess
from pathlib import Path

readme = (Path(__file__).parent.parent / "README.md").read_text()
section = readme.split("## If the log is damaged\n")[1].split("\n## ")[0]
steps = [line.removeprefix("    $ ") for line in section.splitlines() if line.startswith("    $ ")]

os.symlink(os.environ["PROGRAM"], "scorer")
os.environ["PATH"] = os.getcwd() + os.pathsep + os.environ["PATH"]


def run(folder, line):
    return subprocess.run(line, shell=True, cwd=folder, check=True, capture_output=True).stdout


# With 20 balls, a checkpoint was made from entries that are cut off.
for count in 14, 20:
    folder = Path(str(count))
    folder.mkdir()
    run(folder, "scorer game start" + " && scorer game ball 1" * count)
    damaged = bytearray((folder / "game/balls.log").read_bytes())
    damaged[12 * 16 + 8] ^= 1
    (folder / "game/balls.log").write_bytes(damaged)

    outputs = [run(folder, step) for step in steps]
    assert outputs[-1].startswith(b"ok: 16/0 in 2.1 overs (13 balls)"), outputs
    assert (folder / "game.damaged/balls.log").read_bytes() == damaged
