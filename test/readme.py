#!/usr/bin/env python3
# Runs README.md's example and its repair steps, as they're shown there.
import os
import re
import subprocess
import textwrap
import zlib
from pathlib import Path

README = (Path(__file__).parent.parent / "README.md").read_text()

os.symlink(os.environ["PROGRAM"], "scorer")
os.environ["PATH"] = os.getcwd() + os.pathsep + os.environ["PATH"]


# The text under the heading, with any subsections.
def section(heading):
    level = heading.count("#")
    return re.split(rf"\n#{{1,{level}}} ", README.split(f"\n{heading}\n")[1])[0] + "\n"


# Each command in the section, with the output that's shown below it.
def steps(heading):
    found = re.findall(r"^    \$ (.*)\n((?:    [^$].*\n)*)", section(heading), re.MULTILINE)
    assert found, heading
    return [(line, textwrap.dedent(output)) for line, output in found]


def run(folder, line, exit_code=0):
    outcome = subprocess.run(line, shell=True, cwd=folder, capture_output=True, text=True)
    assert outcome.returncode == exit_code, outcome
    return outcome


def follow(folder, heading):
    return [run(folder, line).stdout for line, _ in steps(heading)]


def folder_with_singles(name, count):
    folder = Path(name)
    folder.mkdir()
    run(folder, "scorer game start" + " && scorer game ball 1" * count)
    return folder


def expect_report(folder, heading):
    assert section(heading).startswith("    " + run(folder, "scorer game check", 4).stderr)


def expect_new_checkpoint(folder):
    assert run(folder, "scorer game ball 4").stderr == ""
    assert run(folder, "scorer game check").stdout.endswith("from the checkpoint after over 1\n")


def test_example():
    os.mkdir("empty")
    for line, shown in steps("## Scoring an innings"):
        outcome = run("empty", line)
        assert (outcome.stdout, outcome.stderr) == (shown, ""), outcome


def test_damaged_log(count):
    folder = folder_with_singles(f"damaged {count}", count)
    damaged = bytearray((folder / "game/balls.log").read_bytes())
    damaged[12 * 16 + 8] ^= 1  # This is in the runs of entry 13.
    (folder / "game/balls.log").write_bytes(damaged)
    expect_report(folder, "### The log is damaged")

    outputs = follow(folder, "### The log is damaged")
    assert outputs[-1].startswith("ok: 16/0 in 2.1 overs (13 balls)"), outputs
    assert (folder / "game.damaged/balls.log").read_bytes() == damaged


def test_wrong_checkpoint():
    folder = folder_with_singles("wrong", 6)
    body = bytearray((folder / "game/checkpoints").read_bytes()[:-4])
    body[16] ^= 1  # This is in the runs.
    (folder / "game/checkpoints").write_bytes(body + zlib.crc32(body).to_bytes(4, "little"))
    expect_report(folder, "### A checkpoint is wrong")

    follow(folder, "### A checkpoint is wrong")
    expect_new_checkpoint(folder)


def test_unreadable_checkpoints():
    folder = folder_with_singles("unreadable", 6)
    run(folder, "rm game/checkpoints && mkdir game/checkpoints")
    run(folder, "scorer game check", 3)

    follow(folder, "### The checkpoints can't be read or updated")
    expect_new_checkpoint(folder)


test_example()
test_damaged_log(14)
test_damaged_log(20)  # Here a checkpoint was made from entries that are cut off.
test_wrong_checkpoint()
test_unreadable_checkpoints()
