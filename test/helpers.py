# What the scripts here share for running the built program.
import os
import subprocess

PROGRAM = os.environ["PROGRAM"]


def run(*arguments):
    outcome = subprocess.run([PROGRAM, *arguments], check=True, capture_output=True, text=True)
    assert outcome.stderr == "", (arguments, outcome.stderr)
    return outcome.stdout


def score_of(balls):
    runs = sum(runs for runs, _ in balls)
    wickets = sum("--out" in flags for _, flags in balls)
    legal = sum("--wide" not in flags and "--no-ball" not in flags for _, flags in balls)
    noun = "ball" if len(balls) == 1 else "balls"
    return f"{runs}/{wickets} in {legal // 6}.{legal % 6} overs ({len(balls)} {noun})\n"
