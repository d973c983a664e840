#!/usr/bin/env python3
# Kills the built program at random moments, and checks that no change is lost or left half done.
import random
import subprocess
import time

from helpers import PROGRAM, run, score_of


def words_for(ball):
    runs, flags = ball
    return ", ".join([f"{runs} run" + "s" * (runs != 1), *(flag[2:] for flag in flags)])


def test_kills():
    rng = random.Random(1)
    run("killed", "start")
    balls, history, delay = [], "", 0.005
    for step in range(1, 701):
        # No two balls have the same runs, so the score shows whether this command took effect.
        flags = rng.choice([[], [], [], [], ["--out"], ["--wide"], ["--no-ball", "--out"]])
        changed = list(balls)
        ball, delivery = (step, flags), [str(step), *flags]
        verb = rng.choice(["ball", "ball", "amend", "insert", "remove"]) if balls else "ball"
        index = rng.randrange(len(balls) + (verb in ("ball", "insert")))
        number = str(index + 1)
        if verb == "amend":
            changed[index] = ball
            command = [verb, number, *delivery]
            line = f"amended ball {number}: {words_for(ball)} (was {words_for(balls[index])})\n"
        elif verb == "insert":
            changed.insert(index, ball)
            command = [verb, number, *delivery]
            line = f"inserted ball {number}: {words_for(ball)}\n"
        elif verb == "remove":
            command = [verb, number]
            line = f"removed ball {number}: {words_for(changed.pop(index))}\n"
        else:
            changed.append(ball)
            command, line = [verb, *delivery], ""

        process = subprocess.Popen([PROGRAM, "killed", *command], stdout=subprocess.PIPE)
        time.sleep(delay * rng.uniform(0.5, 1.5))
        process.kill()
        acknowledged = process.communicate()[0] != b""
        assert process.returncode in (0, -9), (step, process.returncode)

        # This keeps the kills close to the end of the work, however fast the machine is.
        delay *= 0.9 if acknowledged else 1.05

        score = run("killed", "score")
        if score == score_of(changed):
            balls, history = changed, history + line
        else:
            assert not acknowledged and score == score_of(balls), (step, score)

        listed = [row.split(": ")[1] for row in run("killed", "balls").splitlines()]
        assert listed == [words_for(ball) for ball in balls], step
        assert run("killed", "history") == history, step

    assert len(balls) > 12, "too few commands were saved to test anything"
    assert run("killed", "check").startswith("ok: " + score_of(balls).strip())


test_kills()
