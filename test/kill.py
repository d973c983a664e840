#!/usr/bin/env python3
# Kills the built program at random moments, and runs several copies of it at once.
import fcntl
import os
import random
import subprocess
import time
from concurrent.futures import ThreadPoolExecutor

PROGRAM = os.environ["PROGRAM"]


def run(*arguments):
    outcome = subprocess.run([PROGRAM, *arguments], check=True, capture_output=True, text=True)
    assert outcome.stderr == "", (arguments, outcome.stderr)
    return outcome.stdout


def score_of(balls):
    runs = sum(runs for runs, _ in balls)
    wickets = sum("--out" in flags for _, flags in balls)
    legal = sum("--wide" not in flags and "--no-ball" not in flags for _, flags in balls)
    noun = "ball" if len(balls) == 1 else "balls"
    return f"{runs}/{wickets} in {legal // 6}.{legal % 6} overs ({len(balls)} {noun})\n"


def words_for(ball):
    runs, flags = ball
    return ", ".join([f"{runs} run" + "s" * (runs != 1), *(flag[2:] for flag in flags)])


def test_kills():
    rng = random.Random(1)
    run("killed", "start")
    balls, history, delay = [], "", 0.005
    for step in range(1, 701):
        # No two balls have the same runs, so the score shows whether this command took effect.
        flags = rng.choice([[], [], [], [], ["--out"], ["--wide"], ["--no-ball", "--out"]])
        changed = list(balls)
        ball, delivery = (step, flags), [str(step), *flags]
        verb = rng.choice(["ball", "ball", "amend", "insert", "remove"]) if balls else "ball"
        index = rng.randrange(len(balls) + (verb in ("ball", "insert")))
        number = str(index + 1)
        if verb == "amend":
            changed[index] = ball
            command = [verb, number, *delivery]
            line = f"amended ball {number}: {words_for(ball)} (was {words_for(balls[index])})\n"
        elif verb == "insert":
            changed.insert(index, ball)
            command = [verb, number, *delivery]
            line = f"inserted ball {number}: {words_for(ball)}\n"
        elif verb == "remove":
            command = [verb, number]
            line = f"removed ball {number}: {words_for(changed.pop(index))}\n"
        else:
            changed.append(ball)
            command, line = [verb, *delivery], ""

        process = subprocess.Popen([PROGRAM, "killed", *command], stdout=subprocess.PIPE)
        time.sleep(delay * rng.uniform(0.5, 1.5))
        process.kill()
        acknowledged = process.communicate()[0] != b""
        assert process.returncode in (0, -9), (step, process.returncode)

        # This keeps the kills close to the end of the work, however fast the machine is.
        delay *= 0.9 if acknowledged else 1.05

        score = run("killed", "score")
        if score == score_of(changed):
            balls, history = changed, history + line
        else:
            assert not acknowledged and score == score_of(balls), (step, score)

        listed = [row.split(": ")[1] for row in run("killed", "balls").splitlines()]
        assert listed == [words_for(ball) for ball in balls], step
        assert run("killed", "history") == history, step

    assert len(balls) > 12, "too few commands were saved to test anything"
    assert run("killed", "check").startswith("ok: " + score_of(balls).strip())


def test_scorers_at_once():
    run("shared", "start")

    def bowl(index):
        if index % 4 == 0:  # As after a killed command, the log is then replaced with a copy.
            open("shared/balls.log.unsynced", "a").close()
        return run("shared", "ball", "1")

    with ThreadPoolExecutor(8) as pool:
        replies = list(pool.map(bowl, range(80)))

    expected = [f"saved ball {n}: " + score_of([(1, [])] * n) for n in range(1, 81)]
    assert sorted(replies) == sorted(expected), replies
    assert run("shared", "check").endswith("replays 2 balls from the checkpoint after over 13\n")


def test_log_moved_during_wait():
    run("moved", "start")
    with open("moved/balls.log") as log:
        fcntl.flock(log, fcntl.LOCK_EX)
        process = subprocess.Popen([PROGRAM, "moved", "ball", "4"], stderr=subprocess.PIPE)
        time.sleep(0.5)
        os.rename("moved/balls.log", "moved.log")

    assert process.communicate()[1] == b"scorer: no innings has been started there\n"
    assert process.returncode == 1 and os.listdir("moved") == []


def test_report_that_nobody_reads(folder, is_killed):
    run(folder, "start")
    for _ in range(6):
        run(folder, "ball", "1")
    os.truncate(f"{folder}/balls.log", 2 * 16)

    reader, writer = os.pipe()
    room = fcntl.fcntl(writer, fcntl.F_GETPIPE_SZ)
    os.write(writer, bytes(room))
    command = [PROGRAM, folder, "ball", "1"]
    process = subprocess.Popen(command, stdout=subprocess.PIPE, stderr=writer)
    while process.poll() is None and os.path.getsize(f"{folder}/balls.log") == 2 * 16:
        time.sleep(0.01)

    # The ball is stuck on its report, but keeps neither this command nor the news from anyone.
    checked = subprocess.run([PROGRAM, folder, "check"], capture_output=True, timeout=30)
    assert checked.returncode == 4 and b"it has 3 entries" in checked.stderr, checked
    if is_killed:
        process.kill()
        process.wait()
        assert subprocess.run(checked.args, capture_output=True).stderr == checked.stderr
    else:
        os.read(reader, room)
        assert process.communicate()[0].startswith(b"saved ball 3") and process.returncode == 0
        assert b"it has 2 entries" in os.read(reader, room)
        assert run(folder, "check").startswith("ok: 3/0")


test_kills()
test_scorers_at_once()
test_log_moved_during_wait()
test_report_that_nobody_reads("unread", is_killed=True)
test_report_that_nobody_reads("read late", is_killed=False)
