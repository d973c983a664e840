#!/usr/bin/env python3
# Tests how the built program takes turns: with eight scorers at once, with a log that's moved while
# a command waits, and with a command that's stalled on its report of a lost end.
import fcntl
import os
import subprocess
import time
from concurrent.futures import ThreadPoolExecutor

from helpers import PROGRAM, run, score_of


def test_scorers_at_once():
    run("shared", "start")

    def bowl(index):
        if index % 4 == 0:  # As after a killed command, the log is then replaced with a copy.
            open("shared/balls.log.unsynced", "a").close()
        return run("shared", "ball", "1")

    with ThreadPoolExecutor(8) as pool:
        replies = list(pool.map(bowl, range(80)))

    expected = [f"saved ball {n}: " + score_of([(1, [])] * n) for n in range(1, 81)]
    assert sorted(replies) == sorted(expected), replies
    assert run("shared", "check").endswith("replays 2 balls from the checkpoint after over 13\n")


def test_log_moved_during_wait():
    run("moved", "start")
    with open("moved/balls.log") as log:
        fcntl.flock(log, fcntl.LOCK_EX)
        process = subprocess.Popen([PROGRAM, "moved", "ball", "4"], stderr=subprocess.PIPE)
        time.sleep(0.5)
        os.rename("moved/balls.log", "moved.log")

    assert process.communicate()[1] == b"scorer: no innings has been started there\n"
    assert process.returncode == 1 and os.listdir("moved") == []


def test_report_that_nobody_reads(folder, is_killed):
    run(folder, "start")
    for _ in range(6):
        run(folder, "ball", "1")
    os.truncate(f"{folder}/balls.log", 2 * 16)

    reader, writer = os.pipe()
    room = fcntl.fcntl(writer, fcntl.F_GETPIPE_SZ)
    os.write(writer, bytes(room))
    command = [PROGRAM, folder, "ball", "1"]
    process = subprocess.Popen(command, stdout=subprocess.PIPE, stderr=writer)
    while process.poll() is None and os.path.getsize(f"{folder}/balls.log") == 2 * 16:
        time.sleep(0.01)

    # The ball is stuck on its report, but keeps neither this command nor the news from anyone.
    checked = subprocess.run([PROGRAM, folder, "check"], capture_output=True, timeout=30)
    assert checked.returncode == 4 and b"it has 3 entries" in checked.stderr, checked
    if is_killed:
        process.kill()
        process.wait()
        assert subprocess.run(checked.args, capture_output=True).stderr == checked.stderr
    else:
        os.read(reader, room)
        assert process.communicate()[0].startswith(b"saved ball 3") and process.returncode == 0
        assert b"it has 2 entries" in os.read(reader, room)
        assert run(folder, "check").startswith("ok: 3/0")


test_scorers_at_once()
test_log_moved_during_wait()
test_report_that_nobody_reads("unread", is_killed=True)
test_report_that_nobody_reads("read late", is_killed=False)
