#!/usr/bin/env python3
"""Stops the referee for longer than a turn, as Ctrl-Z or a busy machine would, and resumes it."""
import os
import random
import signal
import subprocess
import time
from concurrent.futures import ThreadPoolExecutor
from harness import command, expect, player

signal.alarm(120)
player("shepherd", "print(turn, 'quiet')")
player("dog", "print(turn, 'stay')")


def turns_lost_in_game(number):
    """Turns take well under a millisecond, so the stops fall in every part of one."""
    path = f"replay-{number}"
    options = f"--fast --turns {10**9} --time 1s --grace 30s"
    with open(path, "w") as replay, subprocess.Popen(command(options), stdout=replay) as referee:
        try:
            for _ in range(20):
                size = os.path.getsize(path)
                while os.path.getsize(path) < size + 1000:
                    expect(referee.poll(), None)
                    time.sleep(random.uniform(0.001, 0.01))
                referee.send_signal(signal.SIGSTOP)
                time.sleep(random.uniform(1.1, 1.2))
                referee.send_signal(signal.SIGCONT)
        finally:
            referee.kill()

    with open(path) as replay:
        return [line for line in replay if "lost the turn" in line]


with ThreadPoolExecutor(10) as pool:
    expect(sum(pool.map(turns_lost_in_game, range(10)), []), [])
