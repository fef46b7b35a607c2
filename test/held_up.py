#!/usr/bin/env python3
"""Stops the referee for longer than a turn, as Ctrl-Z or a busy machine would, and resumes it."""
import random
import signal
import subprocess
import time
from harness import command, expect, player

signal.alarm(120)
player("shepherd", "print(turn, 'quiet')")
player("dog", "print(turn, 'stay')")

with open("replay", "w") as replay:
    referee = subprocess.Popen(command(f"--fast --turns {10**9} --time 1s --grace 30s"), stdout=replay)
try:
    time.sleep(1)

    # Turns take well under a millisecond, so the stops fall in every part of one.
    for _ in range(20):
        time.sleep(random.uniform(0.01, 0.03))
        referee.send_signal(signal.SIGSTOP)
        time.sleep(1.1)
        referee.send_signal(signal.SIGCONT)
    time.sleep(0.1)
    expect(referee.poll(), None)
finally:
    referee.kill()
    referee.wait()

with open("replay") as replay:
    lines = replay.readlines()
assert len(lines) > 20, lines
expect([line for line in lines if "lost the turn" in line], [])
