#!/usr/bin/env python3
"""Stops the referee for longer than a turn, as Ctrl-Z or a busy machine would, and resumes it."""
import os
import random
import signal
import time
from concurrent.futures import ThreadPoolExecutor
from harness import check, expect, playing


def turns_lost_in_game(number):
    """Turns take well under a millisecond, so the stops fall in every part of one."""
    path = f"replay-{number}"
    options = f"--fast --turns {10**9} --time 1s --grace 30s"
    give_up = time.monotonic() + 120  # The check's own time limit can't interrupt this thread.
    with open(path, "w") as replay, playing(options, stdout=replay) as referee:
        for _ in range(20):
            size = os.path.getsize(path)
            while os.path.getsize(path) < size + 1000:
                assert referee.poll() is None and time.monotonic() < give_up
                time.sleep(random.uniform(0.001, 0.01))
            referee.send_signal(signal.SIGSTOP)
            time.sleep(random.uniform(1.1, 1.2))
            referee.send_signal(signal.SIGCONT)

    with open(path) as replay:
        return [line for line in replay if "lost the turn" in line]


@check
def holding_up_the_referee_costs_no_turn():
    with ThreadPoolExecutor(10) as pool:
        expect(sum(pool.map(turns_lost_in_game, range(10)), []), [])
