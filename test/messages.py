#!/usr/bin/env python3
"""Checks which of real programs' messages are shown, beside a replay or a scorecard."""
import fcntl
import os
import signal
import subprocess
import time
from harness import PATIENT, check, expect, play, player, playing

# A line for a program, which leaves more in its pipe than the referee reads at once.
FLOOD_THEN_REASON = ("import fcntl; F_SETPIPE_SZ = 1031; fcntl.fcntl(2, F_SETPIPE_SZ, 1 << 19); "
                     "os.write(2, b'1234567\\n' * 60000 + b'crashed\\n')")


@check
def a_turns_messages_come_just_above_its_line():
    player("shepherd", "print('look', turn, file=sys.stderr); print(turn, 'quiet')")
    player("dog", "print('sniff', turn, file=sys.stderr); print(turn, 'stay')")
    # The time is five times the usual, so that a busy machine costs no turn.
    expect(play("--turns 2 --time 1s", seed=20, stderr=subprocess.STDOUT).stdout.splitlines(), [
        "Seed 20: 6 sheep, 2 turns, 12 whistles.",
        "shepherd: look 1",
        "dog: sniff 1",
        "turn 1 | shepherd kept quiet | dog stayed | 0 penned",
        "shepherd: look 2",
        "dog: sniff 2",
        "turn 2 | shepherd kept quiet | dog stayed | 0 penned",
        "Penned 0 of 6 sheep in 2 turns, with 0 whistles.",
        "Score: 0",
    ])


@check
def a_crash_ends_the_game_and_its_author_sees_why():
    player("shepherd", "print(turn, ['low'][turn - 1])")
    result = play(PATIENT, exit_code=1)
    assert "stopped on turn 2, because the shepherd exited with code 1." in result.stdout, result
    assert result.stderr.endswith("shepherd: IndexError: list index out of range\n"), result


@check
def a_crash_is_explained_from_behind_a_flood_that_is_still_in_the_pipe_at_the_last_reply():
    player("shepherd", f"""
        {FLOOD_THEN_REASON}
        print(turn, 'quiet')
        sys.exit(1)
    """)
    line = "shepherd: 1234567\n"
    gap = "shepherd: (some of this turn's messages are left out)\n"
    expect(play(f"{PATIENT} --turns 1").stderr, line * 512 + gap + line * 511 + "shepherd: crashed\n")


@check
def beside_a_scorecard_each_crash_is_explained_and_the_partners_messages_stay_hidden():
    # They stay hidden even though this shepherd would exit politely.
    player("shepherd", """
        import signal
        signal.signal(signal.SIGTERM, lambda *_: sys.exit())
        print('thinking', file=sys.stderr)
        print(turn, 'quiet')
    """)
    player("dog", """
        print(turn, 'stay')
        [0][turn - 1]
    """)
    result = play(f"{PATIENT} --games 3", exit_code=1)
    expect(result.stderr.count("dog: Traceback"), 3)
    expect(result.stderr.count("list index out of range"), 3)
    assert "thinking" not in result.stderr and "dog: " not in result.stdout, result


@check
def beside_a_scorecard_a_crash_with_the_last_reply_is_explained_before_it_is_noticed():
    # To be sure that it isn't noticed, the referee is held up until the dog has gone, and its lock with it.
    player("dog", f"""
        import fcntl
        lock = open('lock', 'w')
        fcntl.flock(lock, fcntl.LOCK_EX)
        os.mkdir('ready')
        while not os.path.exists('go'):
            time.sleep(0.01)
        {FLOOD_THEN_REASON}
        print(turn, 'stay')
        os._exit(1)
    """)
    options = f"{PATIENT} --no-sandbox --turns 1 --games 1"
    with playing(options, stdout=subprocess.PIPE, stderr=subprocess.PIPE) as referee:
        while not os.path.exists("ready"):
            time.sleep(0.01)
        referee.send_signal(signal.SIGSTOP)
        os.mkdir("go")
        with open("lock") as lock:
            fcntl.flock(lock, fcntl.LOCK_EX)
        referee.send_signal(signal.SIGCONT)
        expect(referee.communicate()[1].splitlines()[-1:], [b"dog: crashed"])
        expect(referee.returncode, 0)
