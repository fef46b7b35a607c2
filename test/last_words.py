#!/usr/bin/env python3
"""Checks which of real programs' messages are shown beside a scorecard."""
import fcntl
import os
import signal
import subprocess
import time
from harness import command, expect, play, player

signal.alarm(120)

# A crash is explained in each game. A partner's messages stay hidden, even if it would exit politely.
player("shepherd", """
    import signal
    signal.signal(signal.SIGTERM, lambda *_: sys.exit())
    print('thinking', file=sys.stderr)
    print(turn, 'quiet')
""")
player("dog", """
    print(turn, 'stay')
    [0][turn - 1]
""")
result = play("--fast --time 30s --games 3", exit_code=1)
expect(result.stderr.count("dog: Traceback"), 3)
expect(result.stderr.count("list index out of range"), 3)
assert "thinking" not in result.stderr and "dog: " not in result.stdout, result

# It's explained even if it comes with the last reply, and the referee hasn't yet noticed the end.
# To be sure of that, the referee is held up until the dog has gone, and its lock with it.
player("dog", """
    import fcntl
    lock = open('lock', 'w')
    fcntl.flock(lock, fcntl.LOCK_EX)
    os.mkdir('ready')
    while not os.path.exists('go'):
        time.sleep(0.01)
    fcntl.fcntl(2, 1031, 1 << 19)  # F_SETPIPE_SZ
    os.write(2, b'1234567\\n' * 60000 + b'crashed\\n')
    print(turn, 'stay')
    os._exit(1)
""")
player("shepherd", "print(turn, 'quiet')")
options = "--fast --no-sandbox --time 30s --turns 1 --games 1"
with subprocess.Popen(command(options), stdout=subprocess.PIPE, stderr=subprocess.PIPE) as referee:
    while not os.path.exists("ready"):
        time.sleep(0.01)
    referee.send_signal(signal.SIGSTOP)
    os.mkdir("go")
    with open("lock") as lock:
        fcntl.flock(lock, fcntl.LOCK_EX)
    referee.send_signal(signal.SIGCONT)
    expect(referee.communicate()[1].splitlines()[-1:], [b"dog: crashed"])
    expect(referee.returncode, 0)
