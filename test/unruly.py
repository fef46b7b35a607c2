#!/usr/bin/env python3
"""Plays real programs that stall, flood, stop reading and crash."""
import fcntl
import re
import signal
import subprocess
from harness import column, command, expect, install, play, player

SLOW = "lost the turn (too slow)"
signal.alarm(120)
player("shepherd", "print(turn, 'quiet')")

# A stall that's as long as several turns loses just one, and so does a garbled reply.
player("dog", """
    time.sleep(3.5 if turn == 2 else 0)
    print(turn, ['s', 'e', 'w', 'woof', 'n'][turn - 1])
""")
expect(column(play("--fast --turns 5 --time 1s --grace 30s"), "dog"),
       ["dog ran s", f"dog {SLOW}", "dog ran w", 'dog lost the turn (garbled: "4 woof")', "dog ran n"])

# An endless flood on both streams doesn't hold up the game, or cost the partner a turn.
player("dog", """
    print(turn, 'stay')
    while True:
        os.write(1, b'x' * 65536)
        os.write(2, b'y' * 65536)
""")
result = play("--fast --turns 3 --time 1s")
expect(column(result, "shepherd"), ["shepherd kept quiet"] * 3)
expect(column(result, "dog"), ["dog stayed"] + [f'dog lost the turn (no line end after "{"x" * 81}")'] * 2)
assert len(result.stderr) < 3 * 8300

# The game also goes on past a shepherd that lets its input fill up, or closes its pipes.
player("dog", "print(turn, 'stay')")
for closing in ["", "<&- >&- 2>&-"]:
    install("shepherd", f"#!/bin/sh\nexec sleep 60 {closing}\n")
    expect(column(play("--turns 300 --time 1ms --grace 0s"), "shepherd"), [f"shepherd {SLOW}"] * 300)

# A dog that's behind by more views than its pipe holds still gets all that the replay says it heard.
# It sleeps until 1,200 whistles have been blown, and quits once it has read that far.
player("shepherd", """
    if view[0] == 'whistles 0' and not os.path.islink('last-turn'):
        os.symlink(str(turn), 'last-turn')
    print(turn, ['high', 'low', 'rise', 'fall'][turn % 4])
""")
player("dog", """
    while not os.path.islink('last-turn'):
        time.sleep(0.05)
    with open('heard', 'a') as log:
        print(view[0], file=log)
    if turn == int(os.readlink('last-turn')):
        sys.exit()
""")
result = play(f"--no-sandbox --turns {10**9} --whistles 1200 --time 5ms --grace 0s", exit_code=1)
with open("heard") as log:
    received = [line.split()[1:] for line in log]
shown = [re.findall(r"heard (\w+)", cell) for cell in column(result, "dog")]
expect(sum(received, []), re.findall(r"whistled (\w+)", result.stdout))
expect(received[:len(shown)], shown[:len(received)])
expect(len(sum(received, [])), 1200)

# A crash ends the game, and its author gets to see why.
player("dog", "print(turn, 'stay')")
player("shepherd", "print(turn, ['low'][turn - 1])")
result = play("--fast --time 30s", exit_code=1)
assert "stopped on turn 2, because the shepherd exited with code 1." in result.stdout, result
assert result.stderr.endswith("shepherd: IndexError: list index out of range\n"), result

# They see it even if it's behind a flood that's still in the pipe when the game's last reply comes.
player("shepherd", """
    import fcntl
    fcntl.fcntl(2, 1031, 1 << 19)  # F_SETPIPE_SZ
    os.write(2, b'1234567\\n' * 60000 + b'crashed\\n')
    print(turn, 'quiet')
    sys.exit(1)
""")
line = "shepherd: 1234567\n"
gap = "shepherd: (some of this turn's messages are left out)\n"
expect(play("--fast --turns 1 --time 30s").stderr, line * 512 + gap + line * 511 + "shepherd: crashed\n")

player("shepherd", "os.kill(os.getpid(), 9)")
result = play("--fast --no-sandbox --time 30s", exit_code=1)
assert "stopped on turn 1, because the shepherd was killed by signal 9." in result.stdout, result

# A replay that can't be written isn't mistaken for a finished game.
player("shepherd", "print(turn, 'quiet')")
with open("/dev/full", "w") as full:
    result = subprocess.run(command("--fast"), stdout=full, stderr=subprocess.PIPE, text=True)
expect(result.returncode, 3)
assert result.stderr.startswith("sheepdog: the replay was lost: "), result

# However a game ends, nothing is left running. The dog and its child hold a lock while they live.
player("dog", """
    if turn == 1:
        import fcntl
        lock = open('lock', 'w')
        fcntl.flock(lock, fcntl.LOCK_EX)
        if os.fork() == 0:
            os.setsid()
            time.sleep(150)
            os._exit(0)
    print(turn, 'stay')
""")
endless = 10**9
for turns, end, exit_code in [
    (2, lambda referee: None, 0),
    (endless, lambda referee: referee.stdout.close(), 141),
    (endless, lambda referee: referee.terminate(), -signal.SIGTERM),
    (endless, lambda referee: referee.kill(), -signal.SIGKILL),
]:
    options = f"--fast --no-sandbox --time 30s --turns {turns}"
    with subprocess.Popen(command(options), stdout=subprocess.PIPE) as referee:
        referee.stdout.readline()
        assert b"dog stayed" in referee.stdout.readline()
        end(referee)
        expect(referee.wait(30), exit_code)
    with open("lock") as lock:
        fcntl.flock(lock, fcntl.LOCK_EX)
