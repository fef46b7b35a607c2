"""Writes small programs, and plays them through the built referee, for the scripts in this folder.

To run some of a script's checks by hand, give it part of their names:

    PROGRAM=tmp/main test/refusals.py windows
"""
import contextlib
import os
import signal
import subprocess
import sys
import tempfile
import textwrap
from pathlib import Path

REFEREE = os.path.abspath(os.environ["PROGRAM"])
PROJECT = Path(__file__).resolve().parent.parent

# Each program's reply that does nothing.
IDLE_WORDS = {"shepherd": "quiet", "dog": "stay"}
ROLES = list(IDLE_WORDS)

# With these options, a game is quick, and even a busy machine costs no turn.
PATIENT = "--fast --time 30s"


def check(function):
    """Runs a check at once, in a folder of its own that has a shepherd and a dog that promptly idle."""
    if not all(word in function.__name__ for word in sys.argv[1:]):
        return

    def time_out(*_):
        raise TimeoutError(function.__name__)

    signal.signal(signal.SIGALRM, time_out)
    signal.alarm(120)
    start = os.getcwd()
    with tempfile.TemporaryDirectory(dir=start) as folder:
        os.chdir(folder)
        try:
            install_idle_pair()
            function()
        finally:
            os.chdir(start)
            signal.alarm(0)


def expect(actual, expected):
    assert actual == expected, f"expected {expected!r}, but got {actual!r}"


def install(name, contents, mode=0o755):
    Path(name).write_bytes(contents.encode() if isinstance(contents, str) else contents)
    os.chmod(name, mode)


def player(role, each_turn):
    """Installs a program that runs `each_turn` after each view, with `turn` and `view` set."""
    install(role, "#!/usr/bin/env python3\n"
                  "import os, sys, time\n"
                  "for line in sys.stdin:\n"
                  "    turn, view = int(line.split()[1]), list(iter(input, 'end'))\n"
                  + textwrap.indent(textwrap.dedent(each_turn), "    "))


def install_idle_pair():
    for role, word in IDLE_WORDS.items():
        player(role, f"print(turn, '{word}')")


def install_example(role, before_reply=""):
    """Installs a program from examples/, which runs `before_reply` just before each reply."""
    text = (PROJECT / "examples" / f"{role}.py").read_text()
    expect(text.count("print(turn, "), 1)
    install(role, text.replace("print(turn, ", f"{before_reply}print(turn, "))


def install_example_pair(before_reply=""):
    for role in ROLES:
        install_example(role, before_reply)


def command(options, seed=1, maps=False):
    """The command that plays the installed pair. If the seed is None, the referee chooses it."""
    seeding = [] if seed is None else ["--seed", str(seed)]
    return [REFEREE, "play", *ROLES, *seeding, *([] if maps else ["--no-maps"]), *options.split()]


def run(words, **how):
    """Runs a command to its end, and captures its output. `how` is for subprocess.run."""
    how = {"stdout": subprocess.PIPE, "stderr": subprocess.PIPE, "text": True, **how}
    return subprocess.run(words, timeout=60, **how)


def play(options, exit_code=0, seed=1, maps=False, **how):
    result = run(command(options, seed, maps), **how)
    assert result.returncode == exit_code, result
    return result


@contextlib.contextmanager
def playing(options, **how):
    """Starts a game, for a check that acts during it. The referee is killed if it outlasts the block."""
    with subprocess.Popen(command(options), **how) as referee:
        try:
            yield referee
        finally:
            referee.kill()


def column(result, role):
    """What the replay says of one program in each turn."""
    index = 1 + ROLES.index(role)
    return [line.split(" | ")[index] for line in result.stdout.splitlines() if " | " in line]
