"""Writes small programs into the current folder, and plays them through the built referee."""
import os
import subprocess
import textwrap
from pathlib import Path

REFEREE = os.environ["PROGRAM"]


def install(name, text, mode=0o755):
    Path(name).write_text(text)
    os.chmod(name, mode)


def player(name, each_turn):
    """Installs a program that runs `each_turn` after each view, with `turn` and `view` set."""
    install(name, "#!/usr/bin/env python3\n"
                  "import os, sys, time\n"
                  "for line in sys.stdin:\n"
                  "    turn, view = int(line.split()[1]), list(iter(input, 'end'))\n"
                  + textwrap.indent(textwrap.dedent(each_turn), "    "))


def command(options, seed=1):
    return [REFEREE, "play", "shepherd", "dog", "--seed", str(seed), "--no-maps", *options.split()]


def play(options, exit_code=0):
    result = subprocess.run(command(options), capture_output=True, text=True, timeout=60)
    assert result.returncode == exit_code, result
    return result


def column(result, index):
    return [line.split(" | ")[index] for line in result.stdout.splitlines() if " | " in line]


def expect(actual, expected):
    assert actual == expected, f"expected {expected!r}, but got {actual!r}"
