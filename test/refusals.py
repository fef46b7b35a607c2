#!/usr/bin/env python3
"""Checks that a program that Linux won't start is refused, and that one that starts never is."""
import re
import struct
from pathlib import Path
from harness import expect, install, play, player

OPTIONS = "--fast --time 30s"
COMPILED = Path("/bin/true").read_bytes()
LOADER = re.search(rb"/lib[^\0]*/ld-[^\0]*", COMPILED)


def install_with_partner(name, contents):
    player("shepherd", "print(turn, 'quiet')")
    player("dog", "print(turn, 'stay')")
    Path(name).write_bytes(contents)


def patched(at, new):
    return COMPILED[:at] + new + COMPILED[at + len(new):]


def expect_refusal(name, why, options=""):
    result = play(f"{OPTIONS} {options}", exit_code=2)
    expect((result.stdout, result.stderr), ("", f"sheepdog: can't run {name}: {why}\n"))


RISC_V, OBJECT_FILE = struct.pack("<H", 243), struct.pack("<H", 1)
for name in "shepherd", "dog":
    for contents, why in [
        (patched(18, RISC_V), "it was compiled for another kind of processor"),
        (COMPILED[:100], "it's cut short or damaged"),
        (patched(LOADER.start(), b"/no/such/ld.so\0"), "its loader is /no/such/ld.so, which can't be run"),
        (patched(16, OBJECT_FILE), "it isn't a whole program, so it may need to be linked"),
    ]:
        install_with_partner(name, contents)
        expect_refusal(name, why)
        expect_refusal(name, why, "--games 2")

    # This is just what the sandbox does when it can't start a program.
    install_with_partner(name, b"""#!/bin/sh
        echo "stopped: Exec: the program can't be run inside its sandbox" >&2
        exit 101""")
    stopped = f"The game stopped on turn 1, because the {name} exited with code 101."
    expect(play(f"{OPTIONS} --games 2", exit_code=1).stdout.splitlines(), [
        "Seed 1: penned 0 of 6 sheep, scored 0.", stopped,
        "Seed 2: penned 0 of 6 sheep, scored 0.", stopped,
        "Total for 2 games: 0",
    ])

# An interpreter that `env` can't find, or that the sandbox can't read, counts as ending on turn 1.
install("interpreter", "")
Path("interpreter").write_bytes(COMPILED)
for first_line in b"#!/usr/bin/env no-such-interpreter\n", b"#!./interpreter\n":
    install_with_partner("dog", first_line)
    assert "stopped on turn 1, because the dog exited" in play(OPTIONS, exit_code=1).stdout
