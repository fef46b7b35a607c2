#!/usr/bin/env python3
"""Checks that a program that Linux won't start is refused, and that one that starts never is."""
import re
import struct
import subprocess
from pathlib import Path
from harness import REFEREE, command, expect, install, play, player

OPTIONS = "--fast --time 30s"
COMPILED = Path("/bin/true").read_bytes()
LOADER = re.search(rb"/lib[^\0]*/ld-[^\0]*", COMPILED)


def install_with_partner(name, contents):
    player("shepherd", "print(turn, 'quiet')")
    player("dog", "print(turn, 'stay')")
    Path(name).write_bytes(contents)


def patched(at, new):
    return COMPILED[:at] + new + COMPILED[at + len(new):]


def expect_refusal(name, why, options=""):
    result = play(f"{OPTIONS} {options}", exit_code=2)
    expect((result.stdout, result.stderr), ("", f"sheepdog: can't run {name}: {why}\n"))


RISC_V, OBJECT_FILE = struct.pack("<H", 243), struct.pack("<H", 1)
for name in "shepherd", "dog":
    for contents, why in [
        (patched(18, RISC_V), "it was compiled for another kind of processor"),
        (COMPILED[:100], "it's cut short or damaged"),
        (patched(LOADER.start(), b"/no/such/ld.so\0"), "its loader is /no/such/ld.so, which can't be run"),
        (patched(16, OBJECT_FILE), "it isn't a whole program, so it may need to be linked"),
    ]:
        install_with_partner(name, contents)
        expect_refusal(name, why)
        expect_refusal(name, why, "--games 2")

    # This is just what the sandbox does when it can't start a program.
    install_with_partner(name, b"""#!/bin/sh
        echo "stopped: Exec: the program can't be run inside its sandbox" >&2
        exit 101""")
    stopped = f"The game stopped on turn 1, because the {name} exited with code 101."
    expect(play(f"{OPTIONS} --games 2", exit_code=1).stdout.splitlines(), [
        "Seed 1: penned 0 of 6 sheep, scored 0.", stopped,
        "Seed 2: penned 0 of 6 sheep, scored 0.", stopped,
        "Total for 2 games: 0",
    ])

# An interpreter that `env` can't find, or that the sandbox can't read, counts as ending on turn 1.
install("interpreter", "")
Path("interpreter").write_bytes(COMPILED)
for first_line in b"#!/usr/bin/env no-such-interpreter\n", b"#!./interpreter\n":
    install_with_partner("dog", first_line)
    assert "stopped on turn 1, because the dog exited" in play(OPTIONS, exit_code=1).stdout


def small_x86(loader):
    """A 32-bit program that exits at once."""
    code, base = b"\xb8\1\0\0\0\x31\xdb\xcd\x80", 0x8048000
    code_at = 52 + 2 * 32
    size = code_at + len(code) + len(loader)
    header = struct.pack("<16sHHIIIIIHHH6x", b"\x7fELF\1\1\1", 2, 3, 1, base + code_at, 52, 0, 0, 52, 32, 2)
    segments = [(3 if loader else 0, size - len(loader), 0, 0, len(loader), len(loader), 4, 1),
                (1, 0, base, base, size, size, 5, 4096)]
    return header + b"".join(struct.pack("<8I", *each) for each in segments) + code + loader


def does_linux_start(contents):
    install_with_partner("dog", contents)
    try:
        subprocess.run("./dog", capture_output=True, timeout=30)
        return True
    except OSError:
        return False


# A compiled program is refused just when Linux itself won't start it, wherever it's cut short, and
# whichever byte is damaged of its header, its first two segments' entries and its loader's name.
files = {f"cut at {size}": COMPILED[:size]
         for size in [*range(0, LOADER.end(), 13), *range(LOADER.end(), LOADER.end() + 3), 5000, -100]}
for at in [*range(64 + 2 * 56), *range(LOADER.start(), LOADER.end() + 1)]:
    for byte in {0, COMPILED[at] ^ 8, COMPILED[at] ^ 32}:
        files[f"{byte} at {at}"] = patched(at, bytes([byte]))
for at in 32, 64 + 56 + 8, 64 + 56 + 32:  # Where the entries are, and the name's place and size.
    for number in 2**63 - 1, 2**64 - 1:
        files[f"{number} at {at}"] = patched(at, struct.pack("<Q", number))
files["32 bits, with no such loader"] = small_x86(b"/no/such/ld.so\0")
files["32 bits, cut short"] = small_x86(b"")[:100]
if does_linux_start(small_x86(b"")):
    files["32 bits"] = small_x86(b"")

for label, contents in files.items():
    starts = does_linux_start(contents)
    result = subprocess.run(command(OPTIONS), capture_output=True, timeout=60)
    expect((label, result.returncode, b"Score" in result.stdout), (label, 1 if starts else 2, starts))
    if not starts:
        assert result.stderr.startswith(b"sheepdog: can't run dog: "), result
        assert b"sandbox" not in result.stderr, result

# Trying one by hand gives the same answer.
install_with_partner("dog", COMPILED[:100])
result = subprocess.run([REFEREE, "sandbox", "dog"], capture_output=True, text=True)
expect((result.returncode, result.stderr), (2, "sheepdog: can't run dog: it's cut short or damaged\n"))

# A script with Windows line endings gets advice, unless its first line has a Unix one.
EXAMPLES = Path(__file__).resolve().parent.parent / "examples"
for name in "shepherd", "dog":
    for mode in "", "--no-sandbox":
        for each in "shepherd", "dog":
            install(each, (EXAMPLES / f"{each}.py").read_text())
        windows = Path(name).read_bytes().replace(b"\n", b"\r\n")
        Path(name).write_bytes(windows)
        expect_refusal(name, "it has Windows line endings, so save it with Unix ones", mode)

        Path(name).write_bytes(windows.replace(b"\r\n", b"\n", 1))
        result = subprocess.run(command(f"{OPTIONS} {mode}", seed=20), capture_output=True, text=True)
        expect((result.returncode, result.stdout.splitlines()[-1]), (0, "Score: 731"))
