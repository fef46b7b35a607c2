#!/usr/bin/env python3
"""Checks that a program that Linux won't start is refused, and that one that starts never is."""
import itertools
import os
import platform
import re
import struct
import subprocess
from pathlib import Path
from harness import (PATIENT, REFEREE, ROLES, check, command, expect, install, install_example_pair,
                     install_idle_pair, play, run)

MODES = "", "--no-sandbox"
COMPILED = Path("/bin/true").read_bytes()
LOADER = re.search(rb"/lib[^\0]*/ld-[^\0]*", COMPILED)

# Where an ELF file's header says what kind of file it is, and which processor it's for.
KIND_AT, PROCESSOR_AT = 16, 18
OBJECT_FILE = struct.pack("<H", 1)
X86_64, ARM_64, RISC_V = (struct.pack("<H", number) for number in (62, 183, 243))


def expect_refusal(role, why, options=""):
    result = play(f"{PATIENT} {options}", exit_code=2, seed=20)
    expect((result.stdout, result.stderr), ("", f"sheepdog: can't run {role}: {why}\n"))


def patched(at, new):
    return COMPILED[:at] + new + COMPILED[at + len(new):]


def does_linux_start(contents):
    install("dog", contents)
    try:
        subprocess.run("./dog", capture_output=True, timeout=30)
        return True
    except OSError:
        return False


def expect_refused_or_ended(label, is_refused, options=""):
    """For a dog that ends without a reply if it starts. Returns the referee's messages."""
    result = run(command(f"{PATIENT} {options}"), text=False)
    expect((label, result.returncode, b"Score" in result.stdout), (label, 2 if is_refused else 1, not is_refused))
    return result.stderr


@check
def a_beginners_mistakes_are_explained():
    install("dog", COMPILED, mode=0o644)
    expect_refusal("dog", "it isn't executable, so try chmod +x")
    for text in "", "print('hello')\n":
        install("dog", text)
        expect_refusal("dog", "it needs a first line such as #!/usr/bin/env python3")
    os.remove("dog")
    expect_refusal("dog", "no such file or folder")
    install("dog", "#!/no/such/interpreter\n")
    expect_refusal("dog", "its first line names /no/such/interpreter, which can't be run")


@check
def a_folder_is_refused():
    os.remove("dog")
    os.mkdir("dog")
    for mode in MODES:
        expect_refusal("dog", "it's a folder", mode)


@check
def if_neither_program_is_there_only_the_shepherd_is_named():
    for role in ROLES:
        os.remove(role)
    expect_refusal("shepherd", "no such file or folder")


@check
def a_script_with_windows_line_endings_gets_advice_unless_its_first_line_has_a_unix_one():
    for role, mode in itertools.product(ROLES, MODES):
        install_example_pair()
        windows = Path(role).read_bytes().replace(b"\n", b"\r\n")
        install(role, windows)
        expect_refusal(role, "it has Windows line endings, so save it with Unix ones", mode)

        install(role, windows.replace(b"\r\n", b"\n", 1))
        expect(play(f"{PATIENT} {mode}", seed=20).stdout.splitlines()[-1], "Score: 731")


@check
def a_script_is_refused_just_when_linux_would_not_start_it_or_its_first_line_has_a_windows_ending():
    for start, name, end in itertools.product(
        ["#!", "#! \t"],
        ["/bin/sh", "/no/such", "sh", "/bin", "/etc/passwd", ""],
        ["", "\n", "\r\n", " -e\n", "\t-e\r\n"],
    ):
        script = start + name + end
        is_refused = not does_linux_start(script) or end.endswith("\r\n")
        for mode in MODES:
            expect_refused_or_ended(script, is_refused, mode)


@check
def each_flaw_in_a_compiled_program_is_explained():
    for role in ROLES:
        install_idle_pair()
        for contents, why in [
            (patched(PROCESSOR_AT, RISC_V), "it was compiled for another kind of processor"),
            (COMPILED[:100], "it's cut short or damaged"),
            (patched(LOADER.start(), b"/no/such/ld.so\0"), "its loader is /no/such/ld.so, which can't be run"),
            (patched(KIND_AT, OBJECT_FILE), "it isn't a whole program, so it may need to be linked"),
        ]:
            install(role, contents)
            expect_refusal(role, why)
            expect_refusal(role, why, "--games 2")


@check
def a_program_for_arm_is_refused_on_x86_and_one_for_x86_on_arm():
    is_arm = platform.machine().startswith(("aarch", "arm"))
    install("dog", patched(PROCESSOR_AT, X86_64 if is_arm else ARM_64))
    expect_refusal("dog", "it was compiled for another kind of processor")


def small_x86(loader):
    """A 32-bit program that exits at once."""
    code, base = b"\xb8\1\0\0\0\x31\xdb\xcd\x80", 0x8048000
    code_at = 52 + 2 * 32
    size = code_at + len(code) + len(loader)
    header = struct.pack("<16sHHIIIIIHHH6x", b"\x7fELF\1\1\1", 2, 3, 1, base + code_at, 52, 0, 0, 52, 32, 2)
    segments = [(3 if loader else 0, size - len(loader), 0, 0, len(loader), len(loader), 4, 1),
                (1, 0, base, base, size, size, 5, 4096)]
    return header + b"".join(struct.pack("<8I", *each) for each in segments) + code + loader


@check
def a_compiled_program_is_refused_just_when_linux_would_not_start_it():
    # That's wherever it's cut short, and whichever byte is damaged of its header, its first two
    # segments' entries and its loader's name.
    files = {f"cut at {size}": COMPILED[:size]
             for size in [*range(0, LOADER.end(), 13), *range(LOADER.end(), LOADER.end() + 3), 5000, -100]}
    for at in [*range(64 + 2 * 56), *range(LOADER.start(), LOADER.end() + 1)]:
        for byte in {0, COMPILED[at] ^ 8, COMPILED[at] ^ 32}:
            files[f"{byte} at {at}"] = patched(at, bytes([byte]))
    for at in 32, 64 + 56 + 8, 64 + 56 + 32:  # Where the entries are, and the name's place and size.
        for number in 2**63 - 1, 2**64 - 1:
            files[f"{number} at {at}"] = patched(at, struct.pack("<Q", number))
    files["32 bits, with no such loader"] = small_x86(b"/no/such/ld.so\0")
    files["32 bits, cut short"] = small_x86(b"")[:100]
    if does_linux_start(small_x86(b"")):
        files["32 bits"] = small_x86(b"")

    for label, contents in files.items():
        is_refused = not does_linux_start(contents)
        message = expect_refused_or_ended(label, is_refused)
        if is_refused:
            assert message.startswith(b"sheepdog: can't run dog: ") and b"sandbox" not in message, message


@check
def trying_a_program_by_hand_gets_the_same_refusal():
    install("dog", COMPILED[:100])
    result = run([REFEREE, "sandbox", "dog"])
    expect((result.returncode, result.stderr), (2, "sheepdog: can't run dog: it's cut short or damaged\n"))


@check
def a_program_that_starts_is_not_refused_even_if_it_copies_a_failed_start():
    for role in ROLES:
        install_idle_pair()
        # This is just what the sandbox does when it can't start a program.
        install(role, """#!/bin/sh
            echo "stopped: Exec: the program can't be run inside its sandbox" >&2
            exit 101""")
        stopped = f"The game stopped on turn 1, because the {role} exited with code 101."
        expect(play(f"{PATIENT} --games 2", exit_code=1).stdout.splitlines(), [
            "Seed 1: penned 0 of 6 sheep, scored 0.", stopped,
            "Seed 2: penned 0 of 6 sheep, scored 0.", stopped,
            "Total for 2 games: 0",
        ])


@check
def an_interpreter_that_env_cannot_find_or_the_sandbox_cannot_read_counts_as_ending_on_turn_1():
    install("interpreter", COMPILED)
    for first_line in "#!/usr/bin/env no-such-interpreter\n", "#!./interpreter\n":
        install("dog", first_line)
        assert "stopped on turn 1, because the dog exited" in play(PATIENT, exit_code=1).stdout
