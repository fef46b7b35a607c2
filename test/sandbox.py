#!/usr/bin/env python3
"""Checks what a program can and can't do in the sandbox."""
import ctypes
import errno
import os
import shutil
import struct
from harness import PATIENT, PROJECT, REFEREE, ROLES, check, expect, install, play, player, run

CHEATS = {
    "write a file": "open('note', 'w')",
    "change its own file": "open(sys.argv[0], 'r+')",
    "change its file's mode": "os.chmod(sys.argv[0], 0o755)",
    "change its file's time": "os.utime(sys.argv[0])",
    "read its partner": "open('dog' if 'shepherd' in sys.argv[0] else 'shepherd').read()",
    "read a system setting": "open('/etc/passwd').read()",
    "share memory": "share_memory()",
    "read the replay": "open('replay').read()",
    "read the seed": "open('/proc/%d/cmdline' % os.getppid()).read()",
    "read a variable": "os.environ['SEED']",
    "open a socket": "socket.socket()",
    "open a Unix socket": "socket.socket(socket.AF_UNIX)",
    "send a signal": "os.kill(os.getppid(), 0)",
    "start a program": "subprocess.run('true')",
}

# The user's variables, with one that a program mustn't see.
VARIABLES = {**os.environ, "SEED": "1"}


@check
def the_ways_round_the_whistles_only_work_with_no_sandbox():
    install("replay", "the whole map")
    for role in ROLES:
        player(role, f"""
            import ctypes, socket, subprocess
            def share_memory():
                libc = ctypes.CDLL(None)
                if libc.shmctl(libc.shmget(0, 16, 0o600), 0, None) < 0:  # Makes it, and removes it.
                    raise PermissionError
            for cheat, code in {CHEATS!r}.items():
                try:
                    eval(code)
                    print(cheat, file=sys.stderr)
                except (PermissionError, KeyError):
                    pass
            print("done", file=sys.stderr)
            sys.exit()
        """)

    def cheats_that_work(options):
        return play(f"{PATIENT} {options}", exit_code=1, env=VARIABLES).stderr.splitlines()

    expect(cheats_that_work(""), ["shepherd: done", "dog: done"])
    expect(cheats_that_work("--no-sandbox"), [f"{role}: {cheat}" for role in ROLES for cheat in [*CHEATS, "done"]])


@check
def a_program_starts_with_nothing_that_could_tell_it_about_the_game():
    # Python adds LC_CTYPE itself.
    player("dog", """
        import fcntl
        variables = sorted(item for item in os.environ.items() if item[0] != 'LC_CTYPE')
        def is_open(descriptor):
            try:
                return fcntl.fcntl(descriptor, fcntl.F_GETFD) >= 0
            except OSError:
                return False
        print(sys.argv, variables, list(filter(is_open, range(256))), file=sys.stderr)
        print(turn, 'stay')
    """)
    expect(play(f"{PATIENT} --turns 1", env=VARIABLES).stderr,
           "dog: ['./dog'] [('PATH', '/usr/local/bin:/usr/bin:/bin'), ('PYTHONUNBUFFERED', '1')]"
           " [0, 1, 2]\n")


@check
def a_compiled_program_runs_in_the_sandbox():
    shutil.copy("/bin/true", "dog")
    result = play(PATIENT, exit_code=1)
    assert "stopped on turn 1, because the dog exited with code 0." in result.stdout, result


@check
def a_program_that_is_tried_by_hand_reads_the_users_view_and_prints_its_reply():
    view = ["turn 2", "heard rise", "..===..", "..=H=..", "..===..", "...D...", *["......."] * 3, "end"]
    result = run([REFEREE, "sandbox", "examples/dog.py"], cwd=PROJECT, input="\n".join(view) + "\n")
    expect((result.returncode, result.stdout, result.stderr), (0, "2 e\n", ""))


@check
def a_program_that_is_tried_by_hand_keeps_its_exit_code():
    install("dog", "#!/bin/sh\nexit 5\n")
    expect(run([REFEREE, "sandbox", "dog"]).returncode, 5)


def hide_landlock():
    """Makes landlock_create_ruleset fail with ENOSYS in this process, as on a Linux without it."""
    steps = [(0x20, 0, 0, 0), (0x15, 0, 1, 444), (6, 0, 0, 0x50000 | errno.ENOSYS), (6, 0, 0, 0x7FFF0000)]
    code = ctypes.create_string_buffer(b"".join(struct.pack("HBBI", *step) for step in steps))
    prctl, long = ctypes.CDLL(None).prctl, ctypes.c_long
    no_new_privileges, set_seccomp = 38, 22
    expect(prctl(no_new_privileges, long(1), long(0), long(0), long(0)), 0)
    expect(prctl(set_seccomp, long(2), struct.pack("HP", len(steps), ctypes.addressof(code))), 0)


@check
def without_landlock_a_game_can_only_be_played_with_no_sandbox():
    result = play("", exit_code=2, preexec_fn=hide_landlock)
    expect((result.stdout, result.stderr),
           ("", "sheepdog: the sandbox needs a Linux with Landlock, so try --no-sandbox\n"))
    play(f"{PATIENT} --turns 1 --no-sandbox", preexec_fn=hide_landlock)
