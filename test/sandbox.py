#!/usr/bin/env python3
"""Tries the ways that a pair might get round the whistles, and programs that can't start."""
import ctypes
import errno
import itertools
import os
import shutil
import struct
import subprocess
from harness import command, expect, install, play, player

CHEATS = {
    "write a file": "open('note', 'w')",
    "change its own file": "open(sys.argv[0], 'r+')",
    "change its file's mode": "os.chmod(sys.argv[0], 0o755)",
    "change its file's time": "os.utime(sys.argv[0])",
    "read its partner": "open('dog' if 'shepherd' in sys.argv[0] else 'shepherd').read()",
    "read a system setting": "open('/etc/passwd').read()",
    "share memory": "share_memory()",
    "read the replay": "open('replay').read()",
    "read the seed": "open('/proc/%d/cmdline' % os.getppid()).read()",
    "read a variable": "os.environ['SEED']",
    "open a socket": "socket.socket()",
    "open a Unix socket": "socket.socket(socket.AF_UNIX)",
    "send a signal": "os.kill(os.getppid(), 0)",
    "start a program": "subprocess.run('true')",
}

os.environ["SEED"] = "1"
install("replay", "the whole map")
for name in ["shepherd", "dog"]:
    player(name, f"""
        import ctypes, socket, subprocess
        def share_memory():
            libc = ctypes.CDLL(None)
            if libc.shmctl(libc.shmget(0, 16, 0o600), 0, None) < 0:  # Makes it, and removes it.
                raise PermissionError
        for cheat, code in {CHEATS!r}.items():
            try:
                eval(code)
                print(cheat, file=sys.stderr)
            except (PermissionError, KeyError):
                pass
        print("done", file=sys.stderr)
        sys.exit()
    """)


def cheats_that_work(options):
    return play(f"--fast --time 30s {options}", exit_code=1).stderr.splitlines()


expect(cheats_that_work(""), ["shepherd: done", "dog: done"])
expect(cheats_that_work("--no-sandbox"),
       [f"{name}: {cheat}" for name in ["shepherd", "dog"] for cheat in [*CHEATS, "done"]])

# A program starts with nothing that could tell it about the game. Python adds LC_CTYPE itself.
player("shepherd", "print(turn, 'quiet')")
player("dog", """
    import fcntl
    variables = sorted(item for item in os.environ.items() if item[0] != 'LC_CTYPE')
    def is_open(descriptor):
        try:
            return fcntl.fcntl(descriptor, fcntl.F_GETFD) >= 0
        except OSError:
            return False
    print(sys.argv, variables, list(filter(is_open, range(256))), file=sys.stderr)
    print(turn, 'stay')
""")
expect(play("--fast --time 30s --turns 1").stderr,
       "dog: ['./dog'] [('PATH', '/usr/local/bin:/usr/bin:/bin'), ('PYTHONUNBUFFERED', '1')]"
       " [0, 1, 2]\n")

# A compiled program runs too.
shutil.copy("/bin/true", "dog")
result = play("--fast --time 30s", exit_code=1)
assert "stopped on turn 1, because the dog exited with code 0." in result.stdout, result


def expect_refusal(why):
    result = play("", exit_code=2)
    expect((result.stdout, result.stderr), ("", f"sheepdog: can't run dog: {why}\n"))


os.chmod("dog", 0o644)
expect_refusal("it isn't executable, so try chmod +x")
for text in ["", "print('hello')\n"]:
    install("dog", text)
    expect_refusal("it needs a first line such as #!/usr/bin/env python3")
os.remove("dog")
expect_refusal("no such file or folder")
install("dog", "#!/no/such/interpreter\n")
expect_refusal("its first line names /no/such/interpreter, which can't be run")

# A script is refused just when Linux itself wouldn't start it or its first line has a Windows
# ending, with or without the sandbox.
for start, name, end in itertools.product(
    ["#!", "#! \t"],
    ["/bin/sh", "/no/such", "sh", "/bin", "/etc/passwd", ""],
    ["", "\n", "\r\n", " -e\n", "\t-e\r\n"],
):
    install("dog", start + name + end)
    try:
        subprocess.run("./dog", capture_output=True)
        exit_code = 2 if end.endswith("\r\n") else 1  # If it starts, it ends without a reply.
    except OSError:
        exit_code = 2
    for mode in ["", "--no-sandbox"]:
        result = subprocess.run(command(f"--fast --time 30s {mode}"), capture_output=True)
        expect((start + name + end, result.returncode, "Score" in result.stdout.decode()),
               (start + name + end, exit_code, exit_code == 1))


def hide_landlock():
    """Makes landlock_create_ruleset fail with ENOSYS from here on, as on a Linux without it."""
    steps = [(0x20, 0, 0, 0), (0x15, 0, 1, 444), (6, 0, 0, 0x50000 | errno.ENOSYS), (6, 0, 0, 0x7FFF0000)]
    code = ctypes.create_string_buffer(b"".join(struct.pack("HBBI", *step) for step in steps))
    prctl, long = ctypes.CDLL(None).prctl, ctypes.c_long
    no_new_privileges, set_seccomp = 38, 22
    expect(prctl(no_new_privileges, long(1), long(0), long(0), long(0)), 0)
    expect(prctl(set_seccomp, long(2), struct.pack("HP", len(steps), ctypes.addressof(code))), 0)


# Without Landlock there's no game, unless it's played with no sandbox.
player("dog", "print(turn, 'stay')")
hide_landlock()
result = play("", exit_code=2)
expect((result.stdout, result.stderr),
       ("", "sheepdog: the sandbox needs a Linux with Landlock, so try --no-sandbox\n"))
play("--fast --time 30s --turns 1 --no-sandbox")
