#!/usr/bin/env python3
"""Tries the ways that a pair might get round the whistles, and programs that can't start."""
import os
from harness import expect, install, play, player

CHEATS = {
    "write a file": "open('note', 'w')",
    "change its own file": "open(sys.argv[0], 'r+')",
    "read the replay": "open('replay').read()",
    "read the seed": "open('/proc/%d/cmdline' % os.getppid()).read()",
    "read a variable": "os.environ['SEED']",
    "open a socket": "socket.socket()",
    "open a Unix socket": "socket.socket(socket.AF_UNIX)",
    "send a signal": "os.kill(os.getppid(), 0)",
    "start a program": "subprocess.run('true')",
}

os.environ["SEED"] = "1"
install("replay", "the whole map")
for name in ["shepherd", "dog"]:
    player(name, f"""
        import socket, subprocess
        for cheat, code in {CHEATS!r}.items():
            try:
                eval(code)
                print(cheat, file=sys.stderr)
            except (PermissionError, KeyError):
                pass
        print("done", file=sys.stderr)
        sys.exit()
    """)


def cheats_that_work(options):
    return play(f"--fast --time 30s {options}", exit_code=1).stderr.splitlines()


expect(cheats_that_work(""), ["shepherd: done", "dog: done"])
expect(cheats_that_work("--no-sandbox"),
       [f"{name}: {cheat}" for name in ["shepherd", "dog"] for cheat in [*CHEATS, "done"]])


def expect_refusal(why):
    result = play("", exit_code=2)
    expect((result.stdout, result.stderr), ("", f"sheepdog: can't run dog: {why}\n"))


os.chmod("dog", 0o644)
expect_refusal("it isn't executable, so try chmod +x")
for text in ["", "print('hello')\n"]:
    install("dog", text)
    expect_refusal("it needs a first line such as #!/usr/bin/env python3")
os.remove("dog")
expect_refusal("no such file or folder")
