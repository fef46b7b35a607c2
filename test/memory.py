#!/usr/bin/env python3
"""Plays real programs that want a lot of memory."""
import os
import resource
import shutil
import subprocess
from harness import REFEREE, command, expect, install, play, player

OPTIONS = "--fast --turns 3 --time 30s"
WORDS = {"shepherd": "quiet", "dog": "stay"}


def on_turn_2(name, code):
    """Installs a pair that replies properly, of which one first runs `code` in turn 2."""
    for each, word in WORDS.items():
        player(each, f"if turn == 2: {code if each == name else 'pass'}\nprint(turn, '{word}')")


for name in WORDS:
    on_turn_2(name, "kept = b'x' * (500 << 20)")
    assert "lost" not in play(OPTIONS).stdout

    on_turn_2(name, "kept = bytes(2 << 30)")
    result = play(OPTIONS, exit_code=1)
    expect(result.stderr.splitlines()[-1], f"{name}: MemoryError")
    assert f"\nThe game stopped on turn 2, because the {name} exited with code 1.\n" in result.stdout
    play(OPTIONS + " --no-sandbox")

# However a program asks, it gets nearly 1 GB at a time and no more. None of these goes past 2 GB.
for code, is_allowed in [
    ("kept = bytes(950 << 20)", True),
    ("kept = bytes(1025 << 20)", False),
    ("kept = [bytes(1 << 20) for _ in range(2 << 10)]", False),
    ("kept = [bytes(1 << 10) for _ in range(2 << 20)]", False),
    ("[len(bytes(400 << 20)) for _ in range(20)]", True),
]:
    on_turn_2("dog", code)
    result = play(OPTIONS, exit_code=0 if is_allowed else 1)
    expect((code, "MemoryError" in result.stderr), (code, not is_allowed))

# It can't raise the limit, in a game or when it's tried by hand, and a lower one of the user's stays.
install("dog", """#!/usr/bin/env python3
import resource, sys
try:
    resource.setrlimit(resource.RLIMIT_DATA, (2 << 30, 2 << 30))
except ValueError:
    sys.exit(str([limit >> 20 for limit in resource.getrlimit(resource.RLIMIT_DATA)]))
""")
for run in command(OPTIONS), [REFEREE, "sandbox", "dog"]:
    for users, its in [((-1, -1), [1024, 1024]), ((800, -1), [800, 1024]), ((800, 900), [800, 900])]:
        limits = [max(megabytes << 20, -1) for megabytes in users]
        result = subprocess.run(run, capture_output=True, text=True,
                                preexec_fn=lambda: resource.setrlimit(resource.RLIMIT_DATA, limits))
        assert result.stderr.endswith(f"{its}\n"), result

# Small programs still run, even in languages that set aside far more addresses than they use.
for tool, file, source, build in [
    ("bash", "dog", "#!/usr/bin/env bash\necho 1 stay", ""),
    ("perl", "dog", '#!/usr/bin/env perl\nprint "1 stay\\n"', ""),
    ("node", "dog", "#!/usr/bin/env node\nconsole.log('1 stay')", ""),
    ("gcc", "dog.c", '#include <stdio.h>\nint main() { puts("1 stay"); }', "gcc -o dog dog.c"),
    ("go", "dog.go", 'package main\nimport "os"\nfunc main() { os.Stdout.WriteString("1 stay\\n") }',
     "GOCACHE=$PWD/cache go build -o dog dog.go"),
]:
    # A script's interpreter has to be in the sandbox's PATH.
    if shutil.which(tool, path=None if build else "/usr/local/bin:/usr/bin:/bin"):
        os.remove("dog")
        install(file, source)
        subprocess.run(build, shell=True, check=True)
        assert "dog stayed" in play("--fast --turns 1 --time 30s").stdout, tool
