#!/usr/bin/env python3
"""Plays real programs that want a lot of memory."""
import os
import resource
import shutil
import subprocess
from harness import (IDLE_WORDS, PATIENT, REFEREE, ROLES, check, command, expect, install, install_idle_pair,
                     play, player, run)

OPTIONS = f"{PATIENT} --turns 3"


def on_turn_2(role, code):
    """Installs a pair that replies properly, of which one first runs `code` in turn 2."""
    install_idle_pair()
    player(role, f"if turn == 2: {code}\nprint(turn, '{IDLE_WORDS[role]}')")


@check
def either_program_can_have_500_mb():
    for role in ROLES:
        on_turn_2(role, "kept = b'x' * (500 << 20)")
        assert "lost" not in play(OPTIONS).stdout


@check
def neither_program_can_have_2_gb_unless_there_is_no_sandbox():
    for role in ROLES:
        on_turn_2(role, "kept = bytes(2 << 30)")
        result = play(OPTIONS, exit_code=1)
        expect(result.stderr.splitlines()[-1], f"{role}: MemoryError")
        assert f"\nThe game stopped on turn 2, because the {role} exited with code 1.\n" in result.stdout
        play(f"{OPTIONS} --no-sandbox")


@check
def however_a_program_asks_it_gets_nearly_1_gb_at_a_time_and_no_more():
    # None of these goes past 2 GB.
    for code, is_allowed in [
        ("kept = bytes(950 << 20)", True),
        ("kept = bytes(1025 << 20)", False),
        ("kept = [bytes(1 << 20) for _ in range(2 << 10)]", False),
        ("kept = [bytes(1 << 10) for _ in range(2 << 20)]", False),
        ("[len(bytes(400 << 20)) for _ in range(20)]", True),
    ]:
        on_turn_2("dog", code)
        result = play(OPTIONS, exit_code=0 if is_allowed else 1)
        expect((code, "MemoryError" in result.stderr), (code, not is_allowed))


@check
def a_program_cannot_raise_the_limit_and_a_lower_one_of_the_users_stays():
    install("dog", """#!/usr/bin/env python3
import resource, sys
try:
    resource.setrlimit(resource.RLIMIT_DATA, (2 << 30, 2 << 30))
except ValueError:
    sys.exit(str([limit >> 20 for limit in resource.getrlimit(resource.RLIMIT_DATA)]))
""")
    for words in command(OPTIONS), [REFEREE, "sandbox", "dog"]:
        for users, its in [((-1, -1), [1024, 1024]), ((800, -1), [800, 1024]), ((800, 900), [800, 900])]:
            limits = [max(megabytes << 20, -1) for megabytes in users]
            result = run(words, preexec_fn=lambda: resource.setrlimit(resource.RLIMIT_DATA, limits))
            assert result.stderr.endswith(f"{its}\n"), result


@check
def small_programs_run_even_in_languages_that_set_aside_many_addresses():
    for tool, file, source, build in [
        ("bash", "dog", "#!/usr/bin/env bash\necho 1 stay", ""),
        ("perl", "dog", '#!/usr/bin/env perl\nprint "1 stay\\n"', ""),
        ("node", "dog", "#!/usr/bin/env node\nconsole.log('1 stay')", ""),
        ("gcc", "dog.c", '#include <stdio.h>\nint main() { puts("1 stay"); }', "gcc -o dog dog.c"),
        ("go", "dog.go", 'package main\nimport "os"\nfunc main() { os.Stdout.WriteString("1 stay\\n") }',
         "GOCACHE=$PWD/cache go build -o dog dog.go"),
    ]:
        # A script's interpreter has to be in the sandbox's PATH.
        if shutil.which(tool, path=None if build else "/usr/local/bin:/usr/bin:/bin"):
            os.remove("dog")
            install(file, source)
            subprocess.run(build, shell=True, check=True)
            assert "dog stayed" in play(f"{PATIENT} --turns 1").stdout, tool
