#!/usr/bin/env python3
"""Plays real programs for several games, and checks the scorecard."""
import re
import resource
import subprocess
from pathlib import Path
from harness import REFEREE, expect, install, player

PROJECT = Path(__file__).resolve().parent.parent


def install_examples(before_reply=""):
    for name in "shepherd", "dog":
        text = (PROJECT / "examples" / f"{name}.py").read_text()
        assert text.count("print(turn, ") == 1
        install(name, text.replace("print(turn, ", f"{before_reply}print(turn, "))


def run(options, time="30s", **how):
    command = [REFEREE, "play", "shepherd", "dog", "--fast", "--time", time, *options.split()]
    how = {"stdout": subprocess.PIPE, "stderr": subprocess.PIPE, **how}
    return subprocess.run(command, text=True, timeout=120, **how)


def play(options, exit_code=0, **how):
    result = run(options, **how)
    expect((result.returncode, result.stderr), (exit_code, ""))
    return result.stdout.splitlines()


def check_against_single_games(options, games):
    """Works out the scorecard from each seed's own replay. Returns the total."""
    card = play(f"{options} --games {games}")
    first = int(re.match(r"Seed (\d+):", card[0])[1])
    expected, total = [], 0
    for seed in range(first, first + games):
        replay = "\n".join(play(re.sub(r"--seed \d+", "", options) + f" --seed {seed} --no-maps"))
        gates = "".join(f"passed {text}, " for text in re.findall(r"Passed (.*)\.", replay))
        penned, score = re.search(r"Penned (.*) in .*\nScore: (\d+)", replay).groups()
        expected.append(f"Seed {seed}: {gates}penned {penned}, scored {score}.")
        total += int(score)
    expect(card, expected + [f"Total for {games} games: {total}"])
    return total


THREE_GAMES = [
    "Seed 20: penned 6 of 6 sheep, scored 731.",
    "Seed 21: penned 6 of 6 sheep, scored 685.",
    "Seed 22: penned 5 of 6 sheep, scored 500.",
    "Total for 3 games: 1916",
]

install_examples("print('thinking', file=sys.stderr); ")
expect(play("--seed 20 --games 3"), THREE_GAMES)

install_examples()
expect(play("--seed 20 --games 3"), THREE_GAMES)
expect(play("--seed 20 --games 3 --no-maps"), THREE_GAMES)
expect(play("--seed 20 --games 3 --gates 2"), [
    "Seed 20: passed 2 of 2 gates, penned 5 of 6 sheep, scored 1700.",
    "Seed 21: passed 0 of 2 gates, penned 6 of 6 sheep, scored 600.",
    "Seed 22: passed 2 of 2 gates, penned 6 of 6 sheep, scored 1861.",
    "Total for 3 games: 4161",
])
expect(play("--seed 22 --gates 1 --games 1"), [
    "Seed 22: passed 1 of 1 gate, penned 6 of 6 sheep, scored 1389.",
    "Total for 1 game: 1389",
])

# A debugging line that's written in pieces after each reply changes nothing.
with open("dog", "a") as dog:
    dog.write("    for piece in 'waiting for turn', ' ', int(turn) + 1, '\\n':\n"
              "        print(piece, end='', flush=True)\n")
for _ in range(3):
    card = play("--seed 20 --games 10 --gates 2")
    expect((len(card), card[-1]), (11, "Total for 10 games: 13340"))
install_examples()

# Slow replies are counted. The times are five times the usual, so that a busy machine adds none.
install("dog", Path("dog").read_text().replace(
    "print(turn, ", "import time; time.sleep(1.5 if 30 <= int(turn) <= 32 else 0); print(turn, "))
expect(play("--seed 20 --games 3", time="1s"), [
    "Seed 20: penned 6 of 6 sheep, scored 664.",
    "Lost turns: shepherd 0, dog 3.",
    "Seed 21: penned 5 of 6 sheep, scored 500.",
    "Lost turns: shepherd 0, dog 3.",
    "Seed 22: penned 5 of 6 sheep, scored 500.",
    "Lost turns: shepherd 0, dog 3.",
    "Total for 3 games: 1664",
])
install_examples()

# README.md's scorecard is what its command prints.
readme = (PROJECT / "README.md").read_text()
[(options, shown)] = re.findall(r"dog.py (.*--games.*) --fast\n\n.*\n\n((?:    .*\n)+)", readme)
expect(play(options), [line.strip() for line in shown.splitlines()])

# The most games need no more open files than a few do.
card = play("--seed 1 --games 100",
            preexec_fn=lambda: resource.setrlimit(resource.RLIMIT_NOFILE, (64, 64)))
expect((len(card), card[-1]), (101, "Total for 100 games: 63174"))

# Games follow on from a random seed, reach the last seed, and can add up to more than 64 bits hold.
check_against_single_games("--gates 3 --sheep 9 --turns 250", 4)
check_against_single_games(f"--seed {2**64 - 2}", 2)
assert check_against_single_games(f"--seed 1 --whistles {2**56}", 70) > 2**64

for options in "--games 0", "--games 101", f"--seed {2**64 - 1} --games 2":
    result = run(options)
    expect((result.returncode, result.stdout), (2, ""))

# A scorecard that can't be written fails as a replay does.
with open("/dev/full", "w") as full:
    lost, replay = run("--games 2", stdout=full), run("", stdout=full)
expect((lost.returncode, lost.stderr), (3, replay.stderr))

# It also fails if only the total doesn't fit. SIGXFSZ stays ignored, as Python leaves it.
line = THREE_GAMES[0] + "\n"
with open("card", "w") as file:
    lost = run("--seed 20 --games 1", stdout=file, restore_signals=False,
               preexec_fn=lambda: resource.setrlimit(resource.RLIMIT_FSIZE, (len(line), len(line))))
expect((lost.returncode, Path("card").read_text()), (3, line))
assert lost.stderr.startswith("sheepdog: the replay was lost: "), lost

player("dog", "print(turn, 'stay') if turn == 1 else sys.exit(3)")
expect(play("--seed 20 --games 2", exit_code=1), [
    "Seed 20: penned 0 of 6 sheep, scored 0.",
    "The game stopped on turn 2, because the dog exited with code 3.",
    "Seed 21: penned 0 of 6 sheep, scored 0.",
    "The game stopped on turn 2, because the dog exited with code 3.",
    "Total for 2 games: 0",
])

# Nothing from one game is still running in the next. If it were, the dog couldn't get its lock.
player("dog", """
    import fcntl
    lock = open('lock', 'w')
    fcntl.flock(lock, fcntl.LOCK_EX | fcntl.LOCK_NB)
    if os.fork() == 0:
        os.setsid()
        time.sleep(60)
        os._exit(0)
    print(turn, 'stay')
""")
expect(play("--no-sandbox --turns 1 --games 5")[-1], "Total for 5 games: 0")
