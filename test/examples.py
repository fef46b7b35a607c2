#!/usr/bin/env python3
"""Plays the example pair through the built referee, and checks each replay against the rules."""
import os
import re
import subprocess
import textwrap
from pathlib import Path

PROJECT = Path(__file__).resolve().parent.parent
EXAMPLES = PROJECT / "examples"


def play(*options):
    pair = [EXAMPLES / "shepherd.py", EXAMPLES / "dog.py"]
    command = [os.environ["PROGRAM"], "play", *pair, "--fast", "--time", "30s", *options]
    return subprocess.run(command, check=True, stdout=subprocess.PIPE, text=True).stdout


def find(rows, symbol):
    return [(x, y) for y, row in enumerate(rows) for x, c in enumerate(row) if c == symbol]


def passes(gate, rows, flock):
    [(dog_x, dog_y)] = find(rows, "D")
    standing = [square for square in find(rows, "o") if square in gate]
    is_dog_near = any(abs(x - dog_x) <= 3 and abs(y - dog_y) <= 3 for x, y in standing)
    return is_dog_near and (len(standing) >= 4 or len(standing) > flock / 2)


def score(replay):
    return int(replay.split()[-1])


def check_replay(replay, flock=6, gates=0):
    """Works out from the maps what each line should say. Returns whether every sheep was penned."""
    opening, *frames, closing = replay.split("\n\n")
    before = opening.splitlines()[1:]
    blown = []
    left = {number: find(before, str(number)) for number in range(1, gates + 1)}
    passed = 0
    for turn, frame in enumerate(frames, 1):
        line, *after = frame.splitlines()
        number, shepherd, dog, penned, *rulings = line.split(" | ")
        [(x, y)], [(pen_x, pen_y)] = find(before, "D"), find(before, "H")
        loose = len(find(after, "o"))
        assert (number, penned) == (f"turn {turn}", f"{flock - loose} penned"), line

        if whistle := re.fullmatch(r"shepherd whistled (\w+), due on turn (\d+)", shepherd):
            arrival = turn + 1 + max(abs(x - pen_x), abs(y - pen_y)) // 8
            due = max([arrival] + [earlier for _, earlier in blown])
            assert int(whistle[2]) == due, line
            blown.append((whistle[1], due))

        heard, done = re.fullmatch(r"dog (?:heard (.*) and )?(.*)", dog).groups("")
        assert heard.split() == [name for name, due in blown if due == turn], line

        way = done[4:] if done.startswith("ran ") else ""
        moved_to = (x + ("e" in way) - ("w" in way), y + ("s" in way) - ("n" in way))
        assert find(after, "D") == [moved_to], line

        expected = []
        if left and passes(left[passed + 1], after, flock):
            passed += 1
            del left[passed]
            expected.append(f"passed gate {passed}")
        if left and loose < flock:
            expected.append("missed 1 gate" if len(left) == 1 else f"missed {len(left)} gates")
            left = {}
        assert rulings == expected, line

        for gate in 1, 2, 3:
            showing = [(x, y) for x, y in left.get(gate, []) if after[y][x] not in "oD"]
            assert find(after, str(gate)) == showing, line
        before = after

    turns = 200 + 50 * gates
    assert len(blown) <= 12 and (len(frames) == turns or not loose)
    bonus = 0 if loose or passed < gates else turns - len(frames) + 5 * (12 - len(blown))
    assert closing.startswith(f"Passed {passed} of {gates} gate" if gates else "Penned"), closing
    points = 100 * flock * passed + 100 * (flock - loose)
    assert closing.endswith(f"\nScore: {points + bonus}\n"), closing
    return not loose


wins = sum(check_replay(play("--seed", str(seed))) for seed in range(1, 21))
assert wins == 18, f"the rules or the examples have changed: they win {wins} games of 20"
check_replay(play("--seed", str(2**64 - 1), "--sheep", "81"), flock=81)
assert sum(score(play("--seed", str(seed), "--no-maps")) for seed in range(1, 101)) == 63174

# With two gates, the pair has to average at least 1,200.
replays = [play("--seed", str(seed), "--gates", "2") for seed in range(1, 101)]
for replay in replays:
    check_replay(replay, gates=2)
average = sum(map(score, replays)) / 100
assert average >= 1200, average

for flock in 1, 2, 5, 8, 81:
    for gates in 1, 3:
        replay = play("--seed", str(2**64 - flock), "--sheep", str(flock), "--gates", str(gates))
        check_replay(replay, flock, gates)

# A game with a random seed can be played again from the seed that it prints.
first = play()
assert play("--seed", re.match(r"Seed (\d+):", first)[1]) == first, first.splitlines()[0]
assert len({play("--turns", "1").splitlines()[0] for _ in range(3)}) > 1, "the seed isn't random"

# README.md's examples print the lines that it says, in that order.
readme = (PROJECT / "README.md").read_text()
commands = re.findall(r"play examples/shepherd.py examples/dog.py (--seed \d+) --fast(.*)\n", readme)
excerpts = re.findall(r"a few of its lines:\n\n((?:    .*\n)+)", readme)
assert len(commands) == len(excerpts) == 2
for (seed, options), excerpt, points in zip(commands, excerpts, [731, 1700]):
    quoted = [line.strip() for line in excerpt.splitlines()]
    replay = play(*seed.split(), *options.split())
    printed = [line for line in replay.splitlines() if line in quoted]
    assert printed == quoted and quoted[-1] == f"Score: {points}", printed

[part] = re.findall(r"first map:\n\n((?:    .*\n)+)", readme)
assert textwrap.dedent(part) in replay.split("\n\n")[0]
