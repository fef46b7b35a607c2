#!/usr/bin/env python3
"""Plays the example pair through the built referee, and checks each replay against the rules."""
import re
from harness import PATIENT, check, expect, install_example_pair, play


def replay_of(seed, options="", maps=True):
    install_example_pair()
    return play(f"{PATIENT} {options}", seed=seed, maps=maps).stdout


def find(rows, symbol):
    return [(x, y) for y, row in enumerate(rows) for x, c in enumerate(row) if c == symbol]


def passes(gate, rows, flock):
    [(dog_x, dog_y)] = find(rows, "D")
    standing = [square for square in find(rows, "o") if square in gate]
    is_dog_near = any(abs(x - dog_x) <= 3 and abs(y - dog_y) <= 3 for x, y in standing)
    return is_dog_near and (len(standing) >= 4 or len(standing) > flock / 2)


def score(replay):
    return int(replay.split()[-1])


def check_replay(replay, flock=6, gates=0):
    """Works out from the maps what each line should say. Returns whether every sheep was penned."""
    opening, *frames, closing = replay.split("\n\n")
    before = opening.splitlines()[1:]
    blown = []
    left = {number: find(before, str(number)) for number in range(1, gates + 1)}
    passed = 0
    for turn, frame in enumerate(frames, 1):
        line, *after = frame.splitlines()
        number, shepherd, dog, penned, *rulings = line.split(" | ")
        [(x, y)], [(pen_x, pen_y)] = find(before, "D"), find(before, "H")
        loose = len(find(after, "o"))
        assert (number, penned) == (f"turn {turn}", f"{flock - loose} penned"), line

        if whistle := re.fullmatch(r"shepherd whistled (\w+), due on turn (\d+)", shepherd):
            due = turn + 1 + max(abs(x - pen_x), abs(y - pen_y)) // 8
            assert int(whistle[2]) == due and all(earlier <= due for _, earlier in blown), line
            blown.append((whistle[1], due))

        heard, done = re.fullmatch(r"dog (?:heard (.*) and )?(.*)", dog).groups("")
        assert heard.split() == [name for name, due in blown if due == turn], line

        way = done[4:] if done.startswith("ran ") else ""
        moved_to = (x + ("e" in way) - ("w" in way), y + ("s" in way) - ("n" in way))
        assert find(after, "D") == [moved_to], line

        expected = []
        if left and passes(left[passed + 1], after, flock):
            passed += 1
            del left[passed]
            expected.append(f"passed gate {passed}")
        if left and loose < flock:
            expected.append("missed 1 gate" if len(left) == 1 else f"missed {len(left)} gates")
            left = {}
        assert rulings == expected, line

        for gate in 1, 2, 3:
            showing = [(x, y) for x, y in left.get(gate, []) if after[y][x] not in "oD"]
            assert find(after, str(gate)) == showing, line
        before = after

    turns = 200 + 50 * gates
    assert len(blown) <= 12 and (len(frames) == turns or not loose)
    bonus = 0 if loose or passed < gates else turns - len(frames) + 5 * (12 - len(blown))
    assert closing.startswith(f"Passed {passed} of {gates} gate" if gates else "Penned"), closing
    points = 100 * flock * passed + 100 * (flock - loose)
    assert closing.endswith(f"\nScore: {points + bonus}\n"), closing
    return not loose


@check
def the_examples_follow_the_rules_and_win_18_games_of_20():
    expect(sum(check_replay(replay_of(seed)) for seed in range(1, 21)), 18)


@check
def the_examples_score_what_they_always_have_on_100_seeds():
    expect(sum(score(replay_of(seed, maps=False)) for seed in range(1, 101)), 63174)


@check
def with_two_gates_the_examples_follow_the_rules_and_average_at_least_1200():
    replays = [replay_of(seed, "--gates 2") for seed in range(1, 101)]
    for replay in replays:
        check_replay(replay, gates=2)
    average = sum(map(score, replays)) / 100
    assert average >= 1200, average


@check
def the_rules_hold_for_the_smallest_and_largest_flocks_and_the_last_seeds():
    check_replay(replay_of(2**64 - 1, "--sheep 81"), flock=81)
    for flock in 1, 2, 5, 8, 81:
        for gates in 1, 3:
            check_replay(replay_of(2**64 - flock, f"--sheep {flock} --gates {gates}"), flock, gates)


@check
def a_game_with_a_random_seed_can_be_played_again_from_the_seed_that_it_prints():
    first = replay_of(None)
    assert replay_of(re.match(r"Seed (\d+):", first)[1]) == first, first.splitlines()[0]
    assert len({replay_of(None, "--turns 1").splitlines()[0] for _ in range(3)}) > 1, "the seed isn't random"
