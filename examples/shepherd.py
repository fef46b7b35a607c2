#!/usr/bin/env python3
"""A shepherd to copy and improve. Its code with dog.py: each whistle is a compass direction.

If the dog can see sheep, that's the way to drive them. If it can't, that's the way to run.
It steers the flock onto each gate in turn, and then into the pen.
"""
import sys

CODE = {"high": (0, -1), "rise": (1, 0), "low": (0, 1), "fall": (-1, 0)}


def find(rows, symbol):
    return [(x, y) for y, row in enumerate(rows) for x, c in enumerate(row) if c == symbol]


def steps(a, b):
    return max(abs(a[0] - b[0]), abs(a[1] - b[1]))


def middle(squares):
    return (sum(x for x, _ in squares) / len(squares), sum(y for _, y in squares) / len(squares))


def choose(rows, last_whistle):
    [dog], [pen], sheep = find(rows, "D"), find(rows, "H"), find(rows, "o")
    near = [s for s in sheep if steps(s, dog) <= 3]
    if near:
        # A gate leaves the map once it's passed or missed, so the lowest number is the next one.
        gate = find(rows, "1") or find(rows, "2") or find(rows, "3")
        start = middle(near)
        goal = middle(gate) if gate else pen
    else:
        start = dog
        goal = min(sheep, key=lambda s: steps(s, dog))

    def distance_to_go(whistle):
        east, south = CODE[whistle]
        return east * (goal[0] - start[0]) + south * (goal[1] - start[1])

    # Whistles are precious, so keep quiet while the last one is still doing some good.
    if last_whistle and distance_to_go(last_whistle) >= 1:
        return "quiet"
    best = max(CODE, key=distance_to_go)
    return "quiet" if best == last_whistle else best


last_whistle = None
for line in sys.stdin:
    turn = line.split()[1]
    whistles_left = int(input().split()[1])
    delay = int(input().split()[1])  # A better shepherd would whistle this many turns early.
    rows = list(iter(input, "end"))

    word = choose(rows, last_whistle) if whistles_left else "quiet"
    if word != "quiet":
        last_whistle = word
    print(turn, word, flush=True)
