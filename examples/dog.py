#!/usr/bin/env python3
"""A dog to copy and improve. Its code with shepherd.py: each whistle is a compass direction.

If it can see sheep, it gets behind them and drives them that way. If it can't, it runs that way.
"""
import math
import sys

CODE = {"high": "n", "rise": "e", "low": "s", "fall": "w"}
MOVES = {
    "n": (0, -1), "e": (1, 0), "s": (0, 1), "w": (-1, 0),
    "ne": (1, -1), "se": (1, 1), "sw": (-1, 1), "nw": (-1, -1), "stay": (0, 0),
}


def choose(rows, heading):
    # The dog is in the middle of its view, so call that square (0, 0).
    view = {(x - 3, y - 3): c for y, row in enumerate(rows) for x, c in enumerate(row)}
    sheep = [square for square in view if view[square] == "o"]
    if not sheep:
        return heading

    # Aim for a spot in line with the middle of the flock, two squares behind the last sheep.
    east, south = MOVES[heading]
    middle_x = sum(x for x, _ in sheep) / len(sheep)
    middle_y = sum(y for _, y in sheep) / len(sheep)
    behind = min((x - middle_x) * east + (y - middle_y) * south for x, y in sheep) - 2
    spot = (middle_x + east * behind, middle_y + south * behind)
    free = [move for move in MOVES if view[MOVES[move]] in ".=D"]
    return min(free, key=lambda move: math.dist(MOVES[move], spot))


heading = "stay"
for line in sys.stdin:
    turn = line.split()[1]
    heard = input().split()[1:]
    rows = list(iter(input, "end"))

    for whistle in heard:
        heading = CODE[whistle]
    print(turn, choose(rows, heading), flush=True)
