#!/usr/bin/env python3
"""Plays real programs that want a lot of memory."""
from harness import expect, play, player

OPTIONS = "--fast --turns 3 --time 30s"
WORDS = {"shepherd": "quiet", "dog": "stay"}


def on_turn_2(name, code):
    """Installs a pair that replies properly, of which one first runs `code` in turn 2."""
    for each, word in WORDS.items():
        player(each, f"if turn == 2: {code if each == name else 'pass'}\nprint(turn, '{word}')")


for name in WORDS:
    on_turn_2(name, "kept = b'x' * (500 << 20)")
    assert "lost" not in play(OPTIONS).stdout

    on_turn_2(name, "kept = bytes(2 << 30)")
    result = play(OPTIONS, exit_code=1)
    expect(result.stderr.splitlines()[-1], f"{name}: MemoryError")
    assert f"\nThe game stopped on turn 2, because the {name} exited with code 1.\n" in result.stdout
    play(OPTIONS + " --no-sandbox")
