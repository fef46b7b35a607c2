#!/usr/bin/env python3
"""Runs README.md's examples, and checks that they print what it says."""
import os
import re
import textwrap
from harness import PROJECT, REFEREE, check, expect, run

README = (PROJECT / "README.md").read_text()


def blocks_after(words):
    """The indented blocks that follow a paragraph that ends with these words."""
    return [textwrap.dedent(block) for block in re.findall(rf"{words}\n\n((?:    .*\n)+)", README)]


def games_shown():
    """The arguments of each command that plays the example pair."""
    return re.findall(r"^    tmp/sheepdog (play examples/.*)", README, re.MULTILINE)


def output_of(arguments):
    """Only the time for a reply is added, so that a busy machine costs no turn."""
    result = run([REFEREE, *arguments.split(), "--time", "30s"], cwd=PROJECT)
    expect((result.returncode, result.stderr), (0, ""))
    return result.stdout


@check
def the_replays_have_the_lines_that_are_quoted_in_that_order():
    games = [arguments for arguments in games_shown() if "--games" not in arguments]
    excerpts = blocks_after("a few of its lines:")
    assert len(games) == len(excerpts) == 2
    for arguments, excerpt, points in zip(games, excerpts, [731, 1700]):
        quoted = excerpt.splitlines()
        expect([line for line in output_of(arguments).splitlines() if line in quoted], quoted)
        expect(quoted[-1], f"Score: {points}")


@check
def the_game_with_gates_starts_with_the_map_that_is_shown():
    [arguments] = [each for each in games_shown() if "--gates" in each and "--games" not in each]
    [part] = blocks_after("first map:")
    assert part in output_of(arguments).split("\n\n")[0]


@check
def the_scorecard_is_what_its_command_prints():
    [arguments] = [each for each in games_shown() if "--games" in each]
    expect([output_of(arguments)], blocks_after("and then the total:"))


@check
def the_dog_that_is_tried_by_hand_gives_the_reply_that_is_shown():
    [line] = blocks_after("the view above:")
    os.mkdir("tmp")
    os.symlink(REFEREE, "tmp/sheepdog")
    os.symlink(PROJECT / "examples", "examples")
    result = run(line, shell=True)
    expect((result.returncode, [result.stdout], result.stderr), (0, blocks_after("so it replies:"), ""))
