#!/usr/bin/env python3
"""Plays real programs that stall, flood and stop reading."""
import re
from harness import check, column, expect, install, play, player

SLOW = "lost the turn (too slow)"


@check
def a_stall_as_long_as_several_turns_loses_just_one_and_so_does_a_garbled_reply():
    player("dog", """
        time.sleep(3.5 if turn == 2 else 0)
        print(turn, ['s', 'e', 'w', 'woof', 'n'][turn - 1])
    """)
    expect(column(play("--fast --turns 5 --time 1s --grace 30s"), "dog"),
           ["dog ran s", f"dog {SLOW}", "dog ran w", 'dog lost the turn (garbled: "4 woof")', "dog ran n"])


@check
def an_endless_flood_on_both_streams_does_not_hold_up_the_game_or_cost_the_partner_a_turn():
    player("dog", """
        print(turn, 'stay')
        while True:
            os.write(1, b'x' * 65536)
            os.write(2, b'y' * 65536)
    """)
    result = play("--fast --turns 3 --time 1s")
    expect(column(result, "shepherd"), ["shepherd kept quiet"] * 3)
    expect(column(result, "dog"), ["dog stayed"] + [f'dog lost the turn (no line end after "{"x" * 81}")'] * 2)
    assert len(result.stderr) < 3 * 8300


@check
def the_game_goes_on_past_a_shepherd_that_lets_its_input_fill_up_or_closes_its_pipes():
    for closing in ["", "<&- >&- 2>&-"]:
        install("shepherd", f"#!/bin/sh\nexec sleep 60 {closing}\n")
        expect(column(play("--turns 300 --time 1ms --grace 0s"), "shepherd"), [f"shepherd {SLOW}"] * 300)


@check
def a_dog_that_is_behind_by_more_than_its_pipe_holds_gets_all_that_the_replay_says_it_heard():
    # It sleeps until 1,200 whistles have been blown, and quits once it has read that far.
    player("shepherd", """
        if view[0] == 'whistles 0' and not os.path.islink('last-turn'):
            os.symlink(str(turn), 'last-turn')
        print(turn, ['high', 'low', 'rise', 'fall'][turn % 4])
    """)
    player("dog", """
        while not os.path.islink('last-turn'):
            time.sleep(0.05)
        with open('heard', 'a') as log:
            print(view[0], file=log)
        if turn == int(os.readlink('last-turn')):
            sys.exit()
    """)
    result = play(f"--no-sandbox --turns {10**9} --whistles 1200 --time 5ms --grace 0s", exit_code=1)
    with open("heard") as log:
        received = [line.split()[1:] for line in log]
    shown = [re.findall(r"heard (\w+)", cell) for cell in column(result, "dog")]
    expect(sum(received, []), re.findall(r"whistled (\w+)", result.stdout))
    expect(received[:len(shown)], shown[:len(received)])
    expect(len(sum(received, [])), 1200)
