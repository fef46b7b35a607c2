#!/usr/bin/env python3
"""Plays real programs for several games, and checks the scorecard."""
import re
import resource
from pathlib import Path
from harness import PATIENT, check, expect, install_example, install_example_pair, play, player

# The example pair's scorecard from seed 20.
THREE_GAMES = [
    "Seed 20: penned 6 of 6 sheep, scored 731.",
    "Seed 21: penned 6 of 6 sheep, scored 685.",
    "Seed 22: penned 5 of 6 sheep, scored 500.",
    "Total for 3 games: 1916",
]


def printed_lines(options, seed=20, pace=PATIENT, maps=True, **how):
    """All that the referee prints, of which none may go to standard error."""
    result = play(f"{pace} {options}", seed=seed, maps=maps, **how)
    expect(result.stderr, "")
    return result.stdout.splitlines()


@check
def the_example_pair_gets_the_scorecards_that_it_always_has():
    install_example_pair()
    expect(printed_lines("--games 3"), THREE_GAMES)
    expect(printed_lines("--games 3", maps=False), THREE_GAMES)
    expect(printed_lines("--games 3 --gates 2"), [
        "Seed 20: passed 2 of 2 gates, penned 5 of 6 sheep, scored 1700.",
        "Seed 21: passed 0 of 2 gates, penned 6 of 6 sheep, scored 600.",
        "Seed 22: passed 2 of 2 gates, penned 6 of 6 sheep, scored 1861.",
        "Total for 3 games: 4161",
    ])
    expect(printed_lines("--gates 1 --games 1", seed=22), [
        "Seed 22: passed 1 of 1 gate, penned 6 of 6 sheep, scored 1389.",
        "Total for 1 game: 1389",
    ])


@check
def debugging_messages_change_nothing():
    install_example_pair("print('thinking', file=sys.stderr); ")
    expect(printed_lines("--games 3"), THREE_GAMES)


@check
def a_debugging_line_that_is_written_in_pieces_after_each_reply_changes_nothing():
    install_example_pair()
    with open("dog", "a") as dog:
        dog.write("    for piece in 'waiting for turn', ' ', int(turn) + 1, '\\n':\n"
                  "        print(piece, end='', flush=True)\n")
    for _ in range(3):
        card = printed_lines("--games 10 --gates 2")
        expect((len(card), card[-1]), (11, "Total for 10 games: 13340"))


@check
def slow_replies_are_counted():
    # The times are five times the usual, so that a busy machine adds none.
    install_example("shepherd")
    install_example("dog", "import time; time.sleep(1.5 if 30 <= int(turn) <= 32 else 0); ")
    expect(printed_lines("--games 3", pace="--fast --time 1s"), [
        "Seed 20: penned 6 of 6 sheep, scored 664.",
        "Lost turns: shepherd 0, dog 3.",
        "Seed 21: penned 5 of 6 sheep, scored 500.",
        "Lost turns: shepherd 0, dog 3.",
        "Seed 22: penned 5 of 6 sheep, scored 500.",
        "Lost turns: shepherd 0, dog 3.",
        "Total for 3 games: 1664",
    ])


@check
def the_games_go_on_after_one_that_a_program_stops():
    player("dog", "print(turn, 'stay') if turn == 1 else sys.exit(3)")
    expect(printed_lines("--games 2", exit_code=1), [
        "Seed 20: penned 0 of 6 sheep, scored 0.",
        "The game stopped on turn 2, because the dog exited with code 3.",
        "Seed 21: penned 0 of 6 sheep, scored 0.",
        "The game stopped on turn 2, because the dog exited with code 3.",
        "Total for 2 games: 0",
    ])


def compare_with_single_games(options, games, seed):
    """Works out the example pair's scorecard from each seed's own replay. Returns the total."""
    install_example_pair()
    card = printed_lines(f"{options} --games {games}", seed)
    first = int(re.match(r"Seed (\d+):", card[0])[1])
    expected, total = [], 0
    for each in range(first, first + games):
        replay = "\n".join(printed_lines(options, each, maps=False))
        gates = "".join(f"passed {text}, " for text in re.findall(r"Passed (.*)\.", replay))
        penned, score = re.search(r"Penned (.*) in .*\nScore: (\d+)", replay).groups()
        expected.append(f"Seed {each}: {gates}penned {penned}, scored {score}.")
        total += int(score)
    expect(card, expected + [f"Total for {games} games: {total}"])
    return total


@check
def the_games_follow_on_from_a_random_seed():
    compare_with_single_games("--gates 3 --sheep 9 --turns 250", 4, seed=None)


@check
def the_games_can_reach_the_last_seed():
    compare_with_single_games("", 2, seed=2**64 - 2)


@check
def the_total_can_be_more_than_64_bits_hold():
    assert compare_with_single_games(f"--whistles {2**56}", 70, seed=1) > 2**64


@check
def too_few_or_too_many_games_are_refused():
    for games, seed in (0, None), (101, None), (2, 2**64 - 1):
        expect(play(f"{PATIENT} --games {games}", exit_code=2, seed=seed).stdout, "")


@check
def the_most_games_need_no_more_open_files_than_a_few_do():
    install_example_pair()
    card = printed_lines("--games 100", seed=1,
                         preexec_fn=lambda: resource.setrlimit(resource.RLIMIT_NOFILE, (64, 64)))
    expect((len(card), card[-1]), (101, "Total for 100 games: 63174"))


@check
def nothing_from_one_game_is_still_running_in_the_next():
    # If it were, the dog couldn't get its lock.
    player("dog", """
        import fcntl
        lock = open('lock', 'w')
        fcntl.flock(lock, fcntl.LOCK_EX | fcntl.LOCK_NB)
        if os.fork() == 0:
            os.setsid()
            time.sleep(60)
            os._exit(0)
        print(turn, 'stay')
    """)
    expect(printed_lines("--no-sandbox --turns 1 --games 5", seed=None)[-1], "Total for 5 games: 0")


@check
def a_scorecard_that_cannot_be_written_fails_as_a_replay_does():
    with open("/dev/full", "w") as full:
        card = play(f"{PATIENT} --games 2", exit_code=3, maps=True, stdout=full)
        replay = play(PATIENT, exit_code=3, maps=True, stdout=full)
    expect(card.stderr, replay.stderr)


@check
def a_scorecard_fails_even_if_only_its_total_does_not_fit():
    install_example_pair()
    line = THREE_GAMES[0] + "\n"
    with open("card", "w") as file:
        # SIGXFSZ stays ignored, as Python leaves it.
        lost = play(f"{PATIENT} --games 1", exit_code=3, seed=20, stdout=file, restore_signals=False,
                    preexec_fn=lambda: resource.setrlimit(resource.RLIMIT_FSIZE, (len(line), len(line))))
    expect(Path("card").read_text(), line)
    assert lost.stderr.startswith("sheepdog: the replay was lost: "), lost
