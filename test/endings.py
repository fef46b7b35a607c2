#!/usr/bin/env python3
"""Ends real games in unusual ways, and checks the exit code and that nothing is left running."""
import fcntl
import signal
import subprocess
from harness import PATIENT, check, expect, play, player, playing


@check
def a_program_that_is_killed_stops_the_game():
    player("shepherd", "os.kill(os.getpid(), 9)")
    result = play(f"{PATIENT} --no-sandbox", exit_code=1)
    assert "stopped on turn 1, because the shepherd was killed by signal 9." in result.stdout, result


@check
def a_replay_that_cannot_be_written_is_not_mistaken_for_a_finished_game():
    with open("/dev/full", "w") as full:
        result = play("--fast", exit_code=3, stdout=full)
    assert result.stderr.startswith("sheepdog: the replay was lost: "), result


@check
def however_a_game_ends_nothing_is_left_running():
    # The dog and its child hold a lock while they live, which would be for longer than a check may take.
    player("dog", """
        if turn == 1:
            import fcntl
            lock = open('lock', 'w')
            fcntl.flock(lock, fcntl.LOCK_EX)
            if os.fork() == 0:
                os.setsid()
                time.sleep(150)
                os._exit(0)
        print(turn, 'stay')
    """)
    endless = 10**9
    for turns, end, exit_code in [
        (2, lambda referee: None, 0),
        (endless, lambda referee: referee.stdout.close(), 141),
        (endless, lambda referee: referee.terminate(), -signal.SIGTERM),
        (endless, lambda referee: referee.kill(), -signal.SIGKILL),
    ]:
        with playing(f"{PATIENT} --no-sandbox --turns {turns}", stdout=subprocess.PIPE) as referee:
            referee.stdout.readline()
            assert b"dog stayed" in referee.stdout.readline()
            end(referee)
            expect(referee.wait(30), exit_code)
        with open("lock") as lock:
            fcntl.flock(lock, fcntl.LOCK_EX)
