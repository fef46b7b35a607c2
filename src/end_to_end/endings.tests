// Games that stop because a program ends.
import server/scenarios
import ./harness { play }
import ./programs {
  Pair, dog_quitting_after_gate, idle, program, quitting, recorded, replies, saying, seed_20_gates,
}

with scenarios

test "a program that ends stops the game, after its last reply has counted" {
  played = play(Pair(idle(:shepherd, 3), quitting(replies("s"), code: 7)), "--turns 3")
  expect played.exit_code == 1 and played.column(:dog) == "dog ran s"
  expect played.stdout.contains("stopped on turn 2, because the dog exited with code 7.\n")
}

test "when a program ends, the score so far stands" {
  played = play(Pair(quitting(replies("low")), saying("s e w")), "--turns 3")
  expect played.exit_code == 1 and played.stdout.lines()[2..].join("\n") == """
    The game stopped on turn 2, because the shepherd exited with code 0.
    Penned 0 of 6 sheep in 1 turn, with 1 whistle.
    Score: 0
    """
}

test "when a program ends, the gates that were passed stand" {
  pair = Pair(program(recorded(seed_20_gates, :shepherd)), dog_quitting_after_gate())
  played = play(pair, "--fast --gates 2", seed: 20, shows_maps: true)
  expect played.exit_code == 1 and played.stdout.lines().last_items(4).join("\n") == """
    The game stopped on turn 59, because the dog exited with code 0.
    Passed 1 of 2 gates.
    Penned 0 of 6 sheep in 58 turns, with 6 whistles.
    Score: 600
    """
}

// Each program plays turn 1, and exits on reading turn 2.
fn quitting_together() -> Pair {
  Pair(quitting([[:stdout("1 low\n")], []], code: 4), quitting([[:stdout("1 s\n")], []], code: 5))
}

test "when both programs end in the same turn, the replay has a line for each" {
  played = play(quitting_together(), "--fast", seed: 20)
  expect played.exit_code == 1 and played.stdout == """
    Seed 20: 6 sheep, 200 turns, 12 whistles.
    turn 1 | shepherd whistled low, due on turn 2 | dog ran s | 0 penned
    The game stopped on turn 2, because the shepherd exited with code 4.
    The game stopped on turn 2, because the dog exited with code 5.
    Penned 0 of 6 sheep in 1 turn, with 1 whistle.
    Score: 0

    """
}

test "when both programs end in the same turn, a scorecard has a line for each" {
  played = play(quitting_together(), "--fast --games 1", seed: 20)
  expect played.exit_code == 1 and played.stdout == """
    Seed 20: penned 0 of 6 sheep, scored 0.
    The game stopped on turn 2, because the shepherd exited with code 4.
    The game stopped on turn 2, because the dog exited with code 5.
    Total for 1 game: 0

    """
}

test "a program that ends after a slow reply loses that turn, and stops the game on the next" {
  dog = quitting([[:stdout("1 s\n")], [:sleep(500ms), :stdout("2 s\n")]])
  pair = Pair(idle(:shepherd, 3), dog)
  expect play(pair, "--fast", seed: 20).column(:dog) == "dog ran s, dog lost the turn (too slow)"

  card = play(pair, "--fast --games 1", seed: 20)
  expect card.exit_code == 1 and card.stdout == """
    Seed 20: penned 0 of 6 sheep, scored 0.
    Lost turns: shepherd 0, dog 1.
    The game stopped on turn 3, because the dog exited with code 0.
    Total for 1 game: 0

    """
}
