// Games that stop because a program ends.
import server/scenarios
import ./harness { play }
import ./programs {
  Pair, dog_quitting_after_gate, idle, program, quitting, recorded, replies, saying, seed_20_gates,
}

with scenarios

test "a program that ends stops the game, after its last reply has counted" {
  played = play(Pair(idle(:shepherd, 3), quitting(replies("s"), code: 7)), "--turns 3")
  expect played.exit_code == 1 and played.column(:dog) == "dog ran s"
  expect played.stdout.contains("stopped on turn 2, because the dog exited with code 7.\n")
}

test "when a program ends, the score so far stands" {
  played = play(Pair(quitting(replies("low")), saying("s e w")), "--turns 3")
  expect played.exit_code == 1 and played.stdout.lines()[2..].join("\n") == """
    The game stopped on turn 2, because the shepherd exited with code 0.
    Penned 0 of 6 sheep in 1 turn, with 1 whistle.
    Score: 0
    """
}

test "when a program ends, the gates that were passed stand" {
  pair = Pair(program(recorded(seed_20_gates, :shepherd)), dog_quitting_after_gate())
  played = play(pair, "--fast --gates 2", seed: 20, shows_maps: true)
  expect played.exit_code == 1 and played.stdout.lines().last_items(4).join("\n") == """
    The game stopped on turn 59, because the dog exited with code 0.
    Passed 1 of 2 gates.
    Penned 0 of 6 sheep in 58 turns, with 6 whistles.
    Score: 600
    """
}
