// Games with gates.
import crc
import server/scenarios
import ./harness { map_rows, play }
import ./programs { Pair, idle_pair, quitting, recorded_pair, seed_20, seed_20_gates }

with scenarios

test "the replay of a game with a gate" {
  played = play(idle_pair(1), "--fast --gates 1 --turns 1", seed: 20)
  expect played.exit_code == 0 and played.stdout == """
    Seed 20: 6 sheep, 1 gate, 1 turn, 12 whistles.
    turn 1 | shepherd kept quiet | dog stayed | 0 penned
    Passed 0 of 1 gate.
    Penned 0 of 6 sheep in 1 turn, with 0 whistles.
    Score: 0

    """
}

// The replay, with its first map, of a game in which both programs quit before turn 1.
fn unplayed_game(seed: u64, options: Str) -> Text {
  play(Pair(quitting([]), quitting([])), "--fast {options}", seed, shows_maps: true).stdout
}

test "each gate adds 50 turns, unless the turns are given" {
  (options, opening) = each(
    ("", "200 turns"),
    ("--gates 0", "200 turns"),
    ("--gates 1", "1 gate, 250 turns"),
    ("--gates 2", "2 gates, 300 turns"),
    ("--gates 3", "3 gates, 350 turns"),
    ("--gates 2 --turns 200", "2 gates, 200 turns"),
  )
  expect unplayed_game(20, options).lines()[0] == "Seed 20: 6 sheep, {opening}, 12 whistles."
}

test "the first map shows every gate whole, even with the largest flock" (seed: u64) {
  three = map_rows(unplayed_game(seed, "--sheep 81 --gates 3"))
  two = map_rows(unplayed_game(seed, "--sheep 81 --gates 2"))
  for digit in ["1", "2", "3"] {
    expect three.count(digit) == 9 and three.count(digit.repeat(3)) == 3
  }

  expect two == three.replace("3", ".")
}

test "gates change nothing for the dog or the sheep" {
  plain = play(recorded_pair(seed_20), "--fast --gates 0", seed: 20, shows_maps: true)
  gated = play(recorded_pair(seed_20), "--fast --gates 3", seed: 20, shows_maps: true)

  // This checksum is of the replay as it was before there were gates.
  expect crc.crc32(0, plain.stdout) == 2228386809
  expect plain.stdout.ends_with("Score: 731\n")

  expect gated.to_dog == plain.to_dog and plain.to_dog.count("end\n") == 109
  expect gated.to_shepherd.lines().size == plain.to_shepherd.lines().size
  maps = map_rows(gated.stdout)
  expect maps.contains("111") and maps.starts_with(map_rows(gated.to_shepherd))
  expect maps.replace("1", ".").replace("2", ".").replace("3", ".") == map_rows(plain.stdout)
  expect gated.stdout.contains("Penned 6 of 6 sheep in 109 turns, with 4 whistles.")
}

test "a saved seed with gates gives the replay that it always has" {
  played = play(recorded_pair(seed_20_gates), "--fast --gates 2", seed: 20, shows_maps: true)
  expect crc.crc32(0, played.stdout) == 4013294841
  expect played.stdout.lines().last_items(3).join("\n") == """
    Passed 2 of 2 gates.
    Penned 5 of 6 sheep in 300 turns, with 12 whistles.
    Score: 1700
    """
}
