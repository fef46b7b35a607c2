fn game_with(seed: u64) -> Game { Game(Setup { seed, sheep: 1, turns: 200, whistles: 3 }) }

// A dog that sees everything: it runs to the far side of the first sheep from the pen.
fn herding_move(game: Game) -> Move {
  sheep = game.paddock.sheep[0]
  (east, south) = (sheep.x - game.paddock.shepherd.x, sheep.y - game.paddock.shepherd.y)
  (x, y) = if south.abs() > 1 {
    (sheep.x, sheep.y + 2 * south.sign())
  } else {
    (sheep.x + 2 * east.sign(), sheep.y)
  }

  dog = game.paddock.dog
  Move.all.min_by(move => (dog.x + move.east - x).abs() + (dog.y + move.south - y).abs()) else :stay
}

test "the same seed and moves give the same sheep, whatever is whistled" (
  seed: u64,
  noise: Whistle?,
) {
  var first = game_with(seed), again = game_with(seed), noisy = game_with(seed)
  while not first.is_over() {
    move = herding_move(first)
    expect first.play(none, move) == again.play(none, move)
    _ = noisy.play(noise, move)
    expect first.paddock == again.paddock and first.paddock == noisy.paddock
    expect first.score() == again.score()
  }
}

test "a game that runs out of turns earns no bonus" {
  var game = game_with(1)
  while not game.is_over() { _ = game.play(none, :stay) }
  expect game.turns_played == 200 and game.score() == 0
}

test "penning the last sheep ends the game, with a bonus for spare turns and whistles" {
  var game = game_with(1)
  _ = game.play(:low, :stay)
  while not game.is_over() { _ = game.play(none, herding_move(game)) }
  expect game.turns_played < 200
  expect game.score() == 100 + (200 - game.turns_played) + 10
}

test "a whistle's delay depends on where the dog was when it was blown" {
  var game = game_with(1)
  outward: Move = if game.paddock.dog.x < 18 { :e } else { :w }
  for _ in 0..7 { _ = game.play(none, outward) }
  expect game.play(:high, outward).whistling == :blown(:high, 9) and game.heard == [:high]
  expect game.play(:low, outward).whistling == :blown(:low, 11) and game.heard.is_empty()
  expect game.play(:rise, :stay).whistling == :blown(:rise, 12) and game.heard == [:low]
  expect game.play(:fall, :stay).whistling == :refused(:fall) and game.heard == [:rise]
  expect game.play(none, :stay).whistling == :quiet and game.heard.is_empty()
}
