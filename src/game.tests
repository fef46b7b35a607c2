import crc
import ./scenes { course_of, scene }

fn game_with(seed: u64) -> Game { Game(Setup { seed, sheep: 1, turns: 200, whistles: 3 }) }

// A dog that sees everything: it runs to the far side of the first sheep from the pen.
fn herding_move(game: Game) -> Move {
  sheep = game.paddock.sheep[0]
  (east, south) = (sheep.x - game.paddock.shepherd.x, sheep.y - game.paddock.shepherd.y)
  (x, y) = if south.abs() > 1 {
    (sheep.x, sheep.y + 2 * south.sign())
  } else {
    (sheep.x + 2 * east.sign(), sheep.y)
  }

  dog = game.paddock.dog
  Move.all.min_by(move => (dog.x + move.east - x).abs() + (dog.y + move.south - y).abs()) else :stay
}

test "the same seed and moves give the same sheep, whatever is whistled" (
  seed: u64,
  noise: Whistle?,
) {
  var first = game_with(seed), again = game_with(seed), noisy = game_with(seed)
  while not first.is_over() {
    move = herding_move(first)
    expect first.play(none, move) == again.play(none, move)
    _ = noisy.play(noise, move)
    expect first.paddock == again.paddock and first.paddock == noisy.paddock
    expect first.score() == again.score()
  }
}

test "a game that runs out of turns earns no bonus" {
  var game = game_with(1)
  while not game.is_over() { _ = game.play(none, :stay) }
  expect game.turns_played == 200 and game.score() == 0
}

test "penning the last sheep ends the game, with a bonus for spare turns and whistles" {
  var game = game_with(1)
  _ = game.play(:low, :stay)
  while not game.is_over() { _ = game.play(none, herding_move(game)) }
  expect game.turns_played < 200
  expect game.score() == 100 + (200 - game.turns_played) + 10
}

// The score of a game with 6 sheep, 2 gates and 300 turns, in which 9 of 12 whistles were blown.
fn score_with_gates(passed: Size, penned: Size, turns_played: Size) -> Int {
  var gates = course_of(2), air = Air(12)
  for _ in 0..passed { _ = gates.judge(scene(["1oo.oo2", "1ooDoo2"])) }
  field = scene(["D.......oooooo".first_bytes(14 - penned)], penned)
  _ = gates.judge(field)
  for _ in 0..9 { _ = air.blow(:low, 1, 0) }
  _ = air.deliver(turns_played)
  setup = Setup { seed: 1, sheep: 6, gates: 2, turns: 300, whistles: 12 }
  Game { setup, paddock: field, course: gates, air, turns_played, rng: random.new(1) }.score()
}

test score_with_gates {
  2, 6, 240 => 1875
  2, 5, 300 => 1700
  2, 0, 300 => 1200
  1, 6, 120 => 1200
  0, 6, 120 => 600
  1, 0, 120 => 600
}

test "a whistle's delay depends on where the dog was when it was blown" {
  var game = game_with(1)
  outward: Move = if game.paddock.dog.x < 18 { :e } else { :w }
  for _ in 0..7 { _ = game.play(none, outward) }
  expect game.play(:high, outward).whistling == :blown(:high, 9) and game.heard == [:high]
  expect game.play(:low, outward).whistling == :blown(:low, 11) and game.heard.is_empty()
  expect game.play(:rise, :stay).whistling == :blown(:rise, 12) and game.heard == [:low]
  expect game.play(:fall, :stay).whistling == :refused(:fall) and game.heard == [:rise]
  expect game.play(none, :stay).whistling == :quiet and game.heard.is_empty()
}

test "only the seed and the flock fix the gates, and adding one doesn't move the others" (
  setup: Setup,
) {
  longest = Game(Setup { seed: setup.seed, sheep: setup.sheep, gates: 3, turns: 1, whistles: 0 })
  expect Game(setup).course.gates == longest.course.gates[..setup.gates]
}

// Clubs save seeds, so the rest of this file pins the games that they give. If one of these tests
// fails, saved seeds have changed. Mend the code, and don't record the game again.

// Where the dog and the loose sheep are, in the order that they'd be read from the map.
fn positions(game: Game) -> Text {
  flock = game.paddock.sheep.sorted_by(square => (square.y, square.x))
  squares = flock.map(square => " {square.x},{square.y}").join("")
  "dog {game.paddock.dog.x},{game.paddock.dog.y} | sheep{squares}"
}

// README.md's game. Each line has a turn's number, its two replies, and the positions after it.
const seed_20: [u8] = embed "golden/seed-20.txt"

test "the sheep of seed 20 go where they always have, turn by turn" {
  var game = Game(Setup { seed: 20, sheep: 6, turns: 200, whistles: 12 })
  for line in seed_20.utf8_lossy().lines() {
    [_, whistle, word, ..] = line.words().list() else panic("a line has two replies")
    move = Move.from_name(word) else panic("the dog's reply is a move")
    _ = game.play(Whistle.from_name(whistle), move)
    expect "{game.turns_played} {whistle} {word} | {positions(game)}" == line
  }

  expect game.is_over() and game.score() == 731
}

// A checksum of the pen's place, every turn's positions and the score, for a dog that herds.
fn fingerprint(seed: u64, sheep: FlockSize) -> u32 {
  var game = Game(Setup { seed, sheep, turns: 100, whistles: 3 })
  var history = "pen {game.paddock.shepherd.x},{game.paddock.shepherd.y} | {positions(game)}\n"
  while not game.is_over() {
    _ = game.play(none, herding_move(game))
    history.add("{positions(game)}\n")
  }

  crc.crc32(0, "{history}{game.score()}")
}

test fingerprint {
  0, 1                      => 4134007720
  1, 2                      => 473599767
  2, 6                      => 782823841
  3, 6                      => 3121939069
  999_999_999, 20           => 1996590474
  0xffff_ffff_ffff_ffff, 81 => 2127532232
}

fn gate_middles(seed: u64, sheep: FlockSize) -> Text {
  game = Game(Setup { seed, sheep, gates: 3, turns: 1, whistles: 0 })
  game.course.gates.map(gate => "{gate.middle.x},{gate.middle.y}").join(" ")
}

test gate_middles {
  0, 1                      => "6,8 15,13 30,8"
  1, 2                      => "15,7 4,13 18,13"
  20, 6                     => "28,10 15,9 12,13"
  999_999_999, 20           => "26,5 10,4 18,13"
  0xffff_ffff_ffff_ffff, 81 => "19,4 29,5 23,6"
}
