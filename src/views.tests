import ./grid

fn after_one_whistle() -> Game {
  var played = Game(game.Setup { seed: 1, sheep: 6, turns: 9, whistles: 3 })
  _ = played.play(:rise, :stay)
  played
}

test "the shepherd is told its whistles, their delay and the whole map" {
  played = after_one_whistle()
  expect for_shepherd(played)
    == "turn 2\nwhistles 2\ndelay 1\n{maps.whole(played.paddock, played.course)}end\n"
}

test "a whistle is heard after just the delay that the shepherd was told" {
  (steps, delay) = each((7, 1), (8, 2), (15, 2), (16, 3), (23, 3), (24, 4))
  var played = Game(game.Setup { seed: 1, sheep: 1, turns: 99, whistles: 1 })
  for _ in 0..steps { _ = played.play(none, :w) }
  expect for_shepherd(played).lines()[2] == "delay {delay}"

  // Where the dog runs afterward makes no difference.
  move = each(grid.Move.w, grid.Move.e)
  for waited in 1..=5 {
    _ = played.play(if waited == 1 { :fall } else { none }, move)
    expect for_dog(played).message().lines()[1]
      == if waited == delay { "heard fall" } else { "heard" }
  }
}

test "the dog is told what it heard and what's near it" {
  expect for_dog(after_one_whistle()).message() == """
    turn 2
    heard rise
    ..===..
    ..=H=..
    ..===..
    ...D...
    .......
    .......
    .......
    end

    """
}

expect DogView { turn: 3, heard: [], nearby: [] }.message() == "turn 3\nheard\nend\n"

expect DogView { turn: 3, heard: [:low, :high], nearby: [] }.message()
  == "turn 3\nheard low high\nend\n"
