fn after_one_whistle() -> Game {
  var played = Game(game.Setup { seed: 1, sheep: 6, turns: 9, whistles: 3 })
  _ = played.play(:rise, :stay)
  played
}

test "the shepherd is told its whistles, their delay and the whole map" {
  played = after_one_whistle()
  expect for_shepherd(played) == "turn 2\nwhistles 2\ndelay 1\n{maps.whole(played.paddock)}end\n"
}

test "the dog is told what it heard and what's near it" {
  expect for_dog(after_one_whistle()).message() == """
    turn 2
    heard rise
    ..===..
    ..=H=..
    ..===..
    ...D...
    .......
    .......
    .......
    end

    """
}

expect DogView { turn: 3, heard: [], nearby: [] }.message() == "turn 3\nheard\nend\n"

expect DogView { turn: 3, heard: [:low, :high], nearby: [] }.message()
  == "turn 3\nheard low high\nend\n"
