import ./scenes { course_of, scene }
import ./turns { idle_entry, play_turn }

test "the replay says what was whistled, heard and done" {
  var played = Game(Setup { seed: 1, sheep: 2, turns: 9, whistles: 1 })
  var text = replay_opening(played.setup)
  text += turn_line(play_turn(edit played, :given(:low), :given(:n)))
  text += turn_line(play_turn(edit played, :given(:high), :lost(:slow)))
  text += turn_line(play_turn(edit played, :lost(:slow), :given(:n)))
  text += turn_line(play_turn(edit played, :lost(:garbled("\u{1b}[2J")), :given(:stay)))
  text += turn_line(play_turn(edit played, :given(none), :lost(:garbled("5 woof"))))
  expect text + replay_closing(Verdict { game: played }) == """
    Seed 1: 2 sheep, 9 turns, 1 whistle.
    turn 1 | shepherd whistled low, due on turn 2 | dog ran n | 0 penned
    turn 2 | shepherd had no whistle left for high | dog heard low and lost the turn (too slow) | 0 penned
    turn 3 | shepherd lost the turn (too slow) | dog was blocked going n | 0 penned
    turn 4 | shepherd lost the turn (garbled: "\u{fffd}[2J") | dog stayed | 0 penned
    turn 5 | shepherd kept quiet | dog lost the turn (garbled: "5 woof") | 0 penned
    Penned 0 of 2 sheep in 5 turns, with 1 whistle.
    Score: 0

    """
}

test "half a line is made safe to show" {
  expect describe_loss(:no_line_end("2 e\r\u{1b}"))
    == "lost the turn (no line end after \"2 e\u{fffd}\u{fffd}\")"
}

test "a whistle that's still on its way when the game ends has been spent" {
  var played = Game(Setup { seed: 1, sheep: 2, turns: 9, whistles: 1 })
  for _ in 0..8 { _ = play_turn(edit played, :given(none), :given(:w)) }
  _ = play_turn(edit played, :given(:low), :given(:stay))
  expect played.heard.is_empty()
    and replay_closing(Verdict { game: played }).contains("with 1 whistle.")
}

test "a turn's line ends with the gate that was passed, and then those that were missed" {
  (gates, picture, penned, ending) = each(
    (1, ["oo1o", "oo1D", "111o"], 0, "0 penned | passed gate 1"),
    (1, ["oo1o", "o11D", "111o"], 1, "1 penned | missed 1 gate"),
    (3, ["111oo", "111Do", "111oo"], 1, "1 penned | missed 3 gates"),
    (2, ["oo1.", "oo1D", "111o"], 1, "1 penned | passed gate 1 | missed 1 gate"),
    (1, ["oo1.", "oo1D", "111o"], 1, "1 penned | passed gate 1"),
  )
  var course = course_of(gates)
  field = scene(picture, penned)
  for expected in [ending, "{penned} penned"] {
    entry = idle_entry(9, course.judge(field), penned)
    expect turn_line(entry) == "turn 9 | shepherd kept quiet | dog stayed | {expected}\n"
  }
}
