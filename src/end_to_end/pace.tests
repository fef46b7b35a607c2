// How long a game takes, and when it pauses.
import sim
import server/scenarios
import ./harness { play, too_slow, watch }
import ./programs { Pair, idle, program, quitting, saying, slow_on }

with scenarios

test "a program has extra time to start" {
  dog = program([[:sleep(2s), :stdout("1 s\n")], [:stdout("2 e\n")], [:stdout("3 w\n")]])
  played = play(Pair(idle(:shepherd, 3), dog), "--turns 3")
  expect played.column(:dog) == "dog ran s, dog ran e, dog ran w"
}

// How long a game takes if the shepherd thinks for this long on turn 2.
fn time_with_thought(thinking: Duration, options: Str) -> Duration {
  pair = Pair(slow_on(2, thinking, "low", turns: 3), saying("s e w"))
  played = play(pair, "--turns 3 {options}")
  expect played.exit_code == 0
  played.time
}

test "the pace of the game doesn't tell the dog how long the shepherd thought" {
  expect time_with_thought(each(70ms, 190ms), "") == time_with_thought(0s, "")
}

test "the pause for a slow shepherd is always the whole grace" {
  expect time_with_thought(each(210ms, 1s, 2100ms), "") == time_with_thought(0s, "") + 2s
}

test "a fast game never waits out a turn" { expect time_with_thought(70ms, "--fast") < 200ms }

// In the tests that set no delay, starting programs and using pipes take no time.
test "every turn takes its full time, and the first takes the grace as well" {
  sim.set_max_delay(0ms)
  (time, grace) = each((200ms, 2s), (100ms, 0s), (1s, 5s))
  pair = Pair(slow_on(each(1..7), 70ms, "low", turns: 6), saying("w ".repeat(6)))
  expect play(pair, "--turns 6 --time {time} --grace {grace}").time == grace + time * 6
}

test "any pause but a steady game's for the shepherd ends with the slow reply" {
  sim.set_max_delay(0ms)
  slow_dog = Pair(saying("low ".repeat(6)), slow_on(4, 900ms, "w", turns: 6))
  slow_shepherd = Pair(slow_on(4, 900ms, "low", turns: 6), saying("w ".repeat(6)))
  expect play(slow_dog, "--turns 6").time == 2s + 5 * 200ms + 900ms
  expect play(slow_dog, "--turns 6 --fast").time == 900ms
  expect play(slow_shepherd, "--turns 6 --fast").time == 900ms
}

test "the game doesn't wait for a program that has ended" {
  sim.set_max_delay(0ms)
  pair = Pair(saying("low ".repeat(6)), quitting([[]], code: 1))
  expect play(pair, "--turns 6 --fast").time == 0s
}

test "the game stops pausing for a silent program after three turns" {
  played = play(Pair(program([]), saying("s e w s")), "--turns 4")
  expect played.column(:shepherd).count("too slow") == 4
  expect played.column(:dog) == "dog ran s, dog ran e, dog ran w, dog ran s"
  expect played.time < 2s + 3 * 2s + 5 * 200ms
}

test "the game pauses only three times for a program that always leaves out the number" {
  dog = program(List.filled_by(5, _ => [:stdout("e\n")]))
  played = play(Pair(idle(:shepherd, 5), dog), "--turns 5")
  expect played.lost_turns(:dog) == [1, 2, 3, 4, 5]
  expect played.time < 2s + 3 * 2s + 6 * 200ms
}

test "junk and silence count alike toward a program's three pauses" {
  sim.set_max_delay(0ms)
  pair = Pair(saying("low ".repeat(6)), program([[:stdout("1 w\n")], [:stdout("w\n")]]))
  expect play(pair, "--turns 6 --fast").time == 5 * 200ms + 3 * 2s
}

test "a reply that outlasts its pause gets another in the next turn" {
  watched = watch(9, (turn, reply) => if turn == 2 { [:sleep(3s), reply] } else { [reply] })
  expect watched.pauses == [2, 3] and watched.losses == too_slow([2, 3])
}

test "one answered turn earns a program its pauses again" {
  watched = watch(12, (turn, reply) => match turn {
    2..=5 => []
    7 => [:sleep(1s), reply]
    else => [reply]
  })

  expect watched.pauses == [2, 3, 4, 7] and watched.losses == too_slow([2, 3, 4, 5, 7])
}

test "a program that never answers gets three pauses, and then one in every tenth turn" {
  mistake = each(0..5)
  watched = watch(25, (turn, _) => {
    printed: List<Text> = ["north\n", "", "e\n", "{turn - 1} e\n", "{turn} e"]
    [:stdout(printed[mistake])]
  })

  expect watched.pauses == [1, 2, 3, 10, 20] and watched.losses.size == 25
}

test "a whole game with a program that never answers takes 88 s" {
  watched = watch(200, (_, _) => [:stdout("north\n")])
  expect watched.pauses.size == 23 and 88s <= watched.time <= 88100ms
}
