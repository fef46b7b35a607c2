// Which turns a slow reply loses.
import server/scenarios
import ../players { Role }
import ./harness { play, too_slow, watch }
import ./programs {
  Pair, Turn, idle, idle_word, partner_of, program, saying, taking, with_idle_partner,
}

with scenarios

test "a slow reply is never applied to the next turn" {
  dog = program([[:stdout("1 s\n")], [:sleep(250ms), :stdout("2 e\n")], [:stdout("3 w\n")]])
  played = play(Pair(idle(:shepherd, 3), dog), "--turns 3 {each("", "--grace 0s")}")
  expect played.column(:dog) == "dog ran s, dog lost the turn (too slow), dog ran w"
}

test "a slow reply that's numbered one too high isn't applied to the next turn" {
  dog = program(List.filled_by(4, i => {
    [:stdout("thinking\n"), :sleep(250ms), :stdout("{i + 2} e\n")]
  }))

  expect play(Pair(idle(:shepherd, 4), dog), "--turns 4").lost_turns(:dog) == [1, 2, 3, 4]
}

test "programs that are slow together, by any time up to the grace, each lose just that turn" {
  (shepherd_time, dog_time) = (each(190ms, 210ms, 2100ms), each(190ms, 210ms, 900ms))
  shepherd = program([
    [:stdout("1 quiet\n")],
    [:sleep(shepherd_time), :stdout("2 low\n")],
    [:sleep(190ms), :stdout("3 quiet\n")],
  ])
  dog = program([
    [:stdout("1 s\n")],
    [:sleep(dog_time), :stdout("2 e\n")],
    [:sleep(190ms), :stdout("3 w\n")],
  ])
  played = play(Pair(shepherd, dog), "--turns 3")

  lost = "lost the turn (too slow)"
  (whistled, heard) = if shepherd_time < 200ms {
    ("whistled low, due on turn 3", "heard low and ")
  } else {
    (lost, "")
  }

  done = if dog_time < 200ms { "ran e" } else { lost }
  expect played.column(:shepherd) == "shepherd kept quiet, shepherd {whistled}, shepherd kept quiet"
  expect played.column(:dog) == "dog ran s, dog {done}, dog {heard}ran w"
}

test "a slow reply loses one turn, even just after a garbled one that had no number" {
  junk: Turn = each([:stdout("e\n")], [:stdout("2 e")], [:sleep(300ms), :stdout("e\n")])
  dog = program([[:stdout("1 s\n")], junk, [:sleep(900ms), :stdout("3 e\n")], [:stdout("4 w\n")]])
  expect play(Pair(idle(:shepherd, 4), dog), "--turns 4").lost_turns(:dog) == [2, 3]
}

test "a slow reply loses one turn, even from a program that prints as it thinks" {
  dog = program([
    [:stdout("thinking\n1 s\n")],
    [:stdout("thinking\ne\n")],
    [:stdout("thinking\n"), :sleep(900ms), :stdout("3 e\n")],
    [:stdout("thinking\n4 w\n")],
  ])
  expect play(Pair(idle(:shepherd, 4), dog), "--turns 4").lost_turns(:dog) == [2, 3]
}

test "a slow reply loses one turn, even after one or two that were skipped" {
  (slow_turn, lost) = each((3, too_slow([2, 3])), (4, too_slow([2, 3, 4])))
  watched = watch(9, (turn, reply) => match turn {
    _ if 2 <= turn < slow_turn => []
    _ if turn == slow_turn => [:sleep(1s), reply]
    else => [reply]
  })

  expect watched.losses == lost
}

test "a slow reply loses one turn, even after a bare word in it and in the turn before" {
  watched = watch(9, (turn, reply) => match turn {
    2 => [:stdout("e\n")]
    3 => [:stdout("e\n"), :sleep(1s), :stdout("3 e\n")]
    else => [reply]
  })

  expect watched.losses == [`2 (garbled: "e")`, "3 (too slow)"]
}

// Turn 2's reply takes three turns with their pauses, one with none, and half of another.
const long_stall = 3 * 2200ms + 300ms

test "a dog that has fallen behind is still sent every whistle, once and in order" {
  dog = taking("stay", [0s, long_stall, 0s, 0s, 0s, 0s, 0s])
  played = play(Pair(saying("high low rise fall low high quiet"), dog), "--turns 7")
  expect played.lost_turns(:dog) == [2, 3, 4, 5]
  expect played.to_dog.lines().filter(line => line.starts_with("heard")).join(", ")
    == "heard, heard high, heard low, heard rise, heard fall, heard low, heard high"
}

test "once a long stall is over, a program that thinks for most of each turn loses no more" {
  (stall, last_lost) = each((2700ms, 3), (long_stall, 10))
  dog = taking("stay", List.filled_by(12, i => if i == 1 { stall } else { 190ms }))
  played = play(Pair(idle(:shepherd, 12), dog), "--turns 12")
  expect played.lost_turns(:dog) == List.filled_by(last_lost - 1, i => i + 2)
}

test "a program that has caught up gets its pause again" {
  // The second stall would last for four turns if the game didn't pause.
  role = each(Role.all)
  tested = taking(idle_word(role), [0s, long_stall, 0s, 0s, 0s, 0s, 900ms, 0s])
  played = play(with_idle_partner(role, tested, 8), "--turns 8 {each("", "--fast")}")
  expect played.lost_turns(role) == [2, 3, 4, 5, 7]
  expect played.lost_turns(partner_of(role)).is_empty()
}

// A slow reply may lose its own turn, and each turn that starts while it's still being worked on.
table Thought | time: Duration | may_lose: Int {
  instant     | 0s             | 0
  careful     | 190ms          | 0
  slow        | 900ms          | 1
  stalled     | 2300ms         | 2
  hung        | 3900ms         | 2
}

type Thoughts = List<Thought> where it.size <= 8

// How many turns pass until three in a row have ended with the program still behind.
fn turns_sure_of_a_pause(times: [Duration]) -> Int {
  var behind = 0s, unanswered = 0
  for i, time in times {
    behind = max(behind + time - 2200ms, 0s)
    unanswered = if behind > 0s { unanswered + 1 } else { 0 }
    if unanswered == 3 { return i + 1 }
  }

  times.size
}

test "slow replies lose no more turns than they last, until three in a row are unanswered" (
  drawn: Thoughts,
  role: Role,
  is_fast: Bool,
) {
  thoughts = List.filled(1, Thought.instant) + drawn + List.filled(20, Thought.careful)
  times = thoughts.map(thought => thought.time)
  pair = with_idle_partner(role, taking(idle_word(role), times), times.size)
  played = play(pair, "--turns {times.size} {if is_fast { "--fast" } else { "" }}")

  lost = played.lost_turns(role)
  sure = turns_sure_of_a_pause(times)
  expect lost.count(turn => turn <= sure) <= thoughts[..sure].sum(thought => thought.may_lose)
  for i, time in times { expect time < 200ms or lost.has(i + 1) }
  expect played.lost_turns(partner_of(role)).is_empty()
}
