// Lines that are written in pieces, or left with no line end.
import exec { Script }
import sim
import server/scenarios
import ../players { Role }
import ./harness { play, watch }
import ./programs { Pair, Turn, idle_word, program, saying, with_idle_partner }

with scenarios

test "the end of a line that was begun in the last turn isn't taken for a reply" {
  role = each(Role.all)
  word = idle_word(role)
  planning_aloud = program(List.filled_by(3, i => {
    [:stdout("{i + 1} {word}\n"), :stdout("plan: "), :sleep(50ms), :stdout("{i + 2} s\n")]
  }))

  played = play(with_idle_partner(role, planning_aloud, 3), "--turns 3 {each("", "--fast")}")
  expect played.column(:shepherd) == "shepherd kept quiet, shepherd kept quiet, shepherd kept quiet"
  expect played.column(:dog) == "dog stayed, dog stayed, dog stayed"
}

test "a debugging line that begins with the next turn's number is its reply if it ends in that turn" {
  (in_turn_1, in_turn_2, done) = each(
    ("2 sheep near\n", "", "ran e"),
    ("2 sheep near", "\n", `lost the turn (garbled: "2 sheep near")`),
  )
  dog = program([[:stdout("1 s\n{in_turn_1}")], [:stdout("{in_turn_2}2 e\n")]])
  played = play(with_idle_partner(:dog, dog, 2), "--turns 2 {each("", "--fast")}")
  expect played.column(:dog) == "dog ran s, dog {done}"
}

test "text with no line end spoils the reply that follows it, and no other" {
  watched =
    watch(3, (turn, reply) => if turn == 1 { [reply, :stdout("thinking")] } else { [reply] })
  expect watched.losses == ["2 (garbled: \"thinking2 {watched.word}\")"]
}

test "a reply with no line end doesn't spoil the next" {
  watched = watch(3, (turn, reply) => [if turn == 2 { :stdout("2 stay") } else { reply }])
  expect watched.losses == [`2 (no line end after "2 stay")`]
}

type WriteSize = Int where 1 <= it <= 24
type WriteSizes = List<WriteSize> where it.size <= 8

// A program that prints a debugging line on each side of its three replies, in writes of these
// sizes and then one for the rest. Most of a debugging line's endings would pass for replies by
// themselves.
fn in_pieces(word: Str, padding: Int, sizes: [WriteSize]) -> Script {
  program(List.filled_by(3, i => {
    next = " {i + 2}".repeat(padding)
    var rest = "at {i + 1} s\n{i + 1} {word}\nthen{next} s\n", steps: Turn = []
    for size in sizes {
      piece = copy rest.first_bytes(size)
      rest = copy rest[piece.size..]
      steps.extend([:stdout(piece), :sleep(5ms)])
    }

    steps + [:stdout(rest)]
  }))
}

test "if every reply ends in time, it makes no difference how lines are split into writes" (
  sizes: WriteSizes,
) {
  sim.set_max_delay(0ms)
  (padding, options) = (each(1, 50), "--turns 3 {each("", "--fast")}")
  (shepherd, dog) = (saying("low low low"), saying("w w w"))
  plain = play(Pair(shepherd, dog), options)
  expect plain.column(:dog) == "dog ran w, dog heard low and ran w, dog heard low and ran w"
  expect play(Pair(in_pieces("low", padding, sizes), dog), options).result() == plain.result()
  expect play(Pair(shepherd, in_pieces("w", padding, sizes)), options).result() == plain.result()
}
