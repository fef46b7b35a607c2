// Which turns a garbled reply loses, and the reason that the replay gives.
import server/scenarios
import ../players { Role }
import ./harness { play, too_slow, watch }
import ./programs { Pair, Turn, idle, pair_with, partner_of, program, taking }

with scenarios

test "a garbled reply loses one turn" {
  junk = each("2 woof\n2 e\n", "e\ne\ne\n", "3 e\n", "woof\nno newline")
  dog = program([[:stdout("1 s\n")], [:stdout(junk)], [:stdout("3 w\n")]])
  expect play(Pair(idle(:shepherd, 3), dog), "--turns 3").column(:dog)
    == "dog ran s, dog lost the turn (garbled: \"{junk.lines()[0]}\"), dog ran w"
}

test "a line with the turn's number is its reply, even if it was meant for the turn before" {
  watched = watch(5, (turn, _) => if turn == 4 { [:sleep(300ms), :stdout("5 woof\n")] } else { [] })
  expect watched.losses == too_slow([1, 2, 3, 4]) + [`5 (garbled: "5 woof")`]
}

test "a program that counts from 0 is told which turn it answered" {
  watched = watch(5, (turn, _) => [:stdout("{turn - 1} e\n")])
  expect watched.losses[0] == `1 (garbled: "0 e")`
  for turn in 2..=5 {
    expect watched.losses[turn - 1] == "{turn} (answered turn {turn - 1})"
  }
}

test "a program that leaves out the line end is told so" {
  watched = watch(5, (turn, _) => [:stdout("{turn} e")])
  for turn in 1..=5 {
    expect watched.losses[turn - 1] == "{turn} (no line end after \"{turn} e\")"
  }
}

test "a garbled line comes before an earlier turn's reply, and that before half a line" {
  (junk, loss) = each(("", "3 (answered turn 2)"), ("oops\n", `3 (garbled: "oops")`))
  watched =
    watch(5, (turn, reply) => [if turn == 3 { :stdout("2 e\n1 e\n{junk}3 e") } else { reply }])
  expect watched.losses == [loss]
}

type Wording = right | wrong_word | no_number | next_number | no_newline | nonsense | nothing

// How a program deals with one turn. Any slow reply here is finished within the grace.
data Attempt { prints_first: Bool, wording: Wording, pace: Pace }
type Pace = prompt | slow | slow_midway
type Attempts = List<Attempt> where it.size <= 8

fn Attempt.steps(self, turn: Int, word: Str) -> Turn {
  aside = if @prints_first { "thinking\n" } else { "" }
  reply = match @wording {
    :right => "{turn} {word}\n"
    :wrong_word => "{turn} woof\n"
    :no_number => "{word}\n"
    :next_number => "{turn + 1} {word}\n"
    :no_newline => "{turn} {word}"
    :nonsense => "woof\n"
    :nothing => ""
  }

  start = reply.first_bytes(1)
  match @pace {
    :prompt => [:stdout("{aside}{reply}")]
    :slow => [:stdout(aside), :sleep(300ms), :stdout(reply)]
    :slow_midway => [:stdout("{aside}{start}"), :sleep(2100ms), :stdout(copy reply[start.size..])]
  }
}

test "any run of slow and garbled replies loses those turns, and no others" (
  drawn: Attempts,
  role: Role,
  is_fast: Bool,
) {
  good = Attempt { prints_first: false, wording: :right, pace: :prompt }
  var attempts = List.filled(1, good) + drawn + List.filled(1, good)
  turns = attempts.size

  // A slow reply after three unanswered turns may lose more. The plain model says just what.
  for i in 3..turns {
    if not attempts[i - 3..i].any(earlier => earlier.wording is :right | :wrong_word) {
      attempts[i].pace = :prompt
    }
  }

  (word, partner_word) = if role is :dog { ("w", "quiet") } else { ("quiet", "w") }
  tested = program(List.filled_by(turns, i => attempts[i].steps(i + 1, word)))
  pair = pair_with(role, tested, taking(partner_word, List.filled(turns, 190ms)))
  played = play(pair, "--turns {turns} {if is_fast { "--fast" } else { "" }}")
  expect played.lost_turns(role) == List.filled_by(turns, i => i + 1).filter(turn => {
    attempts[turn - 1].wording is not :right or attempts[turn - 1].pace is not :prompt
  })

  expect played.lost_turns(partner_of(role)).is_empty()
}
