// Scripted shepherds and dogs, for the tests in this folder.
import exec { Script, ScriptStep }
import ../players { Role }

pub data Pair { shepherd: Script, dog: Script }

pub fn Pair.new(take shepherd: Script, take dog: Script) -> Pair { Pair { shepherd, dog } }

// The program under test has this role, and its partner has the other.
pub fn pair_with(role: Role, tested: Script, partner: Script) -> Pair {
  if role is :shepherd { Pair(tested, partner) } else { Pair(partner, tested) }
}

pub fn partner_of(role: Role) -> Role {
  if role is :shepherd { :dog } else { :shepherd }
}

// The reply that does nothing.
pub fn idle_word(role: Role) -> Text {
  if role is :shepherd { "quiet" } else { "stay" }
}

// What a program does after reading one view.
pub type Turn = List<ScriptStep>

// A program that plays these turns and then exits at once. To have it read another view first, end
// with an empty turn.
pub fn quitting(turns: [Turn], code: Int = 0) -> Script {
  var steps = List<ScriptStep>()
  for turn in turns {
    steps.push(:read_until("end\n"))
    steps.extend(turn)
  }

  Script { steps, code }
}

// A program that plays these turns, and is then silent until it's killed.
pub fn program(turns: [Turn]) -> Script { Script { steps: quitting(turns).steps + [:read_to_end] } }

// A turn for each of these words, in which it's replied at once.
pub fn replies(words: Str) -> List<Turn> {
  var turns = List<Turn>()
  for i, word in words.words().list() { turns.push([:stdout("{i + 1} {word}\n")]) }
  turns
}

pub fn saying(words: Str) -> Script { program(replies(words)) }

// A program that gives the same word on every turn, after thinking for each of these times.
pub fn taking(word: Str, times: [Duration]) -> Script {
  program(List.filled_by(times.size, i => [:sleep(times[i]), :stdout("{i + 1} {word}\n")]))
}

// A program that promptly does nothing for this many turns.
pub fn idle(role: Role, turns: Size) -> Script { taking(idle_word(role), List.filled(turns, 0s)) }

pub fn idle_pair(turns: Size) -> Pair { Pair(idle(:shepherd, turns), idle(:dog, turns)) }

pub fn with_idle_partner(role: Role, tested: Script, turns: Size) -> Pair {
  pair_with(role, tested, idle(partner_of(role), turns))
}

// A program that replies at once in each of its turns but one, in which it thinks for this long.
pub fn slow_on(turn: Int, time: Duration, word: Str, turns: Size) -> Script {
  taking(word, List.filled_by(turns, i => if i + 1 == turn { time } else { 0s }))
}

// The replies in README.md's game without gates, and in the one with two. Clubs save seeds, so
// don't record them again.
pub const seed_20: [u8] = embed "../golden/seed-20.txt"
pub const seed_20_gates: [u8] = embed "../golden/seed-20-gates.txt"

// One program's turns in a recorded game.
pub fn recorded(game: [u8], role: Role) -> List<Turn> {
  index = if role is :shepherd { 1 } else { 2 }
  replies(game.utf8_lossy().lines().map(line => copy line.words().list()[index]).join(" "))
}

pub fn recorded_pair(game: [u8]) -> Pair {
  Pair(program(recorded(game, :shepherd)), program(recorded(game, :dog)))
}

// The dog of `seed_20_gates`, except that it exits after its reply to turn 58. It has just passed
// gate 1, on turn 57.
pub fn dog_quitting_after_gate() -> Script { quitting(recorded(seed_20_gates, :dog)[..58]) }
