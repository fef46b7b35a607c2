// A whole game as a value: its turns and its score.
import random
import ./course { Course, GateCount, Ruling }
import ./grid { Move }
import ./paddock { FlockSize, Paddock, lay_out }
import ./whistles { Air, Whistle }

const points_per_sheep = 100
const points_per_spare_whistle = 5

// The upper limit only keeps the score from overflowing.
pub type Turns = Int where 1 <= it <= 1 << 56

pub data Setup { seed: u64, sheep: FlockSize, gates: GateCount = 0, turns: Turns, whistles: Size }

pub type Game {
  pub readonly setup: Setup,
  pub readonly paddock: Paddock,
  pub readonly course: Course,
  pub readonly air: Air,
  pub readonly turns_played: Size = 0,
  // What the dog hears at the start of the coming turn.
  pub readonly heard: List<Whistle> = [],
  rng: random.Rng,
}
  claim @air.allowed == @setup.whistles
  claim @course.gates.size == @setup.gates
  claim @turns_played <= @setup.turns
  claim @paddock.sheep.size + @paddock.penned == @setup.sheep
  claim every square in @paddock.sheep { not @paddock.is_pen(square) }
  // No gate is missed until a sheep is penned, and after that none is left.
  claim @course.missed == if @paddock.penned > 0 { @setup.gates - @course.passed } else { 0 }
  // The dog can't run fast enough for a whistle to overtake an earlier one.
  claim every earlier in @air.blown { earlier.due <= @turns_played + 1 + delay_in(@paddock) }

// README.md's rule for how many turns a whistle takes, worked out apart from the code.
pub spec fn delay_in(field: Paddock) -> Int {
  (east, south) = (field.dog.x - field.shepherd.x, field.dog.y - field.shepherd.y)
  1 + max(east.abs(), south.abs()) / 8
}

// What came of the shepherd's turn. A whistle is refused if there are none left.
pub type Whistling = quiet | blown(Whistle, due: Int) | refused(Whistle)

pub data Outcome { whistling: Whistling, is_dog_blocked: Bool, ruling: Ruling }

// This and `play` can't reach the clock or any other port, so a seed and moves fix the whole game.
pub fn Game.new(setup: Setup) -> Game uses nothing {
  claim result.heard.is_empty() and result.air.blown.is_empty()

  var rng = random.new(setup.seed)
  field = lay_out(setup.sheep, edit rng)

  // The gates have their own random numbers, so that the sheep do the same with them as without.
  var gate_rng = random.stream(setup.seed, 1)
  gates = course.lay_out(setup.gates, field, edit gate_rng)
  Game { setup, paddock: field, course: gates, air: Air(setup.whistles), rng }
}

// The number of the coming turn, counting from 1.
pub fn Game.turn(self) -> Int { @turns_played + 1 }

pub fn Game.is_over(self) -> Bool { @paddock.sheep.is_empty() or @turns_played >= @setup.turns }

// The shepherd whistles, then the dog moves, then the sheep do, and then the gates are judged.
pub fn Game.play(edit self, whistle: Whistle?, move: Move) -> Outcome uses nothing {
  require not @is_over()

  claim @turns_played == old @turns_played + 1

  // Only the shepherd's own whistle goes into the air, and only while there are some left. It
  // travels to where the dog was when it was blown.
  claim match result.whistling {
    :quiet => whistle is none and @air.blown == old @air.blown
    :refused(kind) =>
      whistle == kind and @air.blown == old @air.blown and @air.blown.size == @setup.whistles
    :blown(kind, due) => whistle == kind
      and @air.blown == old @air.blown + [whistles.Blown { whistle: kind, due }]
      and due == @turns_played + delay_in(old @paddock)
  }

  // The dog takes the step that it asked for unless something is in the way.
  claim result.is_dog_blocked == not (old @paddock).lets_dog_go(move)
  claim if result.is_dog_blocked {
    @paddock.dog == old @paddock.dog
  } else {
    @paddock.dog.x == old @paddock.dog.x + move.east
      and @paddock.dog.y == old @paddock.dog.y + move.south
  }

  // Only a sheep that's beside the pen can score, and only if the dog's step ends near it.
  claim @paddock.penned - old @paddock.penned <= (old @paddock.sheep).count(start => {
    start.steps_to(@paddock.shepherd) == 2 and start.steps_to(@paddock.dog) <= 2
  })

  // The gates are judged by where the animals end the turn, and the ruling says what changed.
  claim @course.gates == old @course.gates
  claim if (old @course).is_next_gate_passed(@paddock) {
    @course.passed == old @course.passed + 1 and result.ruling.passed == @course.passed
  } else {
    @course.passed == old @course.passed and result.ruling.passed is none
  }

  claim result.ruling.missed == @course.missed - old @course.missed

  // Whatever the rule for passing, no gate is lost again, and none scores once a sheep is in.
  claim old @course.passed <= @course.passed <= old @course.passed + 1
  claim if old @paddock.penned > 0 { @course == old @course }

  // The dog hears next just the whistles that have come due, in the order blown.
  claim @air.heard_count == old @air.heard_count + @heard.size
  claim every i in 0..@heard.size { @heard[i] == @air.blown[old @air.heard_count + i].whistle }
  claim every i in old @air.heard_count..@air.blown.size {
    (i < @air.heard_count) == (@air.blown[i].due <= @turns_played + 1)
  }

  @turns_played += 1
  distance = @paddock.shepherd.steps_to(@paddock.dog)
  whistling: Whistling = match whistle {
    none => :quiet
    some(kind) => if @air.blow(kind, @turns_played, distance) is some(due) {
      :blown(kind, due)
    } else {
      :refused(kind)
    }
  }

  is_dog_blocked = not @paddock.move_dog(move)
  @paddock.move_sheep(edit @rng)
  ruling = @course.judge(@paddock)
  @heard = @air.deliver(@turns_played + 1)
  Outcome { whistling, is_dog_blocked, ruling }
}

// The two games differ in nothing but their gates, and how many turns they have.
spec fn differ_only_in_gates(a: Game, b: Game) -> Bool {
  a.paddock == b.paddock
    and identical(a.rng, b.rng)
    and a.air == b.air
    and a.heard == b.heard
    and a.turns_played == b.turns_played
}

// Games with different gates start alike, and the same replies keep them so. The animals then can't
// give a gate away to the dog.
pub proof fn gates_leave_the_start_alone(a: Setup, b: Setup) {
  require a.seed == b.seed, a.sheep == b.sheep, a.whistles == b.whistles

  claim if Game.new(a) returns first {
    if Game.new(b) returns second { differ_only_in_gates(first, second) }
  }
}

pub proof fn gates_leave_each_turn_alone(a: Game, b: Game, whistle: Whistle?, move: Move) {
  require differ_only_in_gates(a, b), not a.is_over(), not b.is_over()

  claim differ_only_in_gates(after_turn(a, whistle, move), after_turn(b, whistle, move))
}

// A claim can't call `play` itself, since that edits the game.
fn after_turn(take game: Game, whistle: Whistle?, move: Move) -> Game {
  require not game.is_over()

  _ = game.play(whistle, move)
  game
}

// Spare turns and whistles only count once every gate is passed and every sheep is in, so giving up
// earns nothing.
pub fn Game.score(self) -> Int {
  claim result
    == 100 * @setup.sheep * @course.passed
      + if @paddock.penned < @setup.sheep or @course.passed < @setup.gates {
        100 * @paddock.penned
      } else {
        100 * @setup.sheep
          + (@setup.turns - @turns_played)
          + 5 * (@setup.whistles - @air.blown.size)
      }

  points = (@course.passed * @setup.sheep + @paddock.penned) * points_per_sheep
  if not @paddock.sheep.is_empty() or @course.missed > 0 { return points }
  points + (@setup.turns - @turns_played) + @air.whistles_left() * points_per_spare_whistle
}

// No saving of turns or whistles makes up for a sheep, so a pair never gains by leaving one out.
pub proof fn more_sheep_always_win(winner: Game, loser: Game) {
  require winner.setup == loser.setup, winner.course.passed == loser.course.passed
  require winner.paddock.penned > loser.paddock.penned

  claim winner.score() > loser.score()
}

// Nor does it make up for a gate, so a pair never gains by cutting the course short.
pub proof fn skipping_a_gate_never_pays(thorough: Game, hasty: Game) {
  require thorough.setup == hasty.setup, thorough.course.passed > hasty.course.passed

  claim thorough.score() >= hasty.score()
  claim if thorough.paddock.penned > 0 { thorough.score() > hasty.score() }
}
