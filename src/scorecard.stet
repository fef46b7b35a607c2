// The scorecard of a pair that plays several games: a line for each, and then their total.
import ./game { Game }

pub type GameCount = Int where 1 <= it <= 100

pub type Scorecard { pub readonly scores: List<Int> = [] }

pub fn Scorecard.new() -> Scorecard { Scorecard {} }

// Counts a game toward the total, and returns its line.
pub fn Scorecard.record(edit self, game: Game) -> Text {
  // The score that's shown is the game's own, and it's the one that's counted.
  claim result.ends_with(", scored {game.score()}.\n")
  claim @scores == old @scores + [game.score()]

  score = game.score()
  @scores.push(score)
  gates = if game.setup.gates == 0 {
    ""
  } else {
    "passed {game.course.passed} of {game.setup.gates.with_noun("gate", "gates")}, "
  }

  sheep = "penned {game.paddock.penned} of {game.setup.sheep} sheep"
  "Seed {game.setup.seed}: {gates}{sheep}, scored {score}.\n"
}

// How many turns each program lost in one game.
pub data LostTurns { shepherd: Int = 0, dog: Int = 0 }

// This follows the game's own line, and is empty if no turn was lost.
pub fn LostTurns.line(self) -> Text {
  if @shepherd == 0 and @dog == 0 { "" } else { "Lost turns: shepherd {@shepherd}, dog {@dog}.\n" }
}

// With enough spare turns and whistles, this is too large for an Int.
fn Scorecard.total(self) -> i128 {
  claim never panics
  claim result == @scores.sum()

  @scores.sum(score => i128(score))
}

pub fn Scorecard.closing(self) -> Text {
  claim result.ends_with(": {@total()}\n")

  "Total for {@scores.size.with_noun("game", "games")}: {@total()}\n"
}
