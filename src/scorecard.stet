// Words the scorecard of a pair that plays several games: a line for each, and then their total.
import ./game { Game }

pub type GameCount = Int where 1 <= it <= 100

pub fn line(game: Game) -> Text {
  gates = if game.setup.gates == 0 {
    ""
  } else {
    "passed {game.course.passed} of {game.setup.gates.with_noun("gate", "gates")}, "
  }

  sheep = "penned {game.paddock.penned} of {game.setup.sheep} sheep"
  "Seed {game.setup.seed}: {gates}{sheep}, scored {game.score()}.\n"
}

// With enough spare turns and whistles, the total is too large for an Int.
pub fn closing(games: GameCount, total: i128) -> Text {
  "Total for {games.with_noun("game", "games")}: {total}\n"
}
