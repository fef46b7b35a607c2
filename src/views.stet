// The messages that the two programs are sent at the start of each turn.
import ./game { Game, delay_in }
import ./maps { Tile }
import ./whistles { Whistle }

pub fn for_shepherd(game: Game) -> Text {
  // The delay is the one that `Game.play` claims for a whistle that's blown in this turn.
  claim result
    == "turn {game.turns_played + 1}\nwhistles {game.setup.whistles - game.air.blown.size}\n"
      + "delay {delay_in(game.paddock)}\n{maps.whole(game.paddock, game.course)}end\n"

  delay = whistles.delay(game.paddock.shepherd.steps_to(game.paddock.dog))
  map = maps.whole(game.paddock, game.course)
  "turn {game.turn()}\nwhistles {game.air.whistles_left()}\ndelay {delay}\n{map}end\n"
}

// All that the dog may know. Its message is written from this alone.
pub type DogView { turn: Int, heard: List<Whistle>, nearby: List<Tile> }

pub fn for_dog(game: Game) -> DogView {
  claim result.turn == game.turns_played + 1 and result.heard == game.heard

  DogView { turn: game.turn(), heard: game.heard, nearby: maps.near_dog(game.paddock) }
}

pub fn DogView.message(self) -> Text {
  names = @heard.map(whistle => " {whistle.name}").join("")
  "turn {@turn}\nheard{names}\n{maps.draw_nearby(@nearby)}end\n"
}

// Nothing else about a game can change the dog's view: not the seed, the score, the dog's position,
// the gates, distant sheep, or whistles that are still on their way.
pub proof fn dog_learns_nothing_more(a: Game, b: Game) {
  require a.turns_played == b.turns_played, a.heard == b.heard
  require maps.look_alike_to_dog(a.paddock, b.paddock)

  claim for_dog(a) == for_dog(b)
}
