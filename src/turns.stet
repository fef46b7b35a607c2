// Applies the programs' answers to a game, and keeps a record of what happened. A replay shows
// these records, and a scorecard counts the lost turns in them.
import ./game { Game, Outcome }
import ./grid { Move }
import ./replies { Answer }
import ./whistles { Blown, Whistle }

// One turn as it was played.
pub type Entry {
  pub readonly turn: Int,
  pub readonly heard: List<Whistle>,
  pub readonly shepherd: Answer<Whistle?>,
  pub readonly dog: Answer<Move>,
  pub readonly outcome: Outcome,
  pub readonly penned: Size,
}

pub fn play_turn(edit game: Game, shepherd: Answer<Whistle?>, dog: Answer<Move>) -> Entry {
  // A program that loses a turn does nothing in it, and a lost turn costs no whistle.
  claim if shepherd is not :given(_) { game.air.blown == old game.air.blown }
  claim if dog is not :given(_) { game.paddock.dog == old game.paddock.dog }

  // A shepherd that keeps quiet spends no whistle either.
  claim if shepherd is :given(none) { game.air.blown == old game.air.blown }

  // A reply that counts is carried out, if there's a whistle left or the way is clear.
  claim if shepherd is :given(some(kind)) and old game.air.blown.size < game.setup.whistles {
    result.outcome.whistling is :blown(blown, _) and blown == kind
  }

  claim if dog is :given(step) and (old game.paddock).lets_dog_go(step) {
    (old game.paddock.dog).after(step) == game.paddock.dog
  }

  // The entry records what was really replied, blown, blocked and penned.
  claim result.shepherd == shepherd and result.dog == dog
  claim game.air.blown
    == if result.outcome.whistling is :blown(kind, due) {
      old game.air.blown + [Blown { whistle: kind, due }]
    } else {
      old game.air.blown
    }

  claim if dog is :given(step) {
    result.outcome.is_dog_blocked == (step != :stay and game.paddock.dog == old game.paddock.dog)
  }

  claim result.penned == game.paddock.penned

  // It also records just the gates that were passed and missed in this turn.
  claim result.outcome.ruling.missed == game.course.missed - old game.course.missed
  claim if game.course.passed == old game.course.passed {
    result.outcome.ruling.passed is none
  } else {
    result.outcome.ruling.passed == game.course.passed
  }

  // The entry has what the dog heard before it moved, and not what it will hear next.
  claim result.turn == game.turns_played and result.heard == old game.heard

  turn = game.turn()
  heard = game.heard
  whistle = if shepherd is :given(choice) { choice } else { none }
  move: Move = if dog is :given(choice) { choice } else { :stay }
  outcome = game.play(whistle, move)
  Entry { turn, heard, shepherd, dog, outcome, penned: game.paddock.penned }
}
