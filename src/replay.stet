// Applies the programs' answers to a game, and words what happened.
import printf
import ./game { Game, Outcome, Setup }
import ./grid { Move }
import ./replies { Answer, Loss }
import ./whistles { Blown, Whistle }

// One turn as it was played.
pub type Entry {
  turn: Int,
  heard: List<Whistle>,
  pub readonly shepherd: Answer<Whistle?>,
  pub readonly dog: Answer<Move>,
  outcome: Outcome,
  penned: Size,
}

pub fn play_turn(edit game: Game, shepherd: Answer<Whistle?>, dog: Answer<Move>) -> Entry {
  // A program that loses a turn does nothing in it, and a lost turn costs no whistle.
  claim if shepherd is not :given(_) { game.air.blown == old game.air.blown }
  claim if dog is not :given(_) { game.paddock.dog == old game.paddock.dog }

  // A shepherd that keeps quiet spends no whistle either.
  claim if shepherd is :given(none) { game.air.blown == old game.air.blown }

  // A reply that counts is carried out, if there's a whistle left or the way is clear.
  claim if shepherd is :given(some(kind)) and old game.air.blown.size < game.setup.whistles {
    result.outcome.whistling is :blown(blown, _) and blown == kind
  }

  claim if dog is :given(step) and (old game.paddock).lets_dog_go(step) {
    (old game.paddock.dog).after(step) == game.paddock.dog
  }

  // The entry records what was really replied, blown, blocked and penned.
  claim result.shepherd == shepherd and result.dog == dog
  claim game.air.blown
    == if result.outcome.whistling is :blown(kind, due) {
      old game.air.blown + [Blown { whistle: kind, due }]
    } else {
      old game.air.blown
    }

  claim if dog is :given(step) {
    result.outcome.is_dog_blocked == (step != :stay and game.paddock.dog == old game.paddock.dog)
  }

  claim result.penned == game.paddock.penned

  // It also records just the gates that were passed and missed in this turn.
  claim result.outcome.ruling.missed == game.course.missed - old game.course.missed
  claim if game.course.passed == old game.course.passed {
    result.outcome.ruling.passed is none
  } else {
    result.outcome.ruling.passed == game.course.passed
  }

  // The entry has what the dog heard before it moved, and not what it will hear next.
  claim result.turn == game.turns_played and result.heard == old game.heard

  turn = game.turn()
  heard = game.heard
  whistle = if shepherd is :given(choice) { choice } else { none }
  move: Move = if dog is :given(choice) { choice } else { :stay }
  outcome = game.play(whistle, move)
  Entry { turn, heard, shepherd, dog, outcome, penned: game.paddock.penned }
}

pub fn opening(setup: Setup) -> Text {
  gates = if setup.gates == 0 { "" } else { "{count_gates(setup.gates)}, " }
  turns = setup.turns.with_noun("turn", "turns")
  allowance = setup.whistles.with_noun("whistle", "whistles")
  "Seed {setup.seed}: {setup.sheep} sheep, {gates}{turns}, {allowance}.\n"
}

fn count_gates(count: Size) -> Text { count.with_noun("gate", "gates") }

pub fn Entry.line(self) -> Text {
  heard = if @heard.is_empty() {
    ""
  } else {
    "heard {@heard.map(each => each.name).join(" ")} and "
  }

  "turn {@turn} | shepherd {@whistled()} | dog {heard}{@done()} | {@penned} penned{@ruled()}\n"
}

fn Entry.ruled(self) -> Text {
  var text = ""
  if @outcome.ruling.passed is some(number) { text.add(" | passed gate {number}") }
  if @outcome.ruling.missed > 0 { text.add(" | missed {count_gates(@outcome.ruling.missed)}") }
  text
}

fn Entry.whistled(self) -> Text {
  match @shepherd {
    :lost(loss) => describe(loss)
    :given(_) => match @outcome.whistling {
      :quiet => "kept quiet"
      :blown(whistle, due) => "whistled {whistle.name}, due on turn {due}"
      :refused(whistle) => "had no whistle left for {whistle.name}"
    }
  }
}

fn Entry.done(self) -> Text {
  match @dog {
    :lost(loss) => describe(loss)
    :given(:stay) => "stayed"
    :given(move) if @outcome.is_dog_blocked => "was blocked going {move.name}"
    :given(move) => "ran {move.name}"
  }
}

fn describe(loss: Loss) -> Text {
  reason = match loss {
    :garbled(line) => "garbled: {quoted(line)}"
    :answered_earlier(turn) => "answered turn {turn}"
    :no_line_end(text) => "no line end after {quoted(text)}"
    :slow => "too slow"
  }

  "lost the turn ({reason})"
}

fn quoted(text: Str) -> Text { "\"{printf.replace_control_chars(text)}\"" }

pub fn closing(game: Game) -> Text {
  turns = game.turns_played.with_noun("turn", "turns")
  blown = game.air.blown.size.with_noun("whistle", "whistles")
  var text = ""
  if game.setup.gates > 0 {
    text.add("Passed {game.course.passed} of {count_gates(game.setup.gates)}.\n")
  }

  text.add("Penned {game.paddock.penned} of {game.setup.sheep} sheep in {turns}, with {blown}.\n")
  text + "Score: {game.score()}\n"
}
