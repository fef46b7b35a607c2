// Words what happened in a game.
import printf
import ./course { Ruling }
import ./game { Game, Setup }
import ./replies { Loss }
import ./turns { Entry }

pub fn opening(setup: Setup) -> Text {
  gates = if setup.gates == 0 { "" } else { "{count_gates(setup.gates)}, " }
  turns = setup.turns.with_noun("turn", "turns")
  allowance = setup.whistles.with_noun("whistle", "whistles")
  "Seed {setup.seed}: {setup.sheep} sheep, {gates}{turns}, {allowance}.\n"
}

fn count_gates(count: Size) -> Text { count.with_noun("gate", "gates") }

pub fn turn_line(entry: Entry) -> Text {
  heard = if entry.heard.is_empty() {
    ""
  } else {
    "heard {entry.heard.map(each => each.name).join(" ")} and "
  }

  "turn {entry.turn} | shepherd {whistled(entry)} | dog {heard}{done(entry)} | "
    + "{entry.penned} penned{ruled(entry.outcome.ruling)}\n"
}

fn ruled(ruling: Ruling) -> Text {
  var text = ""
  if ruling.passed is some(number) { text.add(" | passed gate {number}") }
  if ruling.missed > 0 { text.add(" | missed {count_gates(ruling.missed)}") }
  text
}

fn whistled(entry: Entry) -> Text {
  match entry.shepherd {
    :lost(loss) => describe(loss)
    :given(_) => match entry.outcome.whistling {
      :quiet => "kept quiet"
      :blown(whistle, due) => "whistled {whistle.name}, due on turn {due}"
      :refused(whistle) => "had no whistle left for {whistle.name}"
    }
  }
}

fn done(entry: Entry) -> Text {
  match entry.dog {
    :lost(loss) => describe(loss)
    :given(:stay) => "stayed"
    :given(move) if entry.outcome.is_dog_blocked => "was blocked going {move.name}"
    :given(move) => "ran {move.name}"
  }
}

fn describe(loss: Loss) -> Text {
  reason = match loss {
    :garbled(line) => "garbled: {quoted(line)}"
    :answered_earlier(turn) => "answered turn {turn}"
    :no_line_end(text) => "no line end after {quoted(text)}"
    :slow => "too slow"
  }

  "lost the turn ({reason})"
}

fn quoted(text: Str) -> Text { "\"{printf.replace_control_chars(text)}\"" }

pub fn closing(game: Game) -> Text {
  turns = game.turns_played.with_noun("turn", "turns")
  blown = game.air.blown.size.with_noun("whistle", "whistles")
  var text = ""
  if game.setup.gates > 0 {
    text.add("Passed {game.course.passed} of {count_gates(game.setup.gates)}.\n")
  }

  text.add("Penned {game.paddock.penned} of {game.setup.sheep} sheep in {turns}, with {blown}.\n")
  text + "Score: {game.score()}\n"
}
