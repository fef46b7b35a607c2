// The words of a replay and of a scorecard. Each function that's public returns whole lines.
import exec
import printf
import ./course { Ruling }
import ./game { Game, Setup }
import ./replies { Loss }
import ./turns { Entry }
import ./verdict { LostTurns, Verdict }

pub fn replay_opening(setup: Setup) -> Text {
  gates = if setup.gates == 0 { "" } else { "{count_gates(setup.gates)}, " }
  turns = setup.turns.with_noun("turn", "turns")
  allowance = setup.whistles.with_noun("whistle", "whistles")
  "Seed {setup.seed}: {setup.sheep} sheep, {gates}{turns}, {allowance}.\n"
}

pub fn turn_line(entry: Entry) -> Text {
  heard = if entry.heard.is_empty() {
    ""
  } else {
    "heard {entry.heard.map(each => each.name).join(" ")} and "
  }

  "turn {entry.turn} | shepherd {whistled(entry)} | dog {heard}{done(entry)} | "
    + "{entry.penned} penned{ruled(entry.outcome.ruling)}\n"
}

fn ruled(ruling: Ruling) -> Text {
  var text = ""
  if ruling.passed is some(number) { text.add(" | passed gate {number}") }
  if ruling.missed > 0 { text.add(" | missed {count_gates(ruling.missed)}") }
  text
}

fn whistled(entry: Entry) -> Text {
  match entry.shepherd {
    :lost(loss) => describe_loss(loss)
    :given(_) => match entry.outcome.whistling {
      :quiet => "kept quiet"
      :blown(whistle, due) => "whistled {whistle.name}, due on turn {due}"
      :refused(whistle) => "had no whistle left for {whistle.name}"
    }
  }
}

fn done(entry: Entry) -> Text {
  match entry.dog {
    :lost(loss) => describe_loss(loss)
    :given(:stay) => "stayed"
    :given(move) if entry.outcome.is_dog_blocked => "was blocked going {move.name}"
    :given(move) => "ran {move.name}"
  }
}

fn describe_loss(loss: Loss) -> Text {
  reason = match loss {
    :garbled(line) => "garbled: {quoted(line)}"
    :answered_earlier(turn) => "answered turn {turn}"
    :no_line_end(text) => "no line end after {quoted(text)}"
    :slow => "too slow"
  }

  "lost the turn ({reason})"
}

fn quoted(text: Str) -> Text { "\"{printf.replace_control_chars(text)}\"" }

pub fn replay_closing(verdict: Verdict) -> Text {
  game = verdict.game
  turns = game.turns_played.with_noun("turn", "turns")
  blown = game.air.blown.size.with_noun("whistle", "whistles")
  var text = quit_lines(verdict)
  if game.setup.gates > 0 {
    text.add("Passed {game.course.passed} of {count_gates(game.setup.gates)}.\n")
  }

  text.add("Penned {game.paddock.penned} of {game.setup.sheep} sheep in {turns}, with {blown}.\n")
  text + "Score: {game.score()}\n"
}

// All that a scorecard says of one game.
pub fn scorecard_lines(verdict: Verdict) -> Text {
  score_line(verdict.game) + lost_turns_line(verdict.lost) + quit_lines(verdict)
}

pub fn score_line(game: Game) -> Text {
  // The score that's shown is the game's own.
  claim result.ends_with(", scored {game.score()}.\n")

  gates = if game.setup.gates == 0 {
    ""
  } else {
    "passed {game.course.passed} of {count_gates(game.setup.gates)}, "
  }

  sheep = "penned {game.paddock.penned} of {game.setup.sheep} sheep"
  "Seed {game.setup.seed}: {gates}{sheep}, scored {game.score()}.\n"
}

fn lost_turns_line(lost: LostTurns) -> Text {
  if lost.shepherd == 0 and lost.dog == 0 { return "" }
  "Lost turns: shepherd {lost.shepherd}, dog {lost.dog}.\n"
}

pub fn total_line(games: Size, total: i128) -> Text {
  "Total for {games.with_noun("game", "games")}: {total}\n"
}

fn quit_lines(verdict: Verdict) -> Text {
  var text = ""
  for quit in verdict.quits {
    reason = "the {quit.role.name} {describe_exit(quit.status)}"
    text.add("The game stopped on turn {verdict.game.turn()}, because {reason}.\n")
  }

  text
}

fn describe_exit(status: exec.ExitStatus) -> Text {
  match status {
    :exited(code) => "exited with code {code}"
    :killed(signal) => "was killed by signal {signal}"
    else => "ended ({status})"
  }
}

fn count_gates(count: Size) -> Text { count.with_noun("gate", "gates") }
