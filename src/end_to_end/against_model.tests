// Compares whole games with the plain model in ../model.tests.
import sim
import server/scenarios
import ../course { GateCount }
import ../game { Setup }
import ../grid { Move }
import ../model { Plan }
import ../whistles { Whistle }
import ./harness { Played, play }
import ./programs { Pair, program, seed_20, seed_20_gates }

with scenarios

fn check_against_model(setup: Setup, plans: [Plan], is_fast: Bool) -> Played {
  sim.set_max_delay(0ms)
  pair = Pair(
    program(List.filled_by(plans.size, i => plans[i].shepherd_steps(i + 1))),
    program(List.filled_by(plans.size, i => plans[i].dog_steps(i + 1))),
  )
  pace = if is_fast { "--fast" } else { "" }
  options = "--sheep {setup.sheep} --gates {setup.gates} --turns {setup.turns} "
    + "--whistles {setup.whistles} --time {model.reply_time} --grace {model.grace} {pace}"
  played = play(pair, options, setup.seed)
  shown = played.stdout.lines().filter(line => line.starts_with("turn ")).map(line => copy line)
  expect played.exit_code == 0 and shown.size == plans.size

  expected = model.transcript(setup, plans, is_fast)
  expect shown == expected.lines
  expect played.stdout.lines().last() == "Score: {expected.score}"
  expect played.time == expected.time
  expect played.to_shepherd == expected.to_shepherd
  expect played.to_dog == expected.to_dog

  // A scorecard counts just the turns that this replay calls lost.
  lost = (played.lost_turns(:shepherd).size, played.lost_turns(:dog).size)
  count = if lost == (0, 0) { "" } else { "Lost turns: shepherd {lost.0}, dog {lost.1}.\n" }
  card = play(pair, "--games 1 {options}", setup.seed, shows_maps: true)
  expect card.exit_code == 0
  expect card.stdout.cut('\n').1 == "{count}Total for 1 game: {expected.score}\n"

  played
}

type Plans = List<Plan> where it.size <= 12
type Allowance = Int where 0 <= it <= 12

// The dog first runs west from the pen, to just short of where whistles start to take longer.
table Outing | turns: Int {
  near       | 1
  middling   | 7
  far        | 15
  farthest   | 23
}

fn check_outing(
  outing: Outing,
  later: [Plan],
  gates: GateCount,
  allowance: Allowance,
  is_fast: Bool,
) -> Played {
  run_west = Plan { shepherd: :prompt, whistle: none, dog: :prompt, move: :w }
  plans = List.filled(outing.turns, run_west) + later
  setup = Setup { seed: 1, sheep: 6, gates, turns: plans.size, whistles: allowance }
  check_against_model(setup, plans, is_fast)
}

test "the replay, both programs' views and the game's length agree with a plain model" (
  outing: Outing,
  plans: Plans,
  gates: GateCount,
  allowance: Allowance,
  is_fast: Bool,
) {
  _ = check_outing(outing, plans, gates, allowance, is_fast)
}

test "the model agrees as the dog runs out to each delay and back, with a whistle on every turn" {
  moves = List.filled(3, Move.w) + List.filled(6, Move.e)
  plans = List.filled_by(moves.size, i => {
    Plan { shepherd: :prompt, whistle: Whistle.all[i % 4], dog: :prompt, move: moves[i] }
  })

  outing = each(Outing.all)
  played = check_outing(outing, plans, 0, 12, false)
  expect played.to_shepherd.contains("\ndelay {Int(outing) + 1}\n")
}

test "the model agrees on whole games in which gates are passed and missed" {
  plans = each(seed_20, seed_20_gates).utf8_lossy().lines().map(line => {
    [_, whistle, word, ..] = line.words().list() else panic("a line has two replies")
    move = Move.from_name(word) else panic("the dog's reply is a move")
    Plan { shepherd: :prompt, whistle: Whistle.from_name(whistle), dog: :prompt, move }
  })

  setup = Setup { seed: 20, sheep: 6, gates: each(0..=3), turns: 300, whistles: 12 }
  _ = check_against_model(setup, plans, true)
}
