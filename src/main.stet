import children { Children }
import cli
import error
import io
import ./course { GateCount }
import ./game { Setup, Turns }
import ./launch
import ./paddock { FlockSize }
import ./players { Players, Timing }
import ./referee { Report }
import ./scorecard { GameCount, Scorecard }
import ./verdict { Verdict }

const usual_turns = 200
const turns_per_gate = 50

// A shell gives this code to a program that SIGPIPE ends (128 + 13). The referee ends just as
// quietly when nobody is reading any more, as after `| head`.
const output_closed_code = 141

// There's no other way to write to either program.
claim never uses Children.send except [Players.ask]
claim never uses network.io except [Children.add, Children.wait]
claim never uses Players.ask except [referee.run]

// Referees a herding game between a shepherd program and a dog program.
type Sheepdog =
  | play(shepherd: cli.File, dog: cli.File, Options)  // print a game's replay, or a scorecard
  | sandbox(program: cli.File)  // run one program as the referee does, to try it by hand

data Options {
  seed: u64?,            // which game to play (a random one if left out)
  games: GameCount?,     // how many seeds to play in a row, for a scorecard in place of the replay
  sheep: FlockSize = 6,  // how many sheep there are
  gates: GateCount = 0,  // how many gates to pass before the pen, up to 3
  turns: Turns?,         // how many turns there are: if left out, 200 and 50 more for each gate
  whistles: Size = 12,   // how many whistles the shepherd has
  time: Wait = 200ms,    // how long a program has for each reply
  grace: Grace = 2s,     // extra time to start, and to recover from a slow reply
  fast: Bool,            // for practice: start each turn as soon as both have replied
  no_sandbox: Bool,      // let the programs use files, the network and other programs
  no_maps: Bool,         // leave the maps out of the replay
} where has_enough_seeds(seed, games), "the last game's seed would be over 18446744073709551615"

fn has_enough_seeds(seed: u64?, games: GameCount?) -> Bool {
  (some(first), some(count)) = (seed, games) else return true
  i128(first) + count - 1 <= u64.max_value()
}

type Wait = Duration where it > 0s, "has to be more than 0s"
type Grace = Duration where it >= 0s, "can't be negative"

Sheepdog is cli.Cli
Options is cli.Cli

fn Options.setup(self, seed: u64) -> Setup {
  turns = @turns else (usual_turns + turns_per_gate * @gates)
  Setup { seed, sheep: @sheep, gates: @gates, turns, whistles: @whistles }
}

fn Options.timing(self) -> Timing { Timing { reply: @time, grace: @grace, is_steady: not @fast } }

// The two programs' files.
data Entrants { shepherd: Path, dog: Path }

// Plays one game or several, and returns whether they were all finished.
fn play(entrants: Entrants, options: Options) -> Bool {
  // Each game has the next seed, the options that it would have alone, and newly started programs.
  claim before referee.run(setup, _, _, _) {
    if options.seed is some(first) { setup.seed == first + referee.run.calls.size }
  }

  claim before referee.run(setup, _, timing, _) {
    setup.sheep == options.sheep
      and setup.gates == options.gates
      and setup.turns == (options.turns else (200 + 50 * options.gates))
      and setup.whistles == options.whistles
      and timing
        == Timing { reply: options.time, grace: options.grace, is_steady: not options.fast }
  }

  claim before referee.run(_, _, _, _) {
    launch.start.calls.size == 2 * (referee.run.calls.size + 1)
  }

  // Each game is put on the scorecard once, as it ends, and there's only a total once they all are.
  claim before Scorecard.record(card, recorded) {
    card.scores.size == Scorecard.record.calls.size
      and card.scores.size == referee.run.calls.size - 1
      and last referee.run returned verdict
      and identical(verdict, recorded)
  }

  claim before Scorecard.closing(card) {
    options.games == card.scores.size and card.scores.size == Scorecard.record.calls.size
  }

  // A random seed is kept short enough to type again.
  seed = options.seed else u64(Random.below(1_000_000_000))
  match options.games {
    none => play_game(entrants, options, seed, :replay(not options.no_maps)).is_finished()
    some(count) => play_scorecard(entrants, options, seed, count)
  }
}

fn play_game(entrants: Entrants, options: Options, seed: u64, report: Report) -> Verdict {
  is_sandboxed = not options.no_sandbox
  shepherd = launch.start(entrants.shepherd, is_sandboxed)
  dog = launch.start(entrants.dog, is_sandboxed)
  referee.run(options.setup(seed), Players(shepherd, dog), options.timing(), report)
}

// Returns whether every game was finished.
fn play_scorecard(entrants: Entrants, options: Options, first_seed: u64, count: GameCount) -> Bool {
  var card = Scorecard(), are_all_finished = true
  for index in 0..count {
    invariant referee.run.calls.size == index and launch.start.calls.size == 2 * index
    invariant card.scores.size == index and Scorecard.record.calls.size == index

    verdict = play_game(entrants, options, first_seed + u64(index), :scorecard)
    if not verdict.is_finished() { are_all_finished = false }
    io.write_stdout(card.record(verdict))
  }

  io.write_stdout(card.closing())
  are_all_finished
}

fn report_cannot_start(reason: error.Error) -> u8 { io.report(2, "sheepdog: {reason}") }

fn report_lost_output(e: io.Error) -> u8 {
  if e.reason is :closed { return output_closed_code }
  io.report(3, "sheepdog: the replay was lost: {e}")
}

fn main() -> u8 {
  command = cli.read<Sheepdog>("sheepdog") catch e { return cli.report(e) }
  match command {
    :play(shepherd, dog, options) => {
      entrants = Entrants { shepherd: shepherd.path(), dog: dog.path() }
      are_all_finished = play(entrants, options) catch e {
        return match e {
          error.Error(reason) => report_cannot_start(reason)
          io.Error(cause) => report_lost_output(cause)
        }
      }

      if are_all_finished { 0 } else { 1 }
    }
    :sandbox(program) => report_cannot_start(launch.become_sandboxed(program.path()))
  }
}
