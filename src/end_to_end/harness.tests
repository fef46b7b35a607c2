// The tests in this folder run the real main against scripted programs, in simulated time. Each
// file has one subject, except this one and programs.tests, which have the helpers that they share.
import exec { Script, ScriptStep }
import sim
import tasks
import server/scenarios { CommandResult, run_command, start_command, write_file }
import ../main { on_simulated_machine }
import ../players { Role }
import ./programs { Pair, Turn, idle_word, partner_of, program, with_idle_partner }

with scenarios

// The script only plays if it's started through the sandbox.
fn install(role: Role, script: Script) {
  write_file(role.name, "#!/bin/sh\n")
  Exec.register("/bin/sh", Script { code: 99 })
  Exec.register("./{role.name}", Script { code: 99 })
  Exec.register("/proc/self/exe", script, ["sandbox", "./{role.name}"])
}

// Runs a scene in which the pair's files are named shepherd and dog. It's for a test that has to
// act during a game, or just before one. The others use `play`.
pub fn with_installed(pair: Pair, scene: fn()) {
  on_simulated_machine(() => {
    install(:shepherd, pair.shepherd)
    install(:dog, pair.dog)
    scene()
  })
}

// In such a scene, this dog plays the next game in place of the one that's installed.
pub fn replace_next_dog(script: Script) {
  Exec.register_once("/proc/self/exe", script, ["sandbox", "./dog"])
}

// How one command went, and all that each program was sent in its last game.
pub data Played {
  exit_code: Int,
  stdout: Text,
  stderr: Text,
  time: Duration,
  to_shepherd: Text,
  to_dog: Text,
}

// Runs `sheepdog play` to its end.
pub fn play(pair: Pair, options: Str, seed: u64 = 1, shows_maps: Bool = false) -> Played {
  maps = if shows_maps { "" } else { "--no-maps" }
  var played: Played? = none
  with_installed(pair, () => {
    began = Clock.monotonic()
    result = run_command("play shepherd dog --seed {seed} {maps} {options}")
    started = Exec.calls.size
    played = Played {
      exit_code: result.exit_code,
      stdout: result.stdout,
      stderr: result.stderr,
      time: Clock.monotonic() - began,
      to_shepherd: Exec.stdin_of(started - 2),
      to_dog: Exec.stdin_of(started - 1),
    }
  })

  played else panic("the scene has run")
}

// All that the referee's user sees.
pub fn Played.result(self) -> CommandResult {
  CommandResult { exit_code: @exit_code, stdout: @stdout, stderr: @stderr }
}

// What the replay says of one program in each turn.
fn Played.cells(self, role: Role) -> List<Text> {
  index = if role is :shepherd { 1 } else { 2 }
  @stdout.lines().filter_map(line => copy (try line.split('|').get(index)).trim())
}

pub fn Played.column(self, role: Role) -> Text { @cells(role).join(", ") }

// The numbers of the turns that the replay says this program lost.
pub fn Played.lost_turns(self, role: Role) -> List<Int> {
  cells = @cells(role)
  List.filled_by(cells.size, i => i + 1).filter(turn => cells[turn - 1].contains("lost the turn"))
}

// The rows of every map in a replay, or in the shepherd's views.
pub fn map_rows(text: Str) -> Text {
  text.lines().filter(line => line.starts_with("#")).join("\n")
}

// How a game went for one program, whose right reply is `word`. A loss reads as in "2 (too slow)".
pub data Watched {
  word: Text,
  pauses: List<Int> = [],
  losses: List<Text> = [],
  time: Duration = 0s,
}

// Watches a replay as it's printed, to see which turns pause. The test is run with the program in
// each role, with and without --fast, beside an idle partner. `steps` is given a turn's number and
// the program's right reply to it.
pub fn watch(turns: Size, steps: fn(Int, ScriptStep) -> Turn) -> Watched {
  sim.set_max_delay(0ms)
  role = each(Role.all)
  word = idle_word(role)
  tested = program(List.filled_by(turns, i => steps(i + 1, :stdout("{i + 1} {word}\n"))))
  options = "--seed 1 --turns {turns} --no-maps {each("", "--fast")}"
  var watched = Watched { word }
  with_installed(with_idle_partner(role, tested, turns), () => {
    running = start_command("play shepherd dog {options}")
    for turn in 1..=turns {
      due = watched.time + if turn == 1 { 2200ms } else { 200ms }
      while running.exit_code() is none and not running.stdout().contains("turn {turn} |") {
        _ = tasks.sleep(100ms)
        watched.time += 100ms
      }

      if watched.time > due + 100ms { watched.pauses.push(turn) }
    }

    expect running.wait_for_exit(1s) == 0
    for turn, line in running.stdout().lines() {
      expect not line.contains("{partner_of(role).name} lost")
      if line.cut_text("{role.name} lost the turn ").1 is some(rest) {
        watched.losses.push("{turn} {rest.cut_text(" | ").0}")
      }
    }
  })

  watched
}

pub fn too_slow(turns: [Int]) -> List<Text> { turns.map(turn => "{turn} (too slow)") }
