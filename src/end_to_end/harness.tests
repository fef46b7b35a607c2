// The tests in this folder run the real main against scripted programs, in simulated time. Each
// file has one subject, except this one and programs.tests, which have the helpers that they share.
import exec { Script }
import server/scenarios { CommandResult, run_command, write_file }
import ../main { on_simulated_machine }
import ../players { Role }
import ./programs { Pair }

with scenarios

// The script only plays if it's started through the sandbox.
fn install(role: Role, script: Script) {
  write_file(role.name, "#!/bin/sh\n")
  Exec.register("/bin/sh", Script { code: 99 })
  Exec.register("./{role.name}", Script { code: 99 })
  Exec.register("/proc/self/exe", script, ["sandbox", "./{role.name}"])
}

// Runs a scene in which the pair's files are named shepherd and dog. It's for a test that has to
// act during a game, or just before one. The others use `play`.
pub fn with_installed(pair: Pair, scene: fn()) {
  on_simulated_machine(() => {
    install(:shepherd, pair.shepherd)
    install(:dog, pair.dog)
    scene()
  })
}

// How one command went, and all that each program was sent in its last game.
pub data Played {
  exit_code: Int,
  stdout: Text,
  stderr: Text,
  time: Duration,
  to_shepherd: Text,
  to_dog: Text,
}

// Runs `sheepdog play` to its end.
pub fn play(pair: Pair, options: Str, seed: u64 = 1, shows_maps: Bool = false) -> Played {
  maps = if shows_maps { "" } else { "--no-maps" }
  var played: Played? = none
  with_installed(pair, () => {
    began = Clock.monotonic()
    result = run_command("play shepherd dog --seed {seed} {maps} {options}")
    started = Exec.calls.size
    played = Played {
      exit_code: result.exit_code,
      stdout: result.stdout,
      stderr: result.stderr,
      time: Clock.monotonic() - began,
      to_shepherd: Exec.stdin_of(started - 2),
      to_dog: Exec.stdin_of(started - 1),
    }
  })

  played else panic("the scene has run")
}

// All that the referee's user sees.
pub fn Played.result(self) -> CommandResult {
  CommandResult { exit_code: @exit_code, stdout: @stdout, stderr: @stderr }
}

// What the replay says of one program in each turn.
fn Played.cells(self, role: Role) -> List<Text> {
  index = if role is :shepherd { 1 } else { 2 }
  @stdout.lines().filter_map(line => copy (try line.split('|').get(index)).trim())
}

pub fn Played.column(self, role: Role) -> Text { @cells(role).join(", ") }

// The numbers of the turns that the replay says this program lost.
pub fn Played.lost_turns(self, role: Role) -> List<Int> {
  cells = @cells(role)
  List.filled_by(cells.size, i => i + 1).filter(turn => cells[turn - 1].contains("lost the turn"))
}

// The rows of every map in a replay, or in the shepherd's views.
pub fn map_rows(text: Str) -> Text {
  text.lines().filter(line => line.starts_with("#")).join("\n")
}
