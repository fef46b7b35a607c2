// These tests run the real main against scripted programs, in simulated time.
import exec { Script, ScriptStep }
import sim
import tasks
import server/scenarios { CommandResult, run_command, start_command, write_file }

with scenarios

// Only this file can name `main`, so the tests in end_to_end/ reach it through this.
pub fn on_simulated_machine(scene: fn()) { scenarios.run(main, autostart: false, scene) }

// A program that takes one list of steps after each view, and then reads until it's stopped.
fn program(turns: [List<ScriptStep>]) -> Script {
  var steps = List<ScriptStep>()
  for turn in turns {
    steps.push(:read_until("end\n"))
    steps.extend(turn)
  }

  steps.push(:read_to_end)
  Script { steps }
}

// A program that replies at once with each of these words.
fn saying(words: Str) -> Script {
  var turns = List<List<ScriptStep>>()
  for i, word in words.words().list() { turns.push([:stdout("{i + 1} {word}\n")]) }
  program(turns)
}

// The script only plays if it's started through the sandbox.
fn install(name: Str, script: Script) {
  write_file(name, "#!/bin/sh\n")
  Exec.register("/bin/sh", Script { code: 99 })
  Exec.register("./{name}", Script { code: 99 })
  Exec.register("/proc/self/exe", script, ["sandbox", "./{name}"])
}

// A program that gives the same word on every turn, after thinking for each of these times.
fn taking(word: Str, times: [Duration]) -> Script {
  program(List.filled_by(times.size, i => [:sleep(times[i]), :stdout("{i + 1} {word}\n")]))
}

// A program that replies at once, except on one turn.
fn slow_on(turn: Int, time: Duration, word: Str) -> Script {
  taking(word, List.filled_by(6, i => if i + 1 == turn { time } else { 0s }))
}

fn prompt(word: Str) -> Script { slow_on(1, 0s, word) }

// What a whole run printed, and all that each program was sent.
data Played { result: CommandResult, to_shepherd: Text, to_dog: Text }

fn play_with(shepherd: Script, dog: Script, options: Str) -> Played {
  var played: Played? = none
  scenarios.run(main, autostart: false, () => {
    install("shepherd", shepherd)
    install("dog", dog)
    result = run_command("play shepherd dog --fast {options}")
    last = Exec.calls.size - 1
    played = Played { result, to_shepherd: Exec.stdin_of(last - 1), to_dog: Exec.stdin_of(last) }
  })

  played else panic("the scenario has run")
}

// A program that repeats one column of a game in golden/.
fn repeating(recorded: [u8], index: Int) -> Script {
  saying(recorded.utf8_lossy().lines().map(line => copy line.words().list()[index]).join(" "))
}

// The replies in README.md's game with two gates. Clubs save seeds, so don't record it again.
const seed_20_gates: [u8] = embed "golden/seed-20-gates.txt"

test "a scorecard has a line for each game, and then the total" {
  (shepherd, dog) = (repeating(seed_20_gates, 1), repeating(seed_20_gates, 2))
  played = play_with(shepherd, dog, "--seed 20 --gates 2 --games 1 {each("", "--no-maps")}")
  expect played.result == CommandResult {
    stdout: """
      Seed 20: passed 2 of 2 gates, penned 5 of 6 sheep, scored 1700.
      Total for 1 game: 1700

      """,
  }
}

test "each game on a scorecard goes as it does alone, and the total is their sum" {
  sim.set_max_delay(0ms)
  (shepherd, dog) = (repeating(seed_20_gates, 1), repeating(seed_20_gates, 2))
  options = each("--gates 1 --turns 70", "--sheep 30 --whistles 3 --turns 70")
  together = play_with(shepherd, dog, "--seed 19 --games 3 {options}")
  lines = together.result.stdout.lines()
  var total = 0
  for i in 0..3 {
    alone = play_with(shepherd, dog, "--seed {19 + i} --no-maps {options}")
    score = alone.result.stdout.words().last()?.to_int() else panic("a replay ends with its score")
    expect lines[i].starts_with("Seed {19 + i}: ") and lines[i].ends_with(", scored {score}.")
    if i == 2 {
      expect (together.to_shepherd, together.to_dog) == (alone.to_shepherd, alone.to_dog)
    }

    total += score
  }

  expect lines[3..].join("\n") == "Total for 3 games: {total}"
}

test "a game that a program ends is on the scorecard, and the rest are still played" {
  dog = Script { steps: [:read_until("end\n"), :stdout("1 stay\n"), :read_until("end\n")], code: 3 }
  expect play_with(prompt("quiet"), dog, "--seed 20 --games 2").result == CommandResult {
    exit_code: 1,
    stdout: """
      Seed 20: penned 0 of 6 sheep, scored 0.
      The game stopped on turn 2, because the dog exited with code 3.
      Seed 21: penned 0 of 6 sheep, scored 0.
      The game stopped on turn 2, because the dog exited with code 3.
      Total for 2 games: 0

      """,
  }
}

test "a scorecard counts lost turns, but not the one in which the game stops" {
  dog = Script { steps: copy saying("oops stay stay").steps[..5], code: 3 }
  expect play_with(saying("oops oops oops"), dog, "--seed 20 --games 1").result == CommandResult {
    exit_code: 1,
    stdout: """
      Seed 20: penned 0 of 6 sheep, scored 0.
      Lost turns: shepherd 2, dog 1.
      The game stopped on turn 3, because the dog exited with code 3.
      Total for 1 game: 0

      """,
  }
}

test "each game on a scorecard has its own count of lost turns, and no line if there were none" {
  scenarios.run(main, autostart: false, () => {
    install("shepherd", prompt("quiet"))
    install("dog", prompt("stay"))
    Exec.register_once("/proc/self/exe", slow_on(2, 300ms, "stay"), ["sandbox", "./dog"])
    expect run_command("play shepherd dog --seed 20 --turns 3 --games 2") == CommandResult {
      stdout: """
        Seed 20: penned 0 of 6 sheep, scored 0.
        Lost turns: shepherd 0, dog 1.
        Seed 21: penned 0 of 6 sheep, scored 0.
        Total for 2 games: 0

        """,
    }
  })
}

test "a stopped game's score counts, and the exit code is 1 even if the last game is finished" {
  scenarios.run(main, autostart: false, () => {
    install("shepherd", repeating(seed_20_gates, 1))
    install("dog", taking("stay", List.filled(60, 0s)))
    quitter = Script { steps: copy repeating(seed_20_gates, 2).steps[..2 * 58] }
    Exec.register_once("/proc/self/exe", quitter, ["sandbox", "./dog"])
    result = run_command("play shepherd dog --fast --seed 20 --gates 1 --turns 60 --games 2")
    expect result.exit_code == 1 and result.stdout == """
      Seed 20: passed 1 of 1 gate, penned 0 of 6 sheep, scored 600.
      The game stopped on turn 59, because the dog exited with code 0.
      Seed 21: passed 0 of 1 gate, penned 0 of 6 sheep, scored 0.
      Total for 2 games: 600

      """
  })
}

test "a scorecard can reach the last seed, and is refused if it would go past it" {
  (first, games) = each((u64.max_value(), 1), (u64.max_value() - 1, 2), (u64.max_value() - 99, 100))
  scenarios.run(main, autostart: false, () => {
    result = run_short_games(first, games)
    expect result.exit_code == 0
    expect result.stdout.lines()[games - 1].starts_with("Seed 18446744073709551615: ")
    if games > 1 {
      expect run_short_games(first + 1, games) == CommandResult {
        exit_code: 2,
        stderr: "sheepdog: the last game's seed would be over 18446744073709551615 (see --help)\n",
      }
    }

    expect Exec.calls.size == 2 * games
  })
}

fn run_short_games(seed: u64, games: Int) -> CommandResult {
  install("shepherd", saying("quiet"))
  install("dog", saying("stay"))
  run_command("play shepherd dog --fast --turns 1 --seed {seed} --games {games}")
}

test "each line is printed as its game ends, and there's no total if a game can't start" {
  scenarios.run(main, autostart: false, () => {
    install("shepherd", saying("quiet"))
    install("dog", saying("stay"))
    running = start_command("play shepherd dog --seed 1 --turns 1 --games 3")
    first = "Seed 1: penned 0 of 6 sheep, scored 0.\n"
    _ = tasks.sleep(3s)
    expect running.stdout() == first

    scenarios.remove_file("dog")
    expect running.wait_for_exit(10s) == 2
    expect running.stdout() == "{first}Seed 2: penned 0 of 6 sheep, scored 0.\n"
    expect running.stderr() == "sheepdog: can't run dog: no such file or folder\n"
  })
}

test "no more games are played once the scorecard is closed" {
  scenarios.run(main, autostart: false, () => {
    install("shepherd", saying("quiet"))
    install("dog", saying("stay"))
    running = start_command("play shepherd dog --turns 1 --games 9")
    _ = tasks.sleep(3s)
    running.close_output()
    expect running.wait_for_exit(10s) == 141 and running.stderr() == ""
    expect Exec.calls.size == 2 * 2
  })
}
