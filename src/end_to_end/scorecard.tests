// Several games in a row, with --games.
import sim
import tasks
import server/scenarios { CommandResult, run_command, start_command }
import ./harness { play, replace_next_dog, with_installed }
import ./programs {
  Pair, dog_quitting_after_gate, idle, idle_pair, program, quitting, recorded, recorded_pair,
  replies, saying, seed_20_gates, slow_on,
}

with scenarios

test "a scorecard has a line for each game, and then the total" {
  pair = recorded_pair(seed_20_gates)
  played = play(pair, "--fast --gates 2 --games 1", seed: 20, shows_maps: each(true, false))
  expect played.result() == CommandResult {
    stdout: """
      Seed 20: passed 2 of 2 gates, penned 5 of 6 sheep, scored 1700.
      Total for 1 game: 1700

      """,
  }
}

test "each game on a scorecard goes as it does alone, and the total is their sum" {
  sim.set_max_delay(0ms)
  pair = recorded_pair(seed_20_gates)
  options = "--fast --turns 70 {each("--gates 1", "--sheep 30 --whistles 3")}"
  together = play(pair, "--games 3 {options}", seed: 19, shows_maps: true)
  lines = together.stdout.lines()
  var total = 0
  for i in 0..3 {
    alone = play(pair, options, seed: u64(19 + i))
    score = alone.stdout.words().last()?.to_int() else panic("a replay ends with its score")
    expect lines[i].starts_with("Seed {19 + i}: ") and lines[i].ends_with(", scored {score}.")
    if i == 2 {
      expect (together.to_shepherd, together.to_dog) == (alone.to_shepherd, alone.to_dog)
    }

    total += score
  }

  expect lines[3..].join("\n") == "Total for 3 games: {total}"
}

test "a game that a program ends is on the scorecard, and the rest are still played" {
  dog = quitting([[:stdout("1 stay\n")], []], code: 3)
  played = play(Pair(idle(:shepherd, 2), dog), "--fast --games 2", seed: 20)
  expect played.result() == CommandResult {
    exit_code: 1,
    stdout: """
      Seed 20: penned 0 of 6 sheep, scored 0.
      The game stopped on turn 2, because the dog exited with code 3.
      Seed 21: penned 0 of 6 sheep, scored 0.
      The game stopped on turn 2, because the dog exited with code 3.
      Total for 2 games: 0

      """,
  }
}

test "a stopped game's score counts, and the exit code is 1 even if the last game is finished" {
  with_installed(Pair(program(recorded(seed_20_gates, :shepherd)), idle(:dog, 60)), () => {
    replace_next_dog(dog_quitting_after_gate())
    result = run_command("play shepherd dog --fast --seed 20 --gates 1 --turns 60 --games 2")
    expect result.exit_code == 1 and result.stdout == """
      Seed 20: passed 1 of 1 gate, penned 0 of 6 sheep, scored 600.
      The game stopped on turn 59, because the dog exited with code 0.
      Seed 21: passed 0 of 1 gate, penned 0 of 6 sheep, scored 0.
      Total for 2 games: 600

      """
  })
}

test "a scorecard counts lost turns, but not the one in which the game stops" {
  dog = quitting([[:stdout("1 oops\n")], [:stdout("2 stay\n")], []], code: 3)
  played = play(Pair(saying("oops oops oops"), dog), "--fast --games 1", seed: 20)
  expect played.result() == CommandResult {
    exit_code: 1,
    stdout: """
      Seed 20: penned 0 of 6 sheep, scored 0.
      Lost turns: shepherd 2, dog 1.
      The game stopped on turn 3, because the dog exited with code 3.
      Total for 1 game: 0

      """,
  }
}

test "each game on a scorecard has its own count of lost turns, and no line if there were none" {
  with_installed(idle_pair(3), () => {
    replace_next_dog(slow_on(2, 300ms, "stay", turns: 3))
    expect run_command("play shepherd dog --seed 20 --turns 3 --games 2") == CommandResult {
      stdout: """
        Seed 20: penned 0 of 6 sheep, scored 0.
        Lost turns: shepherd 0, dog 1.
        Seed 21: penned 0 of 6 sheep, scored 0.
        Total for 2 games: 0

        """,
    }
  })
}

test "a scorecard can reach the last seed, and is refused if it would go past it" {
  (first, games) = each((u64.max_value(), 1), (u64.max_value() - 1, 2), (u64.max_value() - 99, 100))
  command = "play shepherd dog --fast --turns 1 --games {games}"
  with_installed(idle_pair(1), () => {
    result = run_command("{command} --seed {first}")
    expect result.exit_code == 0
    expect result.stdout.lines()[games - 1].starts_with("Seed 18446744073709551615: ")
    if games > 1 {
      expect run_command("{command} --seed {first + 1}") == CommandResult {
        exit_code: 2,
        stderr: "sheepdog: the last game's seed would be over 18446744073709551615 (see --help)\n",
      }
    }

    expect Exec.calls.size == 2 * games
  })
}

test "a scorecard's lines are printed as the games end, with no total if one can't start" {
  with_installed(idle_pair(1), () => {
    running = start_command("play shepherd dog --seed 1 --turns 1 --games 3")
    first = "Seed 1: penned 0 of 6 sheep, scored 0.\n"
    _ = tasks.sleep(3s)
    expect running.stdout() == first

    scenarios.remove_file("dog")
    expect running.wait_for_exit(10s) == 2
    expect running.stdout() == "{first}Seed 2: penned 0 of 6 sheep, scored 0.\n"
    expect running.stderr() == "sheepdog: can't run dog: no such file or folder\n"
  })
}

test "no more games are played once the scorecard is closed" {
  with_installed(idle_pair(1), () => {
    running = start_command("play shepherd dog --turns 1 --games 9")
    _ = tasks.sleep(3s)
    running.close_output()
    expect running.wait_for_exit(10s) == 141 and running.stderr() == ""
    expect Exec.calls.size == 2 * 2
  })
}
