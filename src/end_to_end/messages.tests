// Which of a program's messages to standard error are shown, beside a replay or a scorecard.
import exec { Script }
import sim
import tasks
import server/scenarios { CommandResult, start_command }
import ../players { Role }
import ./harness { play, with_installed }
import ./programs {
  Pair, Turn, idle, idle_word, pair_with, partner_of, program, quitting, with_idle_partner,
}

with scenarios

// A turn for each of these messages, in which the program writes it and then idles.
fn chatting(role: Role, messages: [Text]) -> List<Turn> {
  List.filled_by(messages.size, i => [:stderr(messages[i]), :stdout("{i + 1} {idle_word(role)}\n")])
}

fn thinking_aloud(role: Role, turns: Size) -> Script {
  program(chatting(role, List.filled(turns, "thinking\n")))
}

test "debugging prints are shown with their program's name, and cost nothing" {
  dog = program([[:stderr("1 n\n"), :stdout("1 s\n")], [:stdout("2 e\n")], [:stdout("3 w\n")]])
  played = play(Pair(idle(:shepherd, 3), dog), "--turns 3")
  expect played.stderr == "dog: 1 n\n" and played.column(:dog) == "dog ran s, dog ran e, dog ran w"
}

test "the reason for a crash is shown, even after a flood of prints" {
  role = each(Role.all)
  crash: Turn = [:stderr("1234567\n".repeat(2000)), :stderr("crashed\n")]
  crashing = quitting([[:stdout("1 {idle_word(role)}\n")], crash], code: 1)
  played = play(with_idle_partner(role, crashing, 3), "--turns 3 {each("", "--fast")}")

  name = role.name
  line = "{name}: 1234567\n"
  gap = "{name}: (some of this turn's messages are left out)\n"
  expect played.stderr == "{line.repeat(512)}{gap}{line.repeat(511)}{name}: crashed\n"
  expect played.exit_code == 1 and played.stdout.contains("stopped on turn 2, because the {name}")
}

test "the reason for a crash is shown, even if it comes with the game's last reply" {
  flood = "1234567\n".repeat(each(1, 8192, 30000))
  dog = quitting([[:stderr(flood), :stdout("1 s\n"), :stderr("crashed\n")]], code: 1)
  played = play(Pair(idle(:shepherd, 1), dog), "--turns 1 --fast")
  expect played.stderr.lines().last() == "dog: crashed"
  expect played.exit_code == 0 and played.column(:dog) == "dog ran s"
}

table GameEnd   | turns: Int | exit_code: Int {
  last_turn     | 1          | 0
  partner_ends  | 9          | 1
  replay_closed | 9          | 141
}

test "however a game ends, what a program last wrote to standard error is shown, and just once" {
  (end, role, stays_running) = (each(GameEnd.all), each(Role.all), each(true, false))

  // The larger flood is as much as the referee reads at once.
  flood = "1234567\n".repeat(each(1, 8192))
  turn: Turn = [
    :sleep(each(100ms, 3s)),
    :stderr(flood),
    :stdout("1 {idle_word(role)}\n"),
    :stderr("goodbye\n"),
  ]
  tested = if stays_running { program([turn]) } else { quitting([turn]) }
  partner = if end is :partner_ends { quitting([]) } else { idle(partner_of(role), 1) }
  with_installed(pair_with(role, tested, partner), () => {
    running = start_command("play shepherd dog --turns {end.turns} {each("", "--fast")}")
    _ = tasks.sleep(90ms)
    if end is :replay_closed { running.close_output() }
    expect running.wait_for_exit(5s) == end.exit_code
    expect running.stderr().count("{role.name}: goodbye\n") == 1
  })
}

test "a scorecard leaves out the programs' messages" {
  pair = Pair(thinking_aloud(:shepherd, 9), thinking_aloud(:dog, 9))
  expect play(pair, "--turns 3 --games 2 {each("", "--fast")}").result() == CommandResult {
    stdout: """
      Seed 1: penned 0 of 6 sheep, scored 0.
      Seed 2: penned 0 of 6 sheep, scored 0.
      Total for 2 games: 0

      """,
  }
}

// When a program ends, after it has answered three turns. It's noticed on the next, if there is
// one.
table Crash         | turns: Int | exit_code: Int {
  in_place_of_reply | 9          | 1
  after_reply       | 9          | 1
  after_last_reply  | 3          | 0
}

test "beside a scorecard, a program that ends has its last messages shown, and its partner doesn't" {
  (crash, role) = (each(Crash.all), each(Role.all))
  var turns = chatting(role, ["one\n", "two\n", "three\n"])
  if crash is :in_place_of_reply { turns.push([]) }
  turns[turns.size - 1].push(:stderr("crashed\n"))
  pair = pair_with(role, quitting(turns, code: 1), thinking_aloud(partner_of(role), 9))
  played = play(pair, "--turns {crash.turns} --games 2")

  name = role.name
  earlier = if crash is :in_place_of_reply { "" } else { "{name}: two\n" }
  expect played.stderr == "{earlier}{name}: three\n{name}: crashed\n".repeat(2)
  expect played.exit_code == crash.exit_code and not played.stdout.contains("crashed")
}

test "beside a scorecard, last messages are shown however long before the end they were written" {
  dog = quitting(chatting(:dog, ["giving up soon\n", "", "", "", ""]))
  played = play(Pair(thinking_aloud(:shepherd, 9), dog), "--turns 9 --games 1 {each("", "--fast")}")
  expect played.exit_code == 1 and played.stderr == "dog: giving up soon\n"
}

test "beside a scorecard, a crash is explained even if the game is over before it's noticed" {
  sim.set_max_delay(0ms)
  dog = quitting([[:stderr(""), :stdout("1 stay\n"), :stderr("crashed\n")]], code: 1)
  played = play(Pair(idle(:shepherd, 1), dog), "--turns 1 --games 1 --fast")
  expect played.exit_code == 0 and played.stderr == "dog: crashed\n"
}

test "last messages are shown as their turn ends, and just once, even if the scorecard is closed" {
  pair = Pair(thinking_aloud(:shepherd, 9), quitting(chatting(:dog, ["goodbye\n"])))
  with_installed(pair, () => {
    running = start_command("play shepherd dog --games 2 --time 2s --grace 0s")
    _ = tasks.sleep(3s)
    expect running.stderr() == "dog: goodbye\n" and running.stdout() == ""

    running.close_output()
    expect running.wait_for_exit(5s) == 141 and running.stderr() == "dog: goodbye\n"
  })
}
