// What the replay shows of an ordinary game.
import server/scenarios
import ./harness { map_rows, play }
import ./programs { Pair, idle, idle_pair, saying }

with scenarios

test "a short game's replay, and all that the dog is sent in it" {
  played = play(Pair(saying("high low quiet"), saying("s e stay")), "--turns 3 --whistles 1")
  expect played.exit_code == 0 and played.stderr == ""
  expect played.stdout == """
    Seed 1: 6 sheep, 3 turns, 1 whistle.
    turn 1 | shepherd whistled high, due on turn 2 | dog ran s | 0 penned
    turn 2 | shepherd had no whistle left for low | dog heard high and ran e | 0 penned
    turn 3 | shepherd kept quiet | dog stayed | 0 penned
    Penned 0 of 6 sheep in 3 turns, with 1 whistle.
    Score: 0

    """
  expect played.to_dog.replace("\n", " ").replace("end ", "end\n") == """
    turn 1 heard ..===.. ..=H=.. ..===.. ...D... ....... ....... ....... end
    turn 2 heard high ..=H=.. ..===.. ....... ...D... ....... ....... ....... end
    turn 3 heard .=H=... .===... ....... ...D... ....... ....... ....... end

    """
}

test "the replay's maps are the ones that the shepherd sees" {
  played = play(Pair(idle(:shepherd, 3), saying("s e w")), "--turns 3", shows_maps: true)
  maps = map_rows(played.stdout)
  expect maps.lines().size == 4 * 20
  expect maps.lines()[..3 * 20].join("\n") == map_rows(played.to_shepherd)
}

test "the replay's counts have commas, and a turn's number doesn't" {
  played = play(idle_pair(2000), "--fast --turns 2000 --whistles 1000", seed: 20)
  lines = played.stdout.lines()
  expect lines[0] == "Seed 20: 6 sheep, 2,000 turns, 1,000 whistles."
  expect lines[1000].starts_with("turn 1000 |")
  expect lines.last_items(2).join("\n")
    == "Penned 0 of 6 sheep in 2,000 turns, with 0 whistles.\nScore: 0"
}
