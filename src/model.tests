// A plain model of the referee, written from README.md, for main.tests to compare whole games with.
// It takes only the map and the sheep's steps from the real code, and those have their own tests.
import exec { ScriptStep }
import ./game { Game, Setup }
import ./grid { Move }
import ./maps
import ./whistles { Whistle }

// How a program deals with one turn. A stall outlasts the pause, so it can lose later turns too.
pub type Manner = prompt | just_in_time | chatty | slow | stalled | wrong_word | no_number

pub data Plan { shepherd: Manner, whistle: Whistle?, dog: Manner, move: Move }

pub fn Plan.shepherd_word(self) -> Text { @whistle?.name else "quiet" }

pub fn Manner.steps(self, turn: Int, word: Str) -> List<ScriptStep> {
  reply = ScriptStep.stdout("{turn} {word}\n")
  match self {
    :prompt => [reply]
    :just_in_time => [:sleep(190ms), reply]
    :chatty => [:stdout("hmm\n{turn}"), :sleep(10ms), :stdout(" {word}\n")]
    :slow => [:sleep(900ms), reply]
    :stalled => [:sleep(2700ms), reply]
    :wrong_word => [:stdout("{turn} woof\n")]
    :no_number => [:stdout("{word}\n")]
  }
}

// How the replay should say that this turn was lost, if it was. Once a program has stalled, any
// turn may be lost, so `shown`, which is what the replay does say, decides.
fn loss(manners: [Manner], word: Str, shown: Str) -> Text? {
  turn = manners.size
  if manners[..turn - 1].has(:stalled) and shown.find_bytes("lost the turn") is some(at) {
    return copy shown[at..]
  }

  match manners[turn - 1] {
    :prompt | :just_in_time | :chatty => none
    :slow | :stalled => "lost the turn (too slow)"
    :wrong_word => "lost the turn (garbled: \"{turn} woof\")"
    :no_number => "lost the turn (garbled: \"{word}\")"
  }
}

// The column and row of a symbol on a map.
fn place_of(symbol: u8, map: Str) -> (Int, Int) {
  at = map.find(symbol) else panic("the dog and the shepherd are always on the map")
  (at % 39, at / 39)
}

fn symbol_at(map: Str, x: Int, y: Int) -> Char {
  if 0 <= x < 38 and 0 <= y < 20 { Char(map[39 * y + x]) } else { '#' }
}

fn around_dog(map: Str) -> Text {
  (x, y) = place_of('D', map)
  var text = ""
  for south in -3..=3 {
    for east in -3..=3 { text.push_char(symbol_at(map, x + east, y + south)) }
    text.add("\n")
  }

  text
}

// The replay's line for each turn, and all that each program is sent.
pub data Transcript { lines: List<Text> = [], to_shepherd: Text = "", to_dog: Text = "" }

pub fn transcript(setup: Setup, plans: [Plan], shown: [Text]) -> Transcript {
  var expected = Transcript {}, field = Game(setup), blown = List<(Whistle, Int)>()
  for index, plan in plans {
    turn = index + 1
    map = maps.whole(field.paddock)
    ((x, y), (pen_x, pen_y)) = (place_of('D', map), place_of('H', map))
    delay = 1 + max((x - pen_x).abs(), (y - pen_y).abs()) / 8
    left = setup.whistles - blown.size
    heard = blown.filter(each => each.1 == turn).map(each => " {each.0.name}").join("")
    expected.to_shepherd.add("turn {turn}\nwhistles {left}\ndelay {delay}\n{map}end\n")
    expected.to_dog.add("turn {turn}\nheard{heard}\n{around_dog(map)}end\n")

    [_, shepherd_cell, dog_cell, _] = shown[index].split('|').list() else panic("four columns")
    so_far = plans[..turn]
    shepherd_loss =
      loss(so_far.map(each => each.shepherd), plan.shepherd_word(), shepherd_cell.trim())
    dog_loss = loss(so_far.map(each => each.dog), plan.move.name, dog_cell.trim())

    var whistled = "kept quiet"
    if shepherd_loss is none and plan.whistle is some(whistle) {
      if left > 0 {
        blown.push((whistle, turn + delay))
        whistled = "whistled {whistle.name}, due on turn {turn + delay}"
      } else {
        whistled = "had no whistle left for {whistle.name}"
      }
    }

    move: Move = if dog_loss is none { plan.move } else { :stay }
    done = match symbol_at(map, x + move.east, y + move.south) {
      'D' => "stayed"
      '.' | '=' => "ran {move.name}"
      else => "was blocked going {move.name}"
    }

    _ = field.play(none, move)
    hearing = if heard.is_empty() { "" } else { "heard{heard} and " }
    cells = "shepherd {shepherd_loss else whistled} | dog {hearing}{dog_loss else done}"
    expected.lines.push("turn {turn} | {cells} | {field.paddock.penned} penned")
  }

  expected
}
