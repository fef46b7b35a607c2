// A plain model of the referee, written from README.md, for end_to_end/ to compare whole games
// with. It takes only the gates' places, the map without them and the sheep's steps from the real
// code, and those have their own tests.
import exec { ScriptStep }
import ./game { Game, Setup }
import ./grid { Move, Square }
import ./maps
import ./whistles { Whistle }

// These are 100 times the defaults. That leaves room to add a small lag to each program's thinking,
// so that nothing that it prints ties with the end of a turn.
pub const reply_time = 20s
pub const grace = 200s
const shepherd_lag = 30ms
const dog_lag = 2ms

// How a program deals with one turn. A stall outlasts the pause, so it can lose later turns too.
pub type Manner =
  | prompt
  | just_in_time
  | chatty
  | plans_aloud
  | trails_off
  | slow
  | stalled
  | wrong_word
  | no_number
  | last_number
  | no_line_end
  | silent

pub data Plan { shepherd: Manner, whistle: Whistle?, dog: Manner, move: Move }

fn Plan.shepherd_word(self) -> Text { @whistle?.name else "quiet" }

pub fn Plan.shepherd_steps(self, turn: Int) -> List<ScriptStep> {
  @shepherd.steps(turn, @shepherd_word(), shepherd_lag)
}

pub fn Plan.dog_steps(self, turn: Int) -> List<ScriptStep> { @dog.steps(turn, @move.name, dog_lag) }

fn Manner.steps(self, turn: Int, word: Str, lag: Duration) -> List<ScriptStep> {
  reply = ScriptStep.stdout("{turn} {word}\n")
  match self {
    :prompt => [reply]
    :just_in_time => [:sleep(19s + lag), reply]
    :chatty => [:stdout("hmm\n{turn}"), :sleep(1s + lag), :stdout(" {word}\n")]
    :plans_aloud => [reply, :stdout("plan: "), :sleep(1s + lag), :stdout("{turn + 1} {word}\n")]
    :trails_off => [reply, :stdout("hmm")]
    :slow => [:sleep(90s + lag), reply]
    :stalled => [:sleep(270s + lag), reply]
    :wrong_word => [:stdout("{turn} woof\n")]
    :no_number => [:stdout("{word}\n")]
    :last_number => [:stdout("{turn - 1} {word}\n")]
    :no_line_end => [:stdout("{turn} {word}")]
    :silent => []
  }
}

// One program, as the referee finds it. Times count from the start of the game.
type Timeline {
  // What it prints in this turn and later, and when.
  prints: List<(Duration, Text)> = [],
  busy_until: Duration = 0s,
  // Whether each turn so far was answered.
  answered: List<Bool> = [],
}

fn Timeline.turn(self) -> Int { @answered.size + 1 }

fn Timeline.begin_turn(edit self, start: Duration, steps: [ScriptStep]) {
  @busy_until = max(@busy_until, start)
  for step in steps {
    if step is :sleep(time) { @busy_until += time }
    if step is :stdout(text) { @prints.push((@busy_until, text)) }
  }
}

fn Timeline.end_turn(edit self, end: Duration) {
  is_answered = @reply_by(end) is not none
  half = @half_line_at(end)
  @answered.push(is_answered)
  @prints.retain(((at, _)) => at > end)
  if is_answered { @prints.insert(0, (end, half)) }
}

fn Timeline.text_by(self, time: Duration) -> Text {
  @prints.filter(((at, _)) => at <= time).map(((_, text)) => copy text).join("")
}

fn Timeline.lines_by(self, time: Duration) -> List<Text> {
  var lines = @text_by(time).split('\n').map(line => copy line)
  _ = lines.pop()
  lines
}

fn Timeline.half_line_at(self, time: Duration) -> Text { @text_by(time).split('\n').last() else "" }

fn number_of(line: Str) -> Int? { line.trim().cut(' ').0.to_int() }

fn Timeline.reply_by(self, time: Duration) -> Text? {
  @lines_by(time).first_where(line => number_of(line) == @turn())
}

// When the turn would end if it only had this program to wait for.
fn Timeline.wait_ends(self, deadline: Duration, is_shepherd: Bool, is_fast: Bool) -> Duration {
  replied = @prints.first_where(((at, _)) => @reply_by(at) is not none)?.0 else forever
  if replied <= deadline {
    return if is_fast { replied } else { deadline }
  }

  if @answered.last_items(3) == [false, false, false] and @turn() % 10 != 0 { return deadline }
  if is_shepherd and not is_fast { deadline + grace } else { min(replied, deadline + grace) }
}

// How the replay should say that this turn was lost, if it was.
fn Timeline.loss(self, word: Str, deadline: Duration, end: Duration) -> Text? {
  if @reply_by(deadline) is some(line) {
    return if line == "{@turn()} {word}" { none } else { "lost the turn (garbled: \"{line}\")" }
  }

  if @reply_by(end) is none {
    for line in @lines_by(deadline) {
      is_earlier = number_of(line) is some(number) and 1 <= number < @turn()
      if not is_earlier { return "lost the turn (garbled: \"{line}\")" }
    }

    if @lines_by(deadline).first() is some(line) {
      return "lost the turn (answered turn {line.cut(' ').0})"
    }

    half = @half_line_at(end)
    if not half.is_empty() { return "lost the turn (no line end after \"{half}\")" }
  }

  "lost the turn (too slow)"
}

// The column and row of a symbol on a map.
fn place_of(symbol: u8, map: Str) -> (Int, Int) {
  at = map.find(symbol) else panic("the dog and the shepherd are always on the map")
  (at % 39, at / 39)
}

fn symbol_at(map: Str, x: Int, y: Int) -> Char {
  if 0 <= x < 38 and 0 <= y < 20 { Char(map[39 * y + x]) } else { '#' }
}

fn around_dog(map: Str) -> Text {
  (x, y) = place_of('D', map)
  var text = ""
  for south in -3..=3 {
    for east in -3..=3 { text.push_char(symbol_at(map, x + east, y + south)) }
    text.add("\n")
  }

  text
}

// The number and middle of each gate that's left, and the points that the others have earned.
type Gates { left: List<(Int, Square)>, points: Int = 0 }

// Where a gate's squares are in a map's text.
fn squares_of(middle: Square) -> List<Int> {
  List.filled_by(9, i => 39 * (middle.y + i / 3) + middle.x + i % 3)
}

fn Gates.draw_on(self, map: Str) -> Text {
  var bytes = copy map.bytes
  for (number, middle) in @left {
    for at in squares_of(middle) {
      if bytes[at] == '.' { bytes[at] = "{number}"[0] }
    }
  }

  bytes.utf8_lossy()
}

// Takes the map after a turn, and returns the end of that turn's line.
fn Gates.end_turn(edit self, map: Str, flock: Int) -> Text {
  var text = ""
  if @left.first() is some((number, middle)) {
    (x, y) = place_of('D', map)
    standing = squares_of(middle).filter(at => map[at] == 'o')
    is_dog_near = standing.any(at => (at % 39 - x).abs() <= 3 and (at / 39 - y).abs() <= 3)
    if is_dog_near and (standing.size >= 4 or 2 * standing.size > flock) {
      text.add(" | passed gate {number}")
      @points += 100 * flock
      _ = @left.remove(0)
    }
  }

  if map.count("o") < flock and not @left.is_empty() {
    text.add(if @left.size == 1 { " | missed 1 gate" } else { " | missed {@left.size} gates" })
    @left.clear()
  }

  text
}

// The replay's line for each turn, the score, all that each program is sent, and how long the game
// takes.
pub data Transcript {
  lines: List<Text> = [],
  score: Int = 0,
  to_shepherd: Text = "",
  to_dog: Text = "",
  time: Duration = 0s,
}

pub fn transcript(setup: Setup, plans: [Plan], is_fast: Bool) -> Transcript {
  var expected = Transcript {}, blown = List<(Whistle, Int)>()
  var field = Game(Setup { ..setup, gates: 0 })
  placed = Game(setup).course.gates
  var gates = Gates { left: List.filled_by(setup.gates, i => (i + 1, placed[i].middle)) }
  var shepherd = Timeline {}, dog = Timeline {}
  for index, plan in plans {
    turn = index + 1
    map = maps.whole(field.paddock, field.course)
    ((x, y), (pen_x, pen_y)) = (place_of('D', map), place_of('H', map))
    delay = 1 + max((x - pen_x).abs(), (y - pen_y).abs()) / 8
    left = setup.whistles - blown.size
    heard = blown.filter(each => each.1 == turn).map(each => " {each.0.name}").join("")
    expected.to_shepherd.add(
      "turn {turn}\nwhistles {left}\ndelay {delay}\n{gates.draw_on(map)}end\n"
    )
    expected.to_dog.add("turn {turn}\nheard{heard}\n{around_dog(map)}end\n")

    shepherd.begin_turn(expected.time, plan.shepherd_steps(turn))
    dog.begin_turn(expected.time, plan.dog_steps(turn))
    deadline = expected.time + reply_time + if turn == 1 { grace } else { 0s }
    end = max(shepherd.wait_ends(deadline, true, is_fast), dog.wait_ends(deadline, false, is_fast))
    shepherd_loss = shepherd.loss(plan.shepherd_word(), deadline, end)
    dog_loss = dog.loss(plan.move.name, deadline, end)
    shepherd.end_turn(end)
    dog.end_turn(end)
    expected.time = end

    var whistled = "kept quiet"
    if shepherd_loss is none and plan.whistle is some(whistle) {
      if left > 0 {
        blown.push((whistle, turn + delay))
        whistled = "whistled {whistle.name}, due on turn {turn + delay}"
      } else {
        whistled = "had no whistle left for {whistle.name}"
      }
    }

    move: Move = if dog_loss is none { plan.move } else { :stay }
    done = match symbol_at(map, x + move.east, y + move.south) {
      'D' => "stayed"
      '.' | '=' => "ran {move.name}"
      else => "was blocked going {move.name}"
    }

    _ = field.play(none, move)
    hearing = if heard.is_empty() { "" } else { "heard{heard} and " }
    cells = "shepherd {shepherd_loss else whistled} | dog {hearing}{dog_loss else done}"
    ruling = gates.end_turn(maps.whole(field.paddock, field.course), setup.sheep)
    expected.lines.push("turn {turn} | {cells} | {field.paddock.penned} penned{ruling}")
  }

  expected.score = gates.points + 100 * field.paddock.penned
  if expected.score == 100 * setup.sheep * (setup.gates + 1) {
    expected.score += setup.turns - plans.size + 5 * (setup.whistles - blown.size)
  }

  expected
}
