// The gates that the flock has to be driven through. They're kept apart from the paddock, which is
// all that the sheep's rules and the dog's view can see.
import random
import ./grid { Square }
import ./paddock { Paddock }

// The fewest steps from a gate's middle to the fence, the shepherd and another gate's middle.
const fence_gap = 5
const shepherd_gap = 5
const gate_gap = 4

// This many sheep on a gate are enough, however large the flock, if the dog is this near to one.
const enough_sheep = 4
const dog_reach = 3

pub type GateCount = Int where 0 <= it <= 3, "has to be from 0 to 3"

// A patch of grass, 3 by 3.
pub data Gate { middle: Square }

pub fn Gate.covers(self, square: Square) -> Bool { square.steps_to(@middle) <= 1 }

pub type Course {
  // Gate 1 comes first.
  pub readonly gates: List<Gate>,
  // The first gates are passed and the last are missed, so a count says which.
  pub readonly passed: Size = 0,
  pub readonly missed: Size = 0,
}
  claim @passed <= @gates.size
  claim @missed == 0 or @passed + @missed == @gates.size

// What became of the gates in one turn: the number of any that was passed, and how many were
// missed.
pub data Ruling { passed: Int? = none, missed: Size = 0 }

pub fn Course.new(take gates: List<Gate>) -> Course { Course { gates } }

pub fn Course.gates_left(self) -> Size { @gates.size - @passed - @missed }

// The number of the gate that covers this square, unless it has been passed or missed.
pub fn Course.gate_on(self, square: Square) -> Int? {
  for i in @passed..@passed + @gates_left() {
    if @gates[i].covers(square) { return i + 1 }
  }

  none
}

// Rules on the gates, once a turn's sheep have moved.
pub fn Course.judge(edit self, field: Paddock) -> Ruling {
  claim @gates == old @gates

  // Only the lowest-numbered gate that's left can be passed.
  claim if (old self).is_next_gate_passed(field) {
    @passed == old @passed + 1 and result.passed == @passed
  } else {
    @passed == old @passed and result.passed is none
  }

  // Once a sheep is penned, all the rest are missed, and that's only announced once.
  claim @missed == if field.penned > 0 { @gates.size - @passed } else { old @missed }
  claim result.missed == @missed - old @missed

  var ruling = Ruling {}
  if @gates_left() > 0 and @gates[@passed].is_passed(field) {
    @passed += 1
    ruling.passed = @passed
  }

  if field.penned > 0 {
    ruling.missed = @gates_left()
    @missed += ruling.missed
  }

  ruling
}

fn Gate.is_passed(self, field: Paddock) -> Bool {
  flock = field.sheep.size + field.penned
  field.sheep.count(sheep => @covers(sheep)) >= min(enough_sheep, flock / 2 + 1)
    and field.sheep.any(sheep => @covers(sheep) and sheep.steps_to(field.dog) <= dog_reach)
}

// README.md's rule for passing, worked out apart from the code.
pub spec fn Course.is_next_gate_passed(self, field: Paddock) -> Bool {
  if @passed + @missed >= @gates.size { return false }
  middle = @gates[@passed].middle
  standing = field.sheep.count(sheep => is_within(1, sheep, middle))
  (standing >= 4 or 2 * standing > field.sheep.size + field.penned)
    and field.sheep.any(sheep => is_within(1, sheep, middle) and is_within(3, sheep, field.dog))
}

// Places the gates one after another, so that adding one doesn't move the earlier ones.
pub fn lay_out(count: GateCount, field: Paddock, edit rng: random.Rng) -> Course {
  claim result.gates.size == count and result.passed == 0 and result.missed == 0
  claim every i, gate in result.gates { is_allowed(gate, field, result.gates[..i]) }

  var gates = List<Gate>()
  for _ in 0..count {
    // There's always room. The shepherd and the flock leave at least 8 columns clear. Their four
    // outer corners are 7 or more steps apart, so an earlier gate rules out at most one of them.
    places = open_places(field, gates)
    gates.push(places[rng.below(places.size)])
  }

  Course(gates)
}

// README.md's rule for where a gate may be, worked out apart from the code.
spec fn is_allowed(gate: Gate, field: Paddock, earlier: [Gate]) -> Bool {
  4 <= gate.middle.x <= 31
    and 4 <= gate.middle.y <= 13
    and not is_within(4, gate.middle, field.shepherd)
    and field.sheep.all(sheep => not is_within(1, gate.middle, sheep))
    and earlier.all(other => not is_within(3, gate.middle, other.middle))
}

spec fn is_within(steps: Int, a: Square, b: Square) -> Bool {
  -steps <= a.x - b.x <= steps and -steps <= a.y - b.y <= steps
}

// Saved seeds depend on the order of this list.
fn open_places(field: Paddock, earlier: [Gate]) -> List<Gate> {
  claim every gate in result { is_allowed(gate, field, earlier) }

  var places = List<Gate>()

  // The fence is one step beyond the outermost squares.
  for y in fence_gap - 1..=grid.height - fence_gap {
    for x in fence_gap - 1..=grid.width - fence_gap {
      gate = Gate { middle: Square { x, y } }
      if gate.is_clear(field, earlier) { places.push(gate) }
    }
  }

  places
}

fn Gate.is_clear(self, field: Paddock, others: [Gate]) -> Bool {
  @middle.steps_to(field.shepherd) >= shepherd_gap
    and others.all(other => @middle.steps_to(other.middle) >= gate_gap)
    and not field.sheep.any(sheep => @covers(sheep))
}
