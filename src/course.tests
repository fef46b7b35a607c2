import ./paddock { FlockSize }
import ./scenes { course_of, scene }

fn gate_at(x: grid.Column, y: grid.Row) -> Gate { Gate { middle: Square { x, y } } }

fn field_for(seed: u64, sheep: FlockSize) -> Paddock {
  var rng = random.new(seed)
  paddock.lay_out(sheep, edit rng)
}

// Every middle that README.md allows, found by trying each square.
fn allowed_places(field: Paddock, earlier: [Gate]) -> List<Gate> {
  List.filled_by(36 * 18, i => gate_at(i % 36, i / 36)).filter(gate => {
    (x, y) = (gate.middle.x, gate.middle.y)
    [x + 1, 36 - x, y + 1, 18 - y, gate.middle.steps_to(field.shepherd)].all(steps => steps >= 5)
      and earlier.all(other => gate.middle.steps_to(other.middle) >= 4)
      and field.sheep.all(sheep => gate.middle.steps_to(sheep) >= 2)
  })
}

test "each gate is drawn from just the places that are then allowed" (seed: u64, sheep: FlockSize) {
  field = field_for(seed, sheep)
  var rng = random.new(seed)
  gates = lay_out(3, field, edit rng).gates
  for i, gate in gates {
    allowed = allowed_places(field, gates[..i])
    expect allowed.has(gate) and open_places(field, gates[..i]) == allowed
  }
}

test "every allowed place is drawn about as often as any other" {
  field = field_for(1, 81)
  allowed = allowed_places(field, [])
  var rng = random.new(1), draws = Map<Square, Int>()
  for _ in 0..40 * allowed.size { draws.increment(lay_out(1, field, edit rng).gates[0].middle) }
  expect draws.size == allowed.size and draws.all((_, count) => 20 <= count <= 65)
}

test "there's room for three gates, wherever the pen and the largest flock start" {
  (west, east) = (each(4..12), each(24..32))
  (pen, flock) = each((west, east), (east, west))

  // This is worse than any real start, since the flock fills its columns from fence to fence.
  var field = Paddock(Square { x: pen, y: 9 }, Square { x: pen, y: 11 })
  for i in 0..9 * 18 { field.add_sheep(Square { x: flock - 4 + i % 9, y: i / 9 }) }

  // In the pen's own row, a column is only open if it's clear wherever the pen is along it.
  columns = open_places(field, []).filter(gate => gate.middle.y == 9).map(gate => gate.middle.x)

  // No gate can crowd out two corners that are this far apart, so two gates leave two of the four.
  (left, right) = (columns.min() else panic("no room"), columns.max() else panic("no room"))
  corners = [gate_at(left, 4), gate_at(right, 4), gate_at(left, 13), gate_at(right, 13)]
  expect right - left >= 7 and corners.all(corner => corner.is_clear(field, []))
}

test "four sheep pass a gate if the dog is within 3 steps of one of them" {
  (picture, is_passed) = each(
    (["oo1....", "oo1.D.o", "111...o"], true),
    (["oo1....", "o11D..o", "111..oo"], false),
    (["oo1....", "oo1..Do", "111...o"], false),
    (["oo1....", "oo1oD..", "111...o"], true),
    (["oo1....", "oo1.oD.", "111...o"], false),
    (["oo1....", "o11oD..", "111o..o"], false),
  )
  var gates = course_of(1)
  expect gates.judge(scene(picture)) == Ruling { passed: if is_passed { 1 } else { none } }
  expect gates.gates_left() == if is_passed { 0 } else { 1 }
}

test "a small flock only needs more than half of its sheep on a gate" {
  flock = each(1..=81)
  needed = match flock {
    1 => 1
    2..=3 => 2
    4..=5 => 3
    else => 4
  }

  for standing in 0..=min(flock, 9) {
    var field = scene(["111D"]), gates = course_of(1)
    for i in 0..standing { field.add_sheep(Square { x: 10 + i % 3, y: 4 + i / 3 }) }
    for i in 0..flock - standing { field.add_sheep(Square { x: i % 36, y: i / 36 }) }
    expect (gates.judge(field).passed == 1) == (standing >= needed)
  }
}

test "a sheep that has just been penned is still one of the whole flock" {
  var gates = course_of(1)
  expect gates.judge(scene(["ooo.", "111D", "111.", "o..o"], penned: 1)) == Ruling { missed: 1 }
}

test "standing on gate 2 counts for nothing until gate 1 is passed" {
  on_first = scene(["ooo.222", "oooD222", "111.222"])
  on_second = scene(["111.ooo", "111Dooo", "111.222"])
  var gates = course_of(2)
  expect gates.judge(on_second) == Ruling {}
  expect gates.judge(on_first) == Ruling { passed: 1 }
  expect gates.judge(on_first) == Ruling {}
  expect gates.judge(on_second) == Ruling { passed: 2 }
  expect gates.judge(on_second) == Ruling {} and gates.passed == 2
}

test "only one gate is passed in a turn" {
  on_both = scene(["1oo.oo2", "1ooDoo2", "111.222"])
  var gates = course_of(2)
  expect gates.judge(on_both) == Ruling { passed: 1 }
  expect gates.judge(on_both) == Ruling { passed: 2 }
}

test "the first sheep penned misses every gate that's left, for good" {
  var gates = course_of(3)
  expect gates.judge(scene(["111Dooooo"], penned: 1)) == Ruling { missed: 3 }
  expect gates.judge(scene(["ooo.", "oo1D"], penned: 1)) == Ruling {}
  expect gates.judge(scene(["ooo.", "o11D"], penned: 2)) == Ruling {} and gates.passed == 0
}

test "a gate still counts in the turn when the first sheep is penned" {
  count = each(1, 2, 3)
  var gates = course_of(count)
  expect gates.judge(scene(["ooo.", "oo1D"], penned: 1)) == Ruling { passed: 1, missed: count - 1 }
}
