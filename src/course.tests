import ./paddock { FlockSize }

fn gate_at(x: grid.Column, y: grid.Row) -> Gate { Gate { middle: Square { x, y } } }

fn field_for(seed: u64, sheep: FlockSize) -> Paddock {
  var rng = random.new(seed)
  paddock.lay_out(sheep, edit rng)
}

// Every middle that README.md allows, found by trying each square.
fn allowed_places(field: Paddock, earlier: [Gate]) -> List<Gate> {
  List.filled_by(36 * 18, i => gate_at(i % 36, i / 36)).filter(gate => {
    (x, y) = (gate.middle.x, gate.middle.y)
    [x + 1, 36 - x, y + 1, 18 - y, gate.middle.steps_to(field.shepherd)].all(steps => steps >= 5)
      and earlier.all(other => gate.middle.steps_to(other.middle) >= 4)
      and field.sheep.all(sheep => gate.middle.steps_to(sheep) >= 2)
  })
}

test "each gate is drawn from just the places that are then allowed" (seed: u64, sheep: FlockSize) {
  field = field_for(seed, sheep)
  var rng = random.new(seed)
  gates = lay_out(3, field, edit rng).gates
  for i, gate in gates {
    allowed = allowed_places(field, gates[..i])
    expect allowed.has(gate) and open_places(field, gates[..i]) == allowed
  }
}

test "every allowed place is drawn about as often as any other" {
  field = field_for(1, 81)
  allowed = allowed_places(field, [])
  var rng = random.new(1), draws = Map<Square, Int>()
  for _ in 0..40 * allowed.size { draws.increment(lay_out(1, field, edit rng).gates[0].middle) }
  expect draws.size == allowed.size and draws.all((_, count) => 20 <= count <= 65)
}

test "there's room for three gates, wherever the pen and the largest flock start" {
  (west, east) = (each(4..12), each(24..32))
  (pen, flock) = each((west, east), (east, west))

  // This is worse than any real start, since the flock fills its columns from fence to fence.
  var field = Paddock(Square { x: pen, y: 9 }, Square { x: pen, y: 11 })
  for i in 0..9 * 18 { field.add_sheep(Square { x: flock - 4 + i % 9, y: i / 9 }) }

  // In the pen's own row, a column is only open if it's clear wherever the pen is along it.
  columns = open_places(field, []).filter(gate => gate.middle.y == 9).map(gate => gate.middle.x)

  // No gate can crowd out two corners that are this far apart, so two gates leave two of the four.
  (left, right) = (columns.min() else panic("no room"), columns.max() else panic("no room"))
  corners = [gate_at(left, 4), gate_at(right, 4), gate_at(left, 13), gate_at(right, 13)]
  expect right - left >= 7 and corners.all(corner => corner.is_clear(field, []))
}
