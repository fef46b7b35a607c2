// Helps tests to set animals on and around the gates.
import random
import ./course { Course, Gate, GateCount }
import ./grid { Square }
import ./paddock { Paddock }

// Gates that fill a picture's first three rows: "111.222.333".
pub fn course_of(count: GateCount) -> Course {
  Course(List.filled_by(count, i => Gate { middle: Square { x: 11 + 4 * i, y: 5 } }))
}

// A paddock with the dog and the loose sheep of a picture, whose northwest corner is at (10, 4).
// Only `D` and `o` matter in it.
pub fn scene(picture: [Str], penned: Size = 0) -> Paddock {
  var dog = Square { x: 0, y: 0 }, sheep = List<Square>()
  for south, row in picture {
    for east, symbol in row.bytes {
      square = Square { x: 10 + east, y: 4 + south }
      if symbol == 'D' { dog = square }
      if symbol == 'o' { sheep.push(square) }
    }
  }

  // A sheep that's set down in this corner of the pen has no step that leads out of it.
  var field = Paddock(Square { x: 34, y: 16 }, dog), rng = random.new(0)
  for _ in 0..penned {
    field.add_sheep(Square { x: 35, y: 17 })
    field.move_sheep(edit rng)
  }

  for square in sheep { field.add_sheep(square) }
  field
}
