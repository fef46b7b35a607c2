fn at(x: grid.Column, y: grid.Row) -> Square { Square { x, y } }

fn with_flock(dog: Square, flock: [Square]) -> Paddock {
  var field = Paddock(at(5, 5), dog)
  for square in flock { field.add_sheep(square) }
  field
}

fn after_turns(turns: Int, take field: Paddock, seed: u64) -> Paddock {
  var rng = random.new(seed)
  for _ in 0..turns { field.move_sheep(edit rng) }
  field
}

test "a lone sheep takes any of the steps that lead away from the dog, and no other" {
  (dog, escapes) = each(
    (at(18, 9), Set.of([at(21, 9), at(20, 8), at(20, 10)])),
    (at(19, 11), Set.of([at(21, 9), at(20, 8)])),
  )
  reached =
    List.filled_by(100, seed => after_turns(1, with_flock(dog, [at(20, 9)]), u64(seed)).sheep[0])
  expect Set.of(reached) == escapes
}

test "a fleeing sheep swerves toward the flock" (seed: u64) {
  expect after_turns(1, with_flock(at(18, 9), [at(20, 9), at(20, 15)]), seed).sheep[0] == at(20, 10)
}

test "a cornered sheep stands still" (seed: u64) {
  expect after_turns(1, with_flock(at(34, 1), [at(35, 0)]), seed).sheep == [at(35, 0)]
}

test "a sheep that's driven into the pen is counted once" (seed: u64) {
  // The second sheep draws the first toward the pen, so that it doesn't zigzag.
  field = after_turns(each(1, 5), with_flock(at(9, 5), [at(7, 5), at(1, 5)]), seed)
  expect field.sheep.size == 1 and field.penned == 1
}

test "sheep that are left alone leave the corners and bunch together" (seed: u64) {
  field = after_turns(200, with_flock(at(5, 7), [at(35, 0), at(35, 17), at(20, 0)]), seed)
  middle = grid.middle_of(field.sheep)
  expect field.sheep.all(square => square.steps_to(middle) <= 6)
}

test "calm sheep don't wander into the pen" (seed: u64) {
  expect after_turns(100, with_flock(at(35, 17), [at(3, 5), at(7, 5)]), seed).penned == 0
}
