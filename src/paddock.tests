test "a game starts with the whole flock far from the pen and the dog" (
  seed: u64,
  size: FlockSize,
) {
  var rng = random.new(seed)
  paddock = lay_out(size, edit rng)
  expect paddock.sheep.size == size
  expect paddock.sheep.all(sheep => sheep.steps_to(paddock.dog) >= 9 and not paddock.is_pen(sheep))
}

test "the fence, a sheep and the shepherd all block the dog" {
  var paddock = Paddock(Square { x: 1, y: 1 }, Square { x: 0, y: 0 })
  paddock.add_sheep(Square { x: 3, y: 0 })
  expect not paddock.move_dog(:n) and not paddock.move_dog(:se)
  expect paddock.move_dog(:e) and paddock.move_dog(:e) and paddock.move_dog(:stay)
  expect not paddock.move_dog(:e)
  expect paddock.dog == Square { x: 2, y: 0 }
}
