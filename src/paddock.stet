// Where everyone stands.
import random
import ./grid { Move, Square }
import ./sheep as sheep_rules

// The flock starts within this many steps of one square, so it has 9 by 9 squares to stand on.
const flock_reach = 4

pub type FlockSize = Int where 1 <= it <= 81, "has to be from 1 to 81"

pub type Paddock {
  // The shepherd stands in the middle of the pen, which is 3 by 3 and open on every side.
  pub readonly shepherd: Square,
  pub readonly dog: Square,
  // The sheep that are still loose.
  pub readonly sheep: List<Square> = [],
  pub readonly penned: Size = 0,
}
  // No two animals share a square, and none stands on the shepherd.
  claim not @sheep.has(@dog)
  claim @dog != @shepherd and not @sheep.has(@shepherd)
  claim every i in 0..@sheep.size {
    every j in 0..i { @sheep[i] != @sheep[j] }
  }

pub fn Paddock.new(shepherd: Square, dog: Square) -> Paddock {
  require dog != shepherd

  Paddock { shepherd, dog }
}

pub fn Paddock.add_sheep(edit self, square: Square) {
  require @is_free(square)

  @sheep.push(square)
}

// Puts the pen and the dog toward one end of the paddock, and the flock toward the other.
pub fn lay_out(flock_size: FlockSize, edit rng: random.Rng) -> Paddock {
  // `random` promises that `below` gives the same numbers in every release, but not `between`.
  west = Square { x: 4 + rng.below(8), y: 4 + rng.below(10) }
  east = Square { x: 24 + rng.below(8), y: 4 + rng.below(10) }
  (shepherd, flock) = if rng.below(2) == 0 { (west, east) } else { (east, west) }

  var places = List<Square>()
  for y in flock.y - flock_reach..=flock.y + flock_reach {
    for x in flock.x - flock_reach..=flock.x + flock_reach { places.push(Square { x, y }) }
  }

  var paddock = Paddock(shepherd, Square { ..shepherd, y: shepherd.y + 2 })

  // allow(slow-guard): a flock has at most 81 sheep, and this runs once a game.
  for square in rng.sample(places, flock_size) { paddock.add_sheep(square) }
  paddock
}

pub fn Paddock.is_pen(self, square: Square) -> Bool { square.steps_to(@shepherd) <= 1 }

pub fn Paddock.is_free(self, square: Square) -> Bool {
  square != @shepherd and square != @dog and not @sheep.has(square)
}

// README.md's rule for the dog's step, worked out apart from `move_dog`.
pub spec fn Paddock.lets_dog_go(self, move: Move) -> Bool {
  (x, y) = (@dog.x + move.east, @dog.y + move.south)
  0 <= x < 36 and 0 <= y < 18 and Square { x, y } != @shepherd and not @sheep.has(Square { x, y })
}

// Returns false if the fence, a sheep or the shepherd is in the way, and the dog then stays put.
pub fn Paddock.move_dog(edit self, move: Move) -> Bool {
  claim if result { (old @dog).after(move) == @dog } else { @dog == old @dog }
  claim result == (old self).lets_dog_go(move)
  claim @sheep == old @sheep

  if move is :stay { return true }
  target = @dog.after(move) else return false
  if not @is_free(target) { return false }
  @dog = target
  true
}

// Moves the sheep one after another. One that steps into the pen is counted, and leaves the map.
pub fn Paddock.move_sheep(edit self, edit rng: random.Rng) {
  // No sheep is lost or counted twice, and none gets out of the pen.
  claim @sheep.size + @penned == old @sheep.size + old @penned
  claim @penned >= old @penned
  claim @dog == old @dog

  // A sheep that reaches the pen is counted at once, and none goes farther than one step.
  claim every square in @sheep { not @is_pen(square) }
  claim every square in @sheep {
    any start in old @sheep { square.squared_distance(start) <= 1 }
  }

  // A point has to be earned: it takes a sheep that was beside the pen, with the dog near it.
  claim if (old @sheep).all(start => not @is_pen(start)) {
    @penned - old @penned
      <= (old @sheep).count(start => start.steps_to(@shepherd) == 2 and start.steps_to(@dog) <= 2)
  }

  if @sheep.is_empty() { return }
  middle = grid.middle_of(@sheep)
  count = @sheep.size
  for i in 0..count {
    invariant every j in i..count { @sheep[j] == (old @sheep)[j] }
    invariant every j in 0..i { @sheep[j].squared_distance((old @sheep)[j]) <= 1 }
    invariant if (old @sheep).all(start => not @is_pen(start)) {
      @sheep.count(square => @is_pen(square)) <= (old @sheep)[..i].count(
        start => start.steps_to(@shepherd) == 2 and start.steps_to(@dog) <= 2
      )
    }

    @sheep[i] = sheep_rules.next_square(self, @sheep[i], middle, edit rng)
  }

  @sheep = @sheep.filter(square => not @is_pen(square))
  @penned += count - @sheep.size
}
