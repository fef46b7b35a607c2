// How one sheep chooses its next square.
import random
import ./grid { Move, Square }
import ./paddock { Paddock }

// A sheep flees a dog that's within this many steps.
const scare_distance = 2

// Sheep can't move diagonally, which is what lets the dog get round them.
const moves: [Move; 4] = [:n, :e, :s, :w]

// A calm flock gathers at least this far from the edge. Without that it could rest in a corner,
// where no dog can get behind it.
const edge_margin = 4

// `middle` is the middle of the flock.
pub fn next_square(paddock: Paddock, here: Square, middle: Square, edit rng: random.Rng) -> Square {
  claim result == here or (paddock.is_free(result) and result.squared_distance(here) == 1)

  // A frightened sheep never moves toward the dog.
  claim if here.steps_to(paddock.dog) <= 2 {
    result.squared_distance(paddock.dog) >= here.squared_distance(paddock.dog)
  }

  // It only stands still if it's cornered.
  claim if here.steps_to(paddock.dog) <= 2 and result == here {
    every way in [Move.n, :e, :s, :w] {
      if here.after(way) is some(next) and paddock.is_free(next) {
        next.squared_distance(paddock.dog) <= here.squared_distance(paddock.dog)
      }
    }
  }

  // No sheep pens itself: only the dog can score.
  claim if here.steps_to(paddock.dog) > 2 and result != here { not paddock.is_pen(result) }

  // The shuffle decides between squares that are equally good.
  var open = free_neighbors(paddock, here)
  rng.shuffle(edit open)
  prove every square in open {
    paddock.is_free(square) and square.squared_distance(here) == 1
  }

  prove every way in [Move.n, :e, :s, :w] {
    if here.after(way) is some(next) and paddock.is_free(next) { open.has(next) }
  }

  if is_scary(paddock, here) { return flee(here, open, paddock.dog, middle) }

  safe = open.filter(square => not is_scary(paddock, square) and not paddock.is_pen(square))
  match rng.below(8) {
    0 => safe.first() else here
    1..=3 => gather(here, safe, middle)
    else => here
  }
}

fn is_scary(paddock: Paddock, square: Square) -> Bool {
  square.steps_to(paddock.dog) <= scare_distance
}

fn free_neighbors(paddock: Paddock, here: Square) -> List<Square> {
  claim every square in result {
    paddock.is_free(square) and square.squared_distance(here) == 1
  }

  claim every way in [Move.n, :e, :s, :w] {
    if here.after(way) is some(next) and paddock.is_free(next) { result.has(next) }
  }

  moves.filter_map(move => here.after(move)).filter(square => paddock.is_free(square))
}

// Of the squares that are farther from the dog, picks the one that's nearest to the flock. For a
// lone sheep they all tie, so it zigzags. If it ran straight, the dog could never overtake it.
fn flee(here: Square, open: [Square], dog: Square, middle: Square) -> Square {
  claim if result == here {
    every square in open { square.squared_distance(dog) <= here.squared_distance(dog) }
  } else {
    open.has(result) and result.squared_distance(dog) > here.squared_distance(dog)
  }

  away = open.filter(square => square.squared_distance(dog) > here.squared_distance(dog))
  away.min_by(square => square.squared_distance(middle)) else here
}

fn gather(here: Square, open: [Square], middle: Square) -> Square {
  claim result == here or open.has(result)

  home = Square {
    x: middle.x.clamp(edge_margin, grid.width - 1 - edge_margin),
    y: middle.y.clamp(edge_margin, grid.height - 1 - edge_margin),
  }

  if here.steps_to(home) <= 1 { return here }
  nearer = open.filter(square => square.squared_distance(home) < here.squared_distance(home))
  nearer.min_by(square => square.squared_distance(home)) else here
}
