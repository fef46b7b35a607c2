// The squares of the paddock, and the ways to get from one to another.

pub const width = 36
pub const height = 18

pub type Column = Int where 0 <= it < width
pub type Row = Int where 0 <= it < height

// A square inside the fence. (0, 0) is the northwest corner.
pub data Square { x: Column, y: Row }

// The names are the words that a dog program replies with.
pub table Move | east: Int | south: Int {
  stay         | 0         | 0
  n            | 0         | -1
  ne           | 1         | -1
  e            | 1         | 0
  se           | 1         | 1
  s            | 0         | 1
  sw           | -1        | 1
  w            | -1        | 0
  nw           | -1        | -1
}

// Returns none for a place on the fence or beyond it.
pub fn square_at(x: Int, y: Int) -> Square? { Square { x: try Column.of(x), y: try Row.of(y) } }

pub fn Square.after(self, move: Move) -> Square? { square_at(@x + move.east, @y + move.south) }

// Counts a diagonal step as one, as the dog does.
pub fn Square.steps_to(self, other: Square) -> Size {
  max((@x - other.x).abs(), (@y - other.y).abs())
}

// The square of the distance in a straight line.
pub fn Square.squared_distance(self, other: Square) -> Int {
  (@x - other.x) * (@x - other.x) + (@y - other.y) * (@y - other.y)
}

// The average of the squares, with halves rounded to the east and south.
pub fn middle_of(squares: [Square]) -> Square {
  require not squares.is_empty()

  count = squares.size
  Square {
    x: (squares.sum(square => square.x) + count / 2) / count,
    y: (squares.sum(square => square.y) + count / 2) / count,
  }
}

expect Square { x: 0, y: 0 }.after(:se) == Square { x: 1, y: 1 }
expect Square { x: 0, y: 0 }.after(:ne) is none
expect Square { x: 35, y: 17 }.after(:e) is none
expect Square { x: 1, y: 9 }.steps_to(Square { x: 4, y: 2 }) == 7
expect middle_of([Square { x: 0, y: 4 }, Square { x: 3, y: 8 }]) == Square { x: 2, y: 6 }
