// Draws the paddock as text, with a character for each square and a newline after each row.
import ./course { Course }
import ./grid
import ./paddock { Paddock }

// The dog sees this many steps in each direction.
const sight = 3
const sight_width = 2 * sight + 1

// There's no tile for a gate, so the dog's view has no way to show one.
pub table Tile | symbol: Char {
  fence        | '#'
  grass        | '.'
  pen          | '='
  shepherd     | 'H'
  dog          | 'D'
  sheep        | 'o'
}

fn tile_at(paddock: Paddock, x: Int, y: Int) -> Tile {
  claim result == contents(paddock, x, y)

  square = grid.square_at(x, y) else return :fence
  if square == paddock.dog { return :dog }
  if square == paddock.shepherd { return :shepherd }
  if paddock.sheep.has(square) { return :sheep }
  if paddock.is_pen(square) { :pen } else { :grass }
}

// The whole paddock, with its fence and the gates that are left.
pub fn whole(paddock: Paddock, course: Course) -> Text {
  columns = grid.width + 2
  count = columns * (grid.height + 2)
  symbols = List.filled_by(count, i => symbol_at(paddock, course, i % columns - 1, i / columns - 1))
  draw(symbols, columns)
}

fn symbol_at(paddock: Paddock, course: Course, x: Int, y: Int) -> Char {
  tile = tile_at(paddock, x, y)
  if tile is :grass
      and grid.square_at(x, y) is some(square)
      and course.gate_on(square) is some(number) {
    return Char(u8('0' + number))
  }

  tile.symbol
}

// What's on the squares that the dog can see, row by row. It says nothing of where they are.
pub fn near_dog(paddock: Paddock) -> List<Tile> {
  dog = paddock.dog
  List.filled_by(sight_width * sight_width, i => {
    tile_at(paddock, dog.x + (i % sight_width - sight), dog.y + (i / sight_width - sight))
  })
}

// The two paddocks have the same things within three steps of their dogs.
pub spec fn look_alike_to_dog(a: Paddock, b: Paddock) -> Bool {
  every east in -3..4 {
    every south in -3..4 {
      contents(a, a.dog.x + east, a.dog.y + south) == contents(b, b.dog.x + east, b.dog.y + south)
    }
  }
}

// What's on one square, worked out apart from `tile_at` so that a leak there can't go unnoticed.
pub spec fn contents(paddock: Paddock, x: Int, y: Int) -> Tile {
  if not (0 <= x < grid.width and 0 <= y < grid.height) { return :fence }
  if x == paddock.dog.x and y == paddock.dog.y { return :dog }
  if x == paddock.shepherd.x and y == paddock.shepherd.y { return :shepherd }
  if paddock.sheep.has(grid.Square { x, y }) { return :sheep }
  if -1 <= x - paddock.shepherd.x <= 1 and -1 <= y - paddock.shepherd.y <= 1 {
    :pen
  } else {
    :grass
  }
}

pub fn draw_nearby(tiles: [Tile]) -> Text { draw(tiles.map(tile => tile.symbol), sight_width) }

fn draw(symbols: [Char], columns: Size) -> Text {
  var text = ""
  for row in symbols.chunks(columns) {
    for symbol in row { text.push_char(symbol) }
    text.add("\n")
  }

  text
}
