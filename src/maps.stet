// Draws the paddock as text, with a character for each square and a newline after each row.
import ./grid
import ./paddock { Paddock }

pub table Tile | symbol: Char {
  fence        | '#'
  grass        | '.'
  pen          | '='
  shepherd     | 'H'
  dog          | 'D'
  sheep        | 'o'
}

fn tile_at(paddock: Paddock, x: Int, y: Int) -> Tile {
  square = grid.square_at(x, y) else return :fence
  if square == paddock.dog { return :dog }
  if square == paddock.shepherd { return :shepherd }
  if paddock.sheep.has(square) { return :sheep }
  if paddock.is_pen(square) { :pen } else { :grass }
}

// The whole paddock, with its fence.
pub fn whole(paddock: Paddock) -> Text {
  var text = ""
  for y in -1..=grid.height {
    for x in -1..=grid.width { text.push_char(tile_at(paddock, x, y).symbol) }
    text.add("\n")
  }

  text
}
