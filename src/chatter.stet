// What a program writes to standard error: its debugging prints, or why it crashed. That's held
// until the turn is over, so that a slow terminal can't use up anyone's time.
import printf

const max_bytes_per_turn = 8192

pub type Chatter { kept: List<u8> = [], is_cut_short: Bool = false }
  where kept.size <= max_bytes_per_turn

pub fn Chatter.new() -> Chatter { Chatter {} }

pub fn Chatter.receive(edit self, bytes: [u8]) {
  // However much is written, how it began and how it ended are kept, and all of it if it fits.
  spec written = old @kept + bytes
  claim @kept.first_items(4096) == written.first_items(4096)
  claim @kept.last_items(4096) == written.last_items(4096)
  claim if written.size <= 8192 { @kept == written }
  claim @is_cut_short == (old @is_cut_short or written.size > 8192)

  room = max_bytes_per_turn - @kept.size
  @kept.extend(bytes.first_items(room))
  if bytes.size > room { @is_cut_short = true }
}

// The lines, made safe to show on a terminal.
pub fn Chatter.lines(self) -> List<Text> {
  text = @kept.utf8_lossy().replace("\t", "    ")
  var lines = text.lines().map(line => printf.replace_control_chars(line))
  if @is_cut_short {
    lines.push("(the rest of this turn's messages are left out)")
  }

  lines
}

expect Chatter().lines().is_empty()

test "lines are put together from pieces, without their control characters" {
  var chatter = Chatter()
  for piece in ["x =", "\t1\n\u{1b}[2J"] { chatter.receive(piece) }
  expect chatter.lines() == ["x =    1", "\u{fffd}[2J"]
}

test "a flood is cut short, and says so" {
  var chatter = Chatter()
  for _ in 0..3 { chatter.receive("a".repeat(5000)) }
  expect chatter.lines() is [first, last] and first.size == 8192 and last.contains("left out")
}

test "exactly 8 KB isn't cut short" {
  var chatter = Chatter()
  chatter.receive("a".repeat(8192))
  expect chatter.lines().size == 1
}
