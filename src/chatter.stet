// What a program writes to standard error: its debugging prints, or why it crashed. That's held
// until the turn is over, so that a slow terminal can't use up anyone's time.
import printf

// Of a flood, this much is kept from each end, since the reason for a crash comes last.
const bytes_per_end = 4096

pub type Chatter { kept: List<u8> = [], has_gap: Bool = false } where kept.size <= 2 * bytes_per_end

pub fn Chatter.new() -> Chatter { Chatter {} }

pub fn Chatter.receive(edit self, bytes: [u8]) {
  // However much is written, how it began and how it ended are kept, and all of it if it fits.
  spec written = old @kept + bytes
  claim @kept.first_items(4096) == written.first_items(4096)
  claim @kept.last_items(4096) == written.last_items(4096)
  claim if written.size <= 8192 { @kept == written }
  claim @has_gap == (old @has_gap or written.size > 8192)

  var joined = replace(edit @kept, [])
  joined.extend(bytes)
  if joined.size > 2 * bytes_per_end {
    joined.remove_range(bytes_per_end, joined.size - bytes_per_end)
    @has_gap = true
  }

  @kept = joined
}

pub fn Chatter.is_empty(self) -> Bool { @kept.is_empty() }

pub fn Chatter.lines(self) -> List<Text> {
  if not @has_gap { return safe_lines(@kept) }
  var lines = safe_lines(@kept.first_items(bytes_per_end))
  lines.push("(some of this turn's messages are left out)")
  lines + safe_lines(@kept.last_items(bytes_per_end))
}

// The lines, made safe to show on a terminal.
fn safe_lines(bytes: [u8]) -> List<Text> {
  text = bytes.utf8_lossy().replace("\t", "    ")
  text.lines().map(line => printf.replace_control_chars(line))
}

expect Chatter().lines().is_empty()

test "lines are put together from pieces, without their control characters" {
  var chatter = Chatter()
  for piece in ["x =", "\t1\n\u{1b}[2J"] { chatter.receive(piece) }
  expect chatter.lines() == ["x =    1", "\u{fffd}[2J"]
}

test "a flood loses its middle, and says so on a line of its own" {
  text = "a".repeat(4096) + "-".repeat(each(1, 20_000)) + "z".repeat(4096)
  var chatter = Chatter()
  for piece in text.bytes.chunks(each(100, 5000, 65536)) { chatter.receive(piece) }
  expect chatter.lines()
    == ["a".repeat(4096), "(some of this turn's messages are left out)", "z".repeat(4096)]
}

test "exactly 8 KB isn't cut short" {
  text = each("a".repeat(8192), "a{"é".repeat(4095)}z")
  var chatter = Chatter()
  chatter.receive(text)
  expect chatter.lines() == [text]
}
