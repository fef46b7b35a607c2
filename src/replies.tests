fn on_turn_7(bytes: [u8]) -> Inbox {
  var inbox = Inbox(7)
  inbox.receive(bytes)
  inbox
}

expect on_turn_7("7 ne\n").dog_answer() == :given(:ne)
expect on_turn_7(" 7\tNE \r\n").dog_answer() == :given(:ne)
expect on_turn_7("7 low\n").shepherd_answer() == :given(:low)
expect on_turn_7("7 quiet\n").shepherd_answer() == :given(none)

test "a reply that isn't the turn's number and one known word is garbled" {
  line = each(
    "7",
    "7 woof",
    "7 n n",
    "7 low low",
    "n",
    "low",
    "",
    "8 n",
    "0 low",
    "99999999999999999999 n",
  )
  expect on_turn_7("{line}\n").dog_answer() == :lost(:garbled(line))
  expect on_turn_7("{line}\n").shepherd_answer() == :lost(:garbled(line))
}

test "neither program can use the other's words" {
  expect on_turn_7("7 low\n").dog_answer() == :lost(:garbled("7 low"))
  expect on_turn_7("7 n\n").shepherd_answer() == :lost(:garbled("7 n"))
}

test "only the first line with this turn's number counts" {
  expect on_turn_7("6 s\nthinking\n7 n\n7 e\n").dog_answer() == :given(:n)
  expect on_turn_7("7 woof\n7 e\n").dog_answer() == :lost(:garbled("7 woof"))
  earlier = each(1..7)
  expect on_turn_7("{earlier} s\n").dog_answer() == :lost(:answered_earlier(earlier))
}

test "a long line isn't mistaken for its start or its end" {
  padding = " ".repeat(5000)
  expect on_turn_7("7 n{padding}x\n").dog_answer() is :lost(:garbled(line)) and line.size == 81
  expect on_turn_7("x{padding}7 n\n").dog_answer() is :lost(:garbled(_))
}

test "half a line is shortened as a garbled one is" {
  expect on_turn_7("x".repeat(5000)).dog_answer() == :lost(:no_line_end("x".repeat(81)))
}

test "a reply that's finished after the time is up is slow" {
  var inbox = on_turn_7("thinking\n7 n")
  inbox.close()
  inbox.receive("e\n")
  expect inbox.is_answered and inbox.dog_answer() == :lost(:slow)
}

test "a reply is found after any other bytes, however the pipe splits them" (
  noise: List<u8>,
  size: u8,
) {
  var inbox = Inbox(7)
  bytes = concat([noise.filter(byte => byte != '7'), "\n7 sw\n", noise])
  for chunk in bytes.chunks(Int(size) + 1) { inbox.receive(chunk) }
  expect inbox.dog_answer() == :given(:sw)
}

test "a line of 80 bytes counts, and one of 81 doesn't" {
  expect on_turn_7("7 n".pad_end(80) + "\n").dog_answer() == :given(:n)
  expect on_turn_7("7 n".pad_end(81) + "\n").dog_answer() is :lost(:garbled(_))
}

test "no other number is taken for this turn's, however alike they look" {
  expect on_turn_7(each("17 n\n", "70 n\n", "-7 n\n", "7.0 n\n", "7n\n", "n 7\n")).dog_answer()
    is :lost(:garbled(_))
}

// The kinds of line that a dog may print during turn 7.
table Line | text: Str {
  north    | "7 n"
  east     | "7 e"
  unknown  | "7 woof"
  earlier  | "6 s"
  first    | "1 woof"
  later    | "8 w"
  debug    | "thinking"
}

fn receive_in_pieces(edit inbox: Inbox, lines: [Line], size: Size) {
  text = lines.map(line => "{line.text}\n").join("")
  for piece in text.bytes.chunks(size) { inbox.receive(piece) }
}

test "any lines, before and after the time is up, give the answer that README.md says" (
  in_time: List<Line>,
  late: List<Line>,
  half: Line?,
  size: u8,
) {
  var inbox = Inbox(7)
  receive_in_pieces(edit inbox, in_time, Int(size) + 1)
  inbox.close()
  receive_in_pieces(edit inbox, late, Int(size) + 1)
  if half is some(line) { inbox.receive(line.text) }

  replies = in_time.filter(line => line is :north | :east | :unknown)
  junk = in_time.filter(line => line is :later | :debug)
  has_late_reply = late.any(line => line is :north | :east | :unknown)
  expected: Answer<Move> = match replies.first() {
    some(:north) => :given(:n)
    some(:east) => :given(:e)
    some(line) => :lost(:garbled(line.text))
    none if has_late_reply => :lost(:slow)
    none => match (junk.first(), in_time.first(), half) {
      (some(line), _, _) => :lost(:garbled(line.text))
      (_, some(line), _) => :lost(:answered_earlier(if line is :first { 1 } else { 6 }))
      (_, _, some(line)) => :lost(:no_line_end(line.text))
      else => :lost(:slow)
    }
  }

  expect inbox.dog_answer() == expected
  expect inbox.is_answered == (not replies.is_empty() or has_late_reply)
}
