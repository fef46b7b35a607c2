fn on_turn_7(bytes: [u8]) -> Inbox {
  var inbox = Inbox(7)
  inbox.receive(bytes)
  inbox
}

expect on_turn_7("7 ne\n").dog_answer() == :given(:ne)
expect on_turn_7(" 7\tNE \r\n").dog_answer() == :given(:ne)
expect on_turn_7("7 low\n").shepherd_answer() == :given(:low)
expect on_turn_7("7 quiet\n").shepherd_answer() == :given(none)

test "a reply that isn't the turn's number and one known word is garbled" {
  line = each(
    "7",
    "7 woof",
    "7 n n",
    "7 low low",
    "n",
    "low",
    "",
    "8 n",
    "0 low",
    "99999999999999999999 n",
  )
  expect on_turn_7("{line}\n").dog_answer() == :garbled(line)
  expect on_turn_7("{line}\n").shepherd_answer() == :garbled(line)
}

test "neither program can use the other's words" {
  expect on_turn_7("7 low\n").dog_answer() == :garbled("7 low")
  expect on_turn_7("7 n\n").shepherd_answer() == :garbled("7 n")
}

test "only the first line with this turn's number counts" {
  expect on_turn_7("6 s\nthinking\n7 n\n7 e\n").dog_answer() == :given(:n)
  expect on_turn_7("7 woof\n7 e\n").dog_answer() == :garbled("7 woof")
  expect on_turn_7("6 s\n").dog_answer() == :slow
}

test "a long line isn't mistaken for its start or its end" {
  padding = " ".repeat(5000)
  expect on_turn_7("7 n{padding}x\n").dog_answer() is :garbled(line) and line.size == 81
  expect on_turn_7("x{padding}7 n\n").dog_answer() is :garbled(_)
}

test "a reply that's finished after the time is up is slow" {
  var inbox = on_turn_7("thinking\n7 n")
  inbox.close()
  inbox.receive("e\n")
  expect inbox.has_reply and inbox.dog_answer() == :slow
}

test "a reply is found after any other bytes, however the pipe splits them" (
  noise: List<u8>,
  size: u8,
) {
  var inbox = Inbox(7)
  bytes = concat([noise.filter(byte => byte != '7'), "\n7 sw\n", noise])
  for chunk in bytes.chunks(Int(size) + 1) { inbox.receive(chunk) }
  expect inbox.dog_answer() == :given(:sw)
}
