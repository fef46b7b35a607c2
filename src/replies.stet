// Finds a program's reply to each turn among the bytes that it prints.
//
// A reply is a line such as "12 ne". Only the number says which turn a line belongs to, and never
// the time that it arrives, which is what keeps a late reply from being taken for the next one.
import ./grid { Move }
import ./whistles { Whistle }

// A longer line is garbled. One more byte is kept to show that, and the rest is dropped.
const max_line_bytes = 80

pub type Inbox {
  pub readonly turn: Int,
  // Whether a line with this turn's number has come. If it was too slow, `reply` is still none.
  pub readonly is_answered: Bool = false,
  is_open: Bool = true,
  unfinished: List<u8> = [],
  // The first line with this turn's number, if it came in time.
  reply: List<u8>? = none,
  // The first line that belongs to no turn so far. It explains a turn that gets no reply.
  stray: List<u8>? = none,
  // The number of the first line for an earlier turn that came in this turn's time.
  earlier_turn: Int? = none,
}
  claim if @reply is some(line) { turn_of(line) == @turn }

pub type Answer<T> = given(T) | lost(Loss)

pub type Loss = garbled(line: Text) | answered_earlier(turn: Int) | no_line_end(after: Text) | slow

pub fn Inbox.new(turn: Int) -> Inbox { Inbox { turn } }

// Only half a line can be left over from the last turn. If that turn was unanswered, the half may
// be a reply with no line end, so it's dropped before it can spoil the next one too.
pub fn Inbox.begin_turn(edit self, turn: Int) {
  claim @turn == turn and @is_open and not @is_answered and @reply is none

  unfinished = if @is_answered { @unfinished } else { [] }
  self = Inbox { turn, unfinished }
}

// Marks the end of the turn's time.
pub fn Inbox.close(edit self) {
  claim not @is_open and @reply == old @reply

  @is_open = false
}

pub fn Inbox.receive(edit self, bytes: [u8]) {
  // Nothing counts after the time is up, and a program can't take a reply back.
  claim if not old @is_open or old @reply is not none { @reply == old @reply }
  claim @turn == old @turn and @is_open == old @is_open

  for byte in bytes {
    if byte == '\n' {
      line = replace(edit @unfinished, [])
      @receive_line(line)
    } else if @unfinished.size <= max_line_bytes {
      @unfinished.push(byte)
    }
  }
}

fn Inbox.receive_line(edit self, take line: List<u8>) {
  // The first line with this turn's number is kept, if it's in time, and no other is.
  claim if old @is_open and old @reply is none and turn_of(old line) == @turn {
    @reply == old line and @is_answered
  } else {
    @reply == old @reply
  }

  number = turn_of(line)
  if number == @turn {
    if @is_open and @reply is none { @reply = line }
    @is_answered = true
  } else if number is some(earlier) and 1 <= earlier < @turn {
    if @is_open and @earlier_turn is none { @earlier_turn = earlier }
  } else if @is_open and @stray is none {
    @stray = line
  }
}

fn turn_of(line: [u8]) -> Int? { (try line.words().first()).to_int() }

// The word after the turn's number, in lower case. It's none unless there's exactly one.
fn word_of(line: [u8]) -> Text? {
  if line.size > max_line_bytes { return none }
  [_, word] = line.words().list() else return none
  (try word.utf8()).lower_ascii()
}

fn Inbox.word(self) -> Text? { word_of(try @reply) }

pub spec fn Inbox.says(self, word: Str) -> Bool { @reply is some(line) and word_of(line) == word }

// Why a turn with no usable reply was lost.
fn Inbox.loss(self) -> Loss {
  if @reply is some(line) { return :garbled(line.utf8_lossy()) }
  if @is_answered { return :slow }
  if @stray is some(line) { return :garbled(line.utf8_lossy()) }
  if @earlier_turn is some(turn) { return :answered_earlier(turn) }
  if @unfinished.is_empty() { :slow } else { :no_line_end(@unfinished.utf8_lossy()) }
}

pub fn Inbox.dog_answer(self) -> Answer<Move> {
  claim if result is :given(_) { @reply is some(line) and turn_of(line) == @turn }
  claim every choice: Move { (result == :given(choice)) == @says(choice.name) }

  if @word() is some(word) and Move.from_name(word) is some(move) {
    :given(move)
  } else {
    :lost(@loss())
  }
}

// The whistle is none if the shepherd chose to keep quiet.
pub fn Inbox.shepherd_answer(self) -> Answer<Whistle?> {
  claim if result is :given(_) { @reply is some(line) and turn_of(line) == @turn }
  claim every choice: Whistle { (result == :given(choice)) == @says(choice.name) }
  claim (result == :given(none)) == @says("quiet")

  word = @word() else return :lost(@loss())
  if word == "quiet" { return :given(none) }
  if Whistle.from_name(word) is some(whistle) { :given(whistle) } else { :lost(@loss()) }
}
