// Which of a program's messages to standard error are shown, and when.
import ./chatter { Chatter }

// A program that crashes just after a reply may write why across the end of a turn.
const turns_of_last_words = 2

// With `last_words`, a program's messages are left out, but that never hides why it ended.
pub type Showing = every_turn | last_words

// One program's messages that haven't been shown.
pub type Messages {
  this_turn: Chatter = Chatter(),
  // Those of the last turns in which it wrote any, in case they turn out to be its last words.
  held: List<Chatter> = [],
  has_ended_by_itself: Bool = false,
}

pub fn Messages.new() -> Messages { Messages {} }

pub fn Messages.receive(edit self, bytes: [u8]) { @this_turn.receive(bytes) }

// This isn't for a program that the referee kills, whose last words explain nothing.
pub fn Messages.note_ended_by_itself(edit self) { @has_ended_by_itself = true }

// Has to be called after every turn, and returns the lines to show for it. No line is returned
// twice, so it can be called again once the program has been stopped.
pub fn Messages.end_turn(edit self, showing: Showing) -> List<Text> {
  chatter = replace(edit @this_turn, Chatter())
  match showing {
    :every_turn => chatter.lines()
    :last_words => {
      @hold(chatter)
      if not @has_ended_by_itself { return [] }
      replace(edit @held, []).flat_map(each => each.lines())
    }
  }
}

fn Messages.hold(edit self, take chatter: Chatter) {
  if not chatter.is_empty() { @held.push(chatter) }
  if @held.size > turns_of_last_words { _ = @held.remove(0) }
}

test "last words are those of the last two turns that had any, and are only shown once" {
  var messages = Messages()
  for text in ["one\n", "two\n", "", "three\n", ""] {
    messages.receive(text)
    expect messages.end_turn(:last_words).is_empty()
  }

  messages.note_ended_by_itself()
  expect messages.end_turn(:last_words) == ["two", "three"]
  expect messages.end_turn(:last_words).is_empty()
}
