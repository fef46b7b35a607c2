// The two running programs, and the pipes to them. One loop serves both without ever blocking on
// either, so a program that hangs, floods its output or never reads can't cost the other a turn.
import children { Children }
import exec
import system
import tasks
import ./messages { Messages }
import ./replies { Inbox }
import ./views { DogView }

// A program is stuck once this many turns in a row are unanswered. The game then seldom pauses for
// it, but still does now and then, so that one that has only fallen behind can catch up.
const turns_until_stuck = 3
const stuck_pause_interval = 10

pub type Role = shepherd | dog

pub data Timing {
  // How long a program has for each reply.
  reply: Duration,
  // The extra time for a program to start, and the longest pause for one to finish a slow reply.
  grace: Duration,
  // Whether every turn takes its full time. If not, the dog can tell how long the shepherd thought,
  // and a pair could use that as a code in place of whistles.
  is_steady: Bool,
}

pub type Player {
  pub readonly inbox: Inbox,
  pub messages: Messages = Messages(),
  // How the program ended, if it has.
  ending: exec.ExitStatus? = none,
  // How many turns in a row, up to the last, have ended unanswered.
  unanswered_turns: Size = 0,
}

// Dropping this kills both programs, and anything that they started.
pub type Players {
  running: Children<Role>,
  pub readonly shepherd: Player,
  pub readonly dog: Player,
}

pub fn Players.new(take shepherd: exec.Child, take dog: exec.Child) -> Players {
  // Views queue up without a limit, so that a dog that falls behind still gets every whistle.
  var running = Children<Role>.new(system.no_limit)
  _ = running.add(:shepherd, :started(shepherd))
  _ = running.add(:dog, :started(dog))
  Players { running, shepherd: Player { inbox: Inbox(0) }, dog: Player { inbox: Inbox(0) } }
}

pub fn Players.of(self, role: Role) -> edit Player {
  match role {
    :shepherd => @shepherd
    :dog => @dog
  }
}

// How the program ended, if it left this turn unanswered.
pub fn Player.quit(self) -> exec.ExitStatus? {
  if @inbox.is_answered { none } else { @ending }
}

fn Player.is_thinking(self) -> Bool { not @inbox.is_answered and @ending is none }

// Whatever else a program has printed can't show whether it's still thinking, so that's ignored.
fn Player.is_owed_a_pause(self) -> Bool {
  is_stuck = @unanswered_turns >= turns_until_stuck
  @is_thinking() and (not is_stuck or @inbox.turn % stuck_pause_interval == 0)
}

fn Player.end_turn(edit self) {
  @unanswered_turns = if @inbox.is_answered { 0 } else { @unanswered_turns + 1 }
}

// Sends both views at once, and leaves what came back in each player's inbox.
pub fn Players.ask(edit self, turn: Int, shepherd_view: Str, dog_view: DogView, timing: Timing) {
  // Each program is sent its own view, whole and once, even if it's behind, and nothing else.
  claim before Children<Role>.send(_, role, bytes) {
    bytes == if role is :dog { dog_view.message().bytes } else { shepherd_view.bytes }
  }

  claim Children<Role>.send(key: :dog) called and Children<Role>.send(key: :shepherd) called
  claim Children<Role>.send.calls.size == 2

  // `send` only queues a view, and `wait` writes it. That has to come before the clock starts.
  claim before Players.wait_for_replies(_, _, _) {
    after Children<Role>.send(_, _, _) returned _ { Children<Role>.wait called }
  }

  // What's left in the inboxes is for this turn.
  claim @shepherd.inbox.turn == turn and @dog.inbox.turn == turn

  for role in Role.all { @of(role).inbox.begin_turn(turn) }

  // A send only fails if the program has closed its input, and it then has no view to reply to.
  _ = @running.send(:dog, dog_view.message())
  _ = @running.send(:shepherd, shepherd_view)

  // This writes the views, so that if the referee is held up now, it isn't in the programs' time.
  _ = @listen(Clock.monotonic())

  limit = if turn == 1 { timing.reply + timing.grace } else { timing.reply }
  @wait_for_replies(limit, timing.is_steady)
  for role in Role.all { @of(role).inbox.close() }
  @pause_for_slow_replies(timing)
  for role in Role.all { @of(role).end_turn() }
}

fn Players.wait_for_replies(edit self, limit: Duration, is_steady: Bool) {
  last_moment = min(limit, 1ms)
  deadline = Clock.monotonic() + limit - last_moment
  while (is_steady or @is_either_thinking()) and @listen(deadline) {}

  // If the referee was held up past the deadline, a reply may be waiting unnoticed. The runtime
  // only checks the pipes during a real wait, so the turn's last moment is always spent in one.
  if is_steady or @is_either_thinking() {
    _ = tasks.sleep(last_moment)
    _ = @listen(deadline)
  }
}

fn Players.is_either_thinking(self) -> Bool { @shepherd.is_thinking() or @dog.is_thinking() }

// A slow program is still busy with the turn that it has lost. Starting the next turn's clock now
// would make it lose that one too.
fn Players.pause_for_slow_replies(edit self, timing: Timing) {
  // The shepherd mustn't get to choose the length of a pause either.
  is_steady = timing.is_steady and @shepherd.is_owed_a_pause()
  deadline = Clock.monotonic() + timing.grace
  while (is_steady or @shepherd.is_owed_a_pause() or @dog.is_owed_a_pause())
    and @listen(deadline) {}
}

// Kills both programs, and reads all that they left in their pipes.
pub fn Players.stop(edit self) {
  for role in Role.all { @running.stop(role) }
  while not @running.is_empty() { _ = @listen(Clock.monotonic() + forever) }
}

// Waits for news from either program, and handles it. Returns whether there's time left.
fn Players.listen(edit self, deadline: MonotonicTime) -> Bool {
  // With no time left, this still reads and writes the pipes that are already known to be ready.
  time_left = max(deadline - Clock.monotonic(), 0s)
  tasks.limit_waits(time_left, () => @running.wait())
  while @running.next() is some(event) {
    match event {
      :output(role, bytes) => @of(role).inbox.receive(bytes)
      :exited(role, result) => {
        @of(role).ending = result.status
        if not was_stopped(result) { @of(role).messages.note_ended_by_itself() }
      }
      :error(role, bytes) => @of(role).messages.receive(bytes)
      :writable(_) => {}
    }
  }

  time_left > 0s
}

// `stop` may come too late to kill a program, if it had just ended and that wasn't noticed yet.
fn was_stopped(result: exec.RunResult) -> Bool {
  result.status is :canceled and result.stop_result is some(:killed(9) | :timed_out)
}
