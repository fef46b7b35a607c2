// Runs one game between two programs, and prints its replay as it goes, if that's wanted.
import io
import ./game { Game, Setup }
import ./maps
import ./messages { Showing }
import ./players { Players, Role, Timing }
import ./replies { Inbox }
import ./turns
import ./verdict { LostTurns, Quit, Verdict }
import ./views
import ./wording

// How a game is shown. For a scorecard, it's played with no replay.
pub type Report = replay(shows_maps: Bool) | scorecard

// However the game ends, both programs are ended too, and their last messages are shown. It only
// fails if the replay can't be written.
pub fn run(setup: Setup, take players: Players, timing: Timing, report: Report) -> Verdict {
  // The programs are asked once for each turn, with the views of the game as it stands then.
  claim before Players.ask(_, turn, _, _, _) { turn == Players.ask.calls.size + 1 }
  claim before Players.ask(_, turn, shepherd_view, _, _) {
    last views.for_shepherd(seen) returned view and view == shepherd_view and seen.turn() == turn
  }

  claim before Players.ask(_, turn, _, dog_view, _) {
    last views.for_dog(seen) returned view and view == dog_view and seen.turn() == turn
  }

  // A turn is only played after it has been asked for, and with the replies to that turn.
  claim before turns.play_turn(played, _, _) { played.turn() == Players.ask.calls.size }
  claim before turns.play_turn(played, shepherd, _) {
    last Inbox.shepherd_answer(inbox) returned answer
      and answer == shepherd
      and inbox.turn == played.turn()
  }

  claim before turns.play_turn(played, _, dog) {
    last Inbox.dog_answer(inbox) returned answer and answer == dog and inbox.turn == played.turn()
  }

  // The game that's returned is the one that was asked for.
  claim if succeeds { result.game.setup == setup }

  // The turns that are counted as lost are just those that were played, and recorded, as lost.
  claim if succeeds { is_count_of_losses(result.lost) }

  verdict = play_turns(setup, edit players, timing, report) catch e {
    dismiss(edit players, report)
    fail e
  }

  if report is :replay(_) { io.write_stdout(wording.replay_closing(verdict)) }
  verdict
}

fn play_turns(setup: Setup, edit players: Players, timing: Timing, report: Report) -> Verdict {
  var game = Game(setup), lost = LostTurns {}, quits = List<Quit>()
  print_frame(wording.replay_opening(setup), game, report)
  while not game.is_over() {
    invariant game.turns_played == Players.ask.calls.size
    invariant is_count_of_losses(lost)

    players.ask(game.turn(), views.for_shepherd(game), views.for_dog(game), timing)
    quits = find_quits(players)
    if not quits.is_empty() {
      dismiss(edit players, report)
      break
    }

    entry = turns.play_turn(
      edit game,
      players.shepherd.inbox.shepherd_answer(),
      players.dog.inbox.dog_answer(),
    )
    if entry.shepherd is :lost(_) { lost.shepherd += 1 }
    if entry.dog is :lost(_) { lost.dog += 1 }
    if game.is_over() {
      dismiss(edit players, report)
    } else {
      print_messages(edit players, report)
    }

    print_frame(wording.turn_line(entry), game, report)
  }

  Verdict { game, lost, quits }
}

spec fn is_count_of_losses(lost: LostTurns) -> Bool {
  lost.shepherd == turns.play_turn.calls.count(call => call.result?.shepherd is :lost(_))
    and lost.dog == turns.play_turn.calls.count(call => call.result?.dog is :lost(_))
}

fn print_frame(line: Str, game: Game, report: Report) {
  :replay(shows_maps) = report else return
  io.write_stdout(
    if shows_maps { "{line}{maps.whole(game.paddock, game.course)}\n" } else { "{line}" }
  )
}

// Ends both programs before showing the last turn's messages, so that none is left unread.
fn dismiss(edit players: Players, report: Report) {
  players.stop()
  print_messages(edit players, report)
}

fn print_messages(edit players: Players, report: Report) {
  showing: Showing = match report {
    :replay(_) => :every_turn
    :scorecard => :last_words
  }

  for role in Role.all {
    lines = players.of(role).messages.end_turn(showing)
    for line in lines { io.print_error("{role.name}: {line}") }
  }
}

fn find_quits(players: Players) -> List<Quit> {
  Role.all.filter_map(role => Quit { role, status: try players.of(role).quit() })
}
