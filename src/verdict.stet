// How one game turned out.
import exec
import ./game { Game }
import ./players { Role }

// The game as it ended, the turns lost in it, and each program that cut it short.
pub data Verdict { game: Game, lost: LostTurns = LostTurns {}, quits: List<Quit> = [] }

pub data LostTurns { shepherd: Int = 0, dog: Int = 0 }

// A program that ended without answering the game's coming turn, which was then never played.
pub data Quit { role: Role, status: exec.ExitStatus }

pub fn Verdict.is_finished(self) -> Bool { @quits.is_empty() }
