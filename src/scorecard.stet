// The scorecard of a pair that plays several games: a line for each, and then their total.
import ./verdict { Verdict }
import ./wording

pub type GameCount = Int where 1 <= it <= 100

pub type Scorecard { pub readonly scores: List<Int> = [] }

pub fn Scorecard.new() -> Scorecard { Scorecard {} }

// Counts a game toward the total, and returns its lines.
pub fn Scorecard.record(edit self, verdict: Verdict) -> Text {
  // The score that's shown is the one that's counted.
  claim result.starts_with(wording.score_line(verdict.game))
  claim @scores == old @scores + [verdict.game.score()]

  @scores.push(verdict.game.score())
  wording.scorecard_lines(verdict)
}

// With enough spare turns and whistles, this is too large for an Int.
fn Scorecard.total(self) -> i128 {
  claim never panics
  claim result == @scores.sum()

  @scores.sum(score => i128(score))
}

pub fn Scorecard.closing(self) -> Text {
  claim result.ends_with(": {@total()}\n")

  wording.total_line(@scores.size, @total())
}
