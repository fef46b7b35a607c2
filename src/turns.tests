import ./course { Ruling }

// For other modules' tests: the record of a turn in which neither program did anything.
pub fn idle_entry(turn: Int, ruling: Ruling, penned: Size) -> Entry {
  outcome = Outcome { whistling: :quiet, is_dog_blocked: false, ruling }
  Entry { turn, heard: [], shepherd: :given(none), dog: :given(:stay), outcome, penned }
}
