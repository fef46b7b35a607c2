// Whistles on their way from the shepherd to the dog.

pub type Whistle = high | low | rise | fall

// A whistle takes one more turn for each this many steps to the dog.
const steps_per_turn = 8

// `due` is the turn at whose start the dog hears it.
pub data Blown { whistle: Whistle, due: Int }

pub type Air {
  pub readonly allowed: Size,
  // Every whistle of the game so far. The dog has heard the first `heard_count` of them.
  pub readonly blown: List<Blown> = [],
  pub readonly heard_count: Size = 0,
}
  claim @heard_count <= @blown.size <= @allowed
  // No whistle overtakes another.
  claim every i in 0..@blown.size {
    every j in 0..i { @blown[j].due <= @blown[i].due }
  }

pub fn Air.new(allowed: Size) -> Air { Air { allowed } }

pub fn Air.whistles_left(self) -> Size { @allowed - @blown.size }

// How many turns a whistle takes to reach a dog that's this many steps away.
pub fn delay(distance: Size) -> Int { 1 + distance / steps_per_turn }

pub proof fn farther_is_later(near: Size, far: Size) {
  require near <= far

  claim 1 <= delay(near) <= delay(far)
  claim if far - near >= 8 { delay(near) < delay(far) }
}

// Returns the turn that the whistle is due, or none if the shepherd has no whistles left.
pub fn Air.blow(edit self, whistle: Whistle, turn: Size, distance: Size) -> Int? {
  // The dog can't have come so much nearer that this would overtake an earlier whistle.
  proved require every earlier in @blown { earlier.due <= turn + delay(distance) }

  claim (result is none) == (old @blown.size == @allowed)
  claim @heard_count == old @heard_count and @allowed == old @allowed
  claim if result is some(due) {
    @blown == old @blown + [Blown { whistle, due }]
  } else {
    @blown == old @blown
  }

  claim if result is some(due) { due == turn + delay(distance) }

  if @whistles_left() == 0 { return none }
  due = turn + delay(distance)
  @blown.push(Blown { whistle, due })
  due
}

// Returns the whistles that the dog hears at the start of this turn.
pub fn Air.deliver(edit self, turn: Int) -> List<Whistle> {
  // They're the next ones that were blown, in order, with none skipped or repeated.
  claim @heard_count == old @heard_count + result.size
  claim every i in 0..result.size { result[i] == @blown[old @heard_count + i].whistle }
  claim @blown == old @blown and @allowed == old @allowed

  // Each of them is due, and none that's due is held back.
  claim every i in old @heard_count..@blown.size { (i < @heard_count) == (@blown[i].due <= turn) }

  var heard = List<Whistle>()
  while @blown.get(@heard_count) is some(next) and next.due <= turn {
    heard.push(next.whistle)
    @heard_count += 1
  }

  heard
}
