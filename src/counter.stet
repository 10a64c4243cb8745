// Works out how far a wrapping counter moved between two samples.

// A counter that runs from `low` to `high`, both included, and then starts over.
pub data Counter { low: Int, high: Int } where low < high

// A change in the unwrapped count.
pub type Move = i128 where -(1 << 64) <= it <= 1 << 64

// The most ticks that the count can have changed by, in either direction.
pub type Reach = i128 where it >= 0

// Why a step can't be trusted: the speed limit leaves several possibilities, or none.
pub table Doubt | label: Str {
  ambiguous     | "ambiguous gap"
  too_fast      | "too fast"
}

pub data Step { move: Move, doubt: Doubt? }

pub fn Counter.has(self, count: Int) -> Bool { @low <= count <= @high }

// The change in the unwrapped count, if the counter wrapped upward this many times on the way.
pub spec fn Counter.move_with(self, from: Int, to: Int, wraps: Int) -> Int {
  to - from + wraps * (@high - @low + 1)
}

pub spec fn is_within(move: Int, reach: Int) -> Bool { -reach <= move <= reach }

pub fn Counter.step(self, from: Int, to: Int, reach: Reach) -> Step {
  require @has(from), @has(to)

  // A step is trusted only if its move is the one possibility.
  claim if result.doubt is none {
    is_within(result.move, reach) and every wraps: Int {
      if is_within(@move_with(from, to, wraps), reach) {
        @move_with(from, to, wraps) == result.move
      }
    }
  }

  claim result.move == @move_with(from, to, 0)
    or result.move == @move_with(from, to, 1)
    or result.move == @move_with(from, to, -1)

  // A step is doubted only if there are two possibilities, or none.
  claim if result.doubt == :ambiguous {
    is_within(@move_with(from, to, 0), reach)
      and (is_within(@move_with(from, to, 1), reach) or is_within(@move_with(from, to, -1), reach))
  }

  claim if result.doubt == :too_fast {
    every wraps: Int { not is_within(@move_with(from, to, wraps), reach) }
  }

  // No wrap is inferred in a doubtful step.
  claim if result.doubt is not none { result.move == to - from }

  // Any other way to get there is longer than both the shortest way up and the shortest way down.
  size = i128(@high) - @low + 1
  difference = i128(to) - from
  up = if difference >= 0 { difference } else { difference + size }
  down = up - size
  match (up <= reach, -down <= reach) {
    (true, false) => Step { move: up, doubt: none }
    (false, true) => Step { move: down, doubt: none }
    (true, true) => Step { move: difference, doubt: :ambiguous }
    (false, false) => Step { move: difference, doubt: :too_fast }
  }
}

pub type Nanoseconds = i128 where 0 <= it <= 1 << 64
pub type Rate = Int where 0 < it <= 1 << 62
pub type Term = i128 where 0 <= it <= 1 << 120

// In t nanoseconds, the motor can turn by at most (rate * t + extra) / divisor ticks.
pub data SpeedLimit { rate: Rate, extra: Term, divisor: Term } where divisor > 0

// This rounds up, since a motor that's about to tick needs only part of a tick to do it.
pub fn SpeedLimit.reach(self, elapsed: Nanoseconds) -> Reach {
  claim (result - 1) * @divisor < @rate * elapsed + @extra <= result * @divisor

  (elapsed * @rate + @extra + @divisor - 1) / @divisor
}

// A motor that really went from `start` to `end`, and what its counter showed. The places are in
// steps of which a tick has `fineness`, so that the motor can rest anywhere between two ticks.
pub spec data Motion { fineness: Int, start: Int, end: Int, from: Int, to: Int, wraps: Int }

pub spec fn Motion.ticks(self, counter: Counter) -> Int { counter.move_with(@from, @to, @wraps) }

// The encoder counted every tick that the motor passed, and no other.
pub spec fn Motion.is_counted_by(self, counter: Counter) -> Bool {
  counter.low <= @from <= counter.high
    and counter.low <= @to <= counter.high
    and 0 <= @start < @fineness
    and 0 <= @end - @ticks(counter) * @fineness < @fineness
}

// The step isn't called too fast, and if it's trusted, it's the ticks that really passed.
pub spec fn Motion.is_told_by(self, counter: Counter, step: Step) -> Bool {
  step.doubt == :ambiguous or (step.doubt is none and step.move == @ticks(counter))
}

pub proof fn trusted_step_is_true(
  counter: Counter,
  limit: SpeedLimit,
  elapsed: Nanoseconds,
  motion: Motion,
) {
  require motion.is_counted_by(counter)
  require is_within(
    (motion.end - motion.start) * limit.divisor,
    (limit.rate * elapsed + limit.extra) * motion.fineness,
  )

  claim motion.is_told_by(counter, counter.step(motion.from, motion.to, limit.reach(elapsed)))

  // The motor went no further than the reach, so it passed no more ticks than that.
  spec reach = limit.reach(elapsed)
  prove is_within(motion.ticks(counter), reach)
}
