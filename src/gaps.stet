// Finds the gaps in a camera's sequence, and says what each one suggests.
import ./counters { LastCounter, Span, Turn }
import ./sequence { Frame }

// `reset_after_pause` is how a missing card looks on a camera that starts each card at 1: its
// counter skips nothing, and only time has passed.
pub table Kind      | suggests_card: Bool {
  deletions         | false
  missing_card      | true
  reset_after_pause | true
}

// `before` and `after` are the frames on either side.
pub data Gap { before: Frame, after: Frame, missing: List<Span>, kind: Kind }

// Long enough to have shot another card.
const long_pause = 15m

// `frames` is what `sequence.reconstruct` returned.
pub fn find(frames: [Frame], last: LastCounter) -> List<Gap> {
  claim every gap in result { not is_ordinary_rollover(gap.before, gap.after, last) }
  claim every i in 1..frames.size {
    if gap_between(frames[i - 1], frames[i], last) is some(gap) { result.has(gap) }
  }

  // Each gap is between two frames that are next to each other, and names no other counters than
  // those between them.
  claim every gap in result {
    any i in 1..frames.size { gap.before == frames[i - 1] and gap.after == frames[i] }
  }

  claim every gap in result { names_only_skipped(gap, last) }

  // While the counter doesn't come back to where it began, no gap names a frame that's on a card.
  claim if is_within_one_turn(frames) {
    every gap in result {
      every frame in frames { not counters.covers(gap.missing, frame.counter) }
    }
  }

  var found = List<Gap>()
  for i in 1..frames.size {
    if gap_between(frames[i - 1], frames[i], last) is some(gap) { found.push(gap) }
  }

  found
}

spec fn is_ordinary_rollover(before: Frame, after: Frame, last: Int) -> Bool {
  before.counter == last and after.counter <= 1
}

// Whether a counter passes `counter` on its way from `from` to `to`, rolling over if it has to.
spec fn is_on_the_way(from: Int, counter: Int, to: Int, last: Int) -> Bool {
  if from < to { from < counter < to } else { from < counter <= last or 1 <= counter < to }
}

spec fn names_only_skipped(gap: Gap, last: Int) -> Bool {
  every counter: Int {
    if counters.covers(gap.missing, counter) {
      is_on_the_way(gap.before.counter, counter, gap.after.counter, last)
    }
  }
}

// Whether the counters only rise, except perhaps for one rollover, after which they stay below the
// first.
spec fn is_within_one_turn(frames: [Frame]) -> Bool {
  every j in 0..frames.size {
    every i in 0..j {
      comes_before(frames[i].counter, frames[j].counter, frames[0].counter)
    }
  }
}

spec fn comes_before(a: Int, b: Int, first: Int) -> Bool {
  first <= a < b or b < first <= a or a < b < first
}

// How the counter got from one frame to the next, and the counters that it skipped on the way.
pub data Step { turn: Turn, missing: List<Span> }

pub fn step_between(before: Frame, after: Frame, last: LastCounter) -> Step {
  turn = counters.turn(before.counter, after.counter, last, after.captured_at - before.captured_at)
  Step { turn, missing: counters.skipped(before.counter, after.counter, last, turn) }
}

fn gap_between(before: Frame, after: Frame, last: LastCounter) -> Gap? {
  spec is_long_apart = (after.captured_at - before.captured_at).abs() >= 15m
  claim if is_ordinary_rollover(before, after, last) { result is none }
  claim if after.counter == before.counter + 1 { result is none }
  claim if result is some(gap) { gap.before == before and gap.after == after }
  claim if result is some(gap) { names_only_skipped(gap, last) }

  // However the counter got from one frame to the other, it must have passed through these.
  claim every counter: Int {
    if before.counter < counter < after.counter or 1 <= counter < after.counter <= before.counter {
      result is some(gap) and counters.covers(gap.missing, counter)
    }
  }

  // So must the end of its range, if it was nearly there.
  claim every counter: Int {
    if after.counter <= before.counter < counter <= last and last - before.counter <= 200 {
      result is some(gap) and counters.covers(gap.missing, counter)
    }
  }

  // A fall from the lower half of the range is a reset, which skips nothing above where it lands.
  claim if after.counter <= before.counter < last / 2 and result is some(gap) {
    every counter: Int {
      if counters.covers(gap.missing, counter) { counter < after.counter }
    }
  }

  // A gap that names no frames is a reset in a long pause.
  claim if result is some(gap) and gap.missing.is_empty() {
    gap.kind == :reset_after_pause and after.counter <= before.counter and is_long_apart
  }

  // A rise gets the kind in README.md's table.
  spec jumped = after.counter - before.counter - 1
  spec is_apart = not before.shares_card(after) or is_long_apart
  claim if jumped > 0 {
    result?.kind
      == if jumped >= 100 or (jumped >= 10 and is_apart) {
        Kind.missing_card
      } else {
        Kind.deletions
      }
  }

  // A long silence across a fall that may have been a reset is never put down to deletions.
  claim if after.counter <= before.counter <= last - 10 and is_long_apart {
    result is some(gap) and gap.kind.suggests_card
  }

  Step { turn, missing } = step_between(before, after, last)
  pause = after.captured_at - before.captured_at
  kind = try classify(
    counters.count(missing),
    before.shares_card(after),
    pause.abs() >= long_pause,  // A clock that was set back can hide a pause as long.
    turn is :reset,
  )

  Gap { before, after, missing, kind }
}

table classify(missing: Int, is_one_card: Bool, is_long_pause: Bool, is_reset: Bool) -> Kind? {
  100.. | _     | _    | _    => :missing_card
  10..  | false | _    | _    => :missing_card
  10..  | _     | true | _    => :missing_card
  _     | _     | true | true => :reset_after_pause
  1..   | _     | _    | _    => :deletions
  _     | _     | _    | _    => none
}
