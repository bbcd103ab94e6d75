// Finds the gaps in a camera's sequence, and says what each one suggests.
import ./counters { LastCounter, Span }
import ./sequence { Frame }

// `reset_after_pause` is how a missing card looks on a camera that starts each card at 1: its
// counter skips nothing, and only time has passed.
pub table Kind      | suggests_card: Bool {
  deletions         | false
  missing_card      | true
  reset_after_pause | true
}

// `before` and `after` are the frames on either side.
pub data Gap { before: Frame, after: Frame, missing: List<Span>, kind: Kind }

// Long enough to have shot another card.
const long_pause = 15m

// `frames` is what `sequence.reconstruct` returned.
pub fn find(frames: [Frame], last: LastCounter) -> List<Gap> {
  claim every gap in result { not is_ordinary_rollover(gap.before, gap.after, last) }
  claim every i in 1..frames.size {
    if gap_between(frames[i - 1], frames[i], last) is some(gap) { result.has(gap) }
  }

  var found = List<Gap>()
  for i in 1..frames.size {
    if gap_between(frames[i - 1], frames[i], last) is some(gap) { found.push(gap) }
  }

  found
}

spec fn is_ordinary_rollover(before: Frame, after: Frame, last: Int) -> Bool {
  before.counter == last and after.counter <= 1
}

fn gap_between(before: Frame, after: Frame, last: LastCounter) -> Gap? {
  claim if is_ordinary_rollover(before, after, last) { result is none }
  claim if after.counter == before.counter + 1 { result is none }
  claim if result is some(gap) { gap.before == before and gap.after == after }

  // However the counter got from one frame to the other, it must have passed through these.
  claim every counter: Int {
    if before.counter < counter < after.counter or 1 <= counter < after.counter <= before.counter {
      result is some(gap) and counters.covers(gap.missing, counter)
    }
  }

  // Ten frames lost between two cards are never put down to deletions, and nor is a long silence
  // across a fall that may have been a reset.
  claim if after.counter - before.counter > 10 and not shares_card(before, after) {
    result is some(gap) and gap.kind == :missing_card
  }

  claim if after.counter <= before.counter <= last - 10
      and after.captured_at - before.captured_at >= 15m {
    result is some(gap) and gap.kind.suggests_card
  }

  pause = after.captured_at - before.captured_at
  turn = counters.turn(before.counter, after.counter, last, pause)
  missing = counters.skipped(before.counter, after.counter, last, turn)
  kind = try classify(
    counters.count(missing),
    shares_card(before, after),
    pause >= long_pause,
    turn is :reset,
  )

  Gap { before, after, missing, kind }
}

// If one card has the frames on both sides, it probably stayed in the camera in between.
fn shares_card(before: Frame, after: Frame) -> Bool {
  claim result == any card in before.cards { after.cards.has(card) }

  before.cards.any(card => after.cards.has(card))
}

table classify(missing: Int, is_one_card: Bool, is_long_pause: Bool, is_reset: Bool) -> Kind? {
  100.. | _     | _    | _    => :missing_card
  10..  | false | _    | _    => :missing_card
  10..  | _     | true | _    => :missing_card
  _     | _     | true | true => :reset_after_pause
  1..   | _     | _    | _    => :deletions
  _     | _     | _    | _    => none
}
