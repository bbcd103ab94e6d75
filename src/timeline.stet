// Finds what has become of an earlier gap, now that cards have been listed or withdrawn.
import ./counters { Counter, LastCounter }
import ./gaps { Gap }
import ./labels
import ./sequence { Frame, Sighting, time_tolerance }

// A camera's frames in order. `positions` finds them by their counter and their second, and `empty`
// has the positions of those for which there are only empty files.
pub type Timeline {
  frames: [Frame],
  empty: Set<Size>,
  last: LastCounter,
  positions: Map<(Counter, Int), Size>,
}

pub fn Timeline.new(frames: [Frame], empty: [Frame], last: LastCounter) -> Timeline {
  var positions = Map<(Counter, Int), Size>()
  for at, frame in frames {
    positions[(frame.counter, second_of(frame.captured_at))] = at
  }

  empty_at = Set.of(empty.map(frame => positions[(frame.counter, second_of(frame.captured_at))]))
  Timeline { frames, empty: empty_at, last, positions }
}

fn second_of(time: Moment) -> Int { time.ms().floor_div(1_000) }

// Returns the position of the frame that a file was shot for. A frame has the earliest of its
// files' times, so a mirror can move it a little.
fn Timeline.find(self, counter: Counter, time: Moment) -> Size? {
  reach = time_tolerance.seconds()
  for second in second_of(time) - reach..=second_of(time) + reach {
    at = @positions.get((counter, second)) else continue
    if (@frames[at].captured_at - time).abs() <= time_tolerance { return at }
  }

  none
}

fn Timeline.position_of(self, frame: Frame) -> Size? { @find(frame.counter, frame.captured_at) }

// Returns the frame as it is now, or none if no current card has it.
pub fn Timeline.current(self, earlier: Frame) -> read Frame? {
  from self

  @frames[try @position_of(earlier)]
}

// Returns the gap with each end that's still there as it is now.
pub fn Timeline.with_current_ends(self, gap: Gap) -> Gap {
  before = @current(gap.before) else gap.before
  after = @current(gap.after) else gap.after
  Gap { ..gap, before, after }
}

// Whether the frame is still there, on each of its cards.
pub fn Timeline.has(self, frame: Frame) -> Bool {
  now = @current(frame) else return false
  labels.distinct(now.cards + frame.cards).size == now.cards.size
}

// Whether the gap's ends are both still there, with all of its frames and no other gap between
// them. Counters can't say how much was shot in a pause before a reset, so that's never filled.
pub fn Timeline.fills(self, gap: Gap) -> Bool {
  claim if result { gap.kind != :reset_after_pause }
  claim every counter: Int {
    if result and counters.covers(gap.missing, counter) {
      @position_of(gap.before) is some(from)
        and @position_of(gap.after) is some(to)
        and any at in from + 1..to { @frames[at].counter == counter }
    }
  }

  from = @position_of(gap.before) else return false
  to = @position_of(gap.after) else return false
  if gap.kind is :reset_after_pause or from >= to { return false }

  found = Set.of(@frames[from + 1..to].map(frame => frame.counter))
  for span in gap.missing {
    for counter in span.first..=span.last {
      if not found.has(counter) { return false }
    }
  }

  @failing_cards(gap).is_empty() and gaps.find(@frames[from..=to], @last).is_empty()
}

// Returns the cards that list one of the gap's frames for which there are only empty files.
pub fn Timeline.failing_cards(self, gap: Gap) -> Set<Text> {
  var cards = Set<Text>()
  for at in @empty {
    frame = @frames[at]
    if @is_from(gap, frame.counter, frame.captured_at) { cards.extend(frame.cards) }
  }

  cards
}

// Whether the file is from one of the gap's frames that's still missing, or has only empty files.
pub fn Timeline.lacks(self, gap: Gap, file: Sighting) -> Bool {
  @is_from(gap, file.counter, file.captured_at)
    and @empty.has(@find(file.counter, file.captured_at) else return true)
}

// Whether what was shot then is one of the gap's frames, and doesn't just share its counter.
fn Timeline.is_from(self, gap: Gap, counter: Counter, time: Moment) -> Bool {
  is_named = gap.missing.any(span => span.first <= counter <= span.last)
  if not is_named and gap.kind is not :reset_after_pause { return false }

  (began, ended) = (gap.before.captured_at, gap.after.captured_at)
  if began - time_tolerance <= time <= ended + time_tolerance { return true }
  match (@position_of(gap.before), @find(counter, time), @position_of(gap.after)) {
    (some(from), some(at), some(to)) => from < at < to

    // If the clock was set back in the gap, its frames may have any time.
    else => ended < began
  }
}
