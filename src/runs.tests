// Some frames in a row, which are shot three seconds apart by a clock that's right.
type Skipped = Int where 0 <= it <= 120
type Count = Int where 1 <= it <= 30
data Stretch { is_after_reset: Bool, is_on_new_card: Bool, skipped: Skipped, frames: Count }
type Stretches = List<Stretch> where it.size <= 8

// A day begins at 1, or a little before a rollover.
fn shoot(starts_high: Bool, stretches: [Stretch]) -> List<Frame> {
  var frames = List<Frame>(), counter = if starts_high { 9_900 } else { 0 }, card = 0
  for stretch in stretches {
    if stretch.is_after_reset { counter = 0 }
    if stretch.is_on_new_card { card += 1 }
    counter += stretch.skipped
    for _ in 0..stretch.frames {
      counter = counter % 9_999 + 1
      frames.push(Frame {
        counter,
        captured_at: Moment.epoch() + frames.size * 3s,
        cards: ["{card}"],
      })
    }
  }

  frames
}

// Unlike the counter, this keeps rising through the day's rollover.
fn height(frame: Frame) -> Int { (frame.counter + 100) % 9_999 }

// Whether NOTES.md lets the frames from `fall` on be late by the clock. A day's cards are used one
// at a time, so the only one from before the fall that can still be in use is the last.
fn may_be_late(frames: [Frame], fall: Int) -> Bool {
  (earlier, first) = (frames[..fall], frames[fall])
  still_in_use = frames[fall..].filter(frame => frame.cards == frames[fall - 1].cards)
  reaches = still_in_use.any(late => {
    height(late) >= height(first) and earlier.any(one => 1 <= height(one) - height(late) <= 10)
  })

  goes_on = earlier.any(one => one.cards == first.cards and 1 <= first.counter - one.counter <= 10)
  reaches or goes_on
}

test "no frame is moved across a reset that can't be a late clock, whatever comes after it" (
  days: [(Bool, Stretches); 8],
) {
  for (starts_high, stretches) in days {
    frames = shoot(starts_high, stretches)
    order = places(frames, 9_999)
    for at in 1..frames.size {
      if height(frames[at]) <= height(frames[at - 1]) and not may_be_late(frames, at) {
        last_before = order[..at].max() else panic("a frame comes before the fall")
        expect order[at..].all(place => place > last_before)
      }
    }
  }
}
