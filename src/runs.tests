// These tests tell a reset from a late clock, by the order that a camera's frames are put in.
import ./sequence { Sighting }
import ./sightings { counters_of, shot }

// Frames that are three seconds apart.
fn shots(card: Str, first: Int, last: Int, from_second: Int) -> List<Sighting> {
  List.filled_by(last - first + 1, i => shot(card, first + i, from_second + 3 * i))
}

fn keeps_order(files: List<Sighting>) -> Bool {
  counters_of(files) == files.map(file => Int(file.counter))
}

test "a counter that's used again after a reset is another frame" {
  first = [shot("a", 1, 0), shot("a", 2, 10), shot("a", 3, 20)]
  card = each("a", "b")
  expect counters_of(first + [shot(card, 1, 60), shot(card, 2, 70)]) == [1, 2, 3, 1, 2]
}

test "a fresh card after a reset doesn't fill an earlier hole" {
  expect counters_of([shot("a", 1, 0), shot("a", 3, 10), shot("b", 2, 60)]) == [1, 3, 2]
}

test "the counter keeps the order after the clock is set back" {
  before = [shot("a", 9_997, 0), shot("a", 9_998, 100), shot("a", 9_999, 200), shot("a", 1, 300)]
  after = [shot("a", 2, 50), shot("a", 3, 150), shot("a", 4, 250), shot("a", 5, 350)]
  expect counters_of(before[..] + after) == [9_997, 9_998, 9_999, 1, 2, 3, 4, 5]
}

test "the clock may be set back to before the first frame, even at a rollover" {
  start = each(1, 5_000, 9_996, 9_997, 9_998, 9_999)
  counters = List.filled_by(5, i => (start + i - 1) % 9_999 + 1)
  seconds = [3_600, 3_610, 0, 10, each(20, 3_605, 7_200)]
  expect counters_of(List.filled_by(5, i => shot("a", counters[i], seconds[i]))) == counters
}

test "the clock may be set back to before the card went in" {
  earlier = [shot("a", 1, 0), shot("a", 2, 100), shot("b", 3, 200), shot("b", 4, 300)]
  last_card = [shot("c", 5, 400), shot("c", 6, 50), shot("c", 7, 250)]
  expect counters_of(earlier[..] + last_card) == [1, 2, 3, 4, 5, 6, 7]
}

test "the clock may be set back to long before a rollover" {
  before = List.filled_by(1_000, i => shot("a", 9_000 + i, 3 * i))
  after = List.filled_by(500, i => shot("a", 1 + i, 100 + 7 * i))
  expect counters_of(before + after) == (before + after).map(file => Int(file.counter))
}

test "the clock may be set back past the first frame more than once" {
  // Each group of frames is too far below the one that the clock puts before it.
  starts = [24, 13, 2, 1, 14, 3]
  ends = [24, 13, 2, 1, 23, 12]
  var files = List<Sighting>()
  for i, start in starts {
    for counter in start..=ends[i] { files.push(shot("a", counter, 10 * files.size)) }
  }

  expect counters_of(files) == List.filled_by(24, i => i + 1)
}

test "counter 0 is a place in the order only on a camera that uses it" {
  expect counters_of([shot("a", 9_999, 60), shot("a", 0, 0), shot("a", 1, 10)]) == [9_999, 0, 1]

  // Nine frames are missing.
  expect counters_of([shot("a", 9_999, 60), shot("a", 10, 0)]) == [9_999, 10]
}

test "a counter that comes again is a reset, however soon" {
  expect counters_of([shot("a", 1, 0), shot("a", 2, 10), shot("b", 1, 11)]) == [1, 2, 1]

  set_back = [shot("c", 4, 200), shot("c", 5, 160)]
  expect counters_of([shot("a", 50, 0), shot("b", 5, 100)] + set_back) == [50, 5, 4, 5]
}

test "a fresh card whose counter goes on from a rounded time isn't a reset" {
  first = [shot("a", 146, 155), shot("a", 147, 205), shot("a", 148, 204)]
  second = [shot("b", 150, 235), shot("b", 158, 235), shot("b", 159, 152)]
  expect counters_of(first[..] + second) == [146, 147, 148, 150, 158, 159]
}

test "a fall on one card is a reset, unless it comes within ten frames of the earlier ones" {
  expect counters_of([shot("a", 12, 0), shot("a", 13, 10), shot("a", 1, 60)]) == [12, 13, 1]
  expect counters_of([shot("a", 11, 0), shot("a", 12, 10), shot("a", 1, 60)]) == [1, 11, 12]
}

test "a later card doesn't make a reset's frames reach the earlier ones" {
  first = shots("a", 61, 200, 0) + shots("a", 1, 20, 480)
  expect keeps_order(first + shots("b", each(21, 55), 60, 600) + shots("c", 206, 305, 3_600))
}

test "a reset doesn't fill a gap that begins at the rollover" {
  card = each("a", "b")
  expect keeps_order(
    shots(card, 9_901, 9_999, 0) + shots("b", 201, 300, 3_600) + shots("b", 1, 40, 4_000)
  )
}

test "the clock may be set back after a reset that left the card in" {
  before = shots("a", 61, 200, 0) + shots("a", 1, 20, 480) + shots("b", 206, 305, 3_600)
  expect keeps_order(before + shots("b", 306, 320, each(500, 3_660)))
}

test "the clock may be set back between two cards whose times overlap, even past a lost one" {
  (next, from_second) = each((201, -300), (201, 300), (401, 300), (401, 301))
  expect keeps_order(shots("a", 1, 200, 0) + shots("b", next, next + 199, from_second))
}

test "the clock may be set back to before frames were deleted" {
  before = shots("a", 1, 50, 0) + shots("a", 81, 100, 240) + shots("a", 131, 150, 390)
  expect keeps_order(before + shots("a", 151, 400, each(-60, 60)))
}

test "a card is left in the order of its times, however many resets could fill its gaps" {
  high = List.filled_by(21, i => shot("a", 100 * (i + 1), 10 * i))
  low = List.filled_by(20, i => shot("a", 100 * (20 - i) + 50, 1_000 + 10 * i))
  expect keeps_order(high + low)
}

test "a fall on one card is a reset if it goes on to repeat a counter" {
  first = [shot("a", 2, 0), shot("a", 3, 10)]
  expect counters_of(first + [shot("a", 1, 60), shot("a", 2, 70)]) == [2, 3, 1, 2]
}

test "a reset just after a burst, or after frames that were late, is still a reset" {
  burst = [shot("a", 9_999, 0), shot("a", 1, 0)]
  expect counters_of(burst + [shot(each("a", "b"), 1, 60)]) == [9_999, 1, 1]

  set_back = [shot("a", 9_999, 30), shot("a", 1, 0)]
  expect counters_of(set_back + [shot("b", 1, 60)]) == [9_999, 1, 1]
}

// Some frames in a row, which are shot three seconds apart by a clock that's right.
type Skipped = Int where 0 <= it <= 120
type Count = Int where 1 <= it <= 30
data Stretch { is_after_reset: Bool, is_on_new_card: Bool, skipped: Skipped, frames: Count }
type Stretches = List<Stretch> where it.size <= 8

// A day begins at 1, or a little before a rollover.
fn shoot(starts_high: Bool, stretches: [Stretch]) -> List<Frame> {
  var frames = List<Frame>(), counter = if starts_high { 9_900 } else { 0 }, card = 0
  for stretch in stretches {
    if stretch.is_after_reset { counter = 0 }
    if stretch.is_on_new_card { card += 1 }
    counter += stretch.skipped
    for _ in 0..stretch.frames {
      counter = counter % 9_999 + 1
      frames.push(Frame {
        counter,
        captured_at: Moment.epoch() + frames.size * 3s,
        cards: ["{card}"],
      })
    }
  }

  frames
}

// Unlike the counter, this keeps rising through the day's rollover.
fn height(frame: Frame) -> Int { (frame.counter + 100) % 9_999 }

// Whether NOTES.md lets the frames from `fall` on be late by the clock. A day's cards are used one
// at a time, so the only one from before the fall that can still be in use is the last.
fn may_be_late(frames: [Frame], fall: Int) -> Bool {
  (earlier, first) = (frames[..fall], frames[fall])
  still_in_use = frames[fall..].filter(frame => frame.cards == frames[fall - 1].cards)
  reaches = still_in_use.any(late => {
    height(late) >= height(first) and earlier.any(one => 1 <= height(one) - height(late) <= 10)
  })

  goes_on = earlier.any(one => one.cards == first.cards and 1 <= first.counter - one.counter <= 10)
  reaches or goes_on
}

test "no frame is moved across a reset that can't be a late clock, whatever comes after it" (
  days: [(Bool, Stretches); 8],
) {
  for (starts_high, stretches) in days {
    frames = shoot(starts_high, stretches)
    order = places(frames, 9_999)
    for at in 1..frames.size {
      if height(frames[at]) <= height(frames[at - 1]) and not may_be_late(frames, at) {
        last_before = order[..at].max() else panic("a frame comes before the fall")
        expect order[at..].all(place => place > last_before)
      }
    }
  }
}
