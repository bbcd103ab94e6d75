fn frame(counter: Counter, ms: Int, card: Str = "a") -> Frame {
  Frame { counter, captured_at: Moment.epoch() + ms * 1ms, cards: [card] }
}

fn gap_of_two() -> Gap {
  gaps.find([frame(1, 500), frame(4, 9_000)], 9_999).first() else panic("two frames are missing")
}

fn is_filled_by(frames: [Frame]) -> Bool { Timeline(frames, [], 9_999).fills(gap_of_two()) }

test "a gap is filled once every frame between its ends is there" {
  frames = [frame(1, 500), frame(2, 3_000), frame(3, 6_000), frame(4, 9_000)]
  expect is_filled_by(frames)

  left_out = each(1, 2, 3, 4)
  expect not is_filled_by(frames.filter(one => one.counter != left_out))
}

test "an end is the frame with its counter, within two seconds of its time" {
  shift = each(-2_001, -2_000, 0, 2_000, 2_001)
  frames = [frame(1, 500 + shift), frame(2, 3_000), frame(3, 6_000), frame(4, 9_000)]
  expect is_filled_by(frames) == (shift.abs() <= 2_000)
}

test "ends that have changed places don't fill a gap" {
  expect not is_filled_by([frame(4, 9_000), frame(1, 500)])
}

test "an end is taken as it is now, and one that's gone stays as it was" {
  gap = Timeline([frame(1, 0, "b")], [], 9_999).with_current_ends(gap_of_two())
  expect gap.before == frame(1, 0, "b") and gap.after == gap_of_two().after
}

test "an empty frame is from a gap in which the clock was set back, whatever its time" {
  (before, empty, after) = (frame(1, 60_000), frame(2, 63_000, "b"), frame(3, 0))
  gap = gaps.find([before, after], 9_999).first() else panic("a frame is missing")
  frames: List<Frame> = each([before, empty, after], [empty, after])
  expect Timeline(frames, [empty], 9_999).failing_cards(gap) == Set.of(["b"])
}
